# Notes

## Open questions about the spec
- **Which days are "the coming season"?** The margin has to hold "on the supplied days", so a commit checks every day that has daylight times, past ones too. The server never looks at today's date.
- **Which weather does a commit check?** The coming season's isn't known yet, so it checks every brightness from sunrise to sunset. That refuses some schedules that the recorded weather alone would pass, and it means that no weather can break a committed one.
- **What if new daylight times would break a committed schedule?** They're refused, with the problems, until the schedule is mended.
- **What if a schedule drops a period that a compartment overrides?** The commit is refused until the compartment gives up that override.
- **Who sets the required margin?** Each shared schedule has one, and a compartment can't override it.
- **Who may edit?** The spec names no users, so there's no sign-in, and anyone who can connect may commit.

## Rules that must always hold
1. Every minute of a supplied day has exactly one heating target and one venting target in each compartment.
2. Nothing that's committed puts venting below heating plus the margin on a supplied day, whatever the weather.
3. Committed periods start in their listed order on every supplied day.
4. Editing a shared schedule never erases a compartment's own override, or stops it from applying.
5. Nobody else sees my draft until I commit it, and my commit never overwrites one that I haven't seen.
6. A confirmed change survives a crash, and a refused one changes nothing.
7. The explanation of a minute gives the same targets as the preview.
