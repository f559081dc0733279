# Notes

## Open questions about the spec
- **Which days are "the coming season"?** The margin has to hold "on the supplied days", so a commit checks every day that has daylight times, past ones too. The server never looks at today's date.
- **Which weather does a commit check?** The coming season's isn't known yet, so it checks every brightness from sunrise to sunset. That refuses some schedules that the recorded weather alone would pass, and it means that no weather can break a committed one.
- **What if new daylight times would break a committed schedule?** They're refused, with the problems, until the schedule is mended.
- **What if a schedule drops a period that a compartment overrides?** The commit is refused until the compartment gives up that override.
- **Who sets the required margin?** Each shared schedule has one, and a compartment can't override it.
- **Who may edit?** The spec names no users, so there's no sign-in, and anyone who can connect may commit.
- **Should a refusal stop the requests that were sent with it?** It doesn't. So if a script's COMMIT is refused, its next EDIT is too, and the lines after that edit and commit the first draft. The alternative is to refuse edits after a refused EDIT, until the client names its draft again.
- **May a day's last period start at a clock time after midnight?** No, a clock time is on its own day, so moving `night` from 23:30 to 00:30 is a swap. A schedule can list it first instead, but a compartment can't reorder, and has to use a time after sunset. The alternative is to accept times such as 24:30.
- **Should a problem count every day that it's on?** Only a day's first clash is counted, so a later one's days and dates may be too few, and mending the first may show it. The alternative is to list each pair that clashes on a day, in longer replies.
- **Should startup check the season again?** It refuses damaged files, and otherwise trusts them. A check would take up to three seconds, and would matter if a later release changed how targets are worked out. It would need a rule for a site that then fails.

## Rules that must always hold
1. Every minute of a supplied day has exactly one heating target and one venting target in each compartment.
2. Nothing that's committed puts venting below heating plus the margin on a supplied day, whatever the weather.
3. Committed periods start in their listed order on every supplied day.
4. Editing a shared schedule never erases a compartment's own override, or stops it from applying. Nor does a change to the days, to another compartment or to another override.
5. Nobody else sees my draft until I commit it, and my commit never overwrites one that I haven't seen.
6. A confirmed change survives a crash, and a refused one changes nothing.
7. The explanation of a minute gives the same targets as the preview.
8. The season check never refuses a change that would leave no problems.

## Other rules
- Every day has 1,440 minutes, so supply times on one clock all year, with no summer time.
- Sunrise comes before sunset, and both are from 00:00 to 23:59. For a sun that sets after midnight, supply 23:59.
- A draft belongs to its connection, and is lost when that closes, which it does after an hour's silence. A client also has an hour to finish a line, or to go on reading a reply.
- A session has one draft at a time, and can't DELETE while it's open. A refused commit or edit leaves it open.
- A draft is stale once what's committed for its own subject differs from what it began with, and then has to be discarded and made again. Other commits don't make it stale, but it's checked against them.
- A compartment can't add or remove periods. Its overrides go by a period's track and name, so they survive when a schedule removes and adds that period in one draft, and when the compartment moves to another schedule.
- A shared schedule has to pass by itself too, even if every compartment overrides the setting at fault.
- With no days supplied, a commit passes with `checked 0 days`, and is checked when they arrive.
- A draft with swaps, overlaps or clashes can still be previewed and explained.
- A preview is refused unless all of its days have daylight. Its settings and daylight are fixed when it begins, and each day's weather is read as it's reached.
- A line that isn't a command closes the connection, unless a draft is open. So does a line of over 32 KB, always.
- Requests may be sent together, and each is answered before the next begins. If a client leaves without reading its replies, its later requests may not be run.
- After `ERR down`, or no reply, a change may or may not have been saved. After `ERR unsaved`, as on a full disk, it wasn't, and the connection and its draft stay open.
