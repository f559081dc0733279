# Notes

## Open questions about the spec
- Which value should a new period get if two orphans in one stage have its name and override the same setting? It takes the one that SHOW lists first. The other stays an orphan, so COMMIT is refused until that's given up.
- Is a period new if one draft removes it, ADDs it again and then renames it? The ticket says both that removing and adding in one draft works as before, and that a private name counts for nothing. It's taken to be the same period, renamed, so saved overrides and drafts' both stay on it.

## Rules that must always hold
These hold in every stage, and through the night of each change. For a schedule by itself, 2, 3 and 10 cover the supplied days in its season.

1. Every minute of a supplied day has exactly one heating target and one venting target in each compartment.
2. Nothing that's committed puts venting below heating plus the margin on a supplied day, whatever the weather.
3. Committed periods start in their listed order on every supplied day.
4. Editing a shared schedule never erases a compartment's own override, or stops it from applying. Nor does a change to the days, to another compartment or to another override.
5. Nobody else sees my draft until I commit it, and my commit never overwrites one that I haven't seen.
6. A confirmed change survives a crash, and a refused one changes nothing.
7. The explanation of a minute gives the same targets as the preview.
8. The season check never refuses a change that would leave no problems.
9. Once my EDIT is refused, or a line of mine that isn't blank gets `ERR unknown`, nothing that I send edits or commits the draft that was open, until I RESUME it.
10. A clash's days and dates are exactly those on which its two periods clash.
11. However many problems there are, a client that was let in gets its reply, and isn't cut off for lack of memory.
12. Adding, changing or removing a dated stage never changes a committed target before noon on the day before its date.
13. Renaming periods never changes a target.
14. Whatever others commit, my draft's override is saved on its own period, as README.md sets out, or my COMMIT is refused.
15. A supplied day's periods start by that day's own sunrise and sunset, whichever other days are missing.

## Other rules
- "The coming season" is every day that has daylight times, past ones too. A schedule's own season limits only the check of that schedule by itself. The server never looks at today's date.
- An unsupplied day's swaps and overlaps count only where they reach a supplied day. One that's wholly on days that aren't supplied passes, and the supplied day then begins with whichever period started last.
- A commit checks every brightness from sunrise to sunset, and not just the recorded weather.
- New daylight times that would break a committed schedule are refused, with the problems, until the schedule is mended.
- A schedule can't drop a period that a compartment overrides, in any stage, until the compartment gives up that override.
- Each shared schedule sets its own margin, and a compartment can't override it.
- There's no sign-in, and anyone who can connect may commit. One client's checks can make others' changes wait.
- Startup refuses damaged files, and otherwise trusts them. It doesn't check the season again, so a site opens even with a clash that an earlier build passed. CHECK or COMMIT of a draft of that subject reports it, even with no edits. It stops no change that leaves that subject's settings, and the daylight around the clash, as they were.
- Every day has 1,440 minutes, so supply times on one clock all year, with no summer time.
- Sunrise comes before sunset, and both are from 00:00 to 23:59. For a sun that sets after midnight, supply 23:59.
- Only a period's start may be later than 23:59. SHOW and EXPLAIN's `setting` lines give it as `24:30`. Elsewhere it reads like any start on that minute, as in `since 00:30` or `00:30(+1d)`.
- Degrees may be written as `+1.5`, `.5`, `1.` or `1.50`. With an exponent, as in `1e1`, they get `ERR bad`.
- A draft belongs to its connection, and is lost when that closes, which it does after an hour's silence. A client also has an hour to finish a line, or to go on reading a reply.
- A session has one draft at a time, and can't DELETE while it's open. A refused commit or edit leaves it open.
- A line is blank if it has only what Unicode calls white space. A no-break space is that, though it doesn't separate words, and a byte order mark isn't.
- A malformed line gets its usual error while a draft is held. RESUME answers `OK` on a draft that isn't held, and `ERR no_draft` with none.
- A draft is stale once what's committed for its own subject differs from what it began with, and then has to be discarded and made again. Other commits don't make it stale, but it's checked against them.
- A compartment can't add, remove or rename periods. A committed rename doesn't make a compartment's draft stale.
- A period that one draft removes, and then ADDs under the name that it had then, is the same period, and keeps its overrides. No other period in that draft takes its saved overrides, even one that's added and then renamed to that name.
- A stage that moves to another schedule takes its overrides along by track and name.
- If an orphan and an override that applies have the same name, INHERIT gives up the orphan's setting first. It gives up one orphan's at a time, and like SET, gets `ERR missing` while the stage's schedule is gone.
- Once a period's new name is committed, the schedule's earlier drafts may stay stale even if a later commit gives it the old name back. If periods have been both added and renamed since a schedule's stale draft began, it may show compartments' overrides on the wrong periods.
- A shared schedule has to pass by itself too, in its season, even if every compartment overrides the setting at fault.
- `in first` is accepted with no dated stages too. `SET margin` and `SET season` get `ERR scope` in either kind of draft if they end with `in`.
- STAGE gets `ERR missing` if the schedule that the stage would follow is gone, even one that it only copies. That comes before `ERR full`.
- SHOW of a stage needs only that stage's schedule. A preview or an explanation of any day needs every stage's, each with both tracks.
- A clash's details are from its pair's first clashing minute. A subject's clashes are listed by their first day, and then by that minute.
- With no days supplied, a commit passes with `checked 0 days`, and is checked when they arrive.
- A draft with swaps, overlaps or clashes can still be previewed and explained.
- A preview is refused unless all of its days have daylight. Its settings and daylight are fixed when it begins, and each day's weather is read as it's reached.
- A line that isn't a command closes the connection, unless a draft is open. So does a line of over 32 KB, always.
- Requests may be sent together, and each is answered before the next begins. If a client leaves without reading its replies, its later requests may not be run.
- After `ERR down`, or no reply, a change may or may not have been saved. After `ERR unsaved`, as on a full disk, it wasn't, and the connection and its draft stay open.
