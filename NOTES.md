# Notes

## Rules that must always hold
These hold in every stage, and through the night of each change. For a schedule by itself, 2, 3 and 6 cover the supplied days in its season.

1. Every minute of a supplied day has exactly one heating target and one venting target in each compartment, and its explanation gives the same targets as its preview.
2. Nothing that's committed puts venting below heating plus the margin on a supplied day, whatever the weather.
3. Committed periods start in their listed order on every supplied day.
4. A supplied day's periods start by that day's own sunrise and sunset, whichever other days are missing.
5. The season check never refuses a change that would leave no problems.
6. A clash's days and dates are exactly those on which its two periods clash.
7. Editing a shared schedule never erases a compartment's own override, or stops it from applying. Nor does a change to the days, to another compartment or to another override. While the override is only in my draft, it's saved on its own period whatever others commit, or else my COMMIT is refused.
8. Renaming periods never changes a target.
9. Adding, changing or removing a dated stage never changes a committed target before noon on the day before its date.
10. Nobody else sees my draft until I commit it, and my commit never overwrites one that I haven't seen.
11. Once my EDIT is refused, or a line of mine that isn't blank gets `ERR unknown`, nothing that I send edits or commits the draft that was open, until I RESUME it.
12. A confirmed change survives a crash, and a refused one changes nothing.
13. However many problems there are, a client that was let in gets its reply, and isn't cut off for lack of memory.

## Other rules
These are the ones that neither SPEC.md nor README.md gives.

### Checks
- "The coming season" is every day that has daylight times, past ones too, since the server never looks at today's date. With no days supplied, a commit passes with `checked 0 days`, and is checked when they arrive.
- If two periods both belong to an unsupplied day, their overlap counts only if the second starts on a supplied day. Otherwise it passes, even if the ramp that's cut short would have reached a supplied day. Their swap counts if either starts on a supplied day. After an overlap or a swap that passes, the supplied day begins with whichever period started last.
- A shared schedule has to pass by itself, even if every compartment overrides the setting at fault.
- A clash's details are from its pair's first clashing minute. A subject's clashes are listed by their first day, and then by that minute.
- Startup refuses damaged files. A clash that an earlier build saved is reported by CHECK or COMMIT of a draft of its subject, even with no edits. It stops no other change that leaves that subject's settings, and the daylight around the clash, as they were.

### Times and degrees
- Every day has 1,440 minutes, so supply times on one clock all year, with no summer time.
- Sunrise comes before sunset, and only a period's start may be later than 23:59. So for a sun that sets after midnight, supply 23:59.
- SHOW and EXPLAIN's `setting` lines give a late start as `24:30`. Elsewhere it reads like any start on that minute, as in `since 00:30` or `00:30(+1d)`.
- Degrees may be written as `+1.5`, `.5`, `1.` or `1.50`. With an exponent, as in `1e1`, they get `ERR bad`.

### Drafts
- A session can't DELETE while its draft is open.
- A malformed line gets its own error ahead of `ERR held`. RESUME answers `OK` on a draft that isn't held, and `ERR no_draft` with none.
- A draft is stale once what's committed for its own subject differs from what it began with. Other commits, renames among them, don't make a compartment's draft stale, but it's checked against them. Once a period's new name is committed, the schedule's earlier drafts may stay stale even if a later commit gives it the old name back.
- If periods have been both added and renamed since a schedule's stale draft began, it may show compartments' overrides on the wrong periods.

### Periods and overrides
- A period that one draft removes, and then ADDs under the name that it had then, is the same period, even if that draft goes on to rename it. It keeps its overrides, both those that are saved and those in others' drafts. No other period in that draft takes its saved overrides, even one that's added and then renamed to that name.
- If two orphans in one stage have the same name and override the same setting, a new period of that name takes the one that SHOW lists first. The other stays an orphan, so COMMIT is refused until that's given up.
- INHERIT gives up one setting at a time. If an orphan and an override that applies have the same name, the orphan's goes first.

### Stages
- A stage that moves to another schedule takes its overrides along by track and name.
- `in first` is accepted with no dated stages too. In a schedule's draft, any edit that ends with `in` gets `ERR scope`.
- While a stage's schedule is gone, SET and INHERIT of that stage get `ERR missing`. So does a STAGE that would follow that schedule, even as a copy, and that comes before `ERR full`.
- In a compartment's draft, RENAME and `SET season` get `ERR scope`. So do ADD, REMOVE and `SET margin`, but those three get `ERR missing` while the first stage's schedule is gone. An `in` after the SET makes no difference.
- SHOW of a stage needs only that stage's schedule, but an explanation, like a preview, needs every stage's.

### Previews
- A draft with swaps, overlaps or clashes can still be previewed and explained.
- A preview is refused unless all of its days have daylight. Its settings and daylight are fixed when it begins, and each day's weather is read as it's reached.

### Connections
- A connection closes after an hour's silence. A client also has an hour to finish a line, or to go on reading a reply.
- A line that isn't a command closes the connection, unless a draft is open. A line of over 32 KB always does.
- A line is blank if it has only what Unicode calls white space. A no-break space is that, though it doesn't separate words, and a byte order mark isn't.
- Requests may be sent together, and each is answered before the next begins. If a client leaves without reading its replies, its later requests may not be run.
- After `ERR down`, or no reply, a change may or may not have been saved. After `ERR unsaved`, as on a full disk, it wasn't, and the connection and its draft stay open.
