# Reviews

## 2027-01-08, at cf8dea6
Three bugs. In each, someone else's commits put an open draft's override on the wrong period, and the draft then commits with no warning. I found none that moves or loses an override while no draft of its compartment is open.

Each case begins with this committed. A and B are two connections, and every request gets `OK` unless the case says otherwise.

    DAYLIGHT 2027-03-01 07:00-18:00 07:00-18:00 07:00-18:00 07:00-18:00
    EDIT schedule winter
    ADD heat day 07:00 60 20 0
    ADD heat night 20:00 0 18 0
    ADD vent day 07:00 0 24 0
    ADD vent night 20:00 0 20 0
    COMMIT
    EDIT compartment north winter
    STAGE 2027-03-03
    COMMIT

### Bug 1: an override jumps to the period that took its period's old name

    A: EDIT compartment north
    A: SET heat day temp 15 in first
    B: EDIT schedule winter
    B: RENAME heat day morning
    B: ADD heat day 12:00 0 21 0 before night
    B: COMMIT
    A: SHOW compartment north      (override heat morning temp 15.0, and day is 21.0)
    B: EDIT schedule winter
    B: REMOVE heat morning
    B: COMMIT
    A: COMMIT

**Right:** A's COMMIT is refused with an `orphan` line, and `day` stays at 21.0. NOTES.md says that "a period that takes the old name gets none" of the overrides. Its exception is for a period that's added in a later commit than the removal, but these two were committed side by side.

**Seen:** `checked 4 days`, `OK`. North is saved with `override heat day temp 15.0`, and heats to 15.0 at 14:00 on March 1, not 21.0. If A sends `INHERIT light in first`, which changes nothing, between B's two commits, the COMMIT is rightly refused.

### Bug 2: an override leaves a renamed period that's still there

    B: EDIT schedule spring
    B: ADD heat night 20:00 0 18 0
    B: ADD vent day 07:00 0 24 0
    B: COMMIT
    A: EDIT compartment north
    A: SET heat day temp 15 in first
    A: COMMIT
    A: EDIT compartment north spring
    B: EDIT schedule spring
    B: ADD heat day 09:00 0 20 0 before night
    B: COMMIT
    A: SHOW compartment north      (period heat day 09:00 0 15.0 0.0)
    B: EDIT schedule spring
    B: RENAME heat day midday
    B: ADD heat day 07:00 0 19 0 before midday
    B: COMMIT
    A: SHOW compartment north
    A: COMMIT

**Right:** `midday` keeps its 15.0, and the new `day` is 19.0. README.md says that a renamed period keeps its overrides, and rule 4 says that editing a schedule never stops one from applying.

**Seen:** `period heat day 07:00 0 15.0 0.0` and `period heat midday 09:00 0 20.0 0.0`, and the COMMIT passes. It also happens with no move, if A overrides a period that was renamed earlier, and B removes it, adds it again, and then renames it and reuses its name, in three commits.

### Bug 3: a commit that only renames a period changes a target

    B: EDIT schedule winter
    B: RENAME heat day morning
    B: COMMIT
    A: EDIT compartment north
    A: SET heat morning temp 15 in first
    B: EDIT schedule winter
    B: REMOVE heat morning
    B: COMMIT
    B: EDIT schedule winter
    B: ADD heat day 12:00 0 21 0 before night
    B: COMMIT
    A: PREVIEW compartment north 2027-03-01 2027-03-01 840      (heat 21.0 at 14:00)
    A: CHECK      (orphan compartment north: it overrides heat morning)
    B: EDIT schedule winter
    B: RENAME heat day noon
    B: COMMIT
    A: PREVIEW compartment north 2027-03-01 2027-03-01 840
    A: COMMIT

**Right:** the same preview, and a COMMIT that's refused for the same orphan. NOTES.md admits this corner, but the ticket's "Renaming periods never changes a target", which is rule 13, has no exception.

**Seen:** heat is 15.0 at 14:00, the day's average falls from 19.00 to 17.00, and the COMMIT passes with `override heat noon temp 15.0`.

### For the owner to decide
I saw each of these. All but the last follow from README.md or NOTES.md.
- A mistyped EDIT holds nothing. In a draft of north, `edit compartment south winter`, `SET heat day temp 5 in first` and `COMMIT` save 5.0 to north. An `EDIT` with a byte order mark before it, or a no-break space after it, doesn't hold the draft either.
- A refused RENAME doesn't stop the lines after it. `RENAME heat day night` gets `ERR exists`, and then `SET heat night temp 10` and `COMMIT` change the real night.
- SHOW doesn't mark an orphan. If a period is renamed to an orphan's name, it lists both `period heat day … 21.0` and `override heat day temp 15.0`, which doesn't apply. The commit is refused.
- An orphan may go back to an old name. A overrides `day`, and B renames it to `morning`, removes it and adds `morning` again, in three commits. A then has an orphan `heat day`, though SHOW had called it `morning`.
- A stale draft of a schedule can preview a compartment's override on the wrong period. The preview doesn't say that the draft is stale.
- Anyone who can connect can hold up every change. On a full site, 30 failing COMMITs at once made another client's small commit wait 163 s. Reads didn't wait.
- After a crash, a log whose last 5 bytes of data are cut off opens without its last confirmed commit. And if the data folder is swapped for a copy while the server runs, commits still get `OK`, but aren't in the copy at the restart.

### Tried, with nothing wrong
- Odd numbers, starts, dates and names, years 0 and 9999, lines of 32 KB and a byte more, a DELETE with no end of line, and an HTTP request.
- 200 rounds of two renames and an override committed at once, a repeated COMMIT, and 30 kills during a stream of renames.
- A second server on the same data through a link, and a log that was halved, emptied, removed or had a bit flipped. Each was refused.
- Every quota in 48 MB: renaming all 640 periods under an open draft, a preview of 1.6 million lines, 400 commits behind a stalled preview, two checks of 656,756 problems at once, FORGET of every day, and restarts after kills. A full check took 5 to 9 s.

## 2027-01-08, a second review, at 56fe8ba
Two more bugs. The code hasn't changed, so the three above still stand. Every request gets `OK` unless the case says otherwise.

### Bug 4: an override goes to a period that had its name only in someone's private draft
This begins with the same site as the cases above. It has the same harm, but takes only one commit while A's draft is open, and no committed period is removed or renamed.

    B: EDIT schedule spring
    B: ADD heat night 20:00 0 18 0
    B: ADD vent day 07:00 0 24 0
    B: COMMIT
    A: EDIT compartment north
    A: SET heat day temp 15 in first
    A: COMMIT
    A: EDIT compartment north spring
    A: COMMIT      (refused: orphan compartment north: it overrides heat day)
    B: EDIT schedule spring
    B: ADD heat day 05:00 0 19 0 before night
    B: RENAME heat day dawn
    B: ADD heat day 09:00 0 21 0 before night
    B: COMMIT
    A: COMMIT

**Right:** north's `day` is 15.0, and its `dawn` is 19.0. NOTES.md says that an override that loses its period "goes by that period's track and last name", and the ticket says that a rename is private until committed. That's also what happens if B adds `dawn` under that name at once, which gives the same SHOW of spring.

**Seen:** `checked 4 days`, `OK`. North is saved with `override heat dawn temp 15.0`. On March 1 it heats to 15.0 at 06:00, not 19.0, and to 21.0 at 12:00, not 15.0. It also happens with no move, if B first commits the removal of `day`, or deletes the schedule and makes it again.

### Bug 5: after a missing day, a supplied day's periods are placed by another day's sunset
This needs a gap of exactly one day in the daylight, and a change of stage in it. On an empty site:

    DAYLIGHT 2027-03-01 07:00-17:58
    DAYLIGHT 2027-03-03 06:56-18:02
    EDIT schedule winter
    ADD heat dusk sunset 0 12 0
    ADD heat night 18:00 0 18 0
    ADD vent all 07:00 0 24 0
    SET season 2027-01-01 2027-03-01
    COMMIT
    EDIT schedule flat
    ADD heat all 22:00 360 18 0
    ADD vent all 07:00 0 20 0
    COMMIT
    EDIT compartment north winter
    STAGE 2027-03-02 flat
    COMMIT
    EXPLAIN compartment north 2027-03-03 00:00

**Right:** `ramping 120 of 360 minutes from heat night`, with heat at 18.0. README.md says that a period "ramps from the one that started before it". March 1 is supplied, and its `dusk` starts at 17:58 and its `night` at 18:00. March 2 has only clock times, so its daylight can't matter.

**Seen:** `from heat dusk`, with heat at 14.0, and an average of 17.67, not 18.00. Supplying March 2, with either neighbor's times, gives the right answer. The season check goes wrong too, with either of these before the last COMMIT:
- With `SET heat night temp 23 in first`, it passes, although heat should then be 21.3 at 00:00 on March 3, with vent at 20.0. That's against rule 2.
- With `SET heat dusk temp 23 in first`, it's refused for a clash at that minute, where `heat is 21.3`, although it should be 18.0. That's against rule 8. The same draft passes once March 2 is supplied.

### For the owner to decide
I saw each of these.
- An overlap on an unsupplied day passes even if the ramp that's cut short would run into a supplied day. With only March 2 supplied, and a stage on that date, the first stage may have a ramp from 20:00 to 06:00 and a next period at 23:00. The ticket settled this "as it works now", but NOTES.md's "reach a supplied day" reads as if it were refused.
- If a file of changes ends in `COMMIT` with no end of line, nothing is saved. The client gets an `OK` for each earlier line, and no `ERR`.
- One client's reads can hold up another's. On a full site, while one client sent AVERAGES of all 100 compartments together, another's LIST waited 3.3 s.
- If someone deletes the schedule that a draft's first stage follows, the draft can't move to another, since only EDIT moves that stage. It has to be discarded, unless the schedule is made again.
- Weather for a date with no daylight, such as 2072 for 2027, gets `OK` and counts against the quota, but no command lists such dates. Nor can a day's readings be cleared without its daylight.

### Tried, with nothing wrong
- 300,000 random requests with no RENAME, from four sessions, got the same replies as the build from before RENAME, word for word. test/model.py passed with four other seeds.
- Full sites that the builds from before stages and before RENAME had saved, after a clean stop and after a kill. Each opened as it was in 48 and 64 MB, and took a rename.
- A write that failed at a limit on file size got `ERR unsaved`, and a restart had just the confirmed changes. A limit of 256 open files, with every connection in use, stopped no write.
- A full site in 48, 64 and 128 MB, with every client holding a draft of 25 moved stages through 6,000 changes of weather. Then all of them checked over 400,000 problems at once.
- 9 GB of previews and 2,000 season-long AVERAGES sent together, and a CHECK and a COMMIT from a client that had closed its sending side.
- Periods named `in`, `first`, `before`, `light` and `-`, averages just below zero, and tabs and form feeds after EDIT.
