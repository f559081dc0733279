# Reviews

## 2027-01-08, at cf8dea6
Three bugs. In each, someone else's commits put an open draft's override on the wrong period, and the draft then commits with no warning. I found none that moves or loses an override while no draft of its compartment is open.

Each case begins with this committed. A and B are two connections, and every request gets `OK` unless the case says otherwise.

    DAYLIGHT 2027-03-01 07:00-18:00 07:00-18:00 07:00-18:00 07:00-18:00
    EDIT schedule winter
    ADD heat day 07:00 60 20 0
    ADD heat night 20:00 0 18 0
    ADD vent day 07:00 0 24 0
    ADD vent night 20:00 0 20 0
    COMMIT
    EDIT compartment north winter
    STAGE 2027-03-03
    COMMIT

### Bug 1: an override jumps to the period that took its period's old name

    A: EDIT compartment north
    A: SET heat day temp 15 in first
    B: EDIT schedule winter
    B: RENAME heat day morning
    B: ADD heat day 12:00 0 21 0 before night
    B: COMMIT
    A: SHOW compartment north      (override heat morning temp 15.0, and day is 21.0)
    B: EDIT schedule winter
    B: REMOVE heat morning
    B: COMMIT
    A: COMMIT

**Right:** A's COMMIT is refused with an `orphan` line, and `day` stays at 21.0. NOTES.md says that "a period that takes the old name gets none" of the overrides. Its exception is for a period that's added in a later commit than the removal, but these two were committed side by side.

**Seen:** `checked 4 days`, `OK`. North is saved with `override heat day temp 15.0`, and heats to 15.0 at 14:00 on March 1, not 21.0. If A sends `INHERIT light in first`, which changes nothing, between B's two commits, the COMMIT is rightly refused.

### Bug 2: an override leaves a renamed period that's still there

    B: EDIT schedule spring
    B: ADD heat night 20:00 0 18 0
    B: ADD vent day 07:00 0 24 0
    B: COMMIT
    A: EDIT compartment north
    A: SET heat day temp 15 in first
    A: COMMIT
    A: EDIT compartment north spring
    B: EDIT schedule spring
    B: ADD heat day 09:00 0 20 0 before night
    B: COMMIT
    A: SHOW compartment north      (period heat day 09:00 0 15.0 0.0)
    B: EDIT schedule spring
    B: RENAME heat day midday
    B: ADD heat day 07:00 0 19 0 before midday
    B: COMMIT
    A: SHOW compartment north
    A: COMMIT

**Right:** `midday` keeps its 15.0, and the new `day` is 19.0. README.md says that a renamed period keeps its overrides, and rule 4 says that editing a schedule never stops one from applying.

**Seen:** `period heat day 07:00 0 15.0 0.0` and `period heat midday 09:00 0 20.0 0.0`, and the COMMIT passes. It also happens with no move, if A overrides a period that was renamed earlier, and B removes it, adds it again, and then renames it and reuses its name, in three commits.

### Bug 3: a commit that only renames a period changes a target

    B: EDIT schedule winter
    B: RENAME heat day morning
    B: COMMIT
    A: EDIT compartment north
    A: SET heat morning temp 15 in first
    B: EDIT schedule winter
    B: REMOVE heat morning
    B: COMMIT
    B: EDIT schedule winter
    B: ADD heat day 12:00 0 21 0 before night
    B: COMMIT
    A: PREVIEW compartment north 2027-03-01 2027-03-01 840      (heat 21.0 at 14:00)
    A: CHECK      (orphan compartment north: it overrides heat morning)
    B: EDIT schedule winter
    B: RENAME heat day noon
    B: COMMIT
    A: PREVIEW compartment north 2027-03-01 2027-03-01 840
    A: COMMIT

**Right:** the same preview, and a COMMIT that's refused for the same orphan. NOTES.md admits this corner, but the ticket's "Renaming periods never changes a target", which is rule 13, has no exception.

**Seen:** heat is 15.0 at 14:00, the day's average falls from 19.00 to 17.00, and the COMMIT passes with `override heat noon temp 15.0`.

### For the owner to decide
I saw each of these. All but the last follow from README.md or NOTES.md.
- A mistyped EDIT holds nothing. In a draft of north, `edit compartment south winter`, `SET heat day temp 5 in first` and `COMMIT` save 5.0 to north. An `EDIT` with a byte order mark before it, or a no-break space after it, doesn't hold the draft either.
- A refused RENAME doesn't stop the lines after it. `RENAME heat day night` gets `ERR exists`, and then `SET heat night temp 10` and `COMMIT` change the real night.
- SHOW doesn't mark an orphan. If a period is renamed to an orphan's name, it lists both `period heat day … 21.0` and `override heat day temp 15.0`, which doesn't apply. The commit is refused.
- An orphan may go back to an old name. A overrides `day`, and B renames it to `morning`, removes it and adds `morning` again, in three commits. A then has an orphan `heat day`, though SHOW had called it `morning`.
- A stale draft of a schedule can preview a compartment's override on the wrong period. The preview doesn't say that the draft is stale.
- Anyone who can connect can hold up every change. On a full site, 30 failing COMMITs at once made another client's small commit wait 163 s. Reads didn't wait.
- After a crash, a log whose last 5 bytes of data are cut off opens without its last confirmed commit. And if the data folder is swapped for a copy while the server runs, commits still get `OK`, but aren't in the copy at the restart.

### Tried, with nothing wrong
- Odd numbers, starts, dates and names, years 0 and 9999, lines of 32 KB and a byte more, a DELETE with no end of line, and an HTTP request.
- 200 rounds of two renames and an override committed at once, a repeated COMMIT, and 30 kills during a stream of renames.
- A second server on the same data through a link, and a log that was halved, emptied, removed or had a bit flipped. Each was refused.
- Every quota in 48 MB: renaming all 640 periods under an open draft, a preview of 1.6 million lines, 400 commits behind a stalled preview, two checks of 656,756 problems at once, FORGET of every day, and restarts after kills. A full check took 5 to 9 s.
