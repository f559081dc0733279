# Greenhouse climate schedule drafts

This server keeps the heating and venting schedules of a greenhouse, and works out each compartment's temperature targets for every minute. A grower tries a change in a private draft, previews it against recorded weather, and then commits it. The server refuses a change that would heat and vent against each other, or put a day's periods out of order.

- A *period* is a part of the day with one target temperature. It starts at a time on the clock, or at one that follows sunrise or sunset.
- A *schedule* has two *tracks*, which are its lists of heating periods and of venting periods. It also sets the *margin* by which venting has to stay above heating.
- A *compartment* is a part of the greenhouse. It follows a shared schedule, and may *override* single settings of it. If its crop's needs change, it can do that in dated *stages*.
- A *supplied day* is one whose sunrise and sunset you've given to the server. Those are the days that it checks and previews.

## Running it
Build the server and start it. It keeps the *site*, which is all that you've saved, in the folder that `--data` names.

    stet build
    tmp/main --listen 127.0.0.1:7000 --data data

There's no sign-in and no encryption, so only listen where everyone who can connect may commit.

You talk to it in lines of text, over TCP. With the server running on a new data folder, paste this into bash in another terminal. It supplies two days, commits a tomato schedule, and previews a compartment with cooler nights before committing that too.

```bash
exec 3<>/dev/tcp/127.0.0.1/7000
cat >&3 <<END
DAYLIGHT 2027-03-01 07:26-18:20 07:24-18:22
WEATHER 2027-03-01 08:00=150 11:00=500 15:00=250
EDIT schedule tomato
ADD heat day sunrise-1:00 90 20 1.5
ADD heat night sunset 60 16 0
ADD vent day sunrise-1:30 30 23 0
ADD vent night 21:00 30 18 0
COMMIT
EDIT compartment north tomato
SET heat night temp 15
PREVIEW compartment north 2027-03-01 2027-03-01 360
COMMIT
END
head -n 19 <&3
exec 3>&-
```

The first ADD makes a heating period named `day`. It starts an hour before sunrise, takes 90 minutes to reach 20 °C, and adds up to 1.5 °C in bright weather. Each request gets an `OK`, so this is what's printed.

```text
OK
OK
OK
OK
OK
OK
OK
checked 2 days
OK
OK
OK
target 2027-03-01 00:00 heat 15.0 vent 18.0 radiation none
target 2027-03-01 06:00 heat 15.0 vent 18.7 radiation none
target 2027-03-01 12:00 heat 21.1 vent 23.0 radiation 500
target 2027-03-01 18:00 heat 20.2 vent 23.0 radiation 250
average 2027-03-01 heat 17.64 vent 21.14 readings 3
OK
checked 2 days
OK
```

### An explanation, and a change that's refused
To carry on by hand, connect with any client that sends lines, such as `nc 127.0.0.1 7000`. Type the lines that are marked with `>`, without that mark. EXPLAIN lists the settings behind one minute.

    > EXPLAIN compartment north 2027-03-01 12:00
    day 2027-03-01 07:26-18:20
    setting light 200 600 from schedule tomato
    brightness 75% with the sun up
    active heat day since 06:26
    setting heat day start sunrise-01:00 from schedule tomato
    setting heat day ramp 90 from schedule tomato
    setting heat day temp 20.0 from schedule tomato
    setting heat day boost 1.5 from schedule tomato
    level heat dull 20.0 bright 21.5
    active vent day since 05:56
    setting vent day start sunrise-01:30 from schedule tomato
    setting vent day ramp 30 from schedule tomato
    setting vent day temp 23.0 from schedule tomato
    setting vent day boost 0.0 from schedule tomato
    level vent dull 23.0 bright 23.0
    target 2027-03-01 12:00 heat 21.1 vent 23.0 radiation 500
    OK

A day of 21 °C would be safe in dull weather, but its boost would bring heating within the margin of venting. So that commit is refused.

    > EDIT compartment north
    OK
    > SET heat day temp 21
    OK
    > COMMIT
    clash compartment north: heat day and vent day on 2 days from 2027-03-01 to 2027-03-02; on the first, at 07:51 with radiation 600, heat is 22.1 and vent is 23.0
    ERR problems 1 found
    > DISCARD
    OK

## How targets are worked out
Heating and venting each have a list of periods, in the order that they should start. A period has four settings:

| Field | Meaning | Range |
|-|-|-|
| `start` | `07:00`, `sunrise` or `sunset-1:30`. It may fall on the other side of midnight, and `24:30` is half past midnight on the next morning | 00:00 to 35:59, or within 12:00 of the sun |
| `ramp` | Minutes from its start, in which the target moves from the previous period's to its own | 0 to 720 |
| `temp` | The target in dull weather, in °C | 0 to 50, in tenths |
| `boost` | What's added in fully bright weather. It's ramped along with `temp` | -20 to 20, in tenths |

The period that started most recently is in force. Brightness rises from 0% to 100% across the `light` range (200 to 600 W/m² unless it's set), and is 0% while the sun is down or nothing has been recorded. Venting has to stay at least `margin` above heating (1.0 unless it's set).

A ramp and then a boost are each rounded to the nearest tenth of a degree, with halves going up. Brightness is rounded down to a whole percent. An average is of all 1,440 minutes, to the nearest hundredth.

A day's targets also depend on the days around it. A supplied day's periods are always placed by its own daylight. An unsupplied day takes the times of the first supplied day from it toward the day that's being worked out.

## A staged crop
This carries on from the examples above. North keeps what it has as its *first* stage, moves to a spring schedule on 2 March, and has cooler nights from 1 April.

    > EDIT schedule spring
    OK
    > ADD heat day sunrise 60 19 1
    OK
    > ADD heat night sunset 60 14 0
    OK
    > ADD vent day sunrise-1:00 30 22 0
    OK
    > ADD vent night 21:00 30 17 0
    OK
    > SET season 2027-03-02 2027-04-30
    OK
    > COMMIT
    checked 1 day
    OK
    > EDIT compartment north
    OK
    > STAGE 2027-03-02 spring
    OK
    > INHERIT heat night temp
    ERR scope this draft has dated stages, so end with in date or in first
    > INHERIT heat night temp in 2027-03-02
    OK
    > STAGE 2027-04-01
    OK
    > SET heat night temp 13 in 2027-04-01
    OK
    > COMMIT
    checked 2 days
    OK
    > SHOW compartment north 2027-04-15
    margin 1.0
    light 200 600
    period heat day sunrise 60 19.0 1.0
    period heat night sunset 60 13.0 0.0
    period vent day sunrise-01:00 30 22.0 0.0
    period vent night 21:00 30 17.0 0.0
    follows spring
    override heat night temp 13.0
    stage 2027-03-02 spring
    stage 2027-04-01 spring
    OK
    > PREVIEW compartment north 2027-03-02 2027-03-02 450
    target 2027-03-02 00:00 heat 15.0 vent 18.0 radiation none
    target 2027-03-02 07:30 heat 15.4 vent 22.0 radiation none
    target 2027-03-02 15:00 heat 19.0 vent 22.0 radiation none
    target 2027-03-02 22:30 heat 14.0 vent 17.0 radiation none
    average 2027-03-02 heat 16.61 vent 20.32 readings 0
    OK

A compartment may have 24 dated stages, on any dates, supplied or not. Each follows a schedule, has its own overrides, and applies from its date until the next stage's. A new one begins as a copy of the stage that applied on its date, and is independent of it from then on. FORGET leaves stages alone.

Each date's periods come from that date's stage, even those that start across midnight. So above, the first stage's night of 15.0 runs until spring's day begins, which ramps from it. A minute's margin and light range come from its own date's stage. EXPLAIN, and the [problems](#what-a-commit-checks) between two periods, write a dated stage's period as `heat day@2027-03-02`.

A schedule's *season* limits the check of the schedule by itself, and its `checked` count. Every compartment is still checked on every supplied day.

## Commands
A request is one line. Its reply is any number of lines of data, which begin in lower case, and then `OK` or `ERR code message`. src/rejection.stet explains the codes, apart from `busy`, `long`, `idle` and `down`, which close the connection. A *subject* is `schedule name` or `compartment name`, a *track* is `heat` or `vent`, and a *stage* is its date or `first`. While a draft has dated stages, leaving off `in stage` gets `ERR scope`.

| Command | What it does |
|-|-|
| `EDIT schedule name` | Opens a draft of a schedule, which may be new |
| `EDIT compartment name [schedule]` | Opens a draft of a compartment. Name a schedule to create it, or to move its first stage |
| `ADD track name start ramp temp boost [before name]`, `REMOVE track name` | Changes a schedule's periods |
| `RENAME track name new-name` | Renames a schedule's period. It keeps its settings, its place and every stage's overrides of it, so no target changes. The old name is free at once |
| `SET track name field value [in stage]`, `SET light from to [in stage]` | Changes a schedule's setting, or overrides it in one stage of a compartment |
| `SET margin degrees` | Changes a schedule's margin |
| `SET season first-date last-date`, `SET season all` | Changes a schedule's season, which is `all` unless it's set |
| `INHERIT track name field [in stage]`, `INHERIT light [in stage]` | Gives up one stage's override |
| `STAGE date [schedule]` | Adds a stage to a compartment, unless there's one on that date. Name a schedule to move the stage to it |
| `UNSTAGE date` | Removes a stage, with its overrides |
| `CHECK`, `COMMIT`, `DISCARD` | Checks the draft, checks and saves it, or drops it |
| `RESUME` | Carries on with a draft that's held |
| `LIST`, `SHOW subject` | Lists the subjects, or the settings that apply to one. For a compartment, those are its first stage's, and SHOW then lists its dated stages |
| `SHOW compartment name date` | The same, for the stage that applies on that date |
| `PREVIEW subject first-date last-date step` | Streams the targets every `step` minutes, and each day's averages |
| `AVERAGES subject first-date last-date` | Streams just the averages |
| `EXPLAIN subject date time` | Lists the settings behind one minute, and where each was set |
| `DAYLIGHT first-date sunrise-sunset...` | Supplies or corrects a run of days |
| `WEATHER date time=radiation...` | Replaces a day's readings. Each holds until the next, or midnight |
| `DAYS`, `READINGS date` | Lists the daylight, or a day's weather |
| `FORGET first-date last-date` | Removes those days' daylight and weather |
| `DELETE subject` | Removes a compartment, or a schedule that none follows |

## Drafts
Each connection is a *session*, and has one draft at a time. It sees the latest commits with its own draft laid over them, and nobody else sees that draft. A refused edit or commit leaves the draft open, but it's lost when the connection closes. If someone else commits a change to the same schedule or compartment first, your COMMIT gets `ERR stale`, and you have to discard the draft and make it again. DAYLIGHT, WEATHER, FORGET and DELETE are never part of a draft, and take effect at once.

A compartment's draft can override a period's settings and the light range. Only a schedule's draft can add, remove or rename periods, or set the margin or the season.

If an EDIT is refused for any reason, or a line that isn't blank gets `ERR unknown`, an open draft is *held*, so that lines that were meant for another don't reach it. ADD, REMOVE, RENAME, SET, INHERIT, STAGE, UNSTAGE, CHECK and COMMIT then change nothing and get `ERR held`, until you RESUME or DISCARD it. The other commands work as they do with any open draft. Nothing else holds a draft: a refused SET, or a line that's empty or all white space, doesn't stop an open draft's later lines, and a COMMIT among them still runs.

## What a commit checks
A change that would leave any of these problems is refused, with a line for each of the first 1,000. The number in `ERR problems` counts them all. That goes for DAYLIGHT, FORGET and DELETE too. So you may have to mend a schedule before you can supply new days, or give up an override before its period can be removed.

| Problem | Meaning |
|-|-|
| `swap` | A period doesn't start after the one that's listed before it. The first follows the last of the day before, which may be another stage's |
| `overlap` | A period starts before the previous one's ramp has ended |
| `clash` | At some brightness, venting would be below heating plus the margin. Each pair of a heating and a venting period that are in force at such a minute gets a line |
| `orphan` | A stage overrides a period, or follows a schedule, that wouldn't exist, even if it has no supplied days |
| `empty` | A schedule has no heating periods, or no venting periods. Each gets a line, heating first |

A compartment's `orphan` and `empty` lines come before its others, stage by stage, and a dated stage's end with `in stage date`. While any stage's schedule is missing or has an empty track, the compartment's days aren't checked, previewed or explained.

## Overrides and others' commits
Others may commit changes to a schedule while your compartment's draft is open.
- An override stays with its period through any renames, for as long as that period exists.
- If its period is removed, it's an *orphan* under that period's last committed name, and COMMIT is refused. A period that was already committed never takes it, even by being renamed to that name.
- A new period takes the orphans of the name under which it's first committed, and keeps them through later renames.
- INHERIT, with the name in the orphan's line, gives it up.

There's one limit. A draft catches up at each of your requests, of any kind. If, between two of them, one commit renames a period and a later one removes it, the server no longer knows that period's names. So overrides of that schedule then stay only on periods that have been there throughout. The rest are orphans, under the names that they had at your last request. For this limit, deleting a schedule removes its periods, and any schedule that's made afterwards counts as that one made again.

## Limits
There's room for 20 schedules with 16 periods on each track, 100 compartments with 24 dated stages each, and 1,100 days each of daylight and weather. With all of that in use a check takes four to six seconds, whether or not it passes, in which other changes wait and reads don't. The server lets in one client for each 4 MB of the machine's memory, or of `STET_MEMORY`, and the rest get `ERR busy`. Below 128 MB it lets in fewer, to leave room for what's saved: 8 at 64 MB, and 2 at 48 MB, which is the least to give a site that uses every quota.

You may also meet these limits.
- A last line with no end of line isn't run, and gets no reply. So a file of requests that ends in COMMIT needs an end of line after it, or that draft isn't saved.
- SHOW doesn't mark an orphan, so it looks like an override that applies. CHECK names it.
- An open draft's first stage can't be moved, even if its schedule has been deleted. Only EDIT moves that stage, so discard the draft and begin again, or commit that schedule again from another connection.
- Weather is accepted for a date with no daylight, and counts toward the 1,100 days of weather, but DAYS doesn't list that date.
- A negative boost can take a target below zero.
- Earlier builds may refuse data that this one has saved. Keep a copy of the data folder if you may go back to one.

## What's proved, and what's tested
What's *proved* holds for every input, as the compiler has checked. What's *tested* has only been tried, on chosen and on random inputs.

In short, it's proved that every compartment has a heating and a venting target for every minute of a supplied day, and that no change can break the margin, in any weather. That takes it that any site which an earlier build saved was safe. It's also proved that editing a schedule never erases an override, that a refused change saves nothing, and that a commit never overwrites one that its draft hasn't seen. Reading requests, writing replies, surviving crashes, opening older data and staying within memory are only tested.

The lists below give the details and the exceptions, and `stet prove --list-claims` lists the claims behind them.

### Proved
#### What's saved
- A new server's site is safe, and no change that the program can make leaves it unsafe. *Safe* means that every schedule and compartment has a heating and a venting target for every minute of every supplied day, with venting at least the margin above heating, whatever the radiation. Those days' periods start in their listed order, and none of their ramps runs into the next period. That includes the handover from one stage to the next, on a supplied day or at either of its midnights. For a schedule by itself, only the days in its season count. Every stage's schedule and overridden periods exist.
- No change to a schedule or to the daylight alters a compartment's saved overrides. Each override wins over its stage's schedule, and the rest is inherited.
- COMMIT, DAYLIGHT, WEATHER, FORGET and DELETE each change what they name and nothing else. One that's refused changes nothing.
- Each of those requests is one change to the store, and gets its OK only after the store has returned from it. The compiler checks that none is rolled back.
- A change that the store certainly didn't save is never reported as one that may have been saved.
- A commit replaces only the version that its draft began from.
- The checks refuse no fair change. They refuse one only if it's stale, over a quota or unsafe, or deletes what isn't there.

#### Drafts
- A compartment's draft begins with all of its stages and overrides, even if its first stage moves to another schedule. Setting or giving up an override keeps the others, in every stage, and is refused if there are dated stages and none is named.
- A stage that moves keeps each override under the name that it had.
- Someone else's commit never erases an open draft's override, or changes its value. However many commits a draft has missed, catching up puts each override on [its own period](#overrides-and-others-commits) or leaves it an orphan, and never puts it on another. A new period takes its orphans unless the server has lost track of a rename, or two of them override the same setting.
- INHERIT gives up an orphan's setting if there's one with that name, so long as the stage's schedule exists.
- STAGE copies the stage that applied on its date, and UNSTAGE removes one. Neither changes another stage.
- ADD, REMOVE, RENAME and SET change just the period or setting that they name in a schedule's draft. Unless the draft is held or they name a stage, they're refused only for a period that's missing, a name that's taken or a track that's full.
- Apart from catching up with others' commits, a request that's refused leaves the draft's settings as they were. Of a session's own requests, only its edits, COMMIT and DISCARD change its open draft.
- A refused EDIT holds the open draft, as does any line that gets `ERR unknown` and isn't blank. Nothing else does. A held draft is never edited or committed, and only RESUME or DISCARD ends the hold. Telling which lines are EDITs is only tested.
- A draft reaches the store only by its own COMMIT, and no request but the five above writes to the store. The compiler checks that connections have no other shared data.

#### Targets
- Each date's periods, margin and light range come from the stage that applies on that date.
- Adding, changing or removing a dated stage changes no target before noon on the day before its date.
- Renaming periods changes no target of a schedule, or of any committed stage that follows it, whatever that overrides.
- A supplied day's periods start by its own sunrise and sunset, whichever other days are missing, and an unsupplied day's as described above.
- The period in force is the one that started most recently, of those from three days before to the day after. It ramps from the one that started before it.
- In what's committed, a period ramps from the one that's listed before it, whose own ramp has ended. That isn't proved on the first three days or the last day of a schedule's season, for the schedule by itself. Nor is it on those days of a run of supplied days, if the stage is different just outside the run. Nor is it on the first two days after a gap of one or two, if the gap's first period, placed by the later daylight, swaps with the one before it or overlaps it.
- Ramps, brightness, boosts and averages have the values and the rounding that are described above, and each minute gets the latest reading.
- A day's preview has a row for each step, with that minute's targets. Given the same settings, daylight and weather, a minute's explanation ends with the same row.

#### Problems
- The check of a schedule or a stage finds each of its empty tracks.
- The check of a subject's days finds every pair of its periods that clashes, and no other. Each pair is listed, or just counted once the subject has 1,000 swaps, overlaps and clashes. A listed clash's number of days, and its first and last dates, are those of the supplied days on which that pair clashes.
- The list that collects problems counts all that it's given, and keeps the first 1,000.

#### Replies
- Each reply has been handed to the network before the next request is read.

### Where the proofs stop
- The proof about missed commits takes it that no two of a track's periods share a name, or the key that their overrides are filed under, and that no key passes to another period within one commit. Those are only tested. That each save records its changes for it is proved separately.
- They leave out that a renamed period keeps its overrides when a later SET changes it in the schedule.
- They take the store's word that it saves a change whole, and reads back what it saved. At startup the ranges of the saved values are checked, but the season isn't checked again. So they call a site that an earlier build saved safe only if it was. To find out, CHECK a draft of each subject.
- They begin at a parsed request, and say nothing of how a number is written in a reply.
- They're about calls that return. Working out a minute's targets is proved never to panic. Elsewhere, indexes and sums that the compiler can't prove are checked at run time.

### Only tested
These things are tested, and have no proof.
- Requests are read, and replies are written, as described above. A session hands the right draft, settings and weather to an edit, a CHECK, a preview or an explanation.
- A CHECK of a held draft is refused, and a client that's let in has the memory for its reply.
- A connection, and so its draft, outlasts a refusal or a pause. Nothing has been saved after `ERR unsaved`.
- A day from more than three days before never matters to a target, and the `checked` count is right.
- A site that was saved before there were stages, before RENAME, or with renamed periods and a clash, opens as it was. Its clashes can be found and mended one at a time.
- A draft catches up at every request, and the server loses track of a rename only as described above.
- A reply gives each override the right name. A period that's added gets the saved overrides of the right removed one, or none.
- Each swap, overlap and orphan gets a line of its own.
- Problems come in the right order, have the right details, and reach the reply. The lines of an explanation before its last are right too.
- No reply gives away another session's draft.
- Every kind of change is kept whole or not at all, with a crash, a power loss or a disk fault at each step. Clients can make changes at the same time.

### Running the checks
Run `stet prove --thorough`, and then `stet test --thorough --scripts`. Together they take about five minutes. The tests in src/scenes/ run the server on a simulated network, disk and clock, and these scripts in test/ run the real build.

| Script | What it does |
|-|-|
| first_session.py | It runs this page's examples, and sends a last line with no end of line. |
| random_sessions.py | It sends 3,600 random requests from three sessions, across restarts, and compares every reply with that of a separate, plain model in test/model/. The lines have to match word for word, though overrides and some problems may come in any order. |
| random_stages.py | It does the same for 40 compartments whose stages are a day or two apart. |
| random_renames.py | It does the same for 4,000 requests that mix renames with overrides and moves. |
| random_catching_up.py | It does the same for drafts that stay open through some 1,500 changes to their schedules. |
| largest_requests.py | It fills every quota but the stages, and then has as many clients as fit in 128 MB send large requests at once. |
| many_problems.py | It has as many clients as fit beside a store of that size, in 48 to 128 MB, each meet over 25,000 problems at once. |
| full_stages.py | It fills all 2,500 stages with every override, in 48 MB. As many clients as fit in 48 to 128 MB then check and commit at once, after renaming every period of a schedule. |
| upgrade.py | It opens sites that three earlier builds saved. |
