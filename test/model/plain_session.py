"""A plain version of the server's commands and drafts. Requests must be well formed."""
import copy
import datetime
import itertools

from model import plain
from model.plain import APART, DAY, FIELDS, FIRST, TRACKS, stage_on, text
from support.harness import clock

EDITS = ("ADD", "REMOVE", "RENAME", "SET", "INHERIT", "STAGE", "UNSTAGE")
NO_DRAFT = "no_draft begin one with EDIT"
OPEN_DRAFT = "open_draft COMMIT or DISCARD it first"
EMPTY = plain.new_schedule()
parse_date = datetime.date.fromisoformat
period_ids = itertools.count()


class Refused(Exception):
    def __init__(self, error, lines=()):
        self.error, self.lines = error, list(lines)


def need(condition, error):
    if not condition:
        raise Refused(error)


def parse_minutes(word):
    hours, minutes = word.split(":")
    return 60 * int(hours) + int(minutes)


def parse_value(field, word):
    if field != "start":
        return int(word) if field == "ramp" else round(10 * float(word))
    for anchor in ("sunrise", "sunset"):
        if word.startswith(anchor):
            offset = word.removeprefix(anchor) or "+0:00"
            return anchor, parse_minutes(offset[1:]) * (1 if offset[0] == "+" else -1)
    return "clock", parse_minutes(word)


def parse_dates(first, last):
    first, last = parse_date(first), parse_date(last)
    return [first + n * DAY for n in range((last - first).days + 1)]


def index_of(schedule, track, name):
    names = [period["name"] for period in schedule[track]]
    need(name in names, f"missing there's no period {track} {name}")
    return names.index(name)


def checked(site):
    if lines := list(plain.problems(site)):
        raise Refused(f"problems {len(lines)} found", lines)
    return site


def find(periods, field, value):
    return next((period for period in periods if period[field] == value), None)


def follow(name, versions, adopts):
    """Returns the period that an override ends up on, given a track's periods after each commit."""
    period, name = find(versions[0], "name", name), name.rstrip(APART)
    for before, after in zip(versions, versions[1:]):
        added = [each for each in after if adopts and not find(before, "id", each["id"])]
        period = (period and find(after, "id", period["id"])) or find(added, "name", name)
        name = period["name"] if period else name
    return period


def carry_overrides(own, versions, removed=EMPTY, adopts=True):
    """Unlike the server, this keeps overrides by name, and renames them when their schedule changes."""
    names = {}
    for track in TRACKS:
        fields, taken, new_names, orphans = {}, set(), {}, {}
        for key in (key for key in own["overrides"] if key[0] == track):
            fields.setdefault(key[1], []).append(key[2])
        for name in fields:
            was = find(versions[0][track], "name", name)
            now = follow(name, [version[track] for version in versions], adopts)
            if now and taken.isdisjoint(settings := {(now["name"], field) for field in fields[name]}):
                new_names[name] = now["name"]
                taken |= settings
            elif gone := was and find(removed[track], "id", was["id"]):
                orphans[name] = gone["name"]
            else:
                orphans[name] = name.rstrip(APART)
        for name, new_name in orphans.items():
            while new_name in new_names.values() or find(versions[-1][track], "name", new_name):
                new_name += APART
            new_names[name] = new_name
        names[track] = new_names
    own["overrides"] = {(track, names[track][name], f): value for (track, name, f), value in own["overrides"].items()}


def names_by_id(schedule):
    return {period["id"]: period["name"] for track in TRACKS for period in schedule[track]}


def versions_of(name, commits):
    return [schedules.get(name, EMPTY) for schedules in commits]


def renamed_in(versions):
    names = [names_by_id(version) for version in versions]
    return {each for was, now in zip(names, names[1:]) for each in was if now.get(each, was[each]) != was[each]}


def is_past_the_limit(name, commits):
    """Whether these commits are ones that README.md says a draft can't follow."""
    versions = versions_of(name, commits)
    renamed = renamed_in(versions)
    last_missing = max((n for n, schedules in enumerate(commits) if name not in schedules), default=0)
    for n in range(last_missing):
        for deleted in commits[n].keys() - commits[n + 1].keys():
            renamed |= renamed_in(versions_of(deleted, commits[: n + 1]))
    return bool(renamed - names_by_id(versions[-1]).keys())


def caught_up(stages, commits):
    """Unlike the server, this has every commit since the draft's last request, and follows each in turn."""
    stages = copy.deepcopy(stages)
    for own in (stages or {}).values():
        follows = own["follows"]
        carry_overrides(own, versions_of(follows, commits), adopts=not is_past_the_limit(follows, commits))
    return stages


def give_up_one(own, shared, keys):
    """The first orphan goes first. As in the server, the last overridden period fills a gap in the order."""
    order = list(dict.fromkeys(each[:2] for each in own["overrides"]))
    key = min(keys, key=lambda each: (bool(find(shared[each[0]], "name", each[1])), order.index(each[:2])))
    del own["overrides"][key]
    if all(each[:2] != key[:2] for each in own["overrides"]):
        order[order.index(key[:2])] = order[-1]
    own["overrides"] = dict(sorted(own["overrides"].items(), key=lambda item: order.index(item[0][:2])))


def move(own, follows, schedules):
    """Of overrides with one name, the one that applies keeps it, or else the first."""
    if follows != own["follows"]:
        shared, names = schedules.get(own["follows"], EMPTY), {}
        overridden = dict.fromkeys(key[:2] for key in own["overrides"])
        for track, name in sorted(overridden, key=lambda key: not find(shared[key[0]], "name", key[1])):
            new_name = name.rstrip(APART)
            while (track, new_name) in names.values():
                new_name += APART
            names[track, name] = track, new_name
        own["overrides"] = {(*names[key[:2]], key[2]): value for key, value in own["overrides"].items()}
    own["follows"] = follows


def edit_schedule(shared, removed, base, words):
    match words:
        case ["STAGE" | "UNSTAGE", *_] | [*_, "in", _]:
            raise Refused("scope only a compartment has stages")
        case ["ADD", track, name, *values]:
            is_new = all(period["name"] != name for period in shared[track])
            need(is_new, f"exists there's already a period {track} {name}")
            index = index_of(shared, track, values[5]) if values[4:] else len(shared[track])
            period = {"name": name, "id": next(period_ids)}
            if earlier := find(reversed(removed[track]), "name", name):
                removed[track].remove(period := earlier)
            shared[track].insert(index, period | {f: parse_value(f, v) for f, v in zip(FIELDS, values)})
        case ["REMOVE", track, name]:
            period = shared[track].pop(index_of(shared, track, name))
            if base and find(base[track], "id", period["id"]):
                removed[track].append(period)
        case ["RENAME", track, name, new_name]:
            period = shared[track][index_of(shared, track, name)]
            is_free = find(shared[track], "name", new_name) in (None, period)
            need(is_free, f"exists there's already a period {track} {new_name}")
            period["name"] = new_name
        case ["SET", "margin", margin]:
            shared["margin"] = parse_value("margin", margin)
        case ["SET", "season", *dates]:
            shared["season"] = None if dates == ["all"] else tuple(map(parse_date, dates))
        case ["SET", "light", low, high]:
            shared["light"] = int(low), int(high)
        case ["SET", track, name, field, value]:
            shared[track][index_of(shared, track, name)][field] = parse_value(field, value)
        case _:
            raise Refused("scope only a compartment inherits")


def edit_compartment(stages, schedules, words):
    match words:
        case ["SET", "season", *_]:
            raise Refused("scope only a schedule has a season")
        case ["RENAME", *_]:
            raise Refused("scope only a schedule can rename its periods")
        case ["ADD" | "REMOVE", *_] | ["SET", "margin", *_]:
            edit_stage(stages[FIRST], schedules, words[:2])
        case ["STAGE", day, *named]:
            date = parse_date(day)
            own = stages[date] if date in stages else copy.deepcopy(stages[stage_on(stages, date)])
            follows = named[0] if named else own["follows"]
            need(follows in schedules, f"missing there's no schedule {follows}")
            need(len(stages.keys() - {FIRST} | {date}) <= 24, "full there's room for 24 dated stages")
            move(own, follows, schedules)
            stages[date] = own
        case ["UNSTAGE", day]:
            need(stages.pop(parse_date(day), None), f"missing there's no stage {day}")
        case [*change, "in", day]:
            need(own := stages.get(FIRST if day == "first" else parse_date(day)), f"missing there's no stage {day}")
            edit_stage(own, schedules, change)
        case _:
            need(len(stages) == 1, "scope this draft has dated stages, so end with in date or in first")
            edit_stage(stages[FIRST], schedules, words)


def edit_stage(own, schedules, words):
    need(shared := schedules.get(own["follows"]), f"missing there's no schedule {own['follows']}")
    match words:
        case ["SET", "light", low, high]:
            own["light"] = int(low), int(high)
        case ["INHERIT", "light"]:
            own["light"] = None
        case ["SET", track, name, field, value]:
            index_of(shared, track, name)
            own["overrides"][track, name, field] = parse_value(field, value)
        case ["INHERIT", track, name, field]:
            named = [key for key in own["overrides"] if (key[0], key[1].rstrip(APART)) == (track, name)]
            if not named:
                index_of(shared, track, name)
            if keys := [key for key in named if key[2] == field]:
                give_up_one(own, shared, keys)
        case _:
            raise Refused("scope the margin and the list of periods belong to the shared schedule")


def stages_of(site, kind, name):
    need(name in site[kind], f"missing there's no {kind} {name}")
    return plain.stages_of(site, kind, name)


def settings_of(site, stage, own):
    need(settings := plain.stage_settings(site, stage, own), f"missing there's no schedule {own['follows']}")
    return settings


def show(site, kind, name, date):
    stages = stages_of(site, kind, name)
    stage = stage_on(stages, date)
    own = stages[stage]
    settings = settings_of(site, stage, own)
    yield f"margin {settings['margin'] / 10}"
    yield "light {} {}".format(*settings["light"])
    for track in TRACKS:
        for period in settings[track]:
            yield f"period {track} {period['name']} " + " ".join(text(f, period[f]) for f in FIELDS)
    if kind == "schedule" and (season := site[kind][name]["season"]):
        yield "season {} {}".format(*season)
    if kind == "compartment":
        yield f"follows {own['follows']}"
        if own["light"]:
            yield "override light {} {}".format(*own["light"])
        for key, value in own["overrides"].items():
            yield f"override {' '.join(key).replace(APART, '')} {text(key[2], value)}"
        for each in sorted(stages)[1:]:
            yield f"stage {each} {stages[each]['follows']}"


def runnable(site, subject, dates):
    stages = {stage: settings_of(site, stage, own) for stage, own in sorted(stages_of(site, *subject).items())}
    for settings in stages.values():
        for track in TRACKS:
            need(settings[track], f"missing {' '.join(subject)} needs a heat period and a vent period")
    for date in dates:
        need(date in site["days"], f"missing there's no daylight for {date}")
    return stages


class Store:
    def __init__(self):
        self.site, self.weather = {"schedule": {}, "compartment": {}, "days": {}}, {}
        self.commits = [{}]  # Every version of the schedules.

    def save(self, site):
        self.site = site
        self.commits.append(site["schedule"])


class Session:
    def __init__(self, store):
        self.store = store
        self.subject = self.base = self.draft = None
        self.is_held = False

    def view(self):
        site = copy.deepcopy(self.store.site)
        if self.subject:
            kind, name = self.subject
            site[kind][name] = self.caught_up(self.draft)
            if kind == "schedule":
                committed = self.store.site[kind].get(name)
                for own in (own for stages in site["compartment"].values() for own in stages.values()):
                    if own["follows"] == name:
                        carry_overrides(own, [committed, self.draft], self.removed, adopts=False)
        return site

    def caught_up(self, draft):
        return caught_up(draft, self.store.commits[self.seen :]) if self.subject[0] == "compartment" else draft

    def is_current(self):
        kind, name = self.subject
        return self.store.site[kind].get(name) == self.caught_up(self.base)

    def reply(self, request):
        """Returns the lines of data, and the OK or ERR line."""
        if self.subject:
            self.base, self.draft = self.caught_up(self.base), self.caught_up(self.draft)
        self.seen = len(self.store.commits) - 1
        try:
            return list(self.run(request.split())), "OK"
        except Refused as refusal:
            if request.startswith("EDIT ") and self.subject:
                self.is_held = True
            return refusal.lines, f"ERR {refusal.error}"

    def begin(self, kind, name, follows=None):
        base = self.store.site[kind].get(name)
        if kind == "schedule":
            draft = base or plain.new_schedule()
        else:
            follows = follows or (base and base[FIRST]["follows"])
            need(follows, f"missing compartment {name} is new, so name the schedule that it follows")
            need(follows in self.store.site["schedule"], f"missing there's no schedule {follows}")
            draft = copy.deepcopy(base or {FIRST: plain.new_stage(follows)})
            move(draft[FIRST], follows, self.store.site["schedule"])
        need(not self.subject, OPEN_DRAFT)
        self.subject, self.base, self.draft = (kind, name), base, copy.deepcopy(draft)
        self.removed = plain.new_schedule()

    def run(self, words):
        store, view, changed = self.store, self.view(), copy.deepcopy(self.store.site)
        match words:
            case [command, *_] if self.is_held and command in (*EDITS, "CHECK", "COMMIT"):
                raise Refused(f"held RESUME or DISCARD the draft of {' '.join(self.subject)}")
            case ["EDIT", *subject]:
                self.begin(*subject)
            case [command, *_] if command in EDITS:
                need(self.subject, NO_DRAFT)
                if self.subject[0] == "schedule":
                    edit_schedule(self.draft, self.removed, self.base, words)
                else:
                    stages = view["compartment"][self.subject[1]]
                    edit_compartment(stages, view["schedule"], words)
                    self.draft = stages
            case ["CHECK" | "COMMIT"]:
                need(self.subject, NO_DRAFT)
                kind, name = self.subject
                need(self.is_current(), "stale someone else has changed it since this draft began")
                yield f"checked {plain.days_text(len(plain.checked_dates(checked(view), kind, name)))}"
                if words == ["COMMIT"]:
                    store.save(view)
                    self.subject = None
            case ["DISCARD"]:
                need(self.subject, NO_DRAFT)
                self.subject, self.is_held = None, False
            case ["RESUME"]:
                need(self.subject, NO_DRAFT)
                self.is_held = False
            case ["DELETE", kind, name]:
                need(not self.subject, OPEN_DRAFT)
                need(changed[kind].pop(name, None), f"missing there's no {kind} {name}")
                store.save(checked(changed))
            case ["DAYLIGHT", first, *days]:
                for n, times in enumerate(days):
                    changed["days"][parse_date(first) + n * DAY] = tuple(map(parse_minutes, times.split("-")))
                store.site = checked(changed)
            case ["WEATHER", date, *readings]:
                pairs = (reading.split("=") for reading in readings)
                store.weather[parse_date(date)] = {parse_minutes(time): int(radiation) for time, radiation in pairs}
            case ["FORGET", first, last]:
                for date in parse_dates(first, last):
                    changed["days"].pop(date, None)
                store.site = checked(changed)
                for date in parse_dates(first, last):
                    store.weather.pop(date, None)
            case ["DAYS"]:
                for date, (sunrise, sunset) in sorted(view["days"].items()):
                    yield f"day {date} {clock(sunrise)}-{clock(sunset)}"
            case ["READINGS", date]:
                for minute, radiation in store.weather.get(parse_date(date), {}).items():
                    yield f"reading {clock(minute)} {radiation}"
            case ["LIST"]:
                yield from sorted(f"schedule {name}" for name in view["schedule"])
                for name, stages in sorted(view["compartment"].items()):
                    yield f"compartment {name} {stages[FIRST]['follows']}"
            case ["SHOW", kind, name, *day]:
                yield from show(view, kind, name, parse_date(day[0]) if day else FIRST)
            case ["PREVIEW" | "AVERAGES", kind, name, first, last, *rest]:
                dates, step = parse_dates(first, last), int(rest[0]) if rest else None
                settings = runnable(view, (kind, name), dates)
                for date in dates:
                    yield from plain.preview(settings, view["days"], date, store.weather.get(date, {}), step)
            case ["EXPLAIN", kind, name, day, time]:
                date = parse_date(day)
                runnable(view, (kind, name), [date])
                yield from plain.explain(view, (kind, name), date, parse_minutes(time), store.weather.get(date, {}))
            case _:
                raise ValueError(words)
