"""Sends a request to both the built server and the plain model, and expects the same reply.

A session in the model can't reach another's draft, so this also shows that no reply gives one away.
"""
from model.plain_session import Session, Store
from support.harness import Client, Server
from support.random_requests import DATES, NAMES, STAGE_DATES, SUBJECTS, rng


def place(line):
    return line.split(":")[0] if line.startswith(("clash ", "empty ")) else line


def normalized(lines, code):
    """Problems and overrides may be in any order, except for one subject's clashes or empty tracks."""
    if code == "problems":
        return sorted(lines, key=place)
    overrides = iter(sorted(line for line in lines if line.startswith("override ")))
    return [next(overrides) if line.startswith("override ") else line for line in lines]


def compare(client, session, request):
    """Returns the outcomes: the reply's code, its kinds of problem, and `staged` if it has a dated period."""
    *lines, status = client.ask(request)
    expected, expected_status = session.reply(request)
    context = request, status, session.view()
    assert status == expected_status, (expected_status, lines[:5], expected[:5], context)
    code = status.removeprefix("ERR ").split()[0]
    for line, wanted in zip(normalized(lines, code), normalized(expected, code), strict=True):
        assert line == wanted, (line, wanted, context)
    staged = {"staged"} if any("@" in line for line in lines) else set()
    return {code} | staged | {line.split()[0] for line in lines if code == "problems"}


def compare_everything(client, session):
    shows = [f"SHOW {kind} {name}" for kind, name in SUBJECTS]
    shows += [f"SHOW compartment {name} {rng.choice(STAGE_DATES)}" for name in NAMES["compartment"]]
    for request in ["LIST", "DAYS", *shows, *(f"READINGS {date}" for date in DATES)]:
        compare(client, session, request)


def run_rounds(play, rounds, sessions):
    """Calls `play` with a (client, session) pair for each session, and restarts the server after each round."""
    store = Store()
    for done in range(rounds + 1):
        with Server():
            pairs = [(Client(), Session(store)) for _ in range(sessions)]
            compare_everything(*pairs[0])
            if done < rounds:
                play(pairs)


def check_coverage(seen, wanted):
    """A run that seldom met one of the wanted outcomes would pass without having tested it."""
    for command, outcomes in wanted.items():
        counts = {outcome: seen[command, outcome] for outcome in outcomes.split()}
        print(command, counts)
        assert min(counts.values()) >= 3
