#!/usr/bin/env python3
"""Inspects 80 cabins daily for ten years, with corrections, and compares the built program with a
plain model. `status` and `audit` each have to take under a second."""
import dataclasses
import datetime
import os
import random
import subprocess
import time

STORE = [os.environ["PROGRAM"], "store"]
CABINS = sorted(f"C-{number}" for number in range(80))
DATES = [datetime.date(2017, 1, 1) + datetime.timedelta(day) for day in range(3650)]


@dataclasses.dataclass
class Inspection:
    date: datetime.date
    outcome: str
    number: int = 0
    void: str = ""

    def __str__(self):
        return f"{self.date} ann {self.outcome} grip and door checked"


rng = random.Random(1)
recorded = {cabin: [] for cabin in CABINS}
numbered = {cabin: [] for cabin in CABINS}


def one_day(today):
    """Yields the statements of two transactions that overlap, and commit in either order."""
    added = {"a": [], "b": []}
    yield from ["begin a", "begin b"]
    for cabin in CABINS + rng.sample(CABINS, 4):
        name = rng.choice("ab")
        date = today + datetime.timedelta(rng.choice([0, 0, 0, -2, 3]))
        inspection = Inspection(date, rng.choice(["passed", "passed", "failed"]))
        recorded[cabin].append(inspection)
        added[name].append((cabin, inspection))
        yield f"record {name} {cabin} {inspection}"

    for cabin in rng.sample(CABINS, 4):
        if numbered[cabin] and not (wrong := rng.choice(numbered[cabin][-3:])).void:
            wrong.void = f"{today} bo wrong cabin"
            yield f"void {rng.choice('ab')} {cabin} {wrong.number} {wrong.void}"

    for name in rng.sample("ab", 2):
        for cabin, inspection in added[name]:
            numbered[cabin].append(inspection)
            inspection.number = len(numbered[cabin])
        yield f"commit {name}"


def history(cabin):
    return [inspection for inspection in recorded[cabin] if not inspection.void]


def audit():
    for cabin in CABINS:
        for inspection in numbered[cabin]:
            yield f"{cabin} {inspection.number} {inspection}"
            if inspection.void:
                yield f"{cabin} {inspection.number} voided {inspection.void}"


def status(cabin, date, days):
    past = [inspection for inspection in history(cabin) if inspection.date <= date]
    if not past:
        return f"{cabin} uninspected"
    deciding = sorted(past, key=lambda inspection: inspection.date)[-1]
    if deciding.outcome == "failed":
        verdict = "stopped"
    else:
        verdict = "cleared" if (date - deciding.date).days <= days else "overdue"
    return f"{cabin} {verdict} {deciding.number} {deciding}"


def check(command, expected):
    """Returns the best of three times, since the machine may be busy."""
    times = []
    for _ in range(3):
        start = time.monotonic()
        output = subprocess.check_output(STORE + command.split())
        times.append(time.monotonic() - start)
        assert output.decode().splitlines() == expected, f"{command} is wrong"
    print(f"{command} took {min(times):.2f} s")
    return min(times)


statements = "".join(f"{line}\n" for date in DATES for line in one_day(date))
subprocess.check_output(STORE + ["run"], input=statements, text=True)

check("history", [f"{cabin} {inspection}" for cabin in CABINS for inspection in history(cabin)])
assert check("audit", list(audit())) < 1
for date, days in [(DATES[0], 0), (DATES[1000], 1), (DATES[-1], 0)]:
    assert check(f"status {date} {days}", [status(cabin, date, days) for cabin in CABINS]) < 1
