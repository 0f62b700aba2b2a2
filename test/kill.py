#!/usr/bin/env python3
"""Kills the built program at random moments, as it writes, checkpoints and recovers."""
import itertools
import os
import random
import subprocess
import threading
import time

STORE = [os.environ["PROGRAM"], "store", "--cache-pages", "4"]
ROUNDS = 25


def inspections(name):
    """Returns the four lines that a transaction adds to the history."""
    size = [10, 300, 5000][sum(name.encode()) % 3]
    return [f"{cabin} 2027-01-06 ann passed {name} {'x' * size}" for cabin in "ABCD"]


def feed(pipe, round_number, earlier_commits):
    """Writes transactions until the program dies. Each voids what the one before it recorded of
    cabin D. One more is open throughout."""
    try:
        pipe.write(b"begin open\n")
        for number in itertools.count():
            name = f"t{round_number}.{number}"
            lines = [f"begin {name}", "record open B 2027-01-06 bo failed uncommitted"]
            lines += [f"record {name} {line}" for line in inspections(name)]
            if earlier_commits + number > 0:
                lines.append(f"void {name} D {earlier_commits + number} 2027-01-07 bo {name}")
            lines.append(f"commit {name}\n")
            pipe.write("\n".join(lines).encode())
    except BrokenPipeError:
        pass


def write_until_killed(round_number, earlier_commits):
    """Returns the transactions that were acknowledged."""
    command = STORE + ["run", "--checkpoint-every", "50"]
    with subprocess.Popen(command, stdin=subprocess.PIPE, stdout=subprocess.PIPE, bufsize=0) as run:
        feeder = threading.Thread(target=feed, args=(run.stdin, round_number, earlier_commits))
        feeder.start()
        output = run.stdout.readline()
        time.sleep(random.uniform(0, 0.05))
        run.kill()
        output += run.stdout.read()
        feeder.join()
    assert run.returncode == -9, f"the run ended by itself, with {run.returncode}"
    return [line.split()[1] for line in output.decode().split("\n")[:-1]]


def kill_a_recovery():
    with subprocess.Popen(STORE + ["recover"], stdout=subprocess.DEVNULL) as recovery:
        time.sleep(random.uniform(0, 0.015))
        recovery.kill()
    assert recovery.returncode in (0, -9), f"a recovery failed with {recovery.returncode}"


def history_of(names):
    kept = [lines[cabin] for cabin in range(3) for lines in map(inspections, names)]
    return kept + [inspections(names[-1])[3]]


def audit_of_d(names):
    for number, name in enumerate(names, 1):
        if number > 1:
            yield f"D {number - 1} voided 2027-01-07 bo {name}"
        yield f"D {number} {inspections(name)[3][2:]}"


committed = []
for round_number in range(ROUNDS):
    acknowledged = write_until_killed(round_number, len(committed))
    committed += acknowledged
    for _ in range(random.randrange(3)):
        kill_a_recovery()

    history = subprocess.check_output(STORE + ["history"], text=True).splitlines()
    if history != history_of(committed):
        # The kill may have come between a commit and its reply.
        committed.append(f"t{round_number}.{len(acknowledged)}")
        assert history == history_of(committed), f"the history is wrong after round {round_number}"

    audit = subprocess.check_output(STORE + ["audit", "D"], text=True).splitlines()
    assert audit == list(audit_of_d(committed)), f"the audit is wrong after round {round_number}"

print(f"{len(committed)} transactions outlasted {ROUNDS} kills")
