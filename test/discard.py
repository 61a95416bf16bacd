#!/usr/bin/env python3
"""Discards and lists incidents with the built program, $PROGRAM, in small and large folders."""
import time

from daemons import ask, command, fault, incident_file, listed, serving
from folders import CONFIG, INCIDENTS, make_large


def discard_through_a_kill(folder):
    with serving(folder, CONFIG):
        for incident in [1, 2, 3, 4]:
            fault(folder, incident, "pd1")
        result = command(folder, "discard", "3")
        assert (result.returncode, result.stdout, result.stderr) == (0, "", ""), result
        fault(folder, 5, "pd1")
        assert ask(folder, "discard 5", seconds=None) == ["ok"]

    whole, discarded = ("complete", "45042"), ("discarded", "0")
    rows = [(row["state"], row["bytes"]) for row in listed(folder)]
    assert rows == [whole, whole, discarded, whole, discarded], rows


def discard_among_many(folder):
    make_large(folder)

    # The first 50 are kept, and the next is as large as a fault with two fast photodiodes.
    note = "n" * (65_536 - len("keep 50 "))
    with serving(folder, CONFIG):
        assert ask(folder, *[f"keep {n} {note}" for n in range(1, 51)], seconds=None) == ["ok"] * 50
    incident_file(folder, 51, "csv").write_bytes(b"x" * 112_000_000)

    with serving(folder, CONFIG):
        began = time.monotonic()
        answers = ask(folder, *[f"discard {n}" for n in range(1, 151)], seconds=None)
        print(f"150 discards among {INCIDENTS:,} incidents took {time.monotonic() - began:.1f} s")
    assert [line.split()[0] for line in answers] == ["error"] * 50 + ["ok"] * 100

    whole, discarded = ("complete", "10"), ("discarded", "0")
    rows = [(row["state"], row["bytes"]) for row in listed(folder)]
    assert rows == [whole] * 50 + [discarded] * 100 + [whole] * (INCIDENTS - 150)


discard_through_a_kill("small")
discard_among_many("large")
