#!/usr/bin/env python3
"""Keeps, discards and lists incidents with the built program, $PROGRAM, in small and large folders."""
import json
import os
import sys
import time

from daemons import ask, command, fault, listed, serving

INCIDENTS = int(sys.argv[1]) if len(sys.argv) > 1 else 10_000  # in the large folder
CONFIG = {
    "before_ms": 300,
    "after_ms": 200,
    "disk": "180168",  # room for just four faults
    "channels": [{"name": "pd1", "silence_ms": None}],
}


def keep_through_a_kill(folder):
    assert command(folder, "list").returncode == 1 and not os.path.exists(folder)
    with serving(folder, CONFIG):
        assert ask(folder, "build bracket-7") == ["ok"]
        for incident in [1, 2, 3, 4]:
            fault(folder, incident, "pd1")
        assert command(folder, "keep", "1", "recoater,", "crash").returncode == 0

    # Reading a named pipe would never end.
    os.remove(f"{folder}/incidents/000001.json")
    os.mkfifo(f"{folder}/incidents/000001.json")
    with serving(folder, CONFIG):
        fault(folder, 5, "pd1")
        assert command(folder, "keep", "2").returncode == 1
    rows = [(row["build"], row["state"], row["bytes"], row["note"]) for row in listed(folder)]
    assert rows == [
        ("", "unreadable", "45042", "recoater, crash"),
        ("bracket-7", "discarded", "0", ""),
        *[("bracket-7", "complete", "45042", "")] * 3,
    ], rows


def keep_among_many(folder, example):
    os.makedirs(f"{folder}/incidents")
    with open(example) as file:
        summary = json.load(file)
    for incident in range(1, INCIDENTS + 1):
        with open(f"{folder}/incidents/{incident:06}.json", "w") as file:
            json.dump({**summary, "incident": incident}, file)
        with open(f"{folder}/incidents/{incident:06}.csv", "w") as file:
            file.write("x" * 9 + "\n")

    # The notes are as long as a line allows, and half of the disk holds 50 of these incidents.
    note = "n" * (65_536 - len("keep 60 "))
    with serving(folder, {**CONFIG, "disk": "1000"}):
        began = time.monotonic()
        lines = [line for n in range(1, 61) for line in [f"keep {n} {note}", f"layer {n}"]]
        answers = ask(folder, *lines, seconds=None)
        print(f"60 keeps among {INCIDENTS:,} incidents took {time.monotonic() - began:.1f} s")
    assert [line.split()[0] for line in answers] == ["ok"] * 100 + ["error", "ok"] * 10

    began = time.monotonic()
    rows = listed(folder, "--build", "bracket-7")
    print(f"listing them took {time.monotonic() - began:.1f} s")
    assert [row["note"] for row in rows] == [note] * 50 + [""] * (INCIDENTS - 50)


def discard_through_a_kill(folder):
    with serving(folder, CONFIG):
        for incident in [1, 2, 3, 4]:
            fault(folder, incident, "pd1")
        result = command(folder, "discard", "3")
        assert (result.returncode, result.stdout, result.stderr) == (0, "", ""), result
        fault(folder, 5, "pd1")
        assert ask(folder, "discard 5", seconds=None) == ["ok"]

    whole, discarded = ("complete", "45042"), ("discarded", "0")
    rows = [(row["state"], row["bytes"]) for row in listed(folder)]
    assert rows == [whole, whole, discarded, whole, discarded], rows


def discard_among_many(folder):
    # The first 50 are kept, and the next is as large as a fault with two fast photodiodes.
    with open(f"{folder}/incidents/000051.csv", "wb") as file:
        file.write(b"x" * 112_000_000)
    with serving(folder, CONFIG):
        began = time.monotonic()
        answers = ask(folder, *[f"discard {n}" for n in range(1, 151)], seconds=None)
        print(f"150 discards among them took {time.monotonic() - began:.1f} s")
    assert [line.split()[0] for line in answers] == ["error"] * 50 + ["ok"] * 100

    whole, discarded = ("complete", "10"), ("discarded", "0")
    rows = [(row["state"], row["bytes"]) for row in listed(folder)]
    assert rows == [whole] * 50 + [discarded] * 100 + [whole] * (INCIDENTS - 150)


keep_through_a_kill("small")
keep_among_many("large", "small/incidents/000005.json")
discard_through_a_kill("false-alarms")
discard_among_many("large")
