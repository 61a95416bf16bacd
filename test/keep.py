#!/usr/bin/env python3
"""Keeps and lists incidents with the built program, $PROGRAM, in small and large folders."""
import os
import time

from daemons import ask, command, fault, incident_file, listed, serving
from folders import CONFIG, INCIDENTS, make_large


def keep_through_a_kill(folder):
    assert command(folder, "list").returncode == 1 and not os.path.exists(folder)
    with serving(folder, CONFIG):
        assert ask(folder, "build bracket-7") == ["ok"]
        for incident in [1, 2, 3, 4]:
            fault(folder, incident, "pd1")
        assert command(folder, "keep", "1", "recoater,", "crash").returncode == 0

    # Reading a named pipe would never end.
    os.remove(incident_file(folder, 1, "json"))
    os.mkfifo(incident_file(folder, 1, "json"))
    with serving(folder, CONFIG):
        fault(folder, 5, "pd1")
        assert command(folder, "keep", "2").returncode == 1
    rows = [(row["build"], row["state"], row["bytes"], row["note"]) for row in listed(folder)]
    assert rows == [
        ("", "unreadable", "45042", "recoater, crash"),
        ("bracket-7", "discarded", "0", ""),
        *[("bracket-7", "complete", "45042", "")] * 3,
    ], rows


def keep_among_many(folder):
    make_large(folder)

    # The notes are as long as a line allows, and half of the disk holds 50 of these incidents.
    note = "n" * (65_536 - len("keep 60 "))
    with serving(folder, {**CONFIG, "disk": "1000"}):
        began = time.monotonic()
        lines = [line for n in range(1, 61) for line in [f"keep {n} {note}", f"layer {n}"]]
        answers = ask(folder, *lines, seconds=None)
        print(f"60 keeps among {INCIDENTS:,} incidents took {time.monotonic() - began:.1f} s")
    assert [line.split()[0] for line in answers] == ["ok"] * 100 + ["error", "ok"] * 10

    began = time.monotonic()
    rows = listed(folder, "--build", "bracket-7")
    print(f"listing them took {time.monotonic() - began:.1f} s")
    assert [row["note"] for row in rows] == [note] * 50 + [""] * (INCIDENTS - 50)


keep_through_a_kill("small")
keep_among_many("large")
