#!/usr/bin/env python3
"""Blocks the log of the built program, $PROGRAM, and checks that nothing else waits for it."""
import os
import re
import select
import time

from daemons import (
    ask, connect, incident_file, run_side_by_side, send, serving, status, wait_until_complete,
)
from spikes import CONFIG, check_whole, spike

DAMAGED = 12_000  # summaries, which is more than the lines that may wait


def press_ctrl_s(keyboard, _log):
    os.write(keyboard, b"\x13")
    time.sleep(0.2)


def fill(_output, log):
    # It's opened again, so that the daemon's own descriptor still blocks.
    with open(f"/proc/self/fd/{log}", "wb", buffering=0) as pipe:
        os.set_blocking(pipe.fileno(), False)
        while pipe.write(b"\n"):
            pass


# How to make each kind of log, and how to block it.
LOGS = {"terminal": (os.openpty, press_ctrl_s), "pipe": (os.pipe, fill)}


def blocked_spike(folder, make, block):
    output, log = make()
    with serving(folder, CONFIG, log=log):
        status(folder)
        block(output, log)
        check_whole(folder, 1, spike(folder), seconds=3)


def blocked_for_life(folder, make, block):
    """Has each part of the daemon log something, from its start to its end."""
    output, log = make()
    block(output, log)
    os.makedirs(f"{folder}/incidents")
    for name in ["build.json", "incidents/000001.json"]:
        with open(f"{folder}/{name}", "w") as file:
            file.write("junk")

    with serving(folder, CONFIG, log=log) as daemon:
        send(folder, b"reader o2\n" * 7)
        wait_until_complete(folder, 2)
        with connect(folder) as operator:
            operator.settimeout(30)
            operator.sendall(b"keep 2\nrelease 2\ndiscard 2\n")
            answers = operator.makefile()
            assert [answers.readline() for _ in range(3)] == ["ok\n"] * 3
        daemon.terminate()
        assert daemon.wait(15) == 0


def every_line_is_logged_or_counted(folder, make, block):
    output, log = make()
    block(output, log)

    # Each of these gets a line, as do listening, the trigger and its being saved.
    os.makedirs(f"{folder}/incidents")
    for incident in range(1, DAMAGED + 1):
        incident_file(folder, incident, "json").touch()

    with serving(folder, CONFIG, log=log):
        ask(folder, "trigger")
        wait_until_complete(folder, DAMAGED + 1)
        if os.isatty(output):
            os.write(output, b"\x11")
        text, logged, dropped = b"", 0, 0
        while logged + dropped < DAMAGED + 3 and select.select([output], [], [], 10)[0]:
            *lines, text = (text + os.read(output, 1 << 16)).split(b"\n")
            for line in filter(None, lines):
                if count := re.match(rb"the log was held up, so it dropped (\d+) line", line):
                    dropped += int(count[1])
                elif line.startswith((b"listening", b"incident ")):  # and not the runtime's own
                    logged += 1
    assert logged + dropped == DAMAGED + 3 and dropped > 0, (logged, dropped)


run_side_by_side([
    (case, f"{case.__name__}-{name}", *LOGS[name])
    for case in [blocked_spike, blocked_for_life, every_line_is_logged_or_counted]
    for name in LOGS
])
