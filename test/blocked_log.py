#!/usr/bin/env python3
"""Blocks the log of the built program, $PROGRAM, and checks that nothing else waits for it."""
import os
import time
from concurrent.futures import ThreadPoolExecutor

from daemons import serving
from spikes import CONFIG, ask, check_whole, spike


def press_ctrl_s(keyboard, _log):
    os.write(keyboard, b"\x13")
    time.sleep(0.2)


def fill(_output, log):
    # It's opened again, so that the daemon's own descriptor still blocks.
    with open(f"/proc/self/fd/{log}", "wb", buffering=0) as pipe:
        os.set_blocking(pipe.fileno(), False)
        while pipe.write(b"\n"):
            pass


# How to make each kind of log, and how to block it.
LOGS = {"terminal": (os.openpty, press_ctrl_s), "pipe": (os.pipe, fill)}


def blocked_spike(folder, make, block):
    output, log = make()
    with serving(folder, CONFIG, log=log):
        ask(folder, "status")
        block(output, log)
        check_whole(folder, 1, spike(folder), seconds=3)


with ThreadPoolExecutor(16) as pool:
    cases = [
        pool.submit(case, f"{case.__name__}-{name}", *LOGS[name])
        for case in [blocked_spike]
        for name in LOGS
    ]
for case in cases:
    case.result()
