#!/usr/bin/env python3
"""Delays the disk calls of the built program, $PROGRAM, and checks that it goes on recording."""
import os
import subprocess
import sys
from concurrent.futures import ThreadPoolExecutor

from daemons import connect, send, serving
from spikes import CONFIG, check_whole, spike, wait_until_complete

# With -D, the daemon is still this script's own child.
STRACE = ["strace", "-D", "-f", "-o", os.devnull]
SLOW_RENAME = [*STRACE, "-P", "000001.json", "-e", "inject=renameat:delay_enter=4s"]


def slow_summary(folder):
    with serving(folder, CONFIG, under=SLOW_RENAME):
        check_whole(folder, 1, spike(folder))


def slow_discard(folder):
    records = "".join(f"{number} 512.25\n" for number in range(1000, 2000))
    with serving(folder, CONFIG) as daemon:
        send(folder, f"reader o2\n{records}end\ntrigger look\n".encode())
        wait_until_complete(folder, 1)
    daemon.wait()

    with serving(folder, CONFIG, under=SLOW_RENAME), connect(folder) as operator:
        last = spike(folder, lambda number: number == 15 and operator.sendall(b"discard 1\n"))
        assert operator.makefile().readline() == "ok\n"
        check_whole(folder, 2, last)


if subprocess.run(" ".join([*STRACE, "true"]), shell=True, capture_output=True).stderr:
    with open(os.environ["SKIP_FILE"], "w") as file:
        file.write("it needs a working strace")
    sys.exit()

with ThreadPoolExecutor(16) as pool:
    cases = [pool.submit(slow_summary, "summary"), pool.submit(slow_discard, "discard")]
for case in cases:
    case.result()
