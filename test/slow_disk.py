#!/usr/bin/env python3
"""Delays the disk calls of the built program, $PROGRAM, and checks that it goes on recording."""
import os
import shutil
import subprocess
import sys

from daemons import connect, fault, incident_file, run_side_by_side, send, serving, status
from spikes import CONFIG, check_whole, spike

STRACE = ["strace", "-q", "-f", "-o", os.devnull]

# With -D, the daemon is still this script's own child.
SLOW_RENAME = [*STRACE, "-D", "-P", "000001.json", "-e", "inject=renameat:delay_enter=4s"]

# Each kind of call that the daemon makes on its files.
STEPS = ["/^open", "/stat", "getdents64", "pread64", "pwrite64", "ftruncate", "/sync", "/^rename",
         "unlinkat"]


def slow_summary(folder):
    with serving(folder, CONFIG, under=SLOW_RENAME):
        check_whole(folder, 1, spike(folder))


def slow_discard(folder):
    with serving(folder, CONFIG):
        fault(folder, 1, "o2")

    with serving(folder, CONFIG, under=SLOW_RENAME), connect(folder) as operator:
        last = spike(folder, lambda number: number == 15 and operator.sendall(b"discard 1\n"))
        assert operator.makefile().readline() == "ok\n"
        check_whole(folder, 2, last)


def slow_step(folder, calls):
    # Over a second, so that a status which waited for one would be late.
    delay = ["-e", f"inject={calls}:delay_enter=1500ms"]
    with serving(folder, CONFIG) as daemon:
        status(folder)
        with subprocess.Popen([*STRACE, *delay, "-p", str(daemon.pid)]) as tracer:
            try:
                last = spike(folder, lambda number: send(folder, b"build b%d\n" % number))
                assert tracer.poll() is None, "strace couldn't attach"
            finally:
                tracer.kill()
        check_whole(folder, 1, last)


def put_back_during_first_rename(folder):
    delay = [*STRACE, "-D", "-P", "000001.json", "-e", "inject=/^rename:delay_enter=6s"]
    files = [incident_file(folder, 1, each) for each in ["csv", "json", "keep"]]
    with serving(folder, CONFIG, under=delay):
        last = spike(folder, lambda number: number == 35 and [f.write_text("old") for f in files])
        check_whole(folder, 2, last)
    assert [file.read_text() for file in files] == ["old"] * 3


def can_trace():
    with subprocess.Popen(["sleep", "1"]) as other:
        return shutil.which("strace") and subprocess.call([*STRACE, "-p", str(other.pid)]) == 0


if not can_trace():
    with open(os.environ["SKIP_FILE"], "w") as file:
        file.write("it needs strace, and leave to attach it to a process")
    sys.exit()

run_side_by_side([
    *[(case, case.__name__) for case in [slow_summary, slow_discard, put_back_during_first_rename]],
    *[(slow_step, f"step{at}", calls) for at, calls in enumerate(STEPS)],
])
