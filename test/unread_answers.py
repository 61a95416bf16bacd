#!/usr/bin/env python3
"""Has readers leave the answers of the built program, $PROGRAM, unread. A few hundred short ones
fill a real socket."""
import contextlib
import subprocess
import time

from daemons import (
    command_line, connect, incident_file, run_side_by_side, serving, status, wait_until_complete,
)

CONFIG = {
    "before_ms": 300,
    "after_ms": 200,
    "channels": [
        {"name": "o2", "silence_ms": 1000, "thresholds": [{"trip": 1000, "recover": 800}]},
    ],
}


@contextlib.contextmanager
def by_feed(folder, exit_code):
    command = command_line(folder, "feed", "o2")
    with subprocess.Popen(command, stdin=subprocess.PIPE, bufsize=0) as feed:
        yield feed.stdin.write
    assert feed.returncode == exit_code, folder


@contextlib.contextmanager
def by_socket(folder, _exit_code):
    with connect(folder) as reader:
        reader.sendall(b"reader o2\n")
        yield reader.sendall


@contextlib.contextmanager
def after_400_layers(folder, route, exit_code):
    status(folder)
    with route(folder, exit_code) as write:
        for number in range(1, 401):
            write(b"layer %d\n%d 500\n" % (number, number))
            time.sleep(0.01)
        yield write


def stray_records(folder, route):
    with serving(folder, CONFIG), after_400_layers(folder, route, 1) as write:
        write(b"end\n")
        with contextlib.suppress(ConnectionError):
            for number in range(1, 50):
                write(b"%d 1500\n" % number)
                time.sleep(0.1)
            raise AssertionError(f"{folder} wasn't cut off")


def last_crossing(folder, route):
    with serving(folder, CONFIG):
        with after_400_layers(folder, route, 0) as write:
            write(b"401 1500\nend\n")
        triggers = wait_until_complete(folder, 1)["triggers"]
        assert status(folder)["open_incident"] is None
    assert [(each["cause"], each["layer"]) for each in triggers] == [("above", 400)], triggers
    assert not incident_file(folder, 2, "json").exists()


run_side_by_side([
    (case, f"{case.__name__}-{route.__name__}", route)
    for case in [stray_records, last_crossing]
    for route in [by_feed, by_socket]
])
