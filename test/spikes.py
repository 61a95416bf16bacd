"""Helpers for the scripts that hold up the daemon's disk or its log while a reading spikes."""
import json
import os
import time

from daemons import connect

CONFIG = {
    "before_ms": 3000,
    "after_ms": 2000,
    "channels": [{"name": "o2", "silence_ms": None, "thresholds": [{"trip": 1000, "recover": 800}]}],
}


def ask(folder, line):
    """Returns the answer, which has to come within a second."""
    with connect(folder) as connection:
        connection.settimeout(1)
        connection.sendall(f"{line}\n".encode())
        return connection.makefile().readline().strip()


def spike(folder, after_record=lambda number: None):
    """Sends records 1 to 50, crossing at 10. Returns the last one that was surely in the window,
    which is 28 unless this script fell behind."""
    sent_at = {}
    with connect(folder) as reader:
        reader.sendall(b"reader o2\n")
        began = time.monotonic()
        for number in range(1, 51):
            time.sleep(max(0, began + number / 10 - time.monotonic()))
            sent_at[number] = time.monotonic()
            reader.sendall(b"%d %d\n" % (number, 1500 if number == 10 else 500))
            after_record(number)
            assert ask(folder, "status").startswith("ok")
        reader.sendall(b"end\n")
    return max(number for number, at in sent_at.items() if at < sent_at[10] + 1.85)


def wait_until_complete(folder, incident, seconds=40):
    path = f"{folder}/incidents/{incident:06}.json"
    deadline = time.monotonic() + seconds
    while True:
        if os.path.exists(path):
            with open(path) as file:
                summary = json.load(file)
            if summary["state"] == "complete":
                return summary
        assert time.monotonic() < deadline, f"{path} isn't complete"
        time.sleep(0.05)


def check_whole(folder, incident, last, seconds=40):
    summary = wait_until_complete(folder, incident, seconds)
    with open(f"{folder}/incidents/{incident:06}.csv") as file:
        numbers = [int(row.split(",")[3]) for row in list(file)[1:]]
    assert numbers == list(range(1, max(len(numbers), last) + 1)), (folder, numbers)
    assert [run["gaps"] for run in summary["runs"]] == [[]], (folder, summary)
