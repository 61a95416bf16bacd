"""Helpers for the scripts that hold up the daemon's disk or its log while a reading spikes."""
import time

from daemons import connect, rows_of, status, wait_until_complete

CONFIG = {
    "before_ms": 3000,
    "after_ms": 2000,
    "channels": [{"name": "o2", "silence_ms": None, "thresholds": [{"trip": 1000, "recover": 800}]}],
}


def spike(folder, after_record=lambda number: None):
    """Sends records 1 to 50, crossing at 10. Returns the last one that was surely in the window,
    which is 28 unless this script fell behind."""
    sent_at = {}
    with connect(folder) as reader:
        reader.sendall(b"reader o2\n")
        began = time.monotonic()
        for number in range(1, 51):
            time.sleep(max(0, began + number / 10 - time.monotonic()))
            sent_at[number] = time.monotonic()
            reader.sendall(b"%d %d\n" % (number, 1500 if number == 10 else 500))
            after_record(number)
            status(folder)  # This has to be answered within a second.
        reader.sendall(b"end\n")
    return max(number for number, at in sent_at.items() if at < sent_at[10] + 1.85)


def check_whole(folder, incident, last, seconds=40):
    summary = wait_until_complete(folder, incident, seconds)
    numbers = [int(row[3]) for row in rows_of(folder, incident)]
    assert numbers == list(range(1, max(len(numbers), last) + 1)), (folder, numbers)
    assert [run["gaps"] for run in summary["runs"]] == [[]], (folder, summary)
