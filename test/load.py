#!/usr/bin/env python3
"""Floods the built program, $PROGRAM, from several readers at once, and checks every record."""
import os
import signal
import socket
import sys
import threading
import time

from daemons import SPARE_MB, connect, peak_mb, rows_of, send, serving, status, summary_of

CHANNELS = ["a", "b", "c", "d"]
RECORDS = int(sys.argv[1]) if len(sys.argv) > 1 else 500_000  # for each channel


def totals(folder):
    channels = status(folder, seconds=None)["channels"]
    return sum(channel["totals"]["records"] for channel in channels)


def flood(folder, memory_mb):
    """Returns how many records were lost. Every thousandth number is never sent."""
    config = {
        "before_ms": 600_000,
        "after_ms": 600_000,
        "memory": f"{memory_mb}M",
        "channels": [
            {"name": name, "silence_ms": None, "thresholds": [{"trip": 900, "recover": 1}]}
            for name in CHANNELS
        ],
    }
    sent = [number for number in range(RECORDS) if number % 1000 != 500]
    lines = "".join(f"{n} {1000 if n == RECORDS // 2 + 1 else 20.5} x={n}\n" for n in sent)

    with serving(folder, config) as daemon:
        totals(folder)
        began = time.monotonic()
        readers = [
            threading.Thread(target=send, args=(folder, f"reader {name}\n{lines}end\n".encode()))
            for name in CHANNELS
        ]
        for reader in readers:
            reader.start()
        while totals(folder) < len(sent) * len(CHANNELS):
            assert time.monotonic() - began < 50, "records went missing"
            time.sleep(0.05)
        seconds = time.monotonic() - began
        peak = peak_mb(daemon)
        daemon.terminate()
        assert daemon.wait(40) == 0

    summary = summary_of(folder, 1)
    assert [(each["cause"], each["count"]) for each in summary["triggers"]] == [("above", 1)] * 4
    seen = {name: bytearray(RECORDS) for name in CHANNELS}
    saved = 0
    for _, channel, _, number, _, _, extra in rows_of(folder, 1):
        assert extra == f"x={number}\n"
        seen[channel][int(number)] += 1
        saved += 1
    for run in summary["runs"]:
        assert run["received"] == len(sent)
        for gap in run["gaps"]:
            for number in range(gap["first"], gap["last"] + 1):
                seen[run["channel"]][number] += 1
    assert all(marks == bytes([1]) * RECORDS for marks in seen.values())
    assert saved == sum(run["saved"] for run in summary["runs"])

    total = len(sent) * len(CHANNELS)
    print(f"{memory_mb} MB: {total / seconds:,.0f} records/s, saved {saved:,} of {total:,}, "
          f"peak {peak} MB")
    assert peak <= memory_mb + SPARE_MB
    return total - saved


def stop_with_backlog(folder, stop):
    """Fills every way in while the daemon is paused, and checks that stopping it saves all of that:
    a reader's socket, connections that aren't accepted yet, and a signal to trigger."""
    config = {"after_ms": 600_000, "channels": [{"name": "a", "silence_ms": None}]}
    data = "".join(f"{n} 20.5\n" for n in range(400_000)).encode()
    waiting = 100

    with serving(folder, config) as daemon:
        with connect(folder) as connection:
            connection.setsockopt(socket.SOL_SOCKET, socket.SO_SNDBUF, len(data))
            connection.sendall(b"reader a\ntrigger\n")
            answers = connection.makefile()
            assert [answers.readline() for _ in range(2)] == ["ok run 1\n", "ok incident 1\n"]
            daemon.send_signal(signal.SIGSTOP)
            os.waitpid(daemon.pid, os.WUNTRACED)
            connection.setblocking(False)
            sent = data[: connection.send(data)].count(b"\n")
            for _ in range(waiting):
                send(folder, b"reader a\n0 20.5\nend\n")
            for each in [signal.SIGUSR1, stop, signal.SIGCONT]:
                daemon.send_signal(each)
            assert daemon.wait(40) == 0

    rows = [tuple(map(int, row[2:4])) for row in rows_of(folder, 1)]
    notes = [each["subject"] for each in summary_of(folder, 1)["triggers"]]
    backlog = [number for run, number in rows if run == 1]
    found = (len(backlog), len(rows) - len(backlog), notes)
    assert found == (sent, waiting, ["", "SIGUSR1"]), f"{found} of {sent} and {waiting}"
    assert backlog == list(range(sent))
    print(f"a backlog of {sent:,} records was saved")


for stop in [signal.SIGHUP, signal.SIGINT, signal.SIGTERM]:
    stop_with_backlog(stop.name, stop)
assert flood("roomy", RECORDS // 1000) == 0
assert flood("tight", 8) > 0
