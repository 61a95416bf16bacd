#!/usr/bin/env python3
"""Floods the built program, $PROGRAM, from several readers at once, and checks every record."""
import json
import os
import signal
import socket
import subprocess
import sys
import threading
import time

CHANNELS = ["a", "b", "c", "d"]
RECORDS = int(sys.argv[1]) if len(sys.argv) > 1 else 500_000  # for each channel
SPARE_MB = 64  # what the daemon may take beyond `memory`, for itself and the rows that it's writing


def connect(folder):
    for _ in range(200):
        connection = socket.socket(socket.AF_UNIX)
        try:
            connection.connect(f"{folder}/socket")
            return connection
        except OSError:
            time.sleep(0.05)
    raise SystemExit("the daemon didn't start")


def totals(folder):
    with connect(folder) as connection:
        connection.sendall(b"status\n")
        status = json.loads(connection.makefile().readline()[3:])
    return sum(channel["totals"]["records"] for channel in status["channels"])


def send(folder, data):
    # This reader leaves without reading its answers, which mustn't cost it its last records.
    with connect(folder) as connection:
        connection.sendall(data)


def peak_mb(daemon):
    with open(f"/proc/{daemon.pid}/status") as file:
        return next(int(line.split()[1]) for line in file if line.startswith("VmHWM")) // 1024


def flood(folder, memory_mb):
    """Returns how many records were lost. Every thousandth number is never sent."""
    config = {
        "before_ms": 600_000,
        "after_ms": 600_000,
        "memory": f"{memory_mb}M",
        "channels": [
            {"name": name, "silence_ms": None, "thresholds": [{"trip": 900, "recover": 1}]}
            for name in CHANNELS
        ],
    }
    with open(f"{folder}.json", "w") as file:
        json.dump(config, file)
    sent = [number for number in range(RECORDS) if number % 1000 != 500]
    lines = "".join(f"{n} {1000 if n == RECORDS // 2 + 1 else 20.5} x={n}\n" for n in sent)

    command = [os.environ["PROGRAM"], "--dir", folder, "serve", "--config", f"{folder}.json"]
    daemon = subprocess.Popen(command)
    try:
        totals(folder)
        began = time.monotonic()
        readers = [
            threading.Thread(target=send, args=(folder, f"reader {name}\n{lines}end\n".encode()))
            for name in CHANNELS
        ]
        for reader in readers:
            reader.start()
        while totals(folder) < len(sent) * len(CHANNELS):
            assert time.monotonic() - began < 50, "records went missing"
            time.sleep(0.05)
        seconds = time.monotonic() - began
        peak = peak_mb(daemon)
        daemon.terminate()
        assert daemon.wait(40) == 0
    finally:
        daemon.kill()

    with open(f"{folder}/incidents/000001.json") as file:
        summary = json.load(file)
    assert [(each["cause"], each["count"]) for each in summary["triggers"]] == [("above", 1)] * 4
    seen = {name: bytearray(RECORDS) for name in CHANNELS}
    saved = 0
    with open(f"{folder}/incidents/000001.csv") as file:
        next(file)
        for row in file:
            _, channel, _, number, _, _, extra = row.split(",")
            assert extra == f"x={number}\n"
            seen[channel][int(number)] += 1
            saved += 1
    for run in summary["runs"]:
        assert run["received"] == len(sent)
        for gap in run["gaps"]:
            for number in range(gap["first"], gap["last"] + 1):
                seen[run["channel"]][number] += 1
    assert all(marks == bytes([1]) * RECORDS for marks in seen.values())
    assert saved == sum(run["saved"] for run in summary["runs"])

    total = len(sent) * len(CHANNELS)
    print(f"{memory_mb} MB: {total / seconds:,.0f} records/s, saved {saved:,} of {total:,}, "
          f"peak {peak} MB")
    assert peak <= memory_mb + SPARE_MB
    return total - saved


def stop_with_backlog(folder, stop):
    """Fills every way in while the daemon is paused, and checks that stopping it saves all of that:
    a reader's socket, connections that aren't accepted yet, and a signal to trigger."""
    with open(f"{folder}.json", "w") as file:
        json.dump({"after_ms": 600_000, "channels": [{"name": "a", "silence_ms": None}]}, file)
    data = "".join(f"{n} 20.5\n" for n in range(400_000)).encode()
    waiting = 100

    command = [os.environ["PROGRAM"], "--dir", folder, "serve", "--config", f"{folder}.json"]
    daemon = subprocess.Popen(command)
    try:
        with connect(folder) as connection:
            connection.setsockopt(socket.SOL_SOCKET, socket.SO_SNDBUF, len(data))
            connection.sendall(b"reader a\ntrigger\n")
            answers = connection.makefile()
            assert [answers.readline() for _ in range(2)] == ["ok run 1\n", "ok incident 1\n"]
            daemon.send_signal(signal.SIGSTOP)
            os.waitpid(daemon.pid, os.WUNTRACED)
            connection.setblocking(False)
            sent = data[: connection.send(data)].count(b"\n")
            for _ in range(waiting):
                send(folder, b"reader a\n0 20.5\nend\n")
            for each in [signal.SIGUSR1, stop, signal.SIGCONT]:
                daemon.send_signal(each)
            assert daemon.wait(40) == 0
    finally:
        daemon.kill()

    with open(f"{folder}/incidents/000001.csv") as file:
        rows = [tuple(map(int, row.split(",")[2:4])) for row in list(file)[1:]]
    with open(f"{folder}/incidents/000001.json") as file:
        notes = [each["subject"] for each in json.load(file)["triggers"]]
    backlog = [number for run, number in rows if run == 1]
    found = (len(backlog), len(rows) - len(backlog), notes)
    assert found == (sent, waiting, ["", "SIGUSR1"]), f"{found} of {sent} and {waiting}"
    assert backlog == list(range(sent))
    print(f"a backlog of {sent:,} records was saved")


def bursts(load):
    """Has each of many channels fill the memory in turn, and checks how much the daemon took."""
    memory_mb = 32
    names = [f"c{n}" for n in range(20)]
    config = {
        "before_ms": 600_000 if load == "displaced" else 100,
        "after_ms": 600_000,
        "memory": f"{memory_mb}M",
        "channels": [{"name": name, "silence_ms": None} for name in names],
    }
    with open(f"{load}.json", "w") as file:
        json.dump(config, file)
    lines = "".join(f"{n} 20.5\n" for n in range(200_000))

    command = [os.environ["PROGRAM"], "--dir", load, "serve", "--config", f"{load}.json"]
    daemon = subprocess.Popen(command)
    try:
        if load == "captured":
            send(load, b"trigger\n")
        for name in names:
            send(load, f"reader {name}\n{lines}end\n".encode())
            time.sleep(0.15)
        peak = peak_mb(daemon)
    finally:
        daemon.kill()

    print(f"{load}: peak {peak} MB, with {memory_mb} MB for records")
    assert peak <= memory_mb + SPARE_MB


def steady(folder):
    """Has many channels send a record each millisecond, for a lead-up that memory can't hold."""
    names = [f"c{n}" for n in range(200)]
    channels = [{"name": name, "silence_ms": None} for name in names]
    with open(f"{folder}.json", "w") as file:
        json.dump({"before_ms": 600_000, "memory": "1M", "channels": channels}, file)

    command = [os.environ["PROGRAM"], "--dir", folder, "serve", "--config", f"{folder}.json"]
    daemon = subprocess.Popen(command)
    try:
        readers = [connect(folder) for _ in names]
        for name, reader in zip(names, readers):
            reader.sendall(f"reader {name}\n".encode())
        for number in range(5000):
            for reader in readers:
                reader.sendall(b"%d 20.5\n" % number)
            time.sleep(0.001)
        peak = peak_mb(daemon)
    finally:
        daemon.kill()

    print(f"{folder}: peak {peak} MB, with 1 MB for records")
    assert peak <= 24


steady("steady")

# These are the three ways that a record can leave memory.
for load in ["expired", "displaced", "captured"]:
    bursts(load)
for stop in [signal.SIGHUP, signal.SIGINT, signal.SIGTERM]:
    stop_with_backlog(stop.name, stop)
assert flood("roomy", RECORDS // 1000) == 0
assert flood("tight", 8) > 0
