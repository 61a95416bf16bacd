#!/usr/bin/env python3
"""Checks how much memory the built program, $PROGRAM, really takes."""
import time

from daemons import SPARE_MB, connect, peak_mb, send, serving


def bursts(load):
    """Has each of many channels fill the memory in turn, and checks how much the daemon took."""
    memory_mb = 32
    names = [f"c{n}" for n in range(20)]
    config = {
        "before_ms": 600_000 if load == "displaced" else 100,
        "after_ms": 600_000,
        "memory": f"{memory_mb}M",
        "channels": [{"name": name, "silence_ms": None} for name in names],
    }
    lines = "".join(f"{n} 20.5\n" for n in range(200_000))

    with serving(load, config) as daemon:
        if load == "captured":
            send(load, b"trigger\n")
        for name in names:
            send(load, f"reader {name}\n{lines}end\n".encode())
            time.sleep(0.15)
        peak = peak_mb(daemon)

    print(f"{load}: peak {peak} MB, with {memory_mb} MB for records")
    assert peak <= memory_mb + SPARE_MB


def steady(folder):
    """Has many channels send a record each millisecond, for a lead-up that memory can't hold."""
    names = [f"c{n}" for n in range(200)]
    channels = [{"name": name, "silence_ms": None} for name in names]
    config = {"before_ms": 600_000, "memory": "1M", "channels": channels}

    with serving(folder, config) as daemon:
        readers = [connect(folder) for _ in names]
        for name, reader in zip(names, readers):
            reader.sendall(f"reader {name}\n".encode())
        for number in range(5000):
            for reader in readers:
                reader.sendall(b"%d 20.5\n" % number)
            time.sleep(0.001)
        peak = peak_mb(daemon)

    print(f"{folder}: peak {peak} MB, with 1 MB for records")
    assert peak <= 24


steady("steady")

# These are the three ways that a record can leave memory.
for load in ["expired", "displaced", "captured"]:
    bursts(load)
