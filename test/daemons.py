"""Helpers for the scripts that run the built program, $PROGRAM, as a daemon."""
import contextlib
import json
import os
import socket
import subprocess
import time

SPARE_MB = 64  # what the daemon may take beyond `memory`, for itself and the rows that it's writing


@contextlib.contextmanager
def serving(folder, config, under=(), log=None):
    with open(f"{folder}.json", "w") as file:
        json.dump(config, file)
    command = [os.environ["PROGRAM"], "--dir", folder, "serve", "--config", f"{folder}.json"]
    daemon = subprocess.Popen([*under, *command], stderr=log)
    try:
        yield daemon
    finally:
        daemon.kill()


def connect(folder):
    for _ in range(200):
        connection = socket.socket(socket.AF_UNIX)
        try:
            connection.connect(f"{folder}/socket")
            return connection
        except OSError:
            time.sleep(0.05)
    raise SystemExit("the daemon didn't start")


def send(folder, data):
    # This reader leaves without reading its answers, which mustn't cost it its last records.
    with connect(folder) as connection:
        connection.sendall(data)


def peak_mb(daemon):
    with open(f"/proc/{daemon.pid}/status") as file:
        return next(int(line.split()[1]) for line in file if line.startswith("VmHWM")) // 1024
