"""Helpers for the scripts that run the built program, $PROGRAM, as a daemon."""
import contextlib
import csv
import json
import os
import socket
import subprocess
import time
from concurrent.futures import ThreadPoolExecutor
from pathlib import Path

SPARE_MB = 64  # what the daemon may take beyond `memory`, for itself and the rows that it's writing


def command_line(folder, *arguments):
    return [os.environ["PROGRAM"], "--dir", folder, *arguments]


def command(folder, *arguments):
    words = command_line(folder, *arguments)
    return subprocess.run(words, capture_output=True, text=True, timeout=50)


def listed(folder, *options):
    result = command(folder, "list", *options)
    assert result.returncode == 0, result.stderr
    return list(csv.DictReader(result.stdout.splitlines()))


@contextlib.contextmanager
def serving(folder, config, under=(), log=None):
    with open(f"{folder}.json", "w") as file:
        json.dump(config, file)
    words = command_line(folder, "serve", "--config", f"{folder}.json")
    daemon = subprocess.Popen([*under, *words], stderr=log)
    try:
        yield daemon
    finally:
        daemon.kill()
        daemon.wait()


def connect(folder):
    for _ in range(200):
        connection = socket.socket(socket.AF_UNIX)
        try:
            connection.connect(f"{folder}/socket")
            return connection
        except OSError:
            time.sleep(0.05)
    raise SystemExit("the daemon didn't start")


def send(folder, data):
    # This reader leaves without reading its answers, which mustn't cost it its last records.
    with connect(folder) as connection:
        connection.sendall(data)


def ask(folder, *lines, seconds=1):
    """Returns the answers to these lines. The daemon may keep it waiting that long, or for any time
    if that's None."""
    with connect(folder) as connection:
        connection.settimeout(seconds)
        connection.sendall("".join(f"{line}\n" for line in lines).encode())
        connection.shutdown(socket.SHUT_WR)
        return connection.makefile().read().splitlines()


def status(folder, seconds=1):
    [answer] = ask(folder, "status", seconds=seconds)
    assert answer.startswith("ok "), answer
    return json.loads(answer[3:])


def fault(folder, incident, channel):
    """Makes the next incident, which has 1,000 records, and waits until it's complete."""
    records = "".join(f"{number} 512.25\n" for number in range(1000, 2000))
    send(folder, f"reader {channel}\n{records}end\ntrigger look\n".encode())
    began = time.monotonic()
    while [row["state"] for row in listed(folder)][incident - 1 :] != ["complete"]:
        assert time.monotonic() - began < 20, f"incident {incident} wasn't saved"
        time.sleep(0.05)


def incident_file(folder, incident, extension):
    return Path(f"{folder}/incidents/{incident:06}.{extension}")


def summary_of(folder, incident):
    return json.loads(incident_file(folder, incident, "json").read_text())


def rows_of(folder, incident):
    """Yields the fields of each row under the header."""
    with incident_file(folder, incident, "csv").open() as file:
        next(file)
        for row in file:
            yield row.split(",")


def wait_until_complete(folder, incident, seconds=40):
    """Returns the incident's summary."""
    deadline = time.monotonic() + seconds
    while True:
        if incident_file(folder, incident, "json").exists():
            summary = summary_of(folder, incident)
            if summary["state"] == "complete":
                return summary
        assert time.monotonic() < deadline, f"incident {incident} of {folder} isn't complete"
        time.sleep(0.05)


def peak_mb(daemon):
    with open(f"/proc/{daemon.pid}/status") as file:
        return next(int(line.split()[1]) for line in file if line.startswith("VmHWM")) // 1024


def run_side_by_side(cases):
    """Each case is a function and its arguments."""
    with ThreadPoolExecutor(len(cases)) as pool:
        for running in [pool.submit(*case) for case in cases]:
            running.result()
