"""The small and large folders of incidents that keep.py and discard.py work on."""
import json
import sys

from daemons import ask, fault, incident_file, serving, summary_of

INCIDENTS = int(sys.argv[1]) if len(sys.argv) > 1 else 10_000  # in the large folder
CONFIG = {
    "before_ms": 300,
    "after_ms": 200,
    "disk": "180168",  # room for just four faults
    "channels": [{"name": "pd1", "silence_ms": None}],
}


def make_large(folder):
    """Fills a new folder with complete incidents of build bracket-7, with 10 bytes in each CSV."""
    with serving(folder, CONFIG):
        assert ask(folder, "build bracket-7") == ["ok"]
        fault(folder, 1, "pd1")
    summary = summary_of(folder, 1)
    for incident in range(1, INCIDENTS + 1):
        text = json.dumps({**summary, "incident": incident})
        incident_file(folder, incident, "json").write_text(text)
        incident_file(folder, incident, "csv").write_text("x" * 9 + "\n")
