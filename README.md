# faultbox: the seconds around the fault

A Linux daemon that holds a metal printer's recent sensor records in memory. When a reading crosses a threshold, a reader vanishes or an operator asks, it freezes the lead-up, records the aftermath, and saves both as one incident, with the powder layer and a list of any missing records.

## Try it

    stet build -o tmp/faultbox
    tmp/faultbox --dir data serve --config printer.json &
    sleep 1
    tmp/faultbox --dir data layer 41
    printf '1 700\n2 1001\n3 999\n5 1002\nend\n' | tmp/faultbox --dir data feed oxygen
    tmp/faultbox --dir data trigger "recoater scraped"
    tmp/faultbox --dir data status
    sleep 6
    cat data/incidents/000001.json data/incidents/000001.csv
    kill $!

That makes one incident with two triggers, and lists record 4 as a gap.

The daemon stays in the foreground and logs to standard error. SIGUSR1 is a trigger. SIGTERM, SIGINT and SIGHUP make it save what it has captured and exit. Exit codes are 1 for a failure, and 2 for a bad command line or config.

## The config

printer.json is an example. Only `channels` is required.

| Setting | Default | Meaning |
|-|-|-|
| `before_ms`, `after_ms` | 10000, 5000 | The lead-up and the aftermath of each trigger |
| `memory` | `"256M"` | For records, each counted as 160 bytes plus its text. Lead-ups may use three quarters, which is about 1.2 million short records by default |
| `disk` | `"10G"` | For all the CSV files. Keep it below what the file system has free |
| `sample_every_ms` | 10000 | How often each channel's newest record is saved between incidents |
| A channel's `thresholds` | none | Each triggers when a reading reaches `trip`, and not again until one is back at `recover`. It's an upper limit if `recover` is below `trip`, and else a lower one |
| A channel's `silence_ms` | 5000 | How long a connected reader may send no record. `null` is no limit |

## Readers

A reader connects to the Unix socket `DIR/socket` and writes lines, or prints its records and `end` into `faultbox feed CHANNEL [--run NAME]`. Anyone who may write to the socket is trusted, so set the daemon's umask to suit.

| Line | Meaning |
|-|-|
| `reader CHANNEL [RUN]` | Begins a stream. Without a RUN name, the numbering starts afresh. With one that was used before it goes on, and records that are sent again are dropped |
| `NUMBER VALUE [EXTRA]` | A record, with single spaces between its parts. Numbers count up by one, and may arrive out of order |
| `end` | The reader is leaving on purpose. A connection that closes without it is a fault |
| `layer N` | The powder layer that's being printed from now on |
| `trigger NOTE`, `status` | The operator's commands |

Each line but a record is answered with `ok …` or `error …`, which a reader may ignore.

## What's saved

- `incidents/000001.csv` has the columns `time,channel,run,number,layer,value,extra`, in order of arrival. It's written while the incident goes on.
- `incidents/000001.json` has the window, the layer and the triggers. For each run it has the `gaps`, and how many records were `received` and `saved`, which differ if the daemon had to drop some. Its `state` is `recording`, `complete`, `interrupted` if the daemon stopped first (see `recorded_until`), or `discarded` if its records made way for a newer incident's. Leave both files in place while it's `recording`.
- `routine/*.csv` has the routine samples, in the same columns.

## How sure it is

Proved, for every input:
- A run never takes a number twice, and only calls a record a repeat if its number has come before.
- An alarm triggers at most once on readings that never recover, and an armed one triggers on any reading that reaches its threshold.
- A trigger gets an incident that covers its whole lead-up and aftermath. It joins the open incident, which stays open for as long as a new window could overlap it.
- A new record that arrives while a window is being recorded is accounted for, and is kept in memory unless captures have filled it. No routine record is in memory then, and none ever displaces a captured one.
- A run's gaps are exactly the numbers in its range that weren't noted as saved.
- The plan for freeing the disk budget takes no incident while a routine file stays, and no further incident once there's room.

Only tested: parsing, passing each record through those parts, counting the memory in use, noticing vanished readers, moving the lead-up into an incident (against a model), and all that touches the disk or the socket. That includes noting what was saved and carrying out the plan. Simulations try kills, power cuts and a full, failing or hung disk. The scripts in test/ use real signals, and check every record of a flood of two million. That no record is written twice to an incident is also checked as the daemon runs.

On a four-core machine, it saved an aftermath of two million records a second from eight readers without losing one, in 200 MB of memory.
