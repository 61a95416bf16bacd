# faultbox: the seconds around the fault

A metal printer produces far more sensor data than anyone can keep. faultbox is a Linux daemon that holds the last few seconds of it in memory, and saves them when something goes wrong.

Three things are a *trigger*: a reading that crosses a threshold, a sensor's reader that vanishes, and an operator's command. The daemon then freezes the lead-up, records the aftermath, and saves both as one *incident*, with the build, the powder layer and a list of any missing records. Triggers that overlap share an incident.

This page begins with everyday use. Before you rely on faultbox, also read its [limits](#limits) and [what is proved](#what-is-proved-and-what-is-only-tested).

## Try it

Run these commands from the project's folder. They start a daemon whose files go in `data`, and send it four oxygen readings. In printer.json, oxygen trips at 1000.

    stet build -o tmp/faultbox
    tmp/faultbox --dir data serve --config printer.json &
    sleep 1
    tmp/faultbox --dir data build bracket-7
    tmp/faultbox --dir data layer 41
    printf '1 700\n2 1001\n3 999\n5 1002\nend\n' | tmp/faultbox --dir data feed oxygen
    sleep 6
    cat data/incidents/000001.csv data/incidents/000001.json
    tmp/faultbox --dir data status
    tmp/faultbox --dir data keep 1 oxygen leak
    tmp/faultbox --dir data list
    kill $!

That saves one incident, as two files. Its CSV has the records, though your times will differ.

```csv
time,channel,run,number,layer,value,extra
2027-01-08T09:30:03.026Z,oxygen,1,1,41,700,
2027-01-08T09:30:03.026Z,oxygen,1,2,41,1001,
2027-01-08T09:30:03.026Z,oxygen,1,3,41,999,
2027-01-08T09:30:03.026Z,oxygen,1,5,41,1002,
```

Its *summary*, shown here on fewer lines, says what happened. Record 2 triggered. Record 5 didn't, because the reading hadn't recovered in between. Record 4 never came, so it's listed as a *gap*.

```json
{
  "incident": 1,
  "state": "complete",
  "build": "bracket-7",
  "layer": 41,
  "from": "2027-01-08T09:30:00.026Z",
  "until": "2027-01-08T09:30:05.026Z",
  "recorded_until": "2027-01-08T09:30:05.026Z",
  "triggers": [
    {
      "cause": "above",
      "subject": "oxygen",
      "detail": "record 2 read 1001, and the threshold is 1000",
      "build": "bracket-7",
      "layer": 41,
      "at": "2027-01-08T09:30:03.026Z",
      "last_at": "2027-01-08T09:30:03.026Z",
      "count": 1
    }
  ],
  "runs": [
    {
      "channel": "oxygen",
      "run": 1,
      "numbers": { "first": 1, "last": 5 },
      "received": 4,
      "saved": 4,
      "gaps": [{ "first": 4, "last": 4 }],
      "gaps_are_exact": true
    }
  ],
  "channels_without_records": ["gas_flow", "door"],
  "file_bytes": 220
}
```

## Running the daemon

`faultbox --dir DIR serve --config FILE` stays in the foreground and logs to standard error. SIGUSR1 is a trigger. SIGTERM, SIGINT and SIGHUP make it save what it has captured and exit. Every command exits with 1 for a failure or a refusal, and with 2 for a bad command line or config.

The config is a JSON file like printer.json. Only `channels` is required, and each channel needs a `name`. Give each probe a channel of its own, since a channel's readers share its alarms.

| Setting | Default | Meaning |
|-|-|-|
| `before_ms`, `after_ms` | 10000, 5000 | These are the lead-up and the aftermath of each trigger, which make up its *window*. |
| `memory` | `"256M"` | This is the memory for records, each counted as 160 bytes plus its text. Lead-ups may use three quarters, which is about 1.2 million short records by default. The whole process takes more, and peaked at 350 MB with the default full. |
| `disk` | `"10G"` | This is the room for all the CSV files. Summaries don't count. Keep it below what the file system has free. |
| `sample_every_ms` | 10000 | Between incidents, each channel's newest record is saved this often, as a *routine sample*. |
| A channel's `thresholds` | none | Each triggers when a reading reaches `trip`, and not again until one is back at `recover`. It's an upper limit if `recover` is below `trip`, and otherwise a lower one. |
| A channel's `silence_ms` | 5000 | A connected reader that sends no record for this long has vanished. `null` is no limit. Keep it well below `before_ms`. |

When `disk` is used up, routine samples go first, and then the records of the oldest incidents that aren't kept. Their summaries stay. If nothing else can go, the new incident saves the rows that fit, and lists the rest as gaps.

## Sending records

A *reader* is a program of yours that reads one sensor. The simplest kind prints its records, and then `end`, into `faultbox --dir DIR feed CHANNEL [--run NAME]`. A reader can also connect to the Unix socket `DIR/socket`, where it has to send the `reader` line itself.

| Line | Meaning |
|-|-|
| `reader CHANNEL [RUN]` | This begins a stream, on a channel that has to be in the config. |
| `NUMBER VALUE [EXTRA]` | This is a record, with spaces between its parts. Numbers count up by one, and may arrive out of order. |
| `end` | The reader is leaving on purpose. If its connection closes or has another `reader` line first, it has vanished. |

Each line but a record is answered with `ok …` or `error …`, in order, except that answers which don't fit are dropped. A reader may ignore its answers, and is still recorded for as long as it sends.

A record outside a stream gets its connection cut off within 5 seconds, whatever answers it's owed, and `feed` then exits with 1. That's a record before `reader`, after `end`, or after a `reader` line that was refused. So give each of a looping reader's jobs its own `feed`.

A *run* is one unbroken numbering of a channel's records. Without a run name, each stream is a new run. With a name that was used before, the numbering goes on, and records that are sent again are dropped as repeats.

A reader has *renumbered* if its connection sends records for over 2 seconds while its run's highest number doesn't move. That happens when a counter wraps, a reader starts over under its old run name, or one number is garbled. It's a trigger, whatever `silence_ms` is. The latest record begins a new run, which takes over any run name. A fault that has triggered doesn't trigger again there until it has recovered, and one whose records were all dropped triggers there if it's still going on.

A reader that keeps dying is one fault. A channel's vanishings, which include silences and renumberings, form a streak while each comes less than `before_ms` plus `after_ms` after the one before. The first five trigger. Later ones are muted, so they don't begin, lengthen or appear in an incident, though a renumbering still begins its new run. The log says when muting begins. Crossings, the operator's triggers and other channels aren't affected.

## The operator's commands

Write each of these after `faultbox --dir DIR`. All but `list` need the daemon, and can also be sent to its socket as lines, as the printer's controller would do for the build and the layer.

| Command | What it does |
|-|-|
| `build [NAME]` | It says which build is being printed, or that none is. A name is made of letters, digits, `.`, `-` and `_`. The build survives a restart. |
| `layer N` | It says which powder layer is being printed. A change of build makes the layer unknown, so send `build` first. |
| `trigger NOTE` | It saves the moments around now, and prints the incident's number. |
| `status` | It shows what the daemon is holding. |
| `list [--build NAME]` | It prints a row of CSV for each incident, or for each that has a trigger in that build. |
| `keep N [NOTE]` | It protects an incident's records from being discarded. |
| `release N` | It stops protecting them. |
| `discard N` | It removes an incident's records, as you might after a false alarm. |

### Checking on the daemon

`status` prints a JSON object with these keys. On a healthy daemon, `disk_problem` is null, and each channel has a reader and a count of `records` that keeps rising.

| Key | Meaning |
|-|-|
| `build`, `layer` | These are what's being printed, or null if that's unknown. |
| `open_incident` | This is the incident that a trigger would join now, or null. |
| `routine_bytes` | This is the memory taken by recent records that no trigger has frozen. |
| `unsaved_bytes` | This is the memory taken by captured records that are waiting for the disk, apart from the batch that's being written. |
| `disk_problem` | This says why saving is failing, or is null. |
| `channels` | Each has its `name`, how many `readers` are connected, and its `totals` since the daemon started. |

Among the totals, `records` counts all the records but the `repeats`, which were dropped. `bad_lines` counts a reader's lines that made no sense or were too long. `unreadable_values` counts the records whose value a threshold couldn't read as a number, and `muted_vanishings` counts the vanishings that didn't trigger.

### Finding incidents

`list` prints these columns, and leaves empty what's unknown.

| Column | Meaning |
|-|-|
| `incident` | This is its number. The lowest comes first. |
| `at`, `build`, `layer` | These are its first trigger's. |
| `state` | This is its summary's state, or `unreadable` if that's missing, damaged or can't be read. |
| `gaps`, `bytes` | These are how many gaps its runs list, and its CSV's size or 0. |
| `kept`, `note` | These are `yes` or `no`, and the note from `keep`. |
| `causes` | This has each listed trigger's cause and subject, joined by `; `. |

### Keeping and discarding incidents

`keep`, `release` and `discard` print nothing, and succeed only once the change would survive a power cut.

To be kept, an incident has to be `complete` or `interrupted`, with a readable summary and a CSV. Kept CSVs count toward `disk`, and may total half of it. Keeping an incident again just replaces its note.

`discard` removes the CSV and frees its room at once. The summary stays, as `discarded`, with nothing saved and every number a gap, even if the CSV was already gone. The command is refused, and changes nothing, if the incident is still recording, if its summary is missing, damaged or unreadable, or if it's kept and has a CSV. If the disk fails partway, the records may already be given up, so send it again. That's always safe, and removes any CSV that's left.

## What's saved

| File in DIR | What it is |
|-|-|
| `incidents/000001.csv` | It has an incident's records, in order of arrival to the millisecond, and is written while the incident goes on. |
| `incidents/000001.json` | It's the incident's summary. |
| `incidents/000001.keep` | It's the *mark* of a kept incident, and holds its note. |
| `incidents/000001-cut-1.csv` | It's what was left of a CSV that the daemon found cut short, as it added a row or recovered from a crash, or whose incident had to move to another number. The summary lists its records as gaps. It doesn't count toward `disk`, and is never removed. |
| `routine/*.csv` | These have the routine samples, in the same columns as an incident's. |
| `build.json` | It has the current build. |

You can move an incident's files away, or put them back, while the daemon runs. Move its mark along with the other two, and leave them alone while it's `recording`. New incidents are numbered on from the highest summary or CSV in the folder, even if that's a link or a folder.

A summary has these keys.

| Key | Meaning |
|-|-|
| `state` | It's `recording`, and then `complete`, or `interrupted` if the daemon stopped first. It's `discarded` if the records made way for newer ones, were removed by `discard`, or were missing or short after a crash. |
| `build`, `layer` | These are the first trigger's, or null. A summary that an earlier version saved may lack these keys, which means the same. |
| `from`, `until`, `recorded_until` | These are the window, and how far the recording got. |
| `triggers` | Each has a `cause`, which is `above`, `below`, `reader_gone`, `reader_silent`, `reader_renumbered` or `operator`. Its `subject` is the channel or the operator's note. Triggers with the same cause, subject and build are listed once, with a `count`. |
| `runs` | Each has its range of `numbers` and its `gaps`. Its counts `received` and `saved` differ if the daemon had to drop some records. |
| `channels_without_records` | These sent nothing in the window. |
| `file_bytes` | This is how much of the CSV the summary describes. |

## Limits

### Known bugs

- If a CSV is cut or removed after its last row, while its incident is still `recording`, the summary claims it in full. So it does if the CSV is replaced by a longer file that begins the same way, which the next write cuts to the old length.
- After a pause of the daemon's own, with over 128 readers, healthy ones can be reported silent.
- Routine samples stop if their folder is removed. `status` shows the problem, and a restart makes the folder again.
- If the daemon's folder is moved or emptied, commands can't reach the daemon, and a second one can start. Otherwise a second one is refused.
- A CSV that reaches the largest allowed file size, such as FAT32's 4 GB, holds up all later incidents. They wait in memory, and are lost when the daemon stops. Keep `disk` below that size.
- Answers that don't fit are dropped without a word, even for a client that's reading them. About 64 KB can wait for the socket. So after thousands of requests at once, one answer can stand in another's place, and `feed` can miss a refusal.

### Faults that can be missed

- A value that isn't a number is kept, but never triggers. That includes a failed sensor's `nan` or `ERR`, and a value that's followed by a tab.
- A line is skipped if it's over 64 KB or makes no sense, as when a record's number is padded with spaces. It's only a gap if a later record of its run is in the window.
- After a counter wraps, its records are dropped as repeats for 2 seconds. A spike that's over by then leaves no row, gap or crossing.
- A reader that restarts under its old run name, and sends old numbers for 2 seconds or less, passes for a re-send. Such restarts on new connections don't add up, and only `repeats` in `status` shows them.
- A run remembers its last 1,024 gaps. A late record from before those might be a repeat, so it's listed as a gap and doesn't trigger.
- While one probe on a channel is faulty, another's crossing doesn't trigger. That lasts even after the faulty one has left, until the channel's next healthy reading.
- A reader that has never connected isn't a fault, and nor is one that doesn't come back after the daemon restarts.
- A reader that keeps falling silent builds up a streak, so its real death can be muted.
- A record's time is when the daemon reads it. So a daemon that's suspended or short of processor time can miss an aftermath and list no gap, and a reader that buffers for long should put its own time in the record.

### Faults and records that can count twice

- The rest of a re-send that lasts over 2 seconds is saved and judged again, under a new run. A healthy repeat just before a renumbering is a recovery, so that a second fault after a wrap isn't missed. The cost is that such a re-send, from before a fault that's still going on, triggers that fault again.
- A hovering probe holds the alarm against the channel's other readers only while it's connected and not silent. If it reconnects for each reading while another reads healthy, it triggers every time.
- A channel remembers the 16 named runs that were left last. A reader that comes back under an older name gets a new run, so the records that it sends again can be saved twice.

### What an incident can lack

- Triggers that are listed once have only the first one's layer and detail. So the summary doesn't name a later crossing's layer, or a second threshold that was crossed. The CSV has each record's layer and value.
- The lead-up of a silence counts back from when `silence_ms` ran out. If that's longer than `before_ms`, the incident has none of that reader's last records.
- Readers aren't slowed down to save memory. Once captures fill it, new records become gaps, so a flood on one channel can cost another its aftermath.
- `trigger` answers before the incident is on disk. A crash normally loses about the last quarter of a second, plus a second for each megabyte of the summary, and more if the disk is behind.
- After a start, captures wait in memory until every old summary has been read. With 50,000 incidents, that took 4 seconds.

### Disk space and files

- An incident has no limit on its length, and can't be discarded while it's recording. One that outgrows `disk` displaces the records of every earlier one that isn't kept, even if it's a false alarm.
- If something else fills the file system, routine samples make way, but no incident does. A `keep` is then refused, and with no samples left, so is a `discard`, whose CSV stays.
- Once `disk` is used up, a routine file that can't be removed holds up a capture, which waits in memory. `status` shows why.
- An incident is passed over for room if its summary can't be read or replaced, or its CSV can't be removed. That's logged, and its CSV still counts toward `disk`.
- CSVs that are put back while the daemon runs don't count toward `disk` until it next runs short, so the folder can outgrow `disk` for a time.
- A `discarded` incident's CSV is removed at each start, with no line in the log, unless it was already kept. `keep` won't protect it, so restore a backup somewhere else.
- If incidents were put back under 2 seconds before a `trigger`, or the disk is held up, the answer may not be the number that's used. The log then gives both.
- If files are put on top of an incident that's `recording`, it moves to a new number, and lists the rows that it had saved as gaps. A file that lands there during the daemon's own write or rename can be lost, which `mv -n` avoids.
- DIR may be on another disk, but `incidents` and `routine` can't be links that leave it.

### A slow disk or log

Recording and `status` go on however slow the disk or the log is, and captures wait in memory.

- `keep`, `release` and `discard` have no time limit. On a hung disk the command waits, and stopping it doesn't take the request back.
- A connection that has never sent `reader` isn't read while about 64 KB of its requests and answers are waiting for the disk. A stream that's queued behind them begins when its `reader` line is read, so send `reader` first. A stray record there also only counts once it's read.
- A connection that has sent `reader` is always read, but is cut off once 16 MB are waiting. In a stream, that's a `reader_gone`.
- A slow rename holds up all saving, and the daemon's exit, until it ends.
- If the daemon stops while the disk can't take a new build, the old one comes back, so send it again.
- 10,000 lines can wait for a paused terminal or a full pipe. Later ones are dropped, and a line in their place says how many. After a wait of over 5 seconds, for the log or a rename, Stet's runtime also logs that a task has held its core, which is harmless.

### The socket

- Anyone who may write to the socket is trusted, so set the daemon's umask to suit.
- A reader's output is obeyed as commands, even through `feed`. A banner of `build 2.4.1` replaces the build, and a line `discard 1` removes that incident's records.
- There can be 1,000 connections, and record numbers go up to 2^62.

## What is proved, and what is only tested

The rules are numbered as in NOTES.md. What's proved holds for every input, but each proof is about one part of the daemon, so the known bugs above can still break a rule. Three things are outside all of the proofs:
- That the parts are joined up rightly is only tested.
- The proofs about files say which steps are taken, and in what order. That each step reaches the right file, and lasts through a crash or a power cut, is only tested.
- Nothing proves that the daemon reads its socket promptly.

Where a point below begins by saying that it's proved, that goes for all of its sentences.

**1. Every record in a window is held once, or listed as a gap.**
- It's proved that a run never accepts a number twice, and a record is only dropped as a repeat if its number has come before. Any other record in an incident's window is within the range of numbers that the incident gives for its run. So are the numbers that it skipped.
- It's proved that a trigger captures all of its lead-up that's still in memory, and a captured record only leaves memory by being handed over for saving, once. The summary lists every run, and each number in a run's range is either noted as saved or in a gap.
- Only tests check that the lead-up stays in memory while there's room, and that a saved record isn't listed as a gap.
- Tests alone also cover reading lines, keeping a run as its readers come and go, leaving out records from outside the window, writing the CSV and the JSON, working out which records' rows fitted the budget, and the counts `received` and `saved`.
- The daemon checks itself as it runs, and stops if it has written a record twice. That check ends for a run once it has 10,000 gaps.

**2. A hovering reading triggers once.**
- It's proved that readings that never recover trigger at most once, unless one is numbered below an earlier healthy reading of its run, as after a counter wraps. The channel's other runs can't make a hovering run trigger again, so long as it has a reader that's connected and not silent.
- It's proved that if a run has triggered and hasn't read healthy since, whatever its numbers, a renumbering leaves the alarm tripped for the new run. While that run has such a reader and only hovers, it doesn't trigger.
- It's proved that a record that comes in order and reaches a threshold triggers, if that alarm has never tripped or has been reset. Only a reading that's back at `recover` resets an alarm, and not while a run with such a reader has yet to recover.
- Only tests check that a recovery does reset the alarm, so that the next crossing triggers, and which late records trigger.
- Tests alone also cover reading the value from the line, keeping track of which runs have such a reader, that each renumbering is passed on to the alarms, that a recovery just before one resets them, and that readers who come and go leave the alarms alone.

**3. Routine samples are discarded first.**
- In memory, it's proved that a new record in a window is kept unless captures have filled the memory. No routine record counts against the memory then, and none ever displaces a captured one. The byte counts match the records held.
- On disk, it's proved that routine samples and summaries never displace an incident, and an incident never discards its own rows. It discards another's only after all the routine files that it found are gone, and stops once there's enough room. It only settles for less room after trying every other incident that it found.
- Only tests cover finding the files, taking the oldest first, working out how many bytes to ask for, counting the room, using what a `discard` has freed, that a bad old file is skipped and a failing disk waited for, and staying within `memory` and `disk`.

**4. Overlapping triggers become one incident.**
- It's proved that a trigger gets an incident whose window covers its whole lead-up and aftermath. It joins the open incident, which stays open for as long as a new window could overlap it.

**5. No fault goes unnoticed.**
- It's proved that a crossing and a `trigger` command each trigger, even while vanishings are muted. A reader has vanished if it's gone without `end`, is past its silence limit or has renumbered. The first five vanishings of a streak trigger, and the rest change no incident.
- It's proved that a `layer` command sets the layer. A new incident's first trigger has the layer of that moment, and so does its summary.
- Only tests cover noticing closed connections and signals, keeping track of when a reader was last heard, that only a channel's own vanishings change its streak, `muted_vanishings` and the log, and each trigger's cause, times and count.

**6. After a crash, no incident claims a record that it doesn't have.**
- It's proved that an incident's summary is saved before its first row, and bytes are noted as saved only after they're written and synced. An incident's records are discarded for space only after its summary says so, unless that's missing or damaged. Recovery cuts a file only to the length that its summary gives, and removes one only if its summary already says `discarded`.
- Only tests check that those steps add up to the rule, how much a crash loses, and that a file which was cut short is kept.

**7. A reader that keeps sending never leaves its channel blind for long.**
- It's proved that if a connection keeps sending records that don't move its run's highest number, it gets a new run after 2 seconds, and no sooner. The record that begins that run counts as new.
- Only tests check that every record gets that check, keeping the time of the first from one record to the next, passing on the run's name, that a lasting fault then triggers, and cutting off a connection whose records are outside a stream.

**8. A kept incident's records stay until it's released.**
- It's proved that making room, `discard` and recovery each find that an incident has no mark (its `.keep` file) before they remove or cut its CSV. A `keep` is only answered `ok` after the mark has been saved, and a `release` after it has been removed or found missing.
- It's proved that a new incident only takes a number once that number's mark has been removed or found missing.
- It's proved that a first `keep` has to pass a check. That passes if and only if the incident is `complete` or `interrupted`, has a CSV, and would bring the kept CSVs to at most half of `disk`.
- Only tests cover reading those facts and the marks from the folder, that a `keep` can't come between finding no mark and discarding, undoing a change that the disk fails, the order of the answers, and that these add up to the rule through crashes and power cuts.

**9. A trigger has the build of its moment.**
- It's proved that among a client's requests, only `build` changes the build, and a change makes the layer unknown. Each trigger is given the build and the layer of that moment, and is listed under that build. A summary has its first trigger's.
- Only tests cover reading the name from the line, copying each listed trigger into the summary, saving the build across restarts, and all of `list`.

**10. Every summary and trigger has the same keys.**
- This is only tested, on the files of generated summaries, and on each that the end-to-end tests leave.

**11. Older summaries still mean the same.**
- Only tests show that generated summaries read the same with their null keys taken out, and that such a summary is listed, kept, recovered and discarded.

**12. After `discard` has answered `ok`, the incident is `discarded` and has no CSV.**
- It's proved that `discard` is only answered `ok` after two steps. A `discarded` summary, with every number a gap, is saved, or synced if it was there already. The CSV is removed, or found missing. It's never removed before that summary is on disk.
- Only tests check that an allowed `discard` succeeds, that sending it again finishes the job, and that the daemon doesn't later overwrite that summary.

**13. `discard` changes no other incident.**
- It's proved that `discard` saves only that incident's summary, and removes only its CSV or routine samples. It does neither unless the summary was read and isn't `recording`, and the incident was found to have no mark or no CSV.
- Only tests cover reading the number from the line, and that routine samples make way on a full file system.

**14. A slow disk or log costs a window none of its records.**
- The compiler checks that the code that serves the socket reads and writes no files.
- Only tests check that it's never kept waiting by the disk or the log, that a reader is read while its own requests wait, and that each line of the log is written or counted.

**15. Saving a new incident leaves the others alone.**
- It's proved that a new incident only takes a number, or removes that number's mark, after a check has found no incident there. Rows are only added after a check that nothing else has that number's names.
- Only tests cover what those checks see in the folder, the same check before a summary is saved, moving to a new number, and `trigger`'s answer.

The tests in src/end_to_end.tests send generated lines to the real daemon's socket on a simulated machine, and compare the saved rows and summaries with a plain model's. They do that with room to spare, with little memory, with little disk, with a slow disk, and after kills, power cuts and disk errors. Silences, `keep` and `discard` aren't in the model, and have tests of their own in src/scenes/, as does a hung disk. The scripts in test/ use real sockets and signals, check every record of a flood of two million, measure the daemon's memory, and keep, discard and list among 10,000 incidents. They also block the log, leave answers unread, and delay each kind of disk call if strace is installed.

On a four-core machine, it saved an aftermath of two million records a second from eight readers without losing one, in 200 MB of memory.

## Finding your way in the code

src/main.stet is the command line, and src/daemon.stet starts the three threads: one each for the socket, the disk and the log. Each module begins by saying what it's for.

- On the socket's thread, `event_loop` passes lines to `station`. That uses `channel` and `alarm` to decide what triggers, and `recorder` to decide which records belong to an incident. `backlog` keeps answers in order, and `connection` decides when a client is paused, hung up on or cut off.
- On the disk's thread, `disk_tasks` runs `writer`, which saves incidents, and `keeper`, which keeps, releases and discards them. They rely on `archive` for the budget, `summaries` to save a summary, `incident_numbers` for a free number, `recovery` after a crash, and `folder` for the files themselves.
- A module's tests are beside it. src/scenes/ runs the whole program on a simulated machine, with a file for each subject and the shared helpers in helpers/.

Before you commit a change, run `stet prove --thorough` and then `stet test --thorough --scripts`.
