# faultbox: the seconds around the fault

A Linux daemon that holds a metal printer's recent sensor records in memory. When a reading crosses a threshold, a reader vanishes or an operator asks, it freezes the lead-up, records the aftermath, and saves both as one incident, with the build, the powder layer and a list of any missing records.

## Try it

    stet build -o tmp/faultbox
    tmp/faultbox --dir data serve --config printer.json &
    sleep 1
    tmp/faultbox --dir data build bracket-7
    tmp/faultbox --dir data layer 41
    printf '1 700\n2 1001\n3 999\n5 1002\nend\n' | tmp/faultbox --dir data feed oxygen
    tmp/faultbox --dir data trigger "recoater scraped"
    tmp/faultbox --dir data status
    sleep 6
    cat data/incidents/000001.json data/incidents/000001.csv
    tmp/faultbox --dir data keep 1 recoater crash
    tmp/faultbox --dir data list --build bracket-7
    kill $!

That makes one incident with two triggers, lists record 4 as a gap, and keeps the incident.

The daemon stays in the foreground and logs to standard error. SIGUSR1 is a trigger. SIGTERM, SIGINT and SIGHUP make it save what it has captured and exit. Exit codes are 1 for a failure or a refusal, and 2 for a bad command line or config.

## The config

printer.json is an example. Only `channels` is required.

| Setting | Default | Meaning |
|-|-|-|
| `before_ms`, `after_ms` | 10000, 5000 | The lead-up and the aftermath of each trigger |
| `memory` | `"256M"` | For records, each counted as 160 bytes plus its text. Lead-ups may use three quarters, which is about 1.2 million short records by default. The whole process takes more, and peaked at 350 MB with the default full |
| `disk` | `"10G"` | For all the CSV files. Keep it below what the file system has free |
| `sample_every_ms` | 10000 | How often each channel's newest record is saved between incidents |
| A channel's `thresholds` | none | Each triggers when a reading reaches `trip`, and not again until one is back at `recover`. It's an upper limit if `recover` is below `trip`, and else a lower one |
| A channel's `silence_ms` | 5000 | How long a connected reader may send no record. `null` is no limit. Keep it well below `before_ms`, since the lead-up counts back from when the limit ran out |

## Readers

A reader connects to the Unix socket `DIR/socket` and writes lines, or prints its records and `end` into `faultbox feed CHANNEL [--run NAME]`. Anyone who may write to the socket is trusted, so set the daemon's umask to suit.

| Line | Meaning |
|-|-|
| `reader CHANNEL [RUN]` | Begins a stream. Without a RUN name, the numbering starts afresh. With one that was used before it goes on, and records that are sent again are dropped |
| `NUMBER VALUE [EXTRA]` | A record, with spaces between its parts. Numbers count up by one, and may arrive out of order |
| `end` | The reader is leaving on purpose. If its connection closes or has another `reader` line first, that's a fault |
| `build [NAME]` | The build that's being printed from now on, or none |
| `layer N` | The powder layer that's being printed from now on |
| `trigger NOTE`, `status`, `keep N [NOTE]`, `release N`, `discard N` | The operator's commands |

Each line but a record is answered with `ok …` or `error …`, in order, which a reader may ignore. One that does is still recorded for as long as it sends, and only misses the answers that don't fit.

**A record outside a stream gets its connection cut off** within 5 seconds, however many answers are unread or waiting for the disk, and `feed` then exits with 1. That's a record before `reader`, after `end`, or after a `reader` line that was refused. So give each of a looping reader's jobs its own `feed`.

A channel remembers 16 named runs that have no reader: those that were left last. A reader that comes back under an older name gets a new run, so the records that it sends again can be saved twice.

**A reader has renumbered** if its connection sends records for over 2 seconds, from the first to the latest, while its run's highest number doesn't move. That happens when a counter wraps, a reader starts over under its old run name, or one number is garbled. The latest record begins a new run, which takes over any run name, and is kept and judged as new. It triggers as `reader_renumbered`, with the old run and the number of records that were dropped as repeats in its `detail`. This holds whatever `silence_ms` is, and repeats aren't silence. A fault that has triggered doesn't trigger again in the new run until it has recovered, and one whose records were all dropped triggers there if it's still going on. Telling a renumbering from a re-send has two limits:
- A restart that's shorter than that passes for a re-send, so its records are dropped.
- The rest of a re-send that's longer is saved and judged again, under the new run. A healthy repeat just before the renumbering is a recovery, so a re-send from before a fault that's still going on triggers that fault again.

**A reader that keeps dying is one fault.** A channel's vanishings (`reader_gone`, `reader_silent` or `reader_renumbered`) form a streak while each comes less than `before_ms` plus `after_ms` after the one before. The first five trigger. Later ones are muted: they don't begin, lengthen or appear in an incident, though a renumbering still begins its new run. The log says when muting begins, and `status` counts them as the channel's `muted_vanishings`. Crossings, the operator's triggers and other channels aren't affected.

**Give each probe a channel of its own,** since a channel's readers share its alarms. A healthy reading doesn't reset an alarm while another run has read faulty, hasn't recovered, and still has a reader that's connected and not silent. So while one probe is faulty, another's crossing doesn't trigger.

## Finding, keeping and discarding incidents

**`build NAME`** says which build is being printed, and `build` alone says that none is. A name is made of letters, digits, `.`, `-` and `_`. A change of build makes the layer unknown, so send `build` before `layer`. `status` and each trigger have the build, and it survives a restart. If the daemon stops while the disk can't take a new build, the old one comes back, so send it again.

**`list [--build NAME]`** prints a row of CSV for each incident, or each that has a trigger in that build. It only reads the folder, so it needs no daemon. What's unknown is empty.

| Column | Meaning |
|-|-|
| `incident` | Its number, lowest first |
| `at`, `build`, `layer` | Those of its first trigger |
| `state` | Its summary's, or `unreadable` if that's missing, damaged or can't be read |
| `gaps`, `bytes` | How many gaps its runs list, and its CSV's size or 0 |
| `kept`, `note` | `yes` or `no`, and the note from `keep` |
| `causes` | Each listed trigger's cause and subject, joined by `; ` |

**`keep N [NOTE]`** protects an incident's records from being discarded for room, until **`release N`**. Both need the daemon, and answer only once the change would survive a power cut. An incident has to be `complete` or `interrupted`, with a readable summary and a CSV, and the kept CSVs may total half of `disk`. Keeping one again just replaces its note.

**`discard N`** removes the CSV of a `complete` or `interrupted` incident, such as a false alarm, and frees its room at once. The summary stays, as `discarded`, with nothing saved and every number a gap, even if the CSV was already gone. The command needs the daemon, prints nothing, and succeeds only once the change would survive a power cut. Discarding one again is `ok`, and removes any CSV that's left.
- It's refused, and changes nothing, if the incident is still recording, or its summary is missing, damaged or unreadable.
- It's also refused if the incident is kept and has a CSV, so `release` it first.
- If the disk fails partway, the answer is `error`, but the records may already be given up. Send it again to finish the job.

## What's saved

- `incidents/000001.csv` has the columns `time,channel,run,number,layer,value,extra`, in order of arrival to the millisecond. It's written while the incident goes on.
- `incidents/000001.json` has the window, the build, the layer and the triggers. At the top and in each trigger, `build` is null if there was none, and `layer` if it was unknown. A summary that an earlier version saved may lack those keys instead. For each run it has the `gaps`, and how many records were `received` and `saved`, which differ if the daemon had to drop some. Its `state` is `recording`, `complete`, `interrupted` if the daemon stopped first (see `recorded_until`), or `discarded` if its records made way for a newer incident's, or were removed by `discard`, or its CSV was missing or short after a crash. Leave both files in place while it's `recording`.
- `incidents/000001.keep` marks a kept incident, and holds its note. Move it along with the other two.
- `incidents/000001-cut-1.csv` is what was left of a CSV that something else cut short while it was `recording`, or whose incident had to leave that number. The summary lists its records as gaps. It doesn't count toward `disk`, and is never removed.
- `routine/*.csv` has the routine samples, in the same columns.
- `build.json` has the current build.

**Incidents can be put back while the daemon runs.** New ones are numbered on from the highest summary or CSV in the folder, even if that's a link or a folder, and `trigger` answers with the number that's used. If the files came under 2 seconds before, or the disk is held up, the answer may differ, and the log then gives both numbers. If they come on top of an incident that's `recording`, that one goes on under a new number, and lists the rows that it had saved as gaps. The daemon looks before each write, so it can only miss a file that lands on such an incident during the write or the rename itself. `mv -n` never does that.

When `disk` is used up, routine samples go first, and then the oldest incidents' records. Kept ones are passed over, and count toward `disk`. An incident whose summary can't be read or replaced is skipped and logged. Its files are left alone, and its CSV still counts toward `disk`. If nothing else can go, the new incident saves the rows that fit, and lists the rest as gaps.

## When the disk or the log is slow

Recording and `status` go on however slow the disk is, and captures wait in memory. There are two limits, both on a connection whose own `keep`, `release` or `discard` is waiting for the disk:
- If it has never sent `reader`, it isn't read while about 64 KB of its requests and answers are waiting. Whatever it sends behind them, even a stream or a stray record, only counts from when it's read, so send `reader` first.
- If it has, it's always read, but is cut off once 16 MB are waiting. In a stream, that's a `reader_gone`.

A paused terminal or a full pipe only holds up the log. 10,000 lines can wait for it. Later ones are dropped, and a line in their place says how many. After a wait of over 5 seconds, for the log or a rename, Stet's runtime also logs that a task has held its core, which is harmless.

## How sure it is

The rules are numbered as in NOTES.md. What's proved holds for every input, but each proof is about one part of the daemon. Three things are outside all of the proofs:
- That the parts are joined up rightly is only tested.
- The proofs about files say which steps are taken, and in what order. That each step reaches the right file, and lasts through a crash or a power cut, is only tested.
- Nothing proves that the daemon reads its socket promptly. A record's time is when it's read, so a daemon that's suspended or short of processor time can miss an aftermath and list no gap.

REVIEWS.md lists the known bugs, some of which break these rules.

**1. Every record in a window is held once, or listed as a gap.**
- Proved: a run never accepts a number twice, and a record is only dropped as a repeat if its number has come before. Any other record in an incident's window is within the range of numbers that the incident gives for its run. So are the numbers that it skipped.
- Proved: a trigger captures all of its lead-up that's still in memory, and a captured record only leaves memory by being handed over for saving, once. The summary lists every run, and each number in a run's range is either noted as saved or in a gap.
- Only tested: that the lead-up stays in memory while there's room, and that a saved record isn't listed as a gap.
- Also only tested: reading lines, keeping a run as its readers come and go, leaving out records from outside the window, writing the CSV and the JSON, working out which records' rows fitted the budget, and the counts `received` and `saved`.
- Checked as the daemon runs: it stops if it has written a record twice. That check ends for a run once it has 10,000 gaps.

**2. A hovering reading triggers once.**
- Proved: readings that never recover trigger at most once, unless one is numbered below an earlier healthy reading of its run, as after a counter wraps. The channel's other runs can't make a hovering run trigger again, so long as it has a reader that's connected and not silent.
- Proved: if a run has triggered and hasn't read healthy since, whatever its numbers, a renumbering leaves the alarm tripped for the new run. While that run has such a reader and only hovers, it doesn't trigger.
- Proved: a record that comes in order and reaches a threshold triggers, if that alarm has never tripped or has been reset. Only a reading that's back at `recover` resets an alarm, and not while a run with such a reader has yet to recover.
- Only tested: that a recovery does reset the alarm, so that the next crossing triggers, and which late records trigger.
- Also only tested: reading the value from the line, keeping track of which runs have such a reader, that each renumbering is passed on to the alarms, that a recovery just before one resets them, and that readers who come and go leave the alarms alone.

**3. Routine samples are discarded first.**
- Proved, in memory: a new record in a window is kept unless captures have filled the memory. No routine record counts against the memory then, and none ever displaces a captured one. The byte counts match the records held.
- Proved, on disk: routine samples and summaries never displace an incident, and an incident never discards its own rows. It discards another's only after all the routine files that it found are gone, and stops once there's enough room. It only settles for less room after trying every other incident that it found.
- Only tested: finding the files, taking the oldest first, working out how many bytes to ask for, counting the room, using what a `discard` has freed, that a bad old file is skipped and a failing disk waited for, and staying within `memory` and `disk`.

**4. Overlapping triggers become one incident.**
- Proved: a trigger gets an incident whose window covers its whole lead-up and aftermath. It joins the open incident, which stays open for as long as a new window could overlap it.

**5. No fault goes unnoticed.**
- Proved: a crossing and a `trigger` command each trigger, even while vanishings are muted. A reader has vanished if it's gone without `end`, is past its silence limit or has renumbered. The first five vanishings of a streak trigger, and the rest change no incident.
- Proved: a `layer` command sets the layer. A new incident's first trigger has the layer of that moment, and so does its summary.
- Only tested: noticing closed connections and signals, keeping track of when a reader was last heard, that only a channel's own vanishings change its streak, `muted_vanishings` and the log, and each trigger's cause, times and count.

**6. After a crash, no incident claims a record that it doesn't have.**
- Proved: an incident's summary is saved before its first row, and bytes are noted as saved only after they're written and synced. An incident's records are discarded for space only after its summary says so, unless that's missing or damaged. Recovery cuts a file only to the length that its summary gives, and removes one only if its summary already says `discarded`.
- Only tested: that those steps add up to the rule, how much a crash loses, and that a file which was cut short is kept.

**7. A reader that keeps sending never leaves its channel blind for long.**
- Proved: if a connection keeps sending records that don't move its run's highest number, it gets a new run after 2 seconds, and no sooner. The record that begins that run counts as new.
- Only tested: that every record gets that check, keeping the time of the first from one record to the next, passing on the run's name, that a lasting fault then triggers, and cutting off a connection whose records are outside a stream.

**8. A kept incident's records stay until it's released.**
- Proved: making room, `discard` and recovery each find that an incident has no mark (its `.keep` file) before they remove or cut its CSV. A `keep` is only answered `ok` after the mark has been saved, and a `release` after it has been removed or found missing.
- Proved: a new incident only takes a number once that number's mark has been removed or found missing.
- Proved: a first `keep` has to pass a check. That passes if and only if the incident is `complete` or `interrupted`, has a CSV, and would bring the kept CSVs to at most half of `disk`.
- Only tested: reading those facts and the marks from the folder, that a `keep` can't come between finding no mark and discarding, undoing a change that the disk fails, the order of the answers, and that these add up to the rule through crashes and power cuts.

**9. A trigger has the build of its moment.**
- Proved: among a client's requests, only `build` changes the build, and a change makes the layer unknown. Each trigger is given the build and the layer of that moment, and is listed under that build. A summary has its first trigger's.
- Only tested: reading the name from the line, copying each listed trigger into the summary, saving the build across restarts, and all of `list`.

**10. Every summary and trigger has the same keys.**
- Only tested, on the files of generated summaries, and on each that the end-to-end tests leave.

**11. Older summaries still mean the same.**
- Only tested: generated summaries read the same with their null keys taken out, and such a summary is listed, kept, recovered and discarded.

**12. After `discard` has answered `ok`, the incident is `discarded` and has no CSV.**
- Proved: it's only answered `ok` after two steps. A `discarded` summary, with every number a gap, is saved, or synced if it was there already. The CSV is removed, or found missing. It's never removed before that summary is on disk.
- Only tested: that an allowed `discard` succeeds, that sending it again finishes the job, and that the daemon doesn't later overwrite that summary.

**13. `discard` changes no other incident.**
- Proved: it saves only that incident's summary, and removes only its CSV or routine samples. It does neither unless the summary was read and isn't `recording`, and the incident was found to have no mark or no CSV.
- Only tested: reading the number from the line, and that routine samples make way on a full file system.

**14. A slow disk or log costs a window none of its records.**
- Checked by the compiler: the code that serves the socket reads and writes no files.
- Only tested: that it's never kept waiting by the disk or the log, that a reader is read while its own requests wait, and that each line of the log is written or counted.

**15. Saving a new incident leaves the others alone.**
- Proved: it only takes a number, or removes that number's mark, after a check has found no incident there. Rows are only added after a check that nothing else has that number's names.
- Only tested: what those checks see in the folder, the same check before a summary is saved, moving to a new number, and `trigger`'s answer.

The tests in src/end_to_end.tests send generated lines to the real daemon's socket on a simulated machine, and compare the saved rows and summaries with a plain model's. They do that with room to spare, with little memory, with little disk, with a slow disk, and after kills, power cuts and disk errors. Silences, `keep` and `discard` aren't in the model, and have tests of their own, as does a hung disk. The scripts in test/ use real sockets and signals, check every record of a flood of two million, measure the daemon's memory, and keep, discard and list among 10,000 incidents. They also block the log, leave answers unread, and delay each kind of disk call if strace is installed.

On a four-core machine, it saved an aftermath of two million records a second from eight readers without losing one, in 200 MB of memory.
