# Reviews

Bugs 1, 2, 3, 4, 7, 9 and 13 have been fixed. Bugs 5, 6, 8, 11 and 12 are open. In bug 10, a second daemon can still start, but the first no longer overwrites its incidents.

## 2027-01-07, at f6c759e

I read the code, and ran the built daemon with odd values and configs, 900 readers, long batches of commands, wrapped counters, and files that were cut, linked or put back. I also paused it, blocked and closed its log, and delayed or failed its disk calls with strace. I couldn't try a real power cut or a really full disk.

`discard`'s two rules held. Three operators discarded, kept and released at once among 535 incidents, through 25 SIGKILLs. Every `discard` and `keep` that was `ok` lasted, and every summary matched its CSV.

### Bugs, worst first

Unless it says otherwise, there's one channel, `o2`, with `trip` 1000, `recover` 800 and a `silence_ms` of null. A *fault* is a reader that sends records 1000 to 1999, each reading 512.25, then `end` and `trigger look`. Its CSV is 44,042 bytes.

**1. A new incident overwrites one that was put back.**
- Input: `before_ms` 300, `after_ms` 200. Make two faults, `keep 2`, and stop the daemon. Move the files in `incidents` away, start the daemon, and move them back. `list` shows both as `complete`, and `keep 2 real` is `ok`. Send `trigger test` twice, a second apart.
- Right: these are incidents 3 and 4, and the others are untouched. NOTES.md says that summaries are never removed and that incidents are numbered on from the highest in the folder. Rule 8 protects incident 2.
- Seen: they're numbered 1 and 2. Incident 1's 1,000 rows are destroyed, leaving a 42-byte header. Both summaries are overwritten. Incident 2 loses its mark and note, and its rows become `000002-cut-1.csv`. The log warns of none of it. NOTES.md only tells of the kept one's mark and CSV.

**2. If the newest incident's files are links, no later fault is saved.**
- Input: `before_ms` 300, `after_ms` 200. Make a fault, and stop the daemon. Move `000001.json` and `000001.csv` to an archive folder, inside or outside DIR, and leave symbolic links to them. Start the daemon, and twice send some records and a trigger, a second apart.
- Right: they're saved as incidents 2 and 3. `list` shows an incident 1, as `unreadable`, and numbers go on from the highest. NOTES.md only rules out links for the two folders.
- Seen: the answers are `ok incident 1` and `ok incident 2`, but neither is ever saved. The log and `status` say "access is denied". After SIGTERM the daemon exits with 1, and both captures are lost.

**3. A blocked log stops the recording, and the incident still says `complete`.**
- Input: `before_ms` 3000, `after_ms` 2000. Run the daemon with standard error on a terminal, and press Ctrl-S there. Send records 1 to 50, one each 100 ms, reading 500, except that record 10 reads 1500. Then press Ctrl-Q.
- Right: the incident has its 2 seconds of aftermath, up to about record 29, as SPEC.md asks.
- Seen: nothing reaches the disk until Ctrl-Q. The incident is then `complete`, with records 1 to 10, no aftermath and no gap. While the log is blocked, `status` times out. A log pipe that's full, but open, hangs the daemon too.

**4. Recording stops while a `discard` waits for a slow rename.**
- Input: as in bug 3, with a working log and a finished incident 1. Run the daemon under `strace -f -P 000001.json -e inject=renameat:delay_enter=4s`, and send `discard 1` on another connection just after record 15.
- Right: incident 2 has records 1 to 29, as it does with no delay. The ticket says that recording goes on while a `discard` waits for the disk, and NOTES.md that new incidents are saved meanwhile.
- Seen: incident 2 is `complete`, with records 1 to 15 and no gap. A slow rename also holds up `status`, during a `discard` or a `keep`. A slow `fsync` or `unlinkat` doesn't.

**5. A CSV that's cut after its last row was written is still claimed in full.**
- Input: `before_ms` 3000, `after_ms` 2000. A second after a fault, while it's `recording`, run `truncate -s 1000` on its CSV. With a reader that keeps sending, do so 3 seconds after the trigger.
- Right: README.md says that a CSV cut short while it's `recording` becomes `000001-cut-1.csv`, and the summary lists its records as gaps.
- Seen: 4 seconds later the daemon logs "saved", and writes a `complete` summary with `saved` 1000, `file_bytes` 44042 and no gaps. `keep 1` is `ok`. The summary is the same if the CSV is removed.

**6. After a pause of the daemon's own, healthy readers are reported silent.**
- Input: `before_ms` 300, `after_ms` 200, and 200 channels with a `silence_ms` of 1000. Each has a reader that sends a record every 100 ms throughout. Send the daemon SIGSTOP, and SIGCONT 2 seconds later.
- Right: no incident, since no reader was silent. That's what happens with 128 readers.
- Seen: an incident with 72 `reader_silent` triggers. It also happens with 129 readers, and 900 gave 772.

**7. A hovering reading triggers twice after a counter wraps.**
- Input: `before_ms` 3000, `after_ms` 2000. A new reader sends `65534 500` and `65535 500`. It then sends records 0 to 29, one each 100 ms, reading 1001 and 999 by turns.
- Right: one `above` and one `reader_renumbered`. That's rule 2, and NOTES.md says that a reader takes its unrecovered fault into its new run.
- Seen: `above` has a `count` of 2. With a 500 ms window, a garbled number (`1 500`, `9002 500`, and then the hovering from 3 on) gave two incidents, each with an `above`.

**8. Routine samples stop if their folder is removed.**
- Input: `sample_every_ms` 200. Run `rm -r DIR/routine` while a reader keeps sending.
- Right: the folder is made again, as it is at a start, and sampling goes on.
- Seen: every later sample fails with "no such file or folder", in the log and in `status`, even after an incident has been saved.

### Known gaps, for the owner to decide

README.md or NOTES.md allows each of these. I saw each, and each could hurt.
- **A real crossing can make no incident:**
  - when a reader restarts briefly under its old run name. After records 1 to 3, a new connection's `1 5000` and `2 5000` were dropped.
  - while another probe on its channel is faulty.
  - when a tab follows the value, as in `1 1500<TAB>ppm`. `feed` exits with 0. A failed sensor that sends `nan` or `ERR` triggers nothing either.
  - when its line is over 64 KB, or it comes late, from before its run's last 1,024 gaps.
- **A full counter's wrap blinds its channel for 2 seconds.** A half-second spike to 5000 left no row, gap or `above`, only "20 dropped as repeats".
- **A reader that doesn't come back after the daemon restarts is never a fault,** whatever its `silence_ms`.
- **One oversized incident discards every earlier one that isn't kept,** even if it's a false alarm. It can't be discarded while it's recording.
- **A discarded incident's CSV that's restored from a backup is deleted at the next start,** with no line in the log. `keep` refuses to protect it.
- **`discard` frees nothing on a full file system** with no routine samples left, which is when it's most wanted. It answers `error`.
- **One routine file that can't be removed holds up a capture** once `disk` is used up. `status` showed the problem, but `unsaved_bytes` was 0 with 1,000 records waiting.
- **A second crossing's layer isn't in the summary.** Crossings of one channel on layers 1 and 2 of one incident are listed as layer 1, with a `count` of 2.
- **A hung reader's incident has none of its records** if `silence_ms` is over `before_ms`, and that config is accepted.
- **Re-sent records are saved twice** once 16 other named runs have come and gone.

## 2027-01-07, second review, at 5a0ffc5

The code is as it was for the review above, so I looked elsewhere. I tried clients that don't read their answers, a folder that's moved or emptied, limits on file size and open files, a full quota, and `feed` while the daemon stops.

I found nothing wrong with a shutdown that had 600 connections waiting, signals during a flood, 90,000 short connections, 500 channels, a 70 MB summary, a linked DIR, a `feed` that was idle for 200 seconds, or a `discard` that took 130. I couldn't try a real power cut, a really full disk or a second user.

### Bugs, worst first

The channel and a *fault* are as above. Unless it says otherwise, `before_ms` is 300 and `after_ms` is 200. The numbers go on from the first review's.

**9. A reader that ignores its answers can stay connected while all of its records are thrown away.**
- Input: `silence_ms` 1000. Into `feed o2`, print `layer N` and `N 500` for N from 1 to 400, a pair each 10 ms, and then `end`. Go on with `1 1500`, `2 1500` and so on, one each 100 ms. That's what `while true; do reader; done | faultbox feed o2` sends when the reader starts its second job.
- Right: the crossing makes an incident, or else the reader is cut off, so that it can be restarted. With only 10 layers, `feed` exits with 1 after 2 seconds. README.md lets a reader ignore its answers, and rule 7 says that one that keeps sending never leaves its channel blind for long.
- Seen: `feed` was still taking records 20 seconds later, and only complained when its input ended. There was no incident and no line in the log, and `status` counted none of those records. It's the same directly on the socket, even with a new `reader o2` line after one stray record. There, 90 seconds of readings at 1500 triggered nothing.

**10. If DIR is moved or emptied, a second daemon starts, and the first overwrites its incidents.**
- Input: make a fault, and leave another reader connected. Run `mv DIR DIR.old`. Commands can no longer reach the daemon, so run `serve` on DIR again, and make two faults. Then have the old reader send `2 1500`.
- Right: all three captures are saved, or the second daemon is refused, as it usually is. NOTES.md says that summaries are never removed, and that numbers go on from the highest in the folder.
- Seen: the old daemon saves its own incident 2 over the new daemon's. The summary and 1,000 rows are destroyed, leaving an 81-byte CSV. Neither log warns of it, or that the socket has gone. It's the same after `rm -r DIR` or `rm -r DIR/*`, even once the old daemon has made the folders again and saved into them. The loss is like bug 1's, but no file was put back.

**11. One CSV that reaches the largest allowed file size stops every later incident from being saved.**
- Input: run the daemon with a file size limit (`RLIMIT_FSIZE`) of 30,000 bytes. Make a fault. A second later, a new reader sends `1 1500` and `end`. The limit stands in for FAT32's 4 GB, which is below the default `disk`. I didn't try FAT32 itself.
- Right: incident 2, which has one row, is saved, since the disk works and has room (rule 5). Incident 1 lists what didn't fit as gaps.
- Seen: the log and `status` say "it's too large", and the daemon keeps trying incident 1. `discard 1` is refused, as it's "still recording". After SIGTERM the daemon exits with 1, and incident 2 has no file and no line in the log.

**12. Answers are dropped without a word, even for a client that's reading them.**
- Input: send 10,000 `status` lines on one connection, with `wc -l` reading the answers throughout. Or send `discard 2` to `discard 5001`, none of which exists, wait 5 seconds, send `layer 5`, and then read.
- Right: 10,000 answers, and 5,001. README.md says that each line but a record is answered, in order, and names no limit.
- Seen: 9,362, and 4,044. In the second case the last answer is `layer`'s `ok`, which stands where a refused `discard`'s answer should be. `feed` misses refusals too: after 25,000 `layer` lines, sent one at a time, and then `junk` and `end`, it exits with 0.

**13. A healthy reader is reported silent while its own `discard`s wait for the disk.**
- Input: `before_ms` 3000, `after_ms` 2000, `silence_ms` 1000 and a finished incident 1. Delay each `fsync` by 5 ms with strace. A reader sends 1,500 `discard 1` lines at once, and then a record every 100 ms for 7 seconds.
- Right: no incident, since it was never silent. NOTES.md says that such a connection isn't read for a while, but not that this is a fault.
- Seen: a `reader_silent` incident that's `complete`, with only record 1 and no gap. Unlike bug 6, it takes just one reader, and the daemon isn't paused.

**More on bug 4:** it needs no `discard` or `keep`. With windows of 1000 ms, a record every 100 ms and a crossing at record 3, I delayed the rename of the incident's own summary by 2 seconds. It was `complete`, with records 1 to 3 and no gap. With a slow open, write, stat or close, it had records 1 to 12.

### Known gaps, for the owner to decide

README.md or NOTES.md allows each of these, or doesn't say. I saw each, and each could hurt.
- **A reader's ordinary output is obeyed as commands,** even through `feed`. A banner of `build 2.4.1` replaced the build, and a line `discard 1` removed incident 1's records. `feed` exited with 0.
- **A crossing is missed after a faulty probe has left.** Reader A reads 1500, B reads 500, A sends `end`, and B reads 1500. Only A's crossing triggers.
- **A hovering probe that reconnects for each reading triggers every time,** if another on its channel reads healthy. Four readings of 1001 under one run name made four incidents. README.md allows that, but rule 2 in NOTES.md doesn't.
- **A stuttering reader's real death is muted.** With printer.json's times, a reader sent 12 records, 1.2 seconds apart, and died. Its death made no incident.
- **A second threshold's crossing isn't named.** With trips at 1000 and 5000, readings of 1500 and 6000 are listed as one `above` of 1000, with a `count` of 2.
- **A flood on one channel costs another its aftermath.** Beside three readers that sent flat out, the channel that crossed had 7 of its 30 records saved. The rest were listed as gaps.
- **A CSV that's replaced by a longer one while it's `recording` is cut, and still claimed in full.** After `sed -i` gave it CRLF line ends, the summary claimed 1,001 rows with no gap, and the file had 978.
- **CSVs that are put back while the daemon runs don't count toward `disk` at first.** The folder came to hold twice `disk`.
- **After a start, nothing is saved until every old summary has been read.** With 50,000 that took 4 seconds, and a SIGKILL 2 seconds after `ok incident 50001` left no trace of it.
- **A record whose number is padded with spaces is refused,** as from `printf "%3d %d"`, though its value may be padded. Its crossing doesn't trigger.
