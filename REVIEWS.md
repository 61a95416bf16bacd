# Reviews

## 2027-01-07, at f6c759e

I read the code, and ran the built daemon with odd values and configs, 900 readers, long batches of commands, wrapped counters, and files that were cut, linked or put back. I also paused it, blocked and closed its log, and delayed or failed its disk calls with strace. I couldn't try a real power cut or a really full disk.

`discard`'s two rules held. Three operators discarded, kept and released at once among 535 incidents, through 25 SIGKILLs. Every `discard` and `keep` that was `ok` lasted, and every summary matched its CSV.

### Bugs, worst first

Unless it says otherwise, there's one channel, `o2`, with `trip` 1000, `recover` 800 and a `silence_ms` of null. A *fault* is a reader that sends records 1000 to 1999, each reading 512.25, then `end` and `trigger look`. Its CSV is 44,042 bytes.

**1. A new incident overwrites one that was put back.**
- Input: `before_ms` 300, `after_ms` 200. Make two faults, `keep 2`, and stop the daemon. Move the files in `incidents` away, start the daemon, and move them back. `list` shows both as `complete`, and `keep 2 real` is `ok`. Send `trigger test` twice, a second apart.
- Right: these are incidents 3 and 4, and the others are untouched. NOTES.md says that summaries are never removed and that incidents are numbered on from the highest in the folder. Rule 8 protects incident 2.
- Seen: they're numbered 1 and 2. Incident 1's 1,000 rows are destroyed, leaving a 42-byte header. Both summaries are overwritten. Incident 2 loses its mark and note, and its rows become `000002-cut-1.csv`. The log warns of none of it. NOTES.md only tells of the kept one's mark and CSV.

**2. If the newest incident's files are links, no later fault is saved.**
- Input: `before_ms` 300, `after_ms` 200. Make a fault, and stop the daemon. Move `000001.json` and `000001.csv` to an archive folder, inside or outside DIR, and leave symbolic links to them. Start the daemon, and twice send some records and a trigger, a second apart.
- Right: they're saved as incidents 2 and 3. `list` shows an incident 1, as `unreadable`, and numbers go on from the highest. NOTES.md only rules out links for the two folders.
- Seen: the answers are `ok incident 1` and `ok incident 2`, but neither is ever saved. The log and `status` say "access is denied". After SIGTERM the daemon exits with 1, and both captures are lost.

**3. A blocked log stops the recording, and the incident still says `complete`.**
- Input: `before_ms` 3000, `after_ms` 2000. Run the daemon with standard error on a terminal, and press Ctrl-S there. Send records 1 to 50, one each 100 ms, reading 500, except that record 10 reads 1500. Then press Ctrl-Q.
- Right: the incident has its 2 seconds of aftermath, up to about record 29, as SPEC.md asks.
- Seen: nothing reaches the disk until Ctrl-Q. The incident is then `complete`, with records 1 to 10, no aftermath and no gap. While the log is blocked, `status` times out. A log pipe that's full, but open, hangs the daemon too.

**4. Recording stops while a `discard` waits for a slow rename.**
- Input: as in bug 3, with a working log and a finished incident 1. Run the daemon under `strace -f -P 000001.json -e inject=renameat:delay_enter=4s`, and send `discard 1` on another connection just after record 15.
- Right: incident 2 has records 1 to 29, as it does with no delay. The ticket says that recording goes on while a `discard` waits for the disk, and NOTES.md that new incidents are saved meanwhile.
- Seen: incident 2 is `complete`, with records 1 to 15 and no gap. A slow rename also holds up `status`, during a `discard` or a `keep`. A slow `fsync` or `unlinkat` doesn't.

**5. A CSV that's cut after its last row was written is still claimed in full.**
- Input: `before_ms` 3000, `after_ms` 2000. A second after a fault, while it's `recording`, run `truncate -s 1000` on its CSV. With a reader that keeps sending, do so 3 seconds after the trigger.
- Right: README.md says that a CSV cut short while it's `recording` becomes `000001-cut-1.csv`, and the summary lists its records as gaps.
- Seen: 4 seconds later the daemon logs "saved", and writes a `complete` summary with `saved` 1000, `file_bytes` 44042 and no gaps. `keep 1` is `ok`. The summary is the same if the CSV is removed.

**6. After a pause of the daemon's own, healthy readers are reported silent.**
- Input: `before_ms` 300, `after_ms` 200, and 200 channels with a `silence_ms` of 1000. Each has a reader that sends a record every 100 ms throughout. Send the daemon SIGSTOP, and SIGCONT 2 seconds later.
- Right: no incident, since no reader was silent. That's what happens with 128 readers.
- Seen: an incident with 72 `reader_silent` triggers. It also happens with 129 readers, and 900 gave 772.

**7. A hovering reading triggers twice after a counter wraps.**
- Input: `before_ms` 3000, `after_ms` 2000. A new reader sends `65534 500` and `65535 500`. It then sends records 0 to 29, one each 100 ms, reading 1001 and 999 by turns.
- Right: one `above` and one `reader_renumbered`. That's rule 2, and NOTES.md says that a reader takes its unrecovered fault into its new run.
- Seen: `above` has a `count` of 2. With a 500 ms window, a garbled number (`1 500`, `9002 500`, and then the hovering from 3 on) gave two incidents, each with an `above`.

**8. Routine samples stop if their folder is removed.**
- Input: `sample_every_ms` 200. Run `rm -r DIR/routine` while a reader keeps sending.
- Right: the folder is made again, as it is at a start, and sampling goes on.
- Seen: every later sample fails with "no such file or folder", in the log and in `status`, even after an incident has been saved.

### Known gaps, for the owner to decide

README.md or NOTES.md allows each of these. I saw each, and each could hurt.
- **A real crossing can make no incident:**
  - when a reader restarts briefly under its old run name. After records 1 to 3, a new connection's `1 5000` and `2 5000` were dropped.
  - while another probe on its channel is faulty.
  - when a tab follows the value, as in `1 1500<TAB>ppm`. `feed` exits with 0. A failed sensor that sends `nan` or `ERR` triggers nothing either.
  - when its line is over 64 KB, or it comes late, from before its run's last 1,024 gaps.
- **A full counter's wrap blinds its channel for 2 seconds.** A half-second spike to 5000 left no row, gap or `above`, only "20 dropped as repeats".
- **A reader that doesn't come back after the daemon restarts is never a fault,** whatever its `silence_ms`.
- **One oversized incident discards every earlier one that isn't kept,** even if it's a false alarm. It can't be discarded while it's recording.
- **A discarded incident's CSV that's restored from a backup is deleted at the next start,** with no line in the log. `keep` refuses to protect it.
- **`discard` frees nothing on a full file system** with no routine samples left, which is when it's most wanted. It answers `error`.
- **One routine file that can't be removed holds up a capture** once `disk` is used up. `status` showed the problem, but `unsaved_bytes` was 0 with 1,000 records waiting.
- **A second crossing's layer isn't in the summary.** Crossings of one channel on layers 1 and 2 of one incident are listed as layer 1, with a `count` of 2.
- **A hung reader's incident has none of its records** if `silence_ms` is over `before_ms`, and that config is accepted.
- **Re-sent records are saved twice** once 16 other named runs have come and gone.
