# Notes

## Rules that must always hold
1. An incident holds every received record in its window exactly once, or lists the gap. README.md's known bugs give the exception, where something else changes its CSV while it's `recording`.
2. A reading that hovers at a threshold triggers only once until it clearly recovers, even across a renumbering. Its probe holds the alarm against the channel's other readers only while it's connected and not silent.
3. When space runs short, routine samples are discarded before any fault capture.
4. Overlapping triggers become one incident, which covers the lead-up and the aftermath of each.
5. No fault goes unnoticed: a threshold crossing, a vanished reader and an operator's command each make an incident, with the layer being printed. A streak of vanishings counts as one fault: it makes an incident, and never hides a crossing or an operator's trigger. README.md's limits say which faults can be missed, and that a CSV at the largest allowed file size keeps later incidents off the disk.
6. After a crash or a power cut, no incident claims a record that it doesn't have.
7. A reader that keeps sending records never leaves its channel blind for long: its numbering moves on, or it gets a new run.
8. Once `keep` has answered `ok`, the daemon never removes or shortens that incident's records until it's released, whatever faults, restarts or crashes follow.
9. A trigger has the build of its moment, and never a layer from an earlier build.
10. A key that one summary or trigger has, every summary or trigger that the daemon writes has too. What's unknown is null, and is never left out.
11. Every summary that an earlier version could read can still be read, and means the same.
12. Once `discard` has answered `ok`, the incident is `discarded` and has no CSV, even after a power cut.
13. `discard` changes no other incident.
14. A record that's sent in an incident's window is saved or listed as a gap, however slow the disk or the log is. That holds from when its stream's `reader` line is read, which has to wait if it's queued behind 64 KB of requests.
15. Saving a new incident never overwrites, renames or unmarks another that's in the folder. Making room, under rule 3, is all that it may do to one.

## Other rules that a user would notice
- Routine samples are of two kinds. In memory, they're the records that no trigger has frozen. On disk, they're an occasional record of each channel, saved between incidents.
- When only fault captures are left to discard, the records of the oldest incident that isn't kept make way for the newest, and its summary stays. That's done only for the daemon's own `disk` budget. If something else fills the file system, no capture is discarded.
- A routine file that can't be removed holds up a capture once `disk` is used up. The capture waits in memory, and `status` shows why.
- A window goes by the daemon's clock, when a record arrives. A reader that buffers for long should put its own time in the record.
- A silence triggers when `silence_ms` runs out. If that's longer than `before_ms`, the incident has none of that reader's last records.
- The printer's controller tells the daemon the powder layer, over the socket.
- Triggers overlap if their windows do. So an incident stays `recording` for `before_ms` after its window ends, and has no limit on its length.
- A change of build makes the layer unknown, and doesn't split an incident. Repeating the current build changes nothing.
- Triggers with the same cause, the same channel or note and the same build are listed once, with a count. An incident's build and layer are those at its first trigger.
- `build` answers before the build is on disk. It survives a restart, and a crash a second later on a working disk. If the saved build is damaged or unreadable, the daemon logs that and starts with none.
- `trigger` answers before the incident is on disk. A crash normally loses about the last quarter of a second, plus a second for each megabyte of the summary, and more if the disk is behind.
- The layer, the alarms' states, the streaks and the runs' names aren't kept across a restart. The layer is null until the daemon is told.
- A reader that has never connected isn't a fault, and nor is one that doesn't come back after the daemon restarts. Its channel is in each incident's `channels_without_records`.
- A channel that isn't in the config is refused.
- A connection that's cut off loses the answers that it was still owed. Its waiting `keep`, `release` and `discard` requests are still carried out.
- `feed` exits with 1 as soon as the daemon hangs up or stops before its input has ended.
- A value that isn't a number is kept, but moves no alarm. `inf`, and a number too large for a float, are beyond every threshold on their side.
- Alarms go by a run's numbers, and not by arrival. Unless a run that hasn't recovered holds it, a healthy reading resets an alarm if its number is above the fault's, or if it's from another run and came in order. Late faults from before the newest recovery trigger once between them. A late fault triggers only if it would with no other run on its channel.
- A reader that renumbers takes a fault that it hasn't recovered from into its new run, so it still keeps the alarm from resetting. The late and repeated records that led to the renumbering then count in the order that they arrived, so a healthy one among them is a recovery.
- The 2 seconds of a renumbering are counted for each connection, even across an `end`, for as long as it stays with one run. Late records count toward them, as repeats do. Any other reader of the old run stays in it, and that run no longer has a name.
- Short restarts on new connections don't add up. A reader that keeps reconnecting under one run name, and each time sends old numbers for 2 seconds or less and then `end`, passes for a re-send every time. Only `repeats` in `status` shows it.
- A line can be 64 KB long, and needs its newline. One that's too long or makes no sense is skipped and counted. It moves no alarm, and is only a gap if a later record of its run is in the window. Record numbers go up to 2^62, and there can be 1,000 connections.
- Readers aren't slowed down to save memory. The channel that holds the most loses its oldest routine records first. Once captures fill the memory, new records become gaps.
- An incident that outgrows the whole disk budget displaces the records of all the earlier ones that aren't kept, saves its own first rows, and lists the rest as gaps.
- When making room, an incident whose CSV can't be removed is skipped, like one whose summary can't be read or replaced. A skip is logged once for each incident that wanted the room.
- If the new incident's own summary can't be replaced either, it's the disk that's failing, so nothing is skipped and the capture waits.
- An incident whose summary is missing or damaged makes room like any other, unless it's kept. A damaged summary is left as it is.
- An old summary that lacks a `build` or a `layer` key is read as if it were null. It gets the key when it's discarded or recovered, and is never rewritten just for that.
- Kept CSVs count toward `disk`, and `keep` is refused if they would total over half of it. Those already kept stay if `disk` is lowered.
- `keep`, `release` and `discard` answer `ok` only once the change would survive a power cut. They have no time limit, so on a hung disk the command waits, and stopping it doesn't take the request back.
- Those three are done one at a time, and each is judged when its turn comes. Other lines after one take effect at once, and only their answers wait.
- A full file system refuses a `keep`, and no routine samples are discarded for it.
- If the disk fails halfway through a `keep` or a `release`, it's refused and undone. Until the disk has taken the undoing, `keep`, `release` and `discard` are refused, nothing is discarded for room and new incidents wait in memory. A crash or a stop before then may leave the change made.
- `keep` replaces the note of a kept incident so long as its summary or its CSV is left, even a damaged one. With both gone, it's refused.
- A `keep` without a note clears the earlier note.
- `discard` is refused for a kept incident that has a CSV, whatever its summary says. One whose CSV is already gone is discarded, and stays marked as kept.
- On a full file system, routine samples make way for the summary that a `discard` saves. With none left, the answer is `error` and the CSV stays.
- New incidents are saved while a `discard` waits for the disk. But a slow rename holds up all saving until it ends, and an incident that would have to displace another's records, or drop its own, waits in memory for that room. Rows that it dropped earlier stay gaps.
- An incident that a crash left `recording` can be discarded once the next daemon has recovered it.
- A new incident never starts out kept. A mark with neither a summary nor a CSV beside it doesn't hold its number, and is removed when that's reused.
- `list --build` leaves out an incident whose summary is unreadable, since its builds are unknown.
- Summaries don't count toward the disk budget, and are never removed, except by a new incident that moves to another number.
- An incident that has to change its number gets one that no `trigger` has been answered with, so it can come after a later incident's.
- A `discarded` incident's CSV is removed at each start, unless it's kept, so restore a copy somewhere else.
- The folder may be on another disk, but `incidents` and `routine` can't be links that leave it.
- A run's gaps cover every number from its lowest to its highest that the incident lacks. After a late record, that can include some that arrived before the window. If memory was short at the window's start, its gaps and its `received` can include records that were dropped up to a thousandth of `before_ms` earlier.
- A run remembers its last 1,024 gaps. A record from before those might be a repeat, so it isn't kept, moves no alarm, and is listed as a gap.
- A summary lists 10,000 gaps for a run. Past that, its gaps also cover records that were saved, and `gaps_are_exact` is false.
- At shutdown the daemon first reads what's waiting in its sockets, for at most 5 seconds.
- While the disk fails, captures and a new build wait in memory, and `status` shows the problem. At shutdown it gets 30 seconds, and then the daemon exits with 1, once any rename that's under way has ended.
- A routine sample is a copy of its channel's newest record, so an incident may have the same row. A channel that has sent nothing since its last sample gets none.
