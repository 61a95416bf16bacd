# Notes

## Rules that must always hold
1. An incident holds every received record in its window exactly once, or lists the gap. README.md's known bugs give the exception, where something else changes its CSV while it's `recording`.
2. A reading that hovers at a threshold triggers only once until it clearly recovers, even across a renumbering. Its probe holds the alarm against the channel's other readers only while it's connected and not silent.
3. When space runs short, routine samples are discarded before any fault capture.
4. Overlapping triggers become one incident, which covers the lead-up and the aftermath of each.
5. No fault goes unnoticed: a threshold crossing, a vanished reader and an operator's command each make an incident, with the layer being printed. A streak of vanishings counts as one fault: it makes an incident, and never hides a crossing or an operator's trigger. README.md's limits say which faults can be missed, and that a CSV at the largest allowed file size keeps later incidents off the disk.
6. After a crash or a power cut, no incident claims a record that it doesn't have.
7. A reader that keeps sending records never leaves its channel blind for long: its numbering moves on, or it gets a new run.
8. Once `keep` has answered `ok`, the daemon never removes or shortens that incident's records until it's released, whatever faults, restarts or crashes follow.
9. A trigger has the build of its moment, and never a layer from an earlier build.
10. A key that one summary or trigger has, every summary or trigger that the daemon writes has too. What's unknown is null, and is never left out.
11. Every summary that an earlier version could read can still be read, and means the same.
12. Once `discard` has answered `ok`, the incident is `discarded` and has no CSV, even after a power cut.
13. `discard` changes no other incident.
14. A record that's sent in an incident's window is saved or listed as a gap, however slow the disk or the log is. That holds from when its stream's `reader` line is read, which has to wait if it's queued behind 64 KB of requests.
15. Saving a new incident never overwrites, renames or unmarks another that's in the folder. Making room, under rule 3, is all that it may do to one.

## Other rules that a user would notice
These are the ones that neither SPEC.md nor README.md gives.

### Incidents and summaries
- Triggers overlap if their windows do, so an incident stays `recording` for `before_ms` after its window ends.
- A change of build doesn't split an incident. Repeating the current build changes nothing.
- A run's gaps cover every number from its lowest to its highest that the incident lacks. After a late record, that can include some that arrived before the window. If memory was short at the window's start, its gaps and its `received` can include records that were dropped up to a thousandth of `before_ms` earlier.
- A summary lists 10,000 gaps for a run. Past that, its gaps also cover records that were saved, and `gaps_are_exact` is false.
- An old summary that lacks a `build` or a `layer` key gets it when it's discarded or recovered, and is never rewritten just for that.
- An incident that has to move gets a number that no `trigger` has been answered with, so it can come after a later incident's. It removes its own summary from the old number, and no other summary is ever removed.
- `list --build` leaves out an incident whose summary is unreadable, since its builds are unknown.

### Alarms and runs
- `inf`, and a number too large for a float, are beyond every threshold on their side. A value that isn't a number resets no alarm, and nor does a line that's skipped.
- Alarms go by a run's numbers, and not by arrival. Unless a run that hasn't recovered holds it, a healthy reading resets an alarm if its number is above the fault's, or if it's from another run and came in order. Late faults from before the newest recovery trigger once between them. A late fault triggers only if it would with no other run on its channel.
- A reader that renumbers takes a fault that it hasn't recovered from into its new run, where it still holds the alarm. The late and dropped records that led to the renumbering then count in the order that they arrived. Otherwise a dropped record moves no alarm.
- The 2 seconds of a renumbering run from the first record to the latest. They're counted for each connection, even across an `end`, for as long as it stays with one run. Late records count toward them, as repeats do, and neither is silence.
- A renumbering's `detail` has the old run, and how many records were dropped as repeats. Any other reader of the old run stays in it, and that run no longer has a name.

### Connections
- A line needs its newline.
- `keep`, `release` and `discard` are done one at a time, and each is judged when its turn comes. Other lines after one take effect at once, and only their answers wait.
- A connection that's cut off loses the answers that it was still owed, but its waiting requests are still carried out.
- `feed` exits with 1 as soon as the daemon hangs up or stops before its input has ended.

### Making room
- In memory, rule 3's routine samples are the records that no trigger has frozen. The channel that holds the most loses its oldest first.
- On disk, a routine sample is a copy, so an incident may have the same row. A channel that has sent nothing since its last sample gets none.
- An incident whose summary is missing or damaged makes room like any other, unless it's kept. A damaged summary is left as it is.
- Passing over an incident for a bad file is logged once for each incident that wanted the room. But if the new incident's own summary can't be replaced either, it's the disk that's failing, so none is passed over and the capture waits.
- New incidents are saved while a `discard` waits for the disk. But one that would have to displace another's records, or drop its own, waits in memory for that room. Rows that it dropped earlier stay gaps.
- On a full file system, routine samples make way for the summary that a `discard` saves, but not for a `keep`.

### Kept incidents
- Incidents that are already kept stay so if `disk` is lowered.
- `keep` replaces the note of a kept incident so long as its summary or its CSV is left, even a damaged one. With both gone, it's refused. Without a note, it clears the earlier one.
- A kept incident's CSV is safe from `discard` whatever its summary says. If the CSV is already gone, the incident is discarded, and stays marked as kept.
- A new incident never starts out kept. A mark with neither a summary nor a CSV beside it doesn't hold its number, and is removed when that's reused.
- If the disk fails halfway through a `keep` or a `release`, it's refused and undone. Until the disk has taken the undoing, `keep`, `release` and `discard` are refused, nothing is discarded for room and new incidents wait in memory. A crash or a stop before then may leave the change made.

### Failures, stops and restarts
- While the disk fails, captures and a new build wait in memory.
- At shutdown the daemon first reads what's waiting in its sockets, for at most 5 seconds. The disk then gets 30 seconds, and if anything is still unsaved, the daemon exits with 1.
- `build` answers before the build is on disk. It survives a crash a second later on a working disk. If the saved build is damaged or unreadable, the daemon logs that and starts with none.
- The layer, the alarms' states, the streaks and the runs' names aren't kept across a restart.
- An incident that a crash left `recording` can be discarded once the next daemon has recovered it.
