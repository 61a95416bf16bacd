# Notes

## Open questions about the spec
- **What are "routine samples"?** Both readings are built. In memory, they're the records that no trigger has frozen. On disk, they're an occasional record of each channel, saved between incidents.
- **What happens when only fault captures are left to discard?** The oldest incident's records make way for the newest, and its summary stays. That's done only for the daemon's own `disk` budget. If something else fills the file system, no capture is discarded.
- **Whose clock sets a window?** The daemon's, when a record arrives, since readers' clocks can't be compared. A reader that buffers for long should put its own time in the record.
- **Who knows the powder layer?** The printer's controller, which tells the daemon over the socket.

## Rules that must always hold
1. An incident holds every received record in its window exactly once, or lists the gap.
2. A reading that hovers at a threshold triggers only once until it clearly recovers.
3. When space runs short, routine samples are discarded before any fault capture.
4. Overlapping triggers become one incident, which covers the lead-up and the aftermath of each.
5. No fault goes unnoticed: a threshold crossing, a vanished reader and an operator's command each make an incident, with the layer being printed.
6. After a crash or a power cut, no incident claims a record that it doesn't have.
