// The budget, recovery and the taking of numbers, on a fake disk and with no daemon.
import clock { FakeRandom }
import file_details
import io
import system { FakeDisk, FakeLog }
import ./folder { Taken }
import ./incident_numbers
import ./recovery
import ./spans { Span }
import ./summary { RunNote, Summary }

with Fs, Disk, FileInfo, FileControl = FakeDisk.new(),
  Random = FakeRandom.new(),
  Log = FakeLog.new(),
  Marks = semaphore.Semaphore.new(1),
  Discards = semaphore.Semaphore.new(1)

// Rows of 100 bytes each.
fn csv(count: Size) -> Text { ("x".repeat(99) + "\n").repeat(count) }

fn identity(id: Int) -> Identity { Identity { id, from: Moment.epoch() }.with_rows(csv(2)) }

// Saves an incident with that many rows, and leaves it recording.
fn Archive.add_incident(edit self, id: Int, count: Size) -> Size? {
  size = try @add_records(identity(id), 0, csv(count))
  numbers = Span { first: 1, last: count }
  at = Moment.epoch()
  summaries.rewrite(@folder, Summary {
    incident: id,
    state: :recording,
    layer: none,
    from: at,
    until: at + 1s,
    recorded_until: at,
    triggers: [],
    runs: [RunNote { channel: "a", run: 1, numbers, received: count, saved: count, gaps: [] }],
    channels_without_records: [],
    file_bytes: size,
  })

  size
}

fn Archive.ids(self, kind: folder.Kind) -> List<Int> { @folder.list(kind).map(file => file.id) }

fn with_budget(budget: Size) -> Archive { Archive.open(Folder.new("data"), budget) }

test "newer routine samples go before the oldest incident, whose summary stays" {
  var archive = with_budget(1000)
  expect archive.add_incident(1, 4) == 400
  for _ in 0..3 { archive.add_samples(csv(1)) }
  expect archive.add_incident(2, 4) == 400
  expect archive.ids(:routine) == [3] and archive.ids(:records) == [1, 2]

  expect archive.add_incident(3, 4) == 400
  expect archive.ids(:routine) == [] and archive.ids(:records) == [2, 3]
  expect archive.folder.read_summary(1)?.state == :discarded
}

test "routine samples never push out an incident" {
  var archive = with_budget(1000)
  expect archive.add_incident(1, 10) == 1000
  archive.add_samples(csv(1))
  expect archive.ids(:routine) == [] and archive.ids(:records) == [1]
}

test "an incident that outgrows the budget keeps the rows that fit" {
  var archive = with_budget(1050)
  expect archive.add_incident(1, 12) == 1000
  expect archive.add_records(identity(1), 1000, csv(1)) == 0
}

test "an incident that outgrows the budget in a later batch keeps its first rows" {
  var archive = with_budget(1050)
  expect archive.add_incident(1, 2) == 200 and archive.add_incident(2, 6) == 600
  expect archive.add_records(identity(2), 600, csv(6)) == 400
  expect archive.ids(:records) == [2] and io.read_text("data/incidents/000002.csv") == csv(10)
  expect archive.folder.read_summary(2)?.state == :recording
}

test "an incident's own rows are counted once against the budget" {
  var archive = with_budget(1000)
  expect archive.add_incident(1, 2) == 200 and archive.add_incident(2, 4) == 400
  archive.add_samples(csv(3))
  expect archive.add_records(identity(2), 400, csv(4)) == 400
  expect archive.ids(:records) == [1, 2] and archive.ids(:routine) == []
}

test "a summary that's damaged, or is another incident's, is left as it is" {
  var archive = with_budget(1000)
  for id in [1, 2] { expect archive.add_incident(id, 2) == 200 }
  text = each("\{", io.read_text("data/incidents/000002.json"))
  io.save("data/incidents/000001.json", text)
  recovery.recover(archive.folder, 1)
  expect io.read_text("data/incidents/000001.json") == text
  expect io.read_text("data/incidents/000001.csv") == csv(2)
  expect archive.folder.read_summary(2)?.state == :recording
}

test "room that the operator has made is used, and other files are left alone" {
  var archive = with_budget(1000)
  for id in [1, 2] { expect archive.add_incident(id, 5) == 500 }
  io.rename("data/incidents/000002.csv", "data/incidents/2.csv")
  expect archive.add_incident(3, 5) == 500 and archive.ids(:records) == [1, 3]
}

test "a full file system costs routine samples, but no incident" {
  var archive = with_budget(1 << 20)
  expect archive.add_incident(1, 4) == 400
  archive.add_samples(csv(50))
  Fs.free_bytes = 0
  expect archive.add_incident(2, 4) == 400 and archive.ids(:routine) == []
  expect archive.add_incident(3, 500) fails io.Error { reason: :full, .. }
  expect io.read_text("data/incidents/000001.csv") == csv(4)
}

test "on a full file system, a summary takes the room of the oldest routine file only" {
  var archive = with_budget(100_000)
  expect archive.add_incident(1, 1) == 100
  for _ in 0..3 { archive.add_samples(csv(50)) }
  Fs.free_bytes = 0
  recovery.recover(archive.folder, 1)
  expect archive.folder.read_summary(1)?.state == :interrupted and archive.ids(:routine) == [2, 3]
}

test "a failure that isn't for lack of space costs no routine samples" {
  var archive = with_budget(1000)
  archive.add_samples(csv(1))
  io.make_folders("data/incidents/000001.csv")
  expect archive.add_incident(1, 1) fails Taken {}
  io.save("data/incidents/000002.csv", "")
  file_details.chmod("data/incidents/000002.csv", 0o444)
  expect archive.add_incident(2, 1) fails io.Error { reason: :denied, .. }
  expect archive.ids(:routine) == [1]
}

test "after a restart, the newest routine samples are still the last to go" {
  for _ in 0..3 {
    var archive = with_budget(500)
    for _ in 0..2 { archive.add_samples(csv(1)) }
  }

  expect with_budget(500).ids(:routine) == [4, 5, 6]
}

test "the oldest incident goes first, when their numbers outgrow six digits" {
  var archive = with_budget(1000)
  for id in 999_999..=1_000_001 { expect archive.add_incident(id, 5) == 500 }
  expect archive.ids(:records) == [1_000_000, 1_000_001]
}

test "recovery cuts off the rows that the summary doesn't cover" {
  var archive = with_budget(1000)
  for id in [1, 2] { expect archive.add_incident(id, 2) == 200 }
  expect archive.add_records(identity(1), 200, csv(1)) == 100
  io.remove("data/incidents/000002.csv")
  for id in [1, 2] { recovery.recover(archive.folder, id) }
  expect io.read_text("data/incidents/000001.csv") == csv(2)
  expect archive.folder.read_summary(1)?.state == :interrupted
  expect archive.folder.read_summary(2)?.state == :discarded
}

type Summarized = sound | missing | damaged | folder_in_the_way | unreadable | read_only
type Count = Int where 1 <= it <= 5
type Earlier = List<(Summarized, Count, Bool)> where it.size <= 6  // The Bool says that it's kept.

fn summary_path(id: Int) -> Path { "data/incidents/{id.zero_pad(6)}.json" }

fn mark(id: Int) { io.save("data/incidents/{id.zero_pad(6)}.keep", "") }

fn spoil_summary(id: Int, how: Summarized) {
  match how {
    :sound => {}
    :missing => io.remove(summary_path(id))
    :damaged => io.save(summary_path(id), "\{")
    :folder_in_the_way => {
      io.remove(summary_path(id))
      io.make_folders(summary_path(id))
    }
    :unreadable => file_details.chmod(summary_path(id), 0o000)
    :read_only => file_details.chmod(summary_path(id), 0o444)
  }
}

test "whatever has become of old summaries, a new incident gets all the room that can be had" (
  earlier: Earlier,
  wanted: Count,
) {
  var archive = with_budget(100 * earlier.sum(each => each.1))
  for at, (how, count, is_marked) in earlier {
    _ = archive.add_incident(at + 1, count)
    if is_marked { mark(at + 1) }
    spoil_summary(at + 1, how)
  }

  var free = 0, kept = List<Int>()
  for at, (how, count, is_marked) in earlier {
    if free < wanted and not is_marked and how is :sound | :missing | :damaged {
      free += count
    } else {
      kept.push(at + 1)
    }
  }

  newest = earlier.size + 1
  expect archive.add_incident(newest, wanted) == 100 * min(free, wanted)
  expect archive.ids(:records).filter(id => id != newest) == kept
  for id in kept {
    (how, count, _) = earlier[id - 1]
    expect io.read_text("data/incidents/{id.zero_pad(6)}.csv") == csv(count)
    if how is :sound | :read_only { expect archive.folder.read_summary(id)?.state == :recording }
  }
}

test "recovery leaves a kept incident's records alone, whatever its summary says" {
  var archive = with_budget(1000)
  expect archive.add_incident(1, 2) == 200
  mark(1)
  found = archive.folder.read_summary(1) else panic("it was saved")
  state = each(summary.State.all)
  summaries.rewrite(archive.folder, Summary { ..found, state, file_bytes: each(0, 100, 300) })
  recovery.recover(archive.folder, 1)
  expect io.read_text("data/incidents/000001.csv") == csv(2)
}

test "a new incident can't have a kept one's number, and leaves its records and its mark" {
  var archive = with_budget(1000)
  expect archive.add_incident(1, 2) == 200
  mark(1)
  expect incident_numbers.reserve(archive.folder, 1) fails Taken {}
  expect archive.ids(:mark) == [1] and io.read_text("data/incidents/000001.csv") == csv(2)
}
