// The daemon's folder. Calls on its files run on other threads, so that one slow file doesn't hold
// up the tasks that use the rest. A rename is the exception, and blocks the caller's whole thread.
import cores
import file_changes
import file_details
import io
import json { Json }
import system
import ./config { Name }
import ./protocol
import ./rows
import ./space { Stored }
import ./summary { Summary }

// An incident is kept for as long as it has a mark, whatever state that file or its summary is in.
pub table Kind | folder_name: Str | extension: Str {
  summary      | "incidents"      | ".json"
  records      | "incidents"      | ".csv"
  mark         | "incidents"      | ".keep"
  routine      | "routine"        | ".csv"
}

pub data SavedBuild { build: Name? }

pub SavedBuild is Json {
  is_saved = true
  writes_null = true
}

// Something else has the name of a new incident's summary or CSV.
pub data Taken {}

// Tells a new incident's files from another's that were put in their place.
pub data Identity {
  id: Int,
  from: Moment,            // the start of its window
  opening: List<u8> = [],  // how its CSV begins
}

// What has the name of a new incident's summary or CSV.
pub type Holder = nothing | own_file | something_else

// This reaches past the time of the first row.
const opening_bytes = 128

// A summary gives its window within this many bytes, even after the longest name of a build.
const summary_head_bytes = 2 * protocol.max_line_bytes

pub fn Identity.with_rows(self, csv: [u8]) -> Identity {
  Identity { ..self, opening: concat([@opening, csv.first_items(opening_bytes - @opening.size)]) }
}

// This doesn't parse the summary, which can be large.
fn Identity.is_in_summary(self, text: [u8]) -> Bool {
  text.contains(`"from": ` + json.encode(@from))
}

pub type Folder { top: Path }

pub fn Folder.new(top: Path) -> Folder { Folder { top } }

fn file_name(kind: Kind, id: Int) -> Text { "{id.zero_pad(6)}{kind.extension}" }

fn id_in(name: Str, kind: Kind) -> Int? {
  id = try u32.of(try (try name.strip_suffix(kind.extension)).parse_digits(10))
  if name == file_name(kind, id) { id } else { none }
}

fn Folder.of(self, kind: Kind) -> Path { "{@top}/{kind.folder_name}" }
fn Folder.file(self, kind: Kind, id: Int) -> Path { "{@of(kind)}/{file_name(kind, id)}" }

// Makes the folders if they're missing, and removes what interrupted saves left behind.
pub fn Folder.prepare(self) {
  cores.without_blocking(() => {
    for kind in [Kind.summary, Kind.routine] { io.make_folders(@of(kind)) }
    _ = file_changes.remove_temps(@of(:summary))

    // A daemon that was killed may have changed a mark, and not made that durable.
    io.sync(@of(:mark))
  })
}

// Lists the files of one kind, oldest first. Any that the daemon didn't name are left alone.
pub fn Folder.list(self, kind: Kind) -> List<Stored> {
  entries = cores.without_blocking(() => io.list(@of(kind)))
  files = entries.filter_map(entry => {
    if entry.stat.kind is not :file { return none }
    Stored { id: try id_in(entry.name, kind), bytes: entry.stat.size }
  })

  files.sorted_by(file => file.id)
}

// Unlike `list`, this goes by the names alone, and so includes what can't be read as a file.
pub fn Folder.ids(self, kind: Kind) -> List<Int> {
  names = cores.without_blocking(
    () => io.list_names(@of(kind))
  ) catch io.Error { reason: :missing, .. } {
    return []
  }

  names.filter_map(name => id_in(name, kind))
}

// Returns none if the incident has no CSV. As in `list`, a link isn't one.
pub fn Folder.records_size(self, id: Int) -> Int? {
  found =
    try cores.without_blocking(() => file_details.metadata(@file(:records, id), follow: false))
  if found.kind is :file { found.size } else { none }
}

pub fn Folder.next_routine_file(self) -> Int { (@list(:routine).last()?.id else 0) + 1 }

pub fn Folder.has(self, kind: Kind, id: Int) -> Bool {
  cores.without_blocking(() => io.exists(@file(kind, id)))
}

pub spec fn was_found_missing(kind: Kind, id: Int) -> Bool {
  any Folder.has(_, its_kind, asked) returned is_there {
    its_kind == kind and asked == id and not is_there
  }
}

pub fn Folder.has_incident(self, id: Int) -> Bool { @has(:summary, id) or @has(:records, id) }

// The number after the highest that anything is named for, as a summary or a CSV.
pub fn Folder.next_incident(self) -> Int {
  var id = ((@ids(:summary) + @ids(:records)).max() else 0) + 1
  while @has_incident(id) { id += 1 }
  id
}

// When a name was last added to the folder that has this kind, or removed from it.
pub fn Folder.changed_at(self, kind: Kind) -> system.FileTime? {
  cores.without_blocking(() => file_details.metadata(@of(kind), follow: true))?.changed
}

pub fn Folder.holder(self, kind: Kind, incident: Identity) -> Holder {
  path = @file(kind, incident.id)
  cores.without_blocking(() => {
    found = file_details.metadata(path, follow: false) else return :nothing
    if found.kind is not :file { return :something_else }
    var head = List.filled(if kind is :summary { summary_head_bytes } else { opening_bytes }, u8(0))
    file = file_details.open_regular_file(path) catch io.Error { reason: :denied, .. } {
      return :something_else
    }

    head.truncate(file.read_at(0, edit head))
    is_own = if kind is :summary {
      incident.is_in_summary(head)
    } else {
      incident.opening.starts_with(head)
    }

    if is_own { :own_file } else { :something_else }
  })
}

pub fn Folder.check_names(self, incident: Identity) {
  for kind in [Kind.summary, Kind.records] {
    if @holder(kind, incident) is :something_else { fail Taken {} }
  }
}

// Makes durable which files of this kind there are.
pub fn Folder.sync(self, kind: Kind) { cores.without_blocking(() => io.sync(@of(kind))) }

pub fn Folder.remove(self, kind: Kind, id: Int) {
  cores.without_blocking(() => io.remove(@file(kind, id)))
}

pub spec fn was_removed(kind: Kind, id: Int) -> Bool {
  any Folder.remove(_, its_kind, its_id) returned _ { its_kind == kind and its_id == id }
}

fn summary_text(summary: Summary) -> Text { json.pretty(json.encode(summary)) + "\n" }

// One try at `summaries.rewrite`.
pub fn Folder.save_summary(self, summary: Summary) {
  text = summary_text(summary)
  cores.without_blocking(() => io.save(@file(:summary, summary.incident), text))
}

// One try at `summaries.save_own`. It looks again just before its last step, since another
// incident's files may come back while a slow disk takes the rest.
pub fn Folder.save_own_summary(self, incident: Identity, summary: Summary) -> Size {
  text = summary_text(summary)
  path = @file(:summary, incident.id)
  @check_names(incident)
  cores.without_blocking(() => {
    found = file_changes.snapshot(path)
    bytes = found.bytes else {
      return io.save_new(path, text) catch io.Error { reason: :exists, .. } { fail Taken {} }
    }

    if not incident.is_in_summary(bytes) { fail Taken {} }
    found.replace_if_unchanged(path, text)
  })

  text.size
}

// Returns none if the summary has been removed or damaged.
pub fn Folder.read_summary(self, id: Int) -> Summary? {
  text = try read_if_there(@file(:summary, id))
  saved = try json.try_decode<Summary>(try text.utf8())
  if saved.incident == id { saved } else { none }
}

// Durably replaces whatever follows the first `at` bytes of an incident's records. So it's safe to
// repeat after a failure. Returns false if someone has removed or shortened the file.
pub fn Folder.write_records(self, id: Int, at: Size, csv: [u8]) -> Bool {
  claim if succeeds and result {
    io.File.sync returned _
      and any io.File.write_at(_, offset, bytes) returned _ { offset == at and bytes == csv }
  }

  claim before io.File.write_at(_, _, _) { io.File.sync never called }

  cores.without_blocking(() => {
    // The name is synced last, so that there's no long wait between `check_names` and the write.
    path = @file(:records, id)
    file = io.open_to_write(path, create: at == 0, durable: false) catch io.Error(e) {
      if e.reason is :missing and at > 0 { return false } else { fail e }
    }

    if file.size() < at { return false }
    file.resize(at)
    file.write_at(at, csv)
    file.sync()
    if at == 0 { io.sync_parent(path) }
    true
  })
}

// Moves an incident's file, if it's there, to a name that the daemon leaves alone.
pub fn Folder.set_aside(self, id: Int) {
  cores.without_blocking(() => {
    var attempt = 1
    loop {
      aside: Path = "{@of(:records)}/{id.zero_pad(6)}-cut-{attempt}.csv"
      io.rename_new(@file(:records, id), aside) catch io.Error(e) {
        if e.reason is :missing { return }
        if e.reason is not :exists { fail e }
        attempt += 1
        continue
      }

      return
    }
  })
}

pub fn Folder.add_samples(self, id: Int, csv: [u8]) {
  cores.without_blocking(() => io.append_lines(@file(:routine, id), csv, rows.header, wait: 0s))
}

// A mark holds the operator's note. Returns none if the incident isn't kept.
pub fn Folder.read_note(self, id: Int) -> Text? { read_if_there(@file(:mark, id))?.utf8_lossy() }

pub fn Folder.save_mark(self, id: Int, note: Str) {
  claim if succeeds {
    any io.save(_, _, durable) returned _ { durable }
  }

  cores.without_blocking(() => io.save(@file(:mark, id), note))
}

// Unlike `save_mark`, this puts the mark in place even on a disk that can't sync, before it fails.
pub fn Folder.restore_mark(self, id: Int, note: Str) {
  cores.without_blocking(() => {
    io.save(@file(:mark, id), note, durable: false)
    io.sync(@file(:mark, id))
    io.sync(@of(:mark))
  })
}

fn Folder.build_file(self) -> Path { "{@top}/build.json" }

pub fn Folder.save_build(self, saved: SavedBuild) {
  text = json.encode(saved) + "\n"
  cores.without_blocking(() => io.save(@build_file(), text))
}

pub fn Folder.read_build(self) -> SavedBuild {
  text = read_if_there(@build_file()) else return SavedBuild { build: none }
  json.decode<SavedBuild>(text)
}

// Fails for a named pipe, which could otherwise hold up its reader for good.
fn read_if_there(path: Path) -> List<u8>? {
  cores.without_blocking(
    () => file_details.open_regular_file(path).read_all()
  ) catch io.Error { reason: :missing, .. } {
    none
  }
}
