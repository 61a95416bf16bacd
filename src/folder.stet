// The daemon's folder. Calls on its files run on other threads, so that one slow file doesn't hold
// up the tasks that use the rest. A rename is the exception, and blocks the caller's whole thread.
import cores
import file_changes
import file_details
import io
import json { Json }
import ./config { Name }
import ./rows
import ./space { Stored }
import ./summary { Summary }

// An incident is kept for as long as it has a mark, whatever state that file or its summary is in.
pub table Kind | folder_name: Str | extension: Str {
  summary      | "incidents"      | ".json"
  records      | "incidents"      | ".csv"
  mark         | "incidents"      | ".keep"
  routine      | "routine"        | ".csv"
}

pub data SavedBuild { build: Name? }

pub SavedBuild is Json {
  is_saved = true
  writes_null = true
}

pub type Folder { top: Path }

pub fn Folder.new(top: Path) -> Folder { Folder { top } }

fn file_name(kind: Kind, id: Int) -> Text { "{id.zero_pad(6)}{kind.extension}" }

fn id_in(name: Str, kind: Kind) -> Int? {
  id = try u32.of(try (try name.strip_suffix(kind.extension)).parse_digits(10))
  if name == file_name(kind, id) { id } else { none }
}

fn Folder.of(self, kind: Kind) -> Path { "{@top}/{kind.folder_name}" }
fn Folder.file(self, kind: Kind, id: Int) -> Path { "{@of(kind)}/{file_name(kind, id)}" }

// Makes the folders if they're missing, and removes what interrupted saves left behind.
pub fn Folder.prepare(self) {
  cores.without_blocking(() => {
    for kind in [Kind.summary, Kind.routine] { io.make_folders(@of(kind)) }
    _ = file_changes.remove_temps(@of(:summary))

    // A daemon that was killed may have changed a mark, and not made that durable.
    io.sync(@of(:mark))
  })
}

// Lists the files of one kind, oldest first. Any that the daemon didn't name are left alone.
pub fn Folder.list(self, kind: Kind) -> List<Stored> {
  entries = cores.without_blocking(() => io.list(@of(kind)))
  files = entries.filter_map(entry => {
    if entry.stat.kind is not :file { return none }
    Stored { id: try id_in(entry.name, kind), bytes: entry.stat.size }
  })

  files.sorted_by(file => file.id)
}

// Unlike `list`, this goes by the names alone, and so includes what can't be read as a file.
pub fn Folder.ids(self, kind: Kind) -> List<Int> {
  names = cores.without_blocking(
    () => io.list_names(@of(kind))
  ) catch io.Error { reason: :missing, .. } {
    return []
  }

  names.filter_map(name => id_in(name, kind))
}

// Returns none if the incident has no CSV. As in `list`, a link isn't one.
pub fn Folder.records_size(self, id: Int) -> Int? {
  found =
    try cores.without_blocking(() => file_details.metadata(@file(:records, id), follow: false))
  if found.kind is :file { found.size } else { none }
}

pub fn Folder.next_id(self, kind: Kind) -> Int { (@list(kind).last()?.id else 0) + 1 }

pub fn Folder.has(self, kind: Kind, id: Int) -> Bool {
  cores.without_blocking(() => io.exists(@file(kind, id)))
}

// Makes durable which files of this kind there are.
pub fn Folder.sync(self, kind: Kind) { cores.without_blocking(() => io.sync(@of(kind))) }

pub fn Folder.remove(self, kind: Kind, id: Int) {
  cores.without_blocking(() => io.remove(@file(kind, id)))
}

// Returns the size of what it saved.
pub fn Folder.save_summary(self, summary: Summary) -> Size {
  text = json.pretty(json.encode(summary)) + "\n"
  cores.without_blocking(() => io.save(@file(:summary, summary.incident), text))
  text.size
}

// Returns none if the summary has been removed or damaged.
pub fn Folder.read_summary(self, id: Int) -> Summary? {
  text = try read_if_there(@file(:summary, id))
  saved = try json.try_decode<Summary>(try text.utf8())
  if saved.incident == id { saved } else { none }
}

// Durably replaces whatever follows the first `at` bytes of an incident's records. So it's safe to
// repeat after a failure. Returns false if someone has removed or shortened the file.
pub fn Folder.write_records(self, id: Int, at: Size, csv: [u8]) -> Bool {
  claim if succeeds and result {
    io.File.sync returned _
      and any io.File.write_at(_, offset, bytes) returned _ { offset == at and bytes == csv }
  }

  claim before io.File.write_at(_, _, _) { io.File.sync never called }

  cores.without_blocking(() => {
    file = io.open_to_write(@file(:records, id), create: at == 0) catch io.Error(e) {
      if e.reason is :missing and at > 0 { return false } else { fail e }
    }

    if file.size() < at { return false }
    file.resize(at)
    file.write_at(at, csv)
    file.sync()
    true
  })
}

// Moves an incident's file, if it's there, to a name that the daemon leaves alone.
pub fn Folder.set_aside(self, id: Int) {
  cores.without_blocking(() => {
    var attempt = 1
    loop {
      aside: Path = "{@of(:records)}/{id.zero_pad(6)}-cut-{attempt}.csv"
      io.rename_new(@file(:records, id), aside) catch io.Error(e) {
        if e.reason is :missing { return }
        if e.reason is not :exists { fail e }
        attempt += 1
        continue
      }

      return
    }
  })
}

pub fn Folder.add_samples(self, id: Int, csv: [u8]) {
  cores.without_blocking(() => io.append_lines(@file(:routine, id), csv, rows.header, wait: 0s))
}

// A mark holds the operator's note. Returns none if the incident isn't kept.
pub fn Folder.read_note(self, id: Int) -> Text? { read_if_there(@file(:mark, id))?.utf8_lossy() }

pub fn Folder.save_mark(self, id: Int, note: Str) {
  claim if succeeds {
    any io.save(_, _, durable) returned _ { durable }
  }

  cores.without_blocking(() => io.save(@file(:mark, id), note))
}

// Unlike `save_mark`, this puts the mark in place even on a disk that can't sync, before it fails.
pub fn Folder.restore_mark(self, id: Int, note: Str) {
  cores.without_blocking(() => {
    io.save(@file(:mark, id), note, durable: false)
    io.sync(@file(:mark, id))
    io.sync(@of(:mark))
  })
}

fn Folder.build_file(self) -> Path { "{@top}/build.json" }

pub fn Folder.save_build(self, saved: SavedBuild) {
  text = json.encode(saved) + "\n"
  cores.without_blocking(() => io.save(@build_file(), text))
}

pub fn Folder.read_build(self) -> SavedBuild {
  text = read_if_there(@build_file()) else return SavedBuild { build: none }
  json.decode<SavedBuild>(text)
}

// Fails for a named pipe, which could otherwise hold up its reader for good.
fn read_if_there(path: Path) -> List<u8>? {
  cores.without_blocking(
    () => file_details.open_regular_file(path).read_all()
  ) catch io.Error { reason: :missing, .. } {
    none
  }
}
