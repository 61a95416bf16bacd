// What a simulated daemon has saved in its folder.
import io
import json
import time
import server/scenarios { main_host, read_file, write_file }
import /src/summary { Summary }

pub fn in_incidents(name: Str) -> Text { "box/incidents/{name}" }

pub fn incident_path(id: Int, extension: Str) -> Text {
  in_incidents("{id.zero_pad(6)}.{extension}")
}

pub fn summary_path(id: Int) -> Text { incident_path(id, "json") }
pub fn csv_path(id: Int) -> Text { incident_path(id, "csv") }
pub fn mark_path(id: Int) -> Text { incident_path(id, "keep") }

// The daemon can't read, replace or remove a folder that has something in it.
pub fn put_folder_at(path: Str) { write_file("{path}/in-the-way", "") }

pub fn files_in(folder: Str) -> List<Text> {
  main_host().run_function(() => io.list_names("box/{folder}"))
}

pub fn csv_of(id: Int) -> Text? { read_file(csv_path(id)) }

pub fn files_of(id: Int) -> (Text?, Text?) { (read_file(summary_path(id)), csv_of(id)) }

pub fn summary_text(id: Int) -> Text {
  read_file(summary_path(id)) else panic("there's no such incident")
}

pub fn saved_summary(id: Int) -> Summary? { json.decode<Summary>(try read_file(summary_path(id))) }

pub fn summary_of(id: Int) -> Summary { saved_summary(id) else panic("there's no such incident") }

pub fn first_time(id: Int) -> Text { time.format(summary_of(id).triggers[0].at) }

// The numbers of one channel's rows.
pub fn numbers_in_file(path: Str, channel: Str) -> List<Int> {
  rows = (read_file(path) else "").lines().map(line => copy line)
  rows.filter_map(row => {
    fields = row.split(',').list()
    if fields.get(1) == channel { try fields.get(3)?.to_int() } else { none }
  })
}

pub fn numbers_in(id: Int, channel: Str) -> List<Int> { numbers_in_file(csv_path(id), channel) }

// Each incident's triggers, as in "above x1, operator x2".
pub fn all_causes() -> List<Text> {
  count = files_in("incidents").count(name => name.ends_with(".json"))
  List.filled_by(count, at => {
    summary_of(at + 1).triggers.map(each => "{each.cause} x{each.count}").join(", ")
  })
}

pub fn is_whole(id: Int) -> Bool {
  saved = summary_of(id)
  saved.state == :complete and saved.runs.all(run => run.gaps == [])
}

pub fn is_discarded(id: Int) -> Bool { summary_of(id).state == :discarded and csv_of(id) is none }

// Checks that each number which the summary speaks of is in the file once, or else in a gap.
pub fn check_accounts(id: Int) {
  saved = summary_of(id)
  expect saved.state is not :recording
  expect (csv_of(id) else "").size == saved.file_bytes
  for run in saved.runs {
    held = numbers_in(id, run.channel)
    expect held.size == run.saved
    for number in run.numbers.first..=run.numbers.last {
      expect held.count(each => each == number) + run.gaps.count(gap => gap.has(number)) == 1
    }
  }
}
