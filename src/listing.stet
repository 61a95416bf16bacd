// The `list` command. It only reads the folder, so it needs no daemon.
import csv
import io
import time
import ./folder { Folder }
import ./summary { Summary }

const header = "incident,at,build,layer,state,gaps,bytes,kept,causes,note"

// With a build, it prints only the incidents that have a trigger in it.
pub fn print(dir: Path, build: Str?) {
  claim never uses files except [files.read]

  // A folder that no daemon has used has no incidents, but one that's missing is a mistake.
  _ = io.list_names(dir)
  files = Folder.new(dir)
  ids = Set.of(files.ids(:summary) + files.ids(:records)).keys().sorted()
  Console.print(header)
  for id in ids {
    summary = files.read_summary(id) catch _ { none }
    if build is some(name) and not (summary is some(found) and found.has_trigger_in(name)) {
      continue
    }

    var line = ""
    csv.add_exact_row(edit line, row(files, id, summary), ',', line_ending: :lf)
    Console.print(line.trim_suffix("\n"))
  }
}

fn row(files: Folder, id: Int, summary: Summary?) -> List<Text> {
  is_kept = files.has(:mark, id)
  note = if is_kept {
    files.read_note(id) catch _ { none }
  } else {
    none
  }

  [
    "{id}",
    summary?.triggers.first().map(first => time.format(first.at)) else "",
    summary?.build else "",
    summary?.layer.map(layer => "{layer}") else "",
    summary?.state.name else "unreadable",
    summary.map(found => "{found.runs.sum(run => run.gaps.size)}") else "",
    "{files.records_size(id) else 0}",
    if is_kept { "yes" } else { "no" },
    summary?.triggers.map(each => "{each.cause} {each.subject}").join("; ") else "",
    note else "",
  ]
}
