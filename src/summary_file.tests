// A summary's file as a script sees it. To the Summary type, a null and a missing key are the same.
import clock { FakeRandom }
import io
import json
import system { FakeDisk }
import ./folder { Folder }
import ./summary { Summary }

with Fs, Disk, FileInfo, FileControl = FakeDisk.new(), Random = FakeRandom.new()

// The keys of each object in a summary, by the key that it's under.
table keys_under(key: Str) -> Str {
  ""                  => "incident state build layer from until recorded_until triggers runs channels_without_records file_bytes"
  "triggers"          => "cause subject detail build layer at last_at count"
  "runs"              => "channel run numbers received saved gaps gaps_are_exact"
  "numbers" or "gaps" => "first last"
  else                => "(no object belongs here)"
}

// Checks that every object, however deep, has just the keys of its kind.
pub fn check_keys(node: json.Node, under: Str = "") {
  match node.value() {
    :object(_) => {
      expect node.entries().map(member => copy member.name).join(" ") == keys_under(under)
      for member in node.entries() { check_keys(member.value, member.name) }
    }
    :list(_) => for item in node.items() { check_keys(item, under) }
    else => {}
  }
}

const file: Path = "box/incidents/000001.json"

fn save_as_first(drawn: Summary) -> (Folder, Summary) {
  folder = Folder.new("box")
  folder.prepare()
  summary = Summary { ..drawn, incident: 1 }
  folder.save_summary(summary)
  (folder, summary)
}

test "every summary is saved with the same keys, whatever is unknown" (drawn: Summary) {
  _ = save_as_first(drawn)
  check_keys(json.parse(io.read(file)).root())
}

test "a summary means the same with its nulls as without them" (drawn: Summary) {
  (folder, summary) = save_as_first(drawn)
  expect folder.read_summary(1) == summary

  io.save(file, io.read_text(file).lines().filter(line => not line.ends_with(": null,")).join("\n"))
  expect folder.read_summary(1) == summary
}
