// Every summary has the same keys, and older ones that lack some still work.
import json
import server/scenarios { wait, write_file }
import ./helpers/clients {
  connect, faults, four_faults, four_small_faults, is_ok, listed, small_fault,
}
import ./helpers/machine { Settings, long_windows, start_daemon, stop, with_daemon, with_machine }
import ./helpers/saved_files {
  all_causes, csv_of, csv_path, saved_summary, summary_of, summary_path, summary_text,
}

with scenarios

// Each trigger's build and layer as the file spells them. `summary_of` can't tell a null from a key
// that's missing.
fn builds_and_layers(id: Int) -> List<Text> {
  json.parse(summary_text(id)).at("triggers").items().map(trigger => {
    ["build", "layer"].map(key => trigger.get(key)?.json() else "missing").join(" ")
  })
}

// Makes a summary's triggers look as older daemons wrote them.
fn strip_triggers(id: Int) {
  nulls = `      "build": null,` + "\n" + `      "layer": null,` + "\n"
  write_file(summary_path(id), summary_text(id).replace(nulls, ""))
  expect builds_and_layers(id) == ["missing missing"]
}

test "a trigger with no build and no layer has both keys, as nulls" {
  with_daemon(four_faults, _ => {
    _operator = connect("trigger look\n")
    wait(1s)
    expect builds_and_layers(1) == ["null null"]
    expect json.parse(summary_text(1)).at("triggers").item(0).entries().map(each => copy each.name)
      == ["cause", "subject", "detail", "build", "layer", "at", "last_at", "count"]
  })
}

test "a trigger that has only a build or a layer has a null for the other" {
  with_daemon(four_faults, _ => {
    _operator = connect(
      "build a\nlayer 9\ntrigger smoke\nbuild b\ntrigger smoke\nbuild\nlayer 0\ntrigger smoke\n"
    )
    wait(1s)
    expect builds_and_layers(1) == [`"a" 9`, `"b" null`, "null 0"] and saved_summary(2) is none
  })
}

test "a crossing and a vanished reader have the nulls too" {
  with_daemon(four_faults, _ => {
    _ = connect("reader oxygen\n1 5000\n")
    wait(1s)
    expect all_causes() == ["above x1, reader_gone x1"]
    expect builds_and_layers(1) == ["null null", "null null"]
  })
}

test "a trigger has the nulls while it's recording, and after recovery even if it had none" {
  is_old = each(false, true)
  with_daemon(Settings { ..four_faults, after_ms: 5000 }, process => {
    _operator = connect("trigger look\n")
    wait(1s)
    expect summary_of(1).state == :recording and builds_and_layers(1) == ["null null"]
    process.signal(:kill)
    if is_old { strip_triggers(1) }
    _ = start_daemon()
    expect summary_of(1).state == :interrupted and builds_and_layers(1) == ["null null"]
  })
}

test "a summary from before there were builds has none" {
  text = `
    {"incident": 1, "state": "complete", "layer": 4, "from": "2026-01-01T00:00:00.000Z",
    "until": "2026-01-01T00:00:02.000Z", "recorded_until": "2026-01-01T00:00:02.000Z",
    "triggers": [{"cause": "above", "subject": "oxygen", "detail": "", "layer": 4, "count": 1,
      "at": "2026-01-01T00:00:01.000Z", "last_at": "2026-01-01T00:00:01.000Z"}],
    "runs": [], "channels_without_records": [], "file_bytes": 42}
    `
  with_machine(long_windows, () => {
    write_file(summary_path(1), text)
    expect listed() == ["1,2026-01-01T00:00:01.000Z,,4,complete,0,0,no,above oxygen,"]
  })
}

test "an old summary is listed and kept as it is, and gets the nulls when it's discarded" {
  set_time_limit(120s)
  with_daemon(four_faults, process => {
    faults(4)
    stop(process)
    rows = listed()
    for id in [1, 2] { strip_triggers(id) }
    first = summary_text(1)
    _ = start_daemon()
    expect listed() == rows and rows.count(row => row.contains(",complete,")) == 4
    expect is_ok("keep 1") and builds_and_layers(2) == ["missing missing"]
    faults(1)
    expect summary_text(1) == first
    expect summary_of(2).state == :discarded and builds_and_layers(2) == ["null null"]
  })
}

test "discarding again removes a CSV that's left, and doesn't rewrite an old summary" {
  with_daemon(four_small_faults, _ => {
    small_fault()
    strip_triggers(1)
    expect is_ok("discard 1") and builds_and_layers(1) == ["null null"]
    strip_triggers(1)
    was = summary_text(1)
    write_file(csv_path(1), "left")
    expect is_ok("discard 1") and csv_of(1) is none and summary_text(1) == was
  })
}
