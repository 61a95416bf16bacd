// These tests run the real main on a simulated machine. The scripts in test/ use a real one.
import file_details
import io
import json
import system
import tasks
import server/scenarios {
  CommandResult, main_host, read_file, remove_file, set_disk_fault, wait, write_file,
}
import ./scenes/helpers/clients {
  all_answers, answer_to, answers_to, command, connect, faults, four_faults, four_small_faults,
  is_ok, is_refused, listed, marks, small_fault, status,
}
import ./scenes/helpers/machine {
  Ending, Settings, half_second_windows, long_windows, short_windows, start, start_daemon, stop,
  with_daemon, with_machine, write_config,
}
import ./scenes/helpers/saved_files {
  all_causes, check_accounts, csv_of, csv_path, files_in, files_of, first_time, in_incidents,
  incident_path, is_discarded, is_whole, mark_path, numbers_in, numbers_in_file, put_folder_at,
  saved_summary, summary_of, summary_path, summary_text,
}
import ./spans { Span }
import ./summary { Summary }

with scenarios

test "a second daemon doesn't start" {
  with_daemon(long_windows, _ => { expect start_daemon().exit_code() == 1 })
}

test "the operator's commands, and a feed that's resumed" {
  with_daemon(long_windows, _ => {
    expect command("layer 12") == CommandResult {}
    expect command("feed laser --run job", "1 5\n2 5\nend\n") == CommandResult {}
    expect command("feed laser --run job", "2 5\n3 5\nend\n") == CommandResult {}
    expect command("trigger smoke") == CommandResult { stdout: "incident 1\n" }
    shown = status()
    expect shown.layer == 12 and shown.open_incident == 1
    expect shown.channels[1].totals.repeats == 1

    wait(4s)
    expect summary_of(1).triggers.map(each => (each.subject, each.layer)) == [("smoke", 12)]
    expect numbers_in(1, "laser") == [1, 2, 3]
  })
}

test "a feed whose input stops without `end` is a vanished reader" {
  with_daemon(long_windows, _ => {
    expect command("feed laser", "1 5\n") == CommandResult {}
    wait(1s)
    expect summary_of(1).triggers.map(each => each.cause) == [:reader_gone]
  })
}

test "commands say what went wrong" {
  with_machine(long_windows, () => {
    expect command("status").exit_code == 1
    expect command("serve --config missing.json").exit_code == 2
    _ = start_daemon()
    expect command("feed argon") == CommandResult {
      exit_code: 1,
      stderr: "faultbox: refused: the config has no such channel\n",
    }

    expect command("feed laser", "oops\nend\n").stderr
      == "faultbox: the daemon refused at least 1 of the lines\n"
  })
}

test "a new incident doesn't take the number of one that has only one of its files left" {
  left = each(summary_path(7), csv_path(7))
  with_machine(long_windows, () => {
    write_file(left, "earlier")
    _ = start_daemon()
    expect command("trigger smoke").stdout == "incident 8\n"
    wait(4s)
    check_accounts(8)
    expect read_file(left) == "earlier"
  })
}

test "a change of build makes the layer unknown, and lists its triggers apart" {
  with_daemon(short_windows, _ => {
    _operator = connect("build a\nlayer 9\ntrigger smoke\nbuild b\ntrigger smoke\n")
    wait(1s)
    saved = summary_of(1)
    expect saved.build == "a" and saved.layer == 9 and saved_summary(2) is none
    expect saved.triggers.map(each => (each.build, each.layer, each.count))
      == [("a", 9, 1), ("b", none, 1)]
    row = "1,{first_time(1)},a,9,complete,0,42,no,operator smoke; operator smoke,"
    expect listed("--build a") == [row] and listed("--build b") == [row]
    expect listed("--build c") == []
  })
}

test "a build that's repeated or refused changes nothing" {
  with_daemon(short_windows, _ => {
    for arguments in ["build a", "layer 9", "build a"] {
      expect command(arguments) == CommandResult {}
    }

    for name in ["a/b", "''", "' '", "'b '"] {
      expect command("build {name}") == CommandResult {
        exit_code: 1,
        stderr: "faultbox: a build's name must be made of letters, digits, '.', '-' and '_'\n",
      }
    }

    expect answer_to(connect("build a/b\n")).starts_with("error a build's name must be")
    expect status().build == "a" and status().layer == 9
    expect command("build") == CommandResult {} and status().build is none
  })
}

test "a summary from before there were builds has none" {
  text = `
    {"incident": 1, "state": "complete", "layer": 4, "from": "2026-01-01T00:00:00.000Z",
    "until": "2026-01-01T00:00:02.000Z", "recorded_until": "2026-01-01T00:00:02.000Z",
    "triggers": [{"cause": "above", "subject": "oxygen", "detail": "", "layer": 4, "count": 1,
      "at": "2026-01-01T00:00:01.000Z", "last_at": "2026-01-01T00:00:01.000Z"}],
    "runs": [], "channels_without_records": [], "file_bytes": 42}
    `
  with_machine(long_windows, () => {
    write_file(summary_path(1), text)
    expect listed() == ["1,2026-01-01T00:00:01.000Z,,4,complete,0,0,no,above oxygen,"]
  })
}

test "the build outlasts a crash and a restart, but the layer doesn't" {
  loses_power = each(false, true)
  with_daemon(short_windows, first => {
    _operator = connect("build a\nlayer 9\n")
    wait(1s)
    if loses_power { main_host().power_loss() } else { first.signal(:kill) }
    second = start_daemon()
    expect command("build a/b").exit_code == 1
    _ = command("trigger smoke")
    wait(1s)
    expect summary_of(1).build == "a" and summary_of(1).layer is none

    expect answer_to(connect("build\n")) == "ok\n"
    stop(second)
    _ = start_daemon()
    expect status().build is none
  })
}

test "a build takes effect while the disk fails, and is saved once it works" {
  fault = each(scenarios.DiskFault.full, :error, :error_after(1), :stalled("box/build.json"))
  last = each("a", "b")
  with_daemon(short_windows, _ => {
    _ = command("build a")
    wait(1s)
    set_disk_fault(fault)
    expect command("build b") == CommandResult {} and status().build == "b"
    wait(1s)
    expect fault is :stalled(_) or status().disk_problem is not none
    _ = command("build {last}")
    set_disk_fault(:ok)
    wait(1s)
    expect status().disk_problem is none
    main_host().power_loss()
    _ = start_daemon()
    expect status().build == last
  })
}

test "a build is saved while the writer is held up" {
  with_daemon(short_windows, process => {
    set_disk_fault(:stalled("box/incidents"))
    _operator = connect("trigger\nbuild a\n")
    wait(1s)
    process.signal(:kill)
    set_disk_fault(:ok)
    _ = start_daemon()
    expect status().build == "a"
  })
}

test "a damaged build doesn't keep the daemon from starting, and stays until there's another" {
  with_machine(long_windows, () => {
    write_file("box/build.json", "junk")
    process = start_daemon()
    expect status().build is none and read_file("box/build.json") == "junk"
    _ = command("build")
    stop(process)
    expect not start_daemon().stderr().contains("can't read the saved build")
  })
}

test "list gives each incident's build, with or without a daemon" {
  with_daemon(short_windows, process => {
    operator = connect()
    for lines in [
      "build bracket-7\nlayer 41\ntrigger smoke, left side\n",
      "build bracket-7\ntrigger noise\n",
      "build vane-2\ntrigger dust\n",
      "build\ntrigger idle\n",
    ] {
      operator.add(lines)
      wait(1s)
    }

    rows: List<Text> = [
      "1,{first_time(1)},bracket-7,41,complete,0,42,no,\"operator smoke, left side\",",
      "2,{first_time(2)},bracket-7,41,complete,0,42,no,operator noise,",
      "3,{first_time(3)},vane-2,,complete,0,42,no,operator dust,",
      "4,{first_time(4)},,,complete,0,42,no,operator idle,",
    ]

    expect listed() == rows
    stop(process)
    expect listed() == rows and listed("--build bracket-7") == rows[..2]
  })
}

test "list counts the gaps of every run" {
  with_daemon(short_windows, _ => {
    _reader = connect("reader pd1\n1 5\n4 5\n6 5\nend\nreader door\n1 0\n3 0\nend\ntrigger\n")
    wait(1s)
    expect listed() == ["1,{first_time(1)},,,complete,3,{summary_of(1).file_bytes},no,operator ,"]
  })
}

test "list shows what it can of incidents whose summaries it can't read, and changes nothing" {
  with_machine(long_windows, () => {
    write_file(summary_path(2), "junk")
    put_folder_at(summary_path(3))
    write_file(csv_path(999999), "abc")
    write_file(mark_path(999999), `say "why"`)
    write_file(csv_path(1000000), "")
    put_folder_at(mark_path(1000000))
    for stray in ["000004.keep", "000005-cut-1.csv", "6.json"] {
      write_file(in_incidents(stray), "")
    }

    expect listed() == [
      "2,,,,unreadable,,0,no,,",
      "3,,,,unreadable,,0,no,,",
      `999999,,,,unreadable,,3,yes,,"say ""why"""`,
      "1000000,,,,unreadable,,0,yes,,",
    ]

    expect listed("--build a") == []
    expect main_host().run_function(() => io.list_names("box")) == ["incidents"]
  })
}

test "list fails for a folder that's missing, but not for an unused one" {
  with_machine(long_windows, () => {
    expect command("list") is CommandResult { exit_code: 1, stdout: "", .. }
    write_file("box/other", "")
    expect listed() == []
  })
}

test "making room passes over kept incidents, which may take half of the disk" {
  set_time_limit(120s)
  with_daemon(four_faults, _ => {
    faults(4)
    first = files_of(1)
    fourth = csv_of(4)
    expect is_ok("keep 1 recoater crash")
    faults(2)
    expect [2, 3].all(id => summary_of(id).state == :discarded)
      and [4, 5, 6].all(id => is_whole(id))
    expect files_of(1) == first
    expect listed()[..2] == [
      "1,{first_time(1)},,,complete,0,45042,yes,operator look,recoater crash",
      "2,{first_time(2)},,,discarded,1,0,no,operator look,",
    ]

    expect is_refused("keep 2", "discarded") and is_refused("keep 99", "no incident")
    expect is_ok("keep 4") and is_refused("keep 5", "over half")
    expect is_ok("keep 4 'for the customer'") and is_ok("release 99") and is_ok("release 1")
    faults(1)
    expect summary_of(1).state == :discarded and is_whole(5)
    faults(1)
    expect summary_of(5).state == :discarded and csv_of(4) == fourth
    expect listed()[3] == "4,{first_time(4)},,,complete,0,45042,yes,operator look,for the customer"
  })
}

test "an incident stays kept through a crash and the loss of its summary" {
  set_time_limit(120s)
  loses_power = each(false, true)
  with_daemon(four_faults, process => {
    faults(4)
    first = csv_of(1)
    expect answer_to(connect("keep 1\n")) == "ok\n"
    if loses_power { main_host().power_loss() } else { process.signal(:kill) }
    write_file(summary_path(1), "junk")
    _ = start_daemon()
    faults(1)
    expect summary_of(2).state == :discarded and csv_of(1) == first
    expect listed()[0] == "1,,,,unreadable,,45042,yes,,"

    // Only one that's already kept can do without its summary.
    write_file(summary_path(3), "junk")
    remove_file(csv_path(4))
    expect is_refused("keep 3", "summary") and is_refused("keep 4", "no CSV")
    expect is_ok("keep 1 why") and listed()[0] == "1,,,,unreadable,,45042,yes,,why"
  })
}

test "kept incidents stay when the disk is lowered, and a new one saves the rows that fit" {
  set_time_limit(120s)
  with_daemon(four_faults, process => {
    faults(2)
    kept = [csv_of(1), csv_of(2)]
    expect is_ok("keep 1") and is_ok("keep 2")
    stop(process)
    write_config(Settings { ..four_faults, disk: "100000" })
    _ = start_daemon()
    faults(1)
    expect summary_of(3).state == :complete and csv_of(3)?.size == 9897
    expect numbers_in(3, "pd1") == List.filled_by(219, at => 1000 + at)
    expect summary_of(3).runs[0].gaps == [Span { first: 1219, last: 1999 }]
    expect [csv_of(1), csv_of(2)] == kept
    expect is_refused("keep 3", "over half") and is_ok("keep 1 again")
    expect status().unsaved_bytes == 0
  })
}

test "an incident can be kept once it has ended, and a new one with its number isn't" {
  with_daemon(Settings { ..short_windows, after_ms: 5000 }, first => {
    _ = command("trigger look")
    wait(1s)
    expect listed() == ["1,{first_time(1)},,,recording,0,42,no,operator look,"]
    expect is_refused("keep 1", "recording")
    stop(first)
    second = start_daemon()
    expect summary_of(1).state == :interrupted and is_ok("keep 1")
    stop(second)

    for extension in ["json", "csv"] { remove_file(incident_path(1, extension)) }
    _ = start_daemon()
    expect listed() == [] and is_refused("keep 1", "no incident")
    _ = command("trigger again")
    wait(1s)
    expect listed() == ["1,{first_time(1)},,,recording,0,42,no,operator again,"]
  })
}

test "a change that the disk fails, at whichever step, is refused and changes nothing" {
  request = each("keep 1 new", "keep 2", "release 1")
  fault = each(scenarios.DiskFault.error, :error_after(1))
  ending = each(Ending.all)
  with_daemon(four_small_faults, process => {
    for _ in 0..4 { small_fault() }
    expect is_ok("keep 1 old")
    set_disk_fault(fault)
    for _ in 0..2 { expect is_refused(request, "can't save") }
    expect marks() == ["yes old", "no ", "no ", "no "]

    small_fault()
    if ending is :kill { process.signal(:kill) }
    set_disk_fault(:ok)
    wait(2s)
    expect ending is :kill or status().disk_problem is none
    if ending is :power_loss { main_host().power_loss() }
    if ending is not :goes_on { _ = start_daemon() }
    small_fault()
    expect marks()[..2] == ["yes old", "no "] and is_whole(1) and summary_of(2).state == :discarded
    expect is_ok(request) or request == "keep 2"
  })
}

test "a full disk refuses a keep, but not a release" {
  with_daemon(four_small_faults, _ => {
    for _ in 0..2 { small_fault() }
    expect is_ok("keep 1")
    set_disk_fault(:full)
    expect is_refused("keep 2 why", "can't save") and is_ok("release 1") and is_ok("release 2")
    expect marks() == ["no ", "no "]
  })
}

test "whatever fails, an incident whose keep was ok has its records until it's released" {
  set_time_limit(120s)
  with_daemon(four_small_faults, _ => {
    for _ in 0..4 { small_fault() }
    rows = csv_of(1)
    expect is_ok("keep 2")
    operator = connect()
    var kept = "", released = ""
    simulate(only: [:crash, :power_loss, :error], () => {
      // Once the daemon is dead, the operator can't write any more.
      {
        operator.add("keep 1\n")
        kept = answer_to(operator)
        operator.add("release 2\n")
        released = answer_to(operator)
        operator.add("reader pd1\n1 5\nend\ntrigger\n")
        wait(1s)
      } catch _ {}
    })

    // One more daemon makes room after a power cut.
    wait(2s)
    main_host().power_loss()
    _ = start_daemon()
    for _ in 0..4 { small_fault() }
    if kept == "ok\n" { expect csv_of(1) == rows and is_whole(1) }
    if released == "ok\n" { expect csv_of(2) is none }
    expect is_whole(8)
  })
}

test "operators that keep at once share the limit" {
  with_daemon(four_small_faults, _ => {
    for _ in 0..4 { small_fault() }
    var answers = List<Bool>()
    simulate(only: [], () => answers = tasks.map([1, 2, 3, 4], id => is_ok("keep {id}")))
    expect answers.count(is_kept => is_kept) == 2
    expect marks().map(mark => mark == "yes ") == answers
  })
}

test "a keep that comes as its incident is being discarded is either refused or in time" {
  delay = each(0..16)
  with_daemon(four_small_faults, _ => {
    for _ in 0..4 { small_fault() }
    set_disk_fault(:slow(10ms))
    operator = connect()
    _reader = connect("reader pd1\n1 5\nend\ntrigger\n")
    wait(10ms * delay)
    operator.add("keep 1\n")
    is_kept = answer_to(operator) == "ok\n"
    wait(2s)
    expect (csv_of(1) is not none, is_whole(1), is_whole(2)) == (is_kept, is_kept, not is_kept)
    expect is_whole(5) and (delay != 15 or not is_kept)
  })
}

// Each trigger's build and layer as the file spells them. `summary_of` can't tell a null from a key
// that's missing.
fn builds_and_layers(id: Int) -> List<Text> {
  json.parse(summary_text(id)).at("triggers").items().map(trigger => {
    ["build", "layer"].map(key => trigger.get(key)?.json() else "missing").join(" ")
  })
}

test "a trigger with no build and no layer has both keys, as nulls" {
  with_daemon(four_faults, _ => {
    _operator = connect("trigger look\n")
    wait(1s)
    expect builds_and_layers(1) == ["null null"]
    expect json.parse(summary_text(1)).at("triggers").item(0).entries().map(each => copy each.name)
      == ["cause", "subject", "detail", "build", "layer", "at", "last_at", "count"]
  })
}

test "a trigger that has only a build or a layer has a null for the other" {
  with_daemon(four_faults, _ => {
    _operator = connect(
      "build a\nlayer 9\ntrigger smoke\nbuild b\ntrigger smoke\nbuild\nlayer 0\ntrigger smoke\n"
    )
    wait(1s)
    expect builds_and_layers(1) == [`"a" 9`, `"b" null`, "null 0"] and saved_summary(2) is none
  })
}

test "a crossing and a vanished reader have the nulls too" {
  with_daemon(four_faults, _ => {
    _ = connect("reader oxygen\n1 5000\n")
    wait(1s)
    expect all_causes() == ["above x1, reader_gone x1"]
    expect builds_and_layers(1) == ["null null", "null null"]
  })
}

// Makes a summary's triggers look as older daemons wrote them.
fn strip_triggers(id: Int) {
  nulls = `      "build": null,` + "\n" + `      "layer": null,` + "\n"
  write_file(summary_path(id), summary_text(id).replace(nulls, ""))
  expect builds_and_layers(id) == ["missing missing"]
}

test "a trigger has the nulls while it's recording, and after recovery even if it had none" {
  is_old = each(false, true)
  with_daemon(Settings { ..four_faults, after_ms: 5000 }, process => {
    _operator = connect("trigger look\n")
    wait(1s)
    expect summary_of(1).state == :recording and builds_and_layers(1) == ["null null"]
    process.signal(:kill)
    if is_old { strip_triggers(1) }
    _ = start_daemon()
    expect summary_of(1).state == :interrupted and builds_and_layers(1) == ["null null"]
  })
}

test "an old summary is listed and kept as it is, and gets the nulls when it's discarded" {
  set_time_limit(120s)
  with_daemon(four_faults, process => {
    faults(4)
    stop(process)
    rows = listed()
    for id in [1, 2] { strip_triggers(id) }
    first = summary_text(1)
    _ = start_daemon()
    expect listed() == rows and rows.count(row => row.contains(",complete,")) == 4
    expect is_ok("keep 1") and builds_and_layers(2) == ["missing missing"]
    faults(1)
    expect summary_text(1) == first
    expect summary_of(2).state == :discarded and builds_and_layers(2) == ["null null"]
  })
}

test "a kept incident's note can be replaced so long as its summary or its CSV is left" {
  set_time_limit(120s)
  (lost_first, lost_last, bytes_left) = each(("json", "csv", 45_042), ("csv", "json", 0))
  with_daemon(four_faults, first => {
    faults(4)
    expect is_ok("keep 1")
    faults(1)
    stop(first)

    write_file(summary_path(1), "junk")
    second = start_daemon()
    expect is_ok("keep 1 second") and listed()[0] == "1,,,,unreadable,,45042,yes,,second"
    remove_file(incident_path(1, lost_first))
    expect is_ok("keep 1 again") and listed()[0] == "1,,,,unreadable,,{bytes_left},yes,,again"
    stop(second)

    remove_file(incident_path(1, lost_last))
    _ = start_daemon()
    expect is_refused("keep 1 third", "no incident")
  })
}

// What should become of the summary of an incident that `faults` made.
fn without_records(was: Summary) -> Summary {
  gaps = [Span { first: 1000, last: 1999 }]
  run = summary.RunNote { ..was.runs[0], received: 1000, saved: 0, gaps }
  Summary { ..was, state: :discarded, file_bytes: 0, runs: [run] }
}

test "discard removes an incident's records, and its summary says so" {
  with_daemon(four_faults, process => {
    faults(1)
    was = summary_of(1)
    for _ in 0..2 {
      expect is_ok("discard 1") and csv_of(1) is none and summary_of(1) == without_records(was)
      expect listed() == ["1,{first_time(1)},,,discarded,1,0,no,operator look,"]
      expect process.stderr().contains("incident 1: discarded on request")
    }

    faults(1)
    expect is_discarded(1) and is_whole(2)
  })
}

test "a discarded incident's room goes to the next fault" {
  set_time_limit(120s)
  with_daemon(four_faults, _ => {
    faults(4)
    expect is_ok("discard 3")
    faults(1)
    expect [1, 2, 4, 5].all(id => is_whole(id) and csv_of(id)?.size == 45_042)
    faults(1)
    expect is_discarded(1) and is_discarded(3) and is_whole(2)
  })
}

test "a discard outlasts a crash, and changes no other incident" {
  loses_power = each(false, true)
  with_daemon(four_faults, process => {
    faults(2)
    first = files_of(1)
    expect answer_to(connect("discard 2\n")) == "ok\n"
    if loses_power { main_host().power_loss() } else { process.signal(:kill) }
    expect is_discarded(2)
    _ = start_daemon()
    expect is_discarded(2) and files_of(1) == first
  })
}

test "an incident can only be discarded once it has ended" {
  with_daemon(Settings { ..four_faults, after_ms: 5000 }, process => {
    faults(1)
    expect is_refused("discard 1", "still recording")
    stop(process)
    _ = start_daemon()
    expect summary_of(1).state == :interrupted and numbers_in(1, "pd1").size == 1000
    expect is_ok("discard 1") and is_discarded(1)
  })
}

test "discard needs an incident's summary, but not its CSV" {
  with_daemon(four_faults, _ => {
    faults(2)
    (was, rows) = (summary_of(1), csv_of(2))
    remove_file(csv_path(1))
    write_file(summary_path(2), "junk")
    expect is_ok("discard 1") and summary_of(1) == without_records(was)
    expect is_refused("discard 2", "damaged") and summary_text(2) == "junk" and csv_of(2) == rows

    remove_file(summary_path(2))
    expect is_refused("discard 2", "missing") and saved_summary(2) is none and csv_of(2) == rows
    put_folder_at(summary_path(2))
    expect is_refused("discard 2", "000002.json") and csv_of(2) == rows
  })
}

test "the discard command needs an incident's number and a daemon" {
  with_daemon(four_faults, process => {
    faults(1)
    first = files_of(1)
    expect is_refused("discard 9", "no incident")
    for operands in ["x", "", "1 2"] { expect command("discard {operands}").exit_code == 2 }
    stop(process)
    expect command("discard 1").exit_code == 1 and files_of(1) == first
  })
}

test "a kept incident's records can't be discarded until it's released, whatever its summary says" {
  state = each("complete", "interrupted", "discarded")
  with_daemon(four_small_faults, _ => {
    small_fault()
    expect answers_to("keep 1\ndiscard 1\n")
      == ["ok", "error can't discard it: it's kept, so release it first"]
    write_file(summary_path(1), summary_text(1).replace("complete", state))
    first = files_of(1)
    expect is_refused("discard 1", "kept") and files_of(1) == first and first.1 is not none
    expect answers_to("release 1\ndiscard 1\nkeep 1\n")
      == ["ok", "ok", "error can't keep it: its records have been discarded"]
    expect is_discarded(1)
  })
}

test "a kept incident whose CSV is already gone can be discarded, and stays marked" {
  with_daemon(four_small_faults, _ => {
    small_fault()
    expect is_ok("keep 1 why")
    remove_file(csv_path(1))
    expect is_ok("discard 1") and is_discarded(1) and marks() == ["yes why"]
  })
}

test "discarding again removes a CSV that's left, and doesn't rewrite an old summary" {
  with_daemon(four_small_faults, _ => {
    small_fault()
    strip_triggers(1)
    expect is_ok("discard 1") and builds_and_layers(1) == ["null null"]
    strip_triggers(1)
    was = summary_text(1)
    write_file(csv_path(1), "left")
    expect is_ok("discard 1") and csv_of(1) is none and summary_text(1) == was
  })
}

test "an incident that's recording gets a discarded one's room at once" {
  with_daemon(four_small_faults, _ => {
    for _ in 0..3 { small_fault() }
    reader = connect("reader pd1\n1 5\ntrigger\n")
    wait(100ms)
    expect csv_of(4) is not none and is_ok("discard 2")
    reader.add("2 5\n3 5\nend\n")
    wait(1s)
    expect [1, 3, 4].all(id => is_whole(id)) and numbers_in(4, "pd1") == [1, 2, 3]
  })
}

test "new incidents are saved while a discard waits for the disk" {
  with_daemon(four_small_faults, _ => {
    small_fault()
    set_disk_fault(:stalled(summary_path(1)))
    operator = connect("discard 1\nlayer 5\ndiscard 9\n")
    Net.shutdown(operator)
    waiting = start("discard 1")
    wait(20s)
    for _ in 0..2 { small_fault() }
    expect [1, 2, 3].all(id => is_whole(id)) and summary_of(2).layer == 5
    expect waiting.exit_code() is none

    set_disk_fault(:ok)
    expect all_answers(operator).map(line => copy line.cut(' ').0) == ["ok", "ok", "error"]
    expect waiting.wait_for_exit(1s) == 0 and is_discarded(1)
  })
}

test "once a discard has freed the room, a fault that was looking for it pushes out no other" {
  delay = each(0..16)
  with_daemon(four_small_faults, process => {
    for _ in 0..4 { small_fault() }
    set_disk_fault(:slow(10ms))
    _reader = connect("reader pd1\n1 5\nend\ntrigger\n")
    wait(10ms * delay)
    expect answers_to("discard 3\n") == ["ok"]
    wait(2s)
    was_late = process.stderr().cut_text("discarded on request").0.contains("to make room")
    expect is_whole(1) != was_late and (delay > 0 or not was_late)
    expect [2, 4, 5].all(id => is_whole(id)) and is_discarded(3)
  })
}

test "a discard's room is counted once, even as a fault pushes out the same incident" {
  delay = each(0..16)
  with_daemon(four_small_faults, _ => {
    for _ in 0..4 { small_fault() }
    set_disk_fault(:slow(10ms))
    _reader = connect("reader pd1\n1 5\nend\ntrigger\n")
    wait(10ms * delay)
    expect answers_to("discard 1\n") == ["ok"] and is_discarded(1)
    wait(2s)
    expect [2, 3, 4, 5].all(id => is_whole(id))
    small_fault()
    expect is_discarded(2) and [3, 4, 5, 6].all(id => is_whole(id))
  })
}

test "of a keep and a discard that come at once, just one succeeds" {
  with_daemon(four_small_faults, _ => {
    small_fault()
    var answers = List<Bool>()
    simulate(only: [], () => answers = tasks.map(["keep 1", "discard 1"], line => is_ok(line)))
    expect answers == [is_whole(1) and csv_of(1) is not none, is_discarded(1)] and answers.has(true)
  })
}

test "a discard that the disk fails, at whichever step, is finished by sending it again" {
  fault = each(scenarios.DiskFault.full, :error, :error_after(1), :error_after(2))
  ending = each(Ending.all)
  with_daemon(four_small_faults, process => {
    for _ in 0..4 { small_fault() }
    second = files_of(2)
    set_disk_fault(fault)
    for _ in 0..2 { expect is_refused("discard 1", "can't discard") }
    if ending is :kill { process.signal(:kill) }
    if ending is :power_loss { main_host().power_loss() }
    set_disk_fault(:ok)
    if ending is not :goes_on {
      _ = start_daemon()
      check_accounts(1)
    }

    expect is_ok("discard 1")
    main_host().power_loss()
    expect is_discarded(1) and files_of(2) == second
  })
}

test "a discard isn't undone by a second try at saving the incident's last summary" {
  with_daemon(long_windows, _ => {
    _reader = connect("reader laser\n1 5\nend\ntrigger\n")
    wait(2s)

    // The summary is put in place, but its folder can't be synced.
    set_disk_fault(:error_after(1))
    wait(1300ms)
    expect is_whole(1) and status().disk_problem is not none
    set_disk_fault(:ok)
    expect is_ok("discard 1")
    discarded = files_of(1)
    wait(2s)
    expect is_discarded(1) and files_of(1) == discarded and status().disk_problem is none
  })
}

test "whatever fails, a discard leaves true summaries, and one that was ok lasts" {
  set_time_limit(120s)
  with_daemon(four_small_faults, _ => {
    for _ in 0..2 { small_fault() }
    first = files_of(1)
    operator = connect()
    var answers = List<Text>()
    simulate(only: [:crash, :power_loss, :error], () => {
      for _ in 0..2 {
        // Once the daemon is dead, the operator can't write any more.
        {
          operator.add("discard 2\n")
          answers.push(answer_to(operator))
        } catch _ {}
      }
    })

    main_host().power_loss()
    if answers.has("ok\n") { expect is_discarded(2) }
    _ = start_daemon()
    check_accounts(2)
    expect is_ok("discard 2") and is_discarded(2) and files_of(1) == first
  })
}

test "on a full file system, a discard's summary takes the room of routine samples" {
  with_daemon(short_windows, _ => {
    for _ in 0..2 { small_fault() }
    second = files_of(2)
    write_file("box/routine/000009.csv", "x".repeat(10_000))
    main_host().edit_disk(disk => disk.free_bytes = 0)
    expect is_ok("discard 1") and is_discarded(1) and files_of(2) == second
    expect files_in("routine") == []
  })
}

fn move_files(from: Str, to: Str) {
  main_host().run_function(() => {
    io.make_folders("box/{to}")
    for name in io.list_names("box/{from}") { io.rename("box/{from}/{name}", "box/{to}/{name}") }
  })
}

test "new incidents are numbered on from those that were put back" {
  idle_time = each(0s, 20s)
  with_daemon(short_windows, first => {
    faults(2)
    expect is_ok("keep 2 real")
    stop(first)
    files = files_in("incidents").map(name => (copy name, read_file(in_incidents(name))))
    move_files("incidents", "away")
    _ = start_daemon()
    wait(idle_time)
    move_files("away", "incidents")
    wait(3s)
    for id in [3, 4] {
      expect answers_to("trigger test\n") == ["ok incident {id}"]
      wait(1s)
      expect is_whole(id)
    }

    expect files.size == 5 and files.all(((name, text)) => read_file(in_incidents(name)) == text)
    expect listed()[1].ends_with(",yes,operator look,real")
  })
}

table Returning | extensions: [Str] {
  kept          | ["csv", "json", "keep"]
  only_summary  | ["json"]
  only_records  | ["csv"]
}

// What's put back may have more rows than the new incident, or none, or not be an incident at all.
type Shape = long | empty | junk | folder | link

// In tenths of a second from the trigger, whose incident is recording for ten of them.
type Arrival = Int where -25 <= it <= 9

fn put_back(shape: Shape, name: Str) {
  match shape {
    :long | :empty => write_file(in_incidents(name), read_file("box/away/{name}") else "")
    :junk => write_file(in_incidents(name), "junk")
    :folder | :link => main_host().run_function(() => {
      path: Path = "box/incidents/{name}"
      io.remove(path)
      if shape is :folder { io.make_folders(path) } else { file_details.make_symlink("gone", path) }
    })
  }
}

fn state_of(name: Str) -> (system.FileKind?, Text?) {
  found = main_host().run_function(() => file_details.metadata("box/incidents/{name}", false))
  (found?.kind, read_file(in_incidents(name)))
}

test "whatever takes a new incident's number, and whenever, it's left alone and both are saved" (
  returning: Returning,
  shape: Shape,
  arrival: Arrival,
  is_held_up: Bool,
) {
  // A header alone, in place of the new incident's CSV, is just what cutting that file leaves.
  if returning is :only_records and shape is :empty and arrival > 0 { return }

  with_daemon(half_second_windows, first => {
    if shape is :empty { _ = command("trigger look") } else { faults(1) }
    stop(first)
    move_files("incidents", "away")
    process = start_daemon()
    reader = connect("reader pd1\n")
    names = returning.extensions.map(extension => "000001.{extension}")
    var states = List<(system.FileKind?, Text?)>(), answers = List<Text>()
    for tenth in -25..15 {
      if tenth == arrival {
        set_disk_fault(:ok)
        for name in names { put_back(shape, name) }
        states = names.map(name => state_of(name))
      } else if tenth < arrival and is_held_up {
        set_disk_fault(:error)
      }

      if tenth == 0 { answers = answers_to("trigger new\n") }
      if 0 <= tenth < 4 { reader.add("{tenth} 5\n") }
      wait(100ms)
    }

    wait(1s)
    expect names.map(name => state_of(name)) == states
    expect files_in("incidents").filter(name => not name.contains("-cut-"))
      == names + ["000002.csv", "000002.json"]
    check_accounts(2)
    expect summary_of(2).runs.map(run => run.numbers) == [Span { first: 0, last: 3 }]
    expect is_whole(2) or (arrival > 0 and not is_held_up)
    if answers != ["ok incident 2"] {
      expect answers == ["ok incident 1"] and arrival > -20
      expect process.stderr().contains("incident 1: that number is taken, so it's now incident 2")
    }
  })
}

test "later triggers are answered with an incident's new number, or go on from it" {
  with_daemon(half_second_windows, _ => {
    write_file(csv_path(1), "earlier")
    for (id, pause) in [(1, 200ms), (2, 2s), (3, 2s)] {
      expect answers_to("trigger\n") == ["ok incident {id}"]
      wait(pause)
    }

    expect [2, 3].map(id => summary_of(id).triggers[0].count) == [2, 1]
  })
}

test "an incident whose number is taken after its last row still gets both of its files" {
  mode = each(0o644, 0o000)
  with_daemon(half_second_windows, _ => {
    _reader = connect("reader pd1\n1 5\nend\ntrigger\n")
    wait(800ms)
    write_file(summary_path(1), "earlier")
    main_host().run_function(() => file_details.chmod("box/incidents/000001.json", mode))
    wait(1s)
    check_accounts(2)
    expect csv_of(2) is not none and numbers_in_file(in_incidents("000001-cut-1.csv"), "pd1") == [1]
  })
}
