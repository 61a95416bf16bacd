// The `keep` and `release` commands.
import tasks
import server/scenarios { main_host, remove_file, set_disk_fault, wait, write_file }
import /src/spans { Span }
import ./helpers/clients {
  answer_to, command, connect, faults, four_faults, four_small_faults, is_ok, is_refused, listed,
  marks, small_fault, status,
}
import ./helpers/machine {
  Ending, Settings, short_windows, start_daemon, stop, with_daemon, write_config,
}
import ./helpers/saved_files {
  csv_of, csv_path, files_of, first_time, incident_path, is_whole, numbers_in, summary_of,
  summary_path,
}

with scenarios

test "making room passes over kept incidents, which may take half of the disk" {
  set_time_limit(120s)
  with_daemon(four_faults, _ => {
    faults(4)
    first = files_of(1)
    fourth = csv_of(4)
    expect is_ok("keep 1 recoater crash")
    faults(2)
    expect [2, 3].all(id => summary_of(id).state == :discarded)
      and [4, 5, 6].all(id => is_whole(id))
    expect files_of(1) == first
    expect listed()[..2] == [
      "1,{first_time(1)},,,complete,0,45042,yes,operator look,recoater crash",
      "2,{first_time(2)},,,discarded,1,0,no,operator look,",
    ]

    expect is_refused("keep 2", "discarded") and is_refused("keep 99", "no incident")
    expect is_ok("keep 4") and is_refused("keep 5", "over half")
    expect is_ok("keep 4 'for the customer'") and is_ok("release 99") and is_ok("release 1")
    faults(1)
    expect summary_of(1).state == :discarded and is_whole(5)
    faults(1)
    expect summary_of(5).state == :discarded and csv_of(4) == fourth
    expect listed()[3] == "4,{first_time(4)},,,complete,0,45042,yes,operator look,for the customer"
  })
}

test "an incident can be kept once it has ended, and a new one with its number isn't" {
  with_daemon(Settings { ..short_windows, after_ms: 5000 }, first => {
    _ = command("trigger look")
    wait(1s)
    expect listed() == ["1,{first_time(1)},,,recording,0,42,no,operator look,"]
    expect is_refused("keep 1", "recording")
    stop(first)
    second = start_daemon()
    expect summary_of(1).state == :interrupted and is_ok("keep 1")
    stop(second)

    for extension in ["json", "csv"] { remove_file(incident_path(1, extension)) }
    _ = start_daemon()
    expect listed() == [] and is_refused("keep 1", "no incident")
    _ = command("trigger again")
    wait(1s)
    expect listed() == ["1,{first_time(1)},,,recording,0,42,no,operator again,"]
  })
}

test "kept incidents stay when the disk is lowered, and a new one saves the rows that fit" {
  set_time_limit(120s)
  with_daemon(four_faults, process => {
    faults(2)
    kept = [csv_of(1), csv_of(2)]
    expect is_ok("keep 1") and is_ok("keep 2")
    stop(process)
    write_config(Settings { ..four_faults, disk: "100000" })
    _ = start_daemon()
    faults(1)
    expect summary_of(3).state == :complete and csv_of(3)?.size == 9897
    expect numbers_in(3, "pd1") == List.filled_by(219, at => 1000 + at)
    expect summary_of(3).runs[0].gaps == [Span { first: 1219, last: 1999 }]
    expect [csv_of(1), csv_of(2)] == kept
    expect is_refused("keep 3", "over half") and is_ok("keep 1 again")
    expect status().unsaved_bytes == 0
  })
}

test "an incident stays kept through a crash and the loss of its summary" {
  set_time_limit(120s)
  loses_power = each(false, true)
  with_daemon(four_faults, process => {
    faults(4)
    first = csv_of(1)
    expect answer_to(connect("keep 1\n")) == "ok\n"
    if loses_power { main_host().power_loss() } else { process.signal(:kill) }
    write_file(summary_path(1), "junk")
    _ = start_daemon()
    faults(1)
    expect summary_of(2).state == :discarded and csv_of(1) == first
    expect listed()[0] == "1,,,,unreadable,,45042,yes,,"

    // Only one that's already kept can do without its summary.
    write_file(summary_path(3), "junk")
    remove_file(csv_path(4))
    expect is_refused("keep 3", "summary") and is_refused("keep 4", "no CSV")
    expect is_ok("keep 1 why") and listed()[0] == "1,,,,unreadable,,45042,yes,,why"
  })
}

test "a kept incident's note can be replaced so long as its summary or its CSV is left" {
  set_time_limit(120s)
  (lost_first, lost_last, bytes_left) = each(("json", "csv", 45_042), ("csv", "json", 0))
  with_daemon(four_faults, first => {
    faults(4)
    expect is_ok("keep 1")
    faults(1)
    stop(first)

    write_file(summary_path(1), "junk")
    second = start_daemon()
    expect is_ok("keep 1 second") and listed()[0] == "1,,,,unreadable,,45042,yes,,second"
    remove_file(incident_path(1, lost_first))
    expect is_ok("keep 1 again") and listed()[0] == "1,,,,unreadable,,{bytes_left},yes,,again"
    stop(second)

    remove_file(incident_path(1, lost_last))
    _ = start_daemon()
    expect is_refused("keep 1 third", "no incident")
  })
}

test "a change that the disk fails, at whichever step, is refused and changes nothing" {
  request = each("keep 1 new", "keep 2", "release 1")
  fault = each(scenarios.DiskFault.error, :error_after(1))
  ending = each(Ending.all)
  with_daemon(four_small_faults, process => {
    for _ in 0..4 { small_fault() }
    expect is_ok("keep 1 old")
    set_disk_fault(fault)
    for _ in 0..2 { expect is_refused(request, "can't save") }
    expect marks() == ["yes old", "no ", "no ", "no "]

    small_fault()
    if ending is :kill { process.signal(:kill) }
    set_disk_fault(:ok)
    wait(2s)
    expect ending is :kill or status().disk_problem is none
    if ending is :power_loss { main_host().power_loss() }
    if ending is not :goes_on { _ = start_daemon() }
    small_fault()
    expect marks()[..2] == ["yes old", "no "] and is_whole(1) and summary_of(2).state == :discarded
    expect is_ok(request) or request == "keep 2"
  })
}

test "a full disk refuses a keep, but not a release" {
  with_daemon(four_small_faults, _ => {
    for _ in 0..2 { small_fault() }
    expect is_ok("keep 1")
    set_disk_fault(:full)
    expect is_refused("keep 2 why", "can't save") and is_ok("release 1") and is_ok("release 2")
    expect marks() == ["no ", "no "]
  })
}

test "whatever fails, an incident whose keep was ok has its records until it's released" {
  set_time_limit(120s)
  with_daemon(four_small_faults, _ => {
    for _ in 0..4 { small_fault() }
    rows = csv_of(1)
    expect is_ok("keep 2")
    operator = connect()
    var kept = "", released = ""
    simulate(only: [:crash, :power_loss, :error], () => {
      // Once the daemon is dead, the operator can't write any more.
      {
        operator.add("keep 1\n")
        kept = answer_to(operator)
        operator.add("release 2\n")
        released = answer_to(operator)
        operator.add("reader pd1\n1 5\nend\ntrigger\n")
        wait(1s)
      } catch _ {}
    })

    // One more daemon makes room after a power cut.
    wait(2s)
    main_host().power_loss()
    _ = start_daemon()
    for _ in 0..4 { small_fault() }
    if kept == "ok\n" { expect csv_of(1) == rows and is_whole(1) }
    if released == "ok\n" { expect csv_of(2) is none }
    expect is_whole(8)
  })
}

test "operators that keep at once share the limit" {
  with_daemon(four_small_faults, _ => {
    for _ in 0..4 { small_fault() }
    var answers = List<Bool>()
    simulate(only: [], () => answers = tasks.map([1, 2, 3, 4], id => is_ok("keep {id}")))
    expect answers.count(is_kept => is_kept) == 2
    expect marks().map(mark => mark == "yes ") == answers
  })
}

test "a keep that comes as its incident is being discarded is either refused or in time" {
  delay = each(0..16)
  with_daemon(four_small_faults, _ => {
    for _ in 0..4 { small_fault() }
    set_disk_fault(:slow(10ms))
    operator = connect()
    _reader = connect("reader pd1\n1 5\nend\ntrigger\n")
    wait(10ms * delay)
    operator.add("keep 1\n")
    is_kept = answer_to(operator) == "ok\n"
    wait(2s)
    expect (csv_of(1) is not none, is_whole(1), is_whole(2)) == (is_kept, is_kept, not is_kept)
    expect is_whole(5) and (delay != 15 or not is_kept)
  })
}
