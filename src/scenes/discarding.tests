// The `discard` command.
import tasks
import server/scenarios { main_host, remove_file, set_disk_fault, wait, write_file }
import /src/spans { Span }
import /src/summary { Summary }
import ./helpers/clients {
  all_answers, answer_to, answers_to, command, connect, faults, four_faults, four_small_faults,
  is_ok, is_refused, listed, marks, small_fault, status,
}
import ./helpers/machine {
  Ending, Settings, long_windows, short_windows, start, start_daemon, stop, with_daemon,
}
import ./helpers/saved_files {
  check_accounts, csv_of, csv_path, files_in, files_of, first_time, is_discarded, is_whole,
  numbers_in, put_folder_at, saved_summary, summary_of, summary_path, summary_text,
}

with scenarios

// What should become of the summary of an incident that `faults` made.
fn without_records(was: Summary) -> Summary {
  gaps = [Span { first: 1000, last: 1999 }]
  run = summary.RunNote { ..was.runs[0], received: 1000, saved: 0, gaps }
  Summary { ..was, state: :discarded, file_bytes: 0, runs: [run] }
}

test "discard removes an incident's records, and its summary says so" {
  with_daemon(four_faults, process => {
    faults(1)
    was = summary_of(1)
    for _ in 0..2 {
      expect is_ok("discard 1") and csv_of(1) is none and summary_of(1) == without_records(was)
      expect listed() == ["1,{first_time(1)},,,discarded,1,0,no,operator look,"]
      expect process.stderr().contains("incident 1: discarded on request")
    }

    faults(1)
    expect is_discarded(1) and is_whole(2)
  })
}

test "the discard command needs an incident's number and a daemon" {
  with_daemon(four_faults, process => {
    faults(1)
    first = files_of(1)
    expect is_refused("discard 9", "no incident")
    for operands in ["x", "", "1 2"] { expect command("discard {operands}").exit_code == 2 }
    stop(process)
    expect command("discard 1").exit_code == 1 and files_of(1) == first
  })
}

test "an incident can only be discarded once it has ended" {
  with_daemon(Settings { ..four_faults, after_ms: 5000 }, process => {
    faults(1)
    expect is_refused("discard 1", "still recording")
    stop(process)
    _ = start_daemon()
    expect summary_of(1).state == :interrupted and numbers_in(1, "pd1").size == 1000
    expect is_ok("discard 1") and is_discarded(1)
  })
}

test "discard needs an incident's summary, but not its CSV" {
  with_daemon(four_faults, _ => {
    faults(2)
    (was, rows) = (summary_of(1), csv_of(2))
    remove_file(csv_path(1))
    write_file(summary_path(2), "junk")
    expect is_ok("discard 1") and summary_of(1) == without_records(was)
    expect is_refused("discard 2", "damaged") and summary_text(2) == "junk" and csv_of(2) == rows

    remove_file(summary_path(2))
    expect is_refused("discard 2", "missing") and saved_summary(2) is none and csv_of(2) == rows
    put_folder_at(summary_path(2))
    expect is_refused("discard 2", "000002.json") and csv_of(2) == rows
  })
}

test "a kept incident's records can't be discarded until it's released, whatever its summary says" {
  state = each("complete", "interrupted", "discarded")
  with_daemon(four_small_faults, _ => {
    small_fault()
    expect answers_to("keep 1\ndiscard 1\n")
      == ["ok", "error can't discard it: it's kept, so release it first"]
    write_file(summary_path(1), summary_text(1).replace("complete", state))
    first = files_of(1)
    expect is_refused("discard 1", "kept") and files_of(1) == first and first.1 is not none
    expect answers_to("release 1\ndiscard 1\nkeep 1\n")
      == ["ok", "ok", "error can't keep it: its records have been discarded"]
    expect is_discarded(1)
  })
}

test "a kept incident whose CSV is already gone can be discarded, and stays marked" {
  with_daemon(four_small_faults, _ => {
    small_fault()
    expect is_ok("keep 1 why")
    remove_file(csv_path(1))
    expect is_ok("discard 1") and is_discarded(1) and marks() == ["yes why"]
  })
}

test "a discarded incident's room goes to the next fault" {
  set_time_limit(120s)
  with_daemon(four_faults, _ => {
    faults(4)
    expect is_ok("discard 3")
    faults(1)
    expect [1, 2, 4, 5].all(id => is_whole(id) and csv_of(id)?.size == 45_042)
    faults(1)
    expect is_discarded(1) and is_discarded(3) and is_whole(2)
  })
}

test "an incident that's recording gets a discarded one's room at once" {
  with_daemon(four_small_faults, _ => {
    for _ in 0..3 { small_fault() }
    reader = connect("reader pd1\n1 5\ntrigger\n")
    wait(100ms)
    expect csv_of(4) is not none and is_ok("discard 2")
    reader.add("2 5\n3 5\nend\n")
    wait(1s)
    expect [1, 3, 4].all(id => is_whole(id)) and numbers_in(4, "pd1") == [1, 2, 3]
  })
}

test "once a discard has freed the room, a fault that was looking for it pushes out no other" {
  delay = each(0..16)
  with_daemon(four_small_faults, process => {
    for _ in 0..4 { small_fault() }
    set_disk_fault(:slow(10ms))
    _reader = connect("reader pd1\n1 5\nend\ntrigger\n")
    wait(10ms * delay)
    expect answers_to("discard 3\n") == ["ok"]
    wait(2s)
    was_late = process.stderr().cut_text("discarded on request").0.contains("to make room")
    expect is_whole(1) != was_late and (delay > 0 or not was_late)
    expect [2, 4, 5].all(id => is_whole(id)) and is_discarded(3)
  })
}

test "a discard's room is counted once, even as a fault pushes out the same incident" {
  delay = each(0..16)
  with_daemon(four_small_faults, _ => {
    for _ in 0..4 { small_fault() }
    set_disk_fault(:slow(10ms))
    _reader = connect("reader pd1\n1 5\nend\ntrigger\n")
    wait(10ms * delay)
    expect answers_to("discard 1\n") == ["ok"] and is_discarded(1)
    wait(2s)
    expect [2, 3, 4, 5].all(id => is_whole(id))
    small_fault()
    expect is_discarded(2) and [3, 4, 5, 6].all(id => is_whole(id))
  })
}

test "of a keep and a discard that come at once, just one succeeds" {
  with_daemon(four_small_faults, _ => {
    small_fault()
    var answers = List<Bool>()
    simulate(only: [], () => answers = tasks.map(["keep 1", "discard 1"], line => is_ok(line)))
    expect answers == [is_whole(1) and csv_of(1) is not none, is_discarded(1)] and answers.has(true)
  })
}

test "a discard outlasts a crash, and changes no other incident" {
  loses_power = each(false, true)
  with_daemon(four_faults, process => {
    faults(2)
    first = files_of(1)
    expect answer_to(connect("discard 2\n")) == "ok\n"
    if loses_power { main_host().power_loss() } else { process.signal(:kill) }
    expect is_discarded(2)
    _ = start_daemon()
    expect is_discarded(2) and files_of(1) == first
  })
}

test "new incidents are saved while a discard waits for the disk" {
  with_daemon(four_small_faults, _ => {
    small_fault()
    set_disk_fault(:stalled(summary_path(1)))
    operator = connect("discard 1\nlayer 5\ndiscard 9\n")
    Net.shutdown(operator)
    waiting = start("discard 1")
    wait(20s)
    for _ in 0..2 { small_fault() }
    expect [1, 2, 3].all(id => is_whole(id)) and summary_of(2).layer == 5
    expect waiting.exit_code() is none

    set_disk_fault(:ok)
    expect all_answers(operator).map(line => copy line.cut(' ').0) == ["ok", "ok", "error"]
    expect waiting.wait_for_exit(1s) == 0 and is_discarded(1)
  })
}

test "on a full file system, a discard's summary takes the room of routine samples" {
  with_daemon(short_windows, _ => {
    for _ in 0..2 { small_fault() }
    second = files_of(2)
    write_file("box/routine/000009.csv", "x".repeat(10_000))
    main_host().edit_disk(disk => disk.free_bytes = 0)
    expect is_ok("discard 1") and is_discarded(1) and files_of(2) == second
    expect files_in("routine") == []
  })
}

test "a discard that the disk fails, at whichever step, is finished by sending it again" {
  fault = each(scenarios.DiskFault.full, :error, :error_after(1), :error_after(2))
  ending = each(Ending.all)
  with_daemon(four_small_faults, process => {
    for _ in 0..4 { small_fault() }
    second = files_of(2)
    set_disk_fault(fault)
    for _ in 0..2 { expect is_refused("discard 1", "can't discard") }
    if ending is :kill { process.signal(:kill) }
    if ending is :power_loss { main_host().power_loss() }
    set_disk_fault(:ok)
    if ending is not :goes_on {
      _ = start_daemon()
      check_accounts(1)
    }

    expect is_ok("discard 1")
    main_host().power_loss()
    expect is_discarded(1) and files_of(2) == second
  })
}

test "a discard isn't undone by a second try at saving the incident's last summary" {
  with_daemon(long_windows, _ => {
    _reader = connect("reader laser\n1 5\nend\ntrigger\n")
    wait(2s)

    // The summary is put in place, but its folder can't be synced.
    set_disk_fault(:error_after(1))
    wait(1300ms)
    expect is_whole(1) and status().disk_problem is not none
    set_disk_fault(:ok)
    expect is_ok("discard 1")
    discarded = files_of(1)
    wait(2s)
    expect is_discarded(1) and files_of(1) == discarded and status().disk_problem is none
  })
}

test "whatever fails, a discard leaves true summaries, and one that was ok lasts" {
  set_time_limit(120s)
  with_daemon(four_small_faults, _ => {
    for _ in 0..2 { small_fault() }
    first = files_of(1)
    operator = connect()
    var answers = List<Text>()
    simulate(only: [:crash, :power_loss, :error], () => {
      for _ in 0..2 {
        // Once the daemon is dead, the operator can't write any more.
        {
          operator.add("discard 2\n")
          answers.push(answer_to(operator))
        } catch _ {}
      }
    })

    main_host().power_loss()
    if answers.has("ok\n") { expect is_discarded(2) }
    _ = start_daemon()
    check_accounts(2)
    expect is_ok("discard 2") and is_discarded(2) and files_of(1) == first
  })
}
