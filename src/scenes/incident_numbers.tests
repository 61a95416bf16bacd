// A new incident's number, when other incidents' files are left over or put back.
import file_details
import io
import system
import server/scenarios { main_host, read_file, set_disk_fault, wait, write_file }
import /src/spans { Span }
import ./helpers/clients { answers_to, command, connect, faults, is_ok, listed }
import ./helpers/machine {
  half_second_windows, long_windows, short_windows, start_daemon, stop, with_daemon, with_machine,
}
import ./helpers/saved_files {
  check_accounts, csv_of, csv_path, files_in, in_incidents, is_whole, numbers_in_file, summary_of,
  summary_path,
}

with scenarios

fn move_files(from: Str, to: Str) {
  main_host().run_function(() => {
    io.make_folders("box/{to}")
    for name in io.list_names("box/{from}") { io.rename("box/{from}/{name}", "box/{to}/{name}") }
  })
}

test "a new incident doesn't take the number of one that has only one of its files left" {
  left = each(summary_path(7), csv_path(7))
  with_machine(long_windows, () => {
    write_file(left, "earlier")
    _ = start_daemon()
    expect command("trigger smoke").stdout == "incident 8\n"
    wait(4s)
    check_accounts(8)
    expect read_file(left) == "earlier"
  })
}

test "new incidents are numbered on from those that were put back" {
  idle_time = each(0s, 20s)
  with_daemon(short_windows, first => {
    faults(2)
    expect is_ok("keep 2 real")
    stop(first)
    files = files_in("incidents").map(name => (copy name, read_file(in_incidents(name))))
    move_files("incidents", "away")
    _ = start_daemon()
    wait(idle_time)
    move_files("away", "incidents")
    wait(3s)
    for id in [3, 4] {
      expect answers_to("trigger test\n") == ["ok incident {id}"]
      wait(1s)
      expect is_whole(id)
    }

    expect files.size == 5 and files.all(((name, text)) => read_file(in_incidents(name)) == text)
    expect listed()[1].ends_with(",yes,operator look,real")
  })
}

table Returning | extensions: [Str] {
  kept          | ["csv", "json", "keep"]
  only_summary  | ["json"]
  only_records  | ["csv"]
}

// What's put back may have more rows than the new incident, or none, or not be an incident at all.
type Shape = long | empty | junk | folder | link

// In tenths of a second from the trigger, whose incident is recording for ten of them.
type Arrival = Int where -25 <= it <= 9

fn put_back(shape: Shape, name: Str) {
  match shape {
    :long | :empty => write_file(in_incidents(name), read_file("box/away/{name}") else "")
    :junk => write_file(in_incidents(name), "junk")
    :folder | :link => main_host().run_function(() => {
      path: Path = "box/incidents/{name}"
      io.remove(path)
      if shape is :folder { io.make_folders(path) } else { file_details.make_symlink("gone", path) }
    })
  }
}

fn state_of(name: Str) -> (system.FileKind?, Text?) {
  found = main_host().run_function(() => file_details.metadata("box/incidents/{name}", false))
  (found?.kind, read_file(in_incidents(name)))
}

test "whatever takes a new incident's number, and whenever, it's left alone and both are saved" (
  returning: Returning,
  shape: Shape,
  arrival: Arrival,
  is_held_up: Bool,
) {
  // A header alone, in place of the new incident's CSV, is just what cutting that file leaves.
  if returning is :only_records and shape is :empty and arrival > 0 { return }

  with_daemon(half_second_windows, first => {
    if shape is :empty { _ = command("trigger look") } else { faults(1) }
    stop(first)
    move_files("incidents", "away")
    process = start_daemon()
    reader = connect("reader pd1\n")
    names = returning.extensions.map(extension => "000001.{extension}")
    var states = List<(system.FileKind?, Text?)>(), answers = List<Text>()
    for tenth in -25..15 {
      if tenth == arrival {
        set_disk_fault(:ok)
        for name in names { put_back(shape, name) }
        states = names.map(name => state_of(name))
      } else if tenth < arrival and is_held_up {
        set_disk_fault(:error)
      }

      if tenth == 0 { answers = answers_to("trigger new\n") }
      if 0 <= tenth < 4 { reader.add("{tenth} 5\n") }
      wait(100ms)
    }

    wait(1s)
    expect names.map(name => state_of(name)) == states
    expect files_in("incidents").filter(name => not name.contains("-cut-"))
      == names + ["000002.csv", "000002.json"]
    check_accounts(2)
    expect summary_of(2).runs.map(run => run.numbers) == [Span { first: 0, last: 3 }]
    expect is_whole(2) or (arrival > 0 and not is_held_up)
    if answers != ["ok incident 2"] {
      expect answers == ["ok incident 1"] and arrival > -20
      expect process.stderr().contains("incident 1: that number is taken, so it's now incident 2")
    }
  })
}

test "later triggers are answered with an incident's new number, or go on from it" {
  with_daemon(half_second_windows, _ => {
    write_file(csv_path(1), "earlier")
    for (id, pause) in [(1, 200ms), (2, 2s), (3, 2s)] {
      expect answers_to("trigger\n") == ["ok incident {id}"]
      wait(pause)
    }

    expect [2, 3].map(id => summary_of(id).triggers[0].count) == [2, 1]
  })
}

test "an incident whose number is taken after its last row still gets both of its files" {
  mode = each(0o644, 0o000)
  with_daemon(half_second_windows, _ => {
    _reader = connect("reader pd1\n1 5\nend\ntrigger\n")
    wait(800ms)
    write_file(summary_path(1), "earlier")
    main_host().run_function(() => file_details.chmod("box/incidents/000001.json", mode))
    wait(1s)
    check_accounts(2)
    expect csv_of(2) is not none and numbers_in_file(in_incidents("000001-cut-1.csv"), "pd1") == [1]
  })
}
