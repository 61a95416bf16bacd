// Routine samples, and what gives way when the budget is used up or the disk fails.
import io
import server/scenarios { main_host, remove_file, set_disk_fault, wait }
import /src/spans { Span }
import ./helpers/clients { command, connect, flood, records, status, stream }
import ./helpers/machine { Settings, long_windows, short_windows, with_daemon }
import ./helpers/saved_files {
  check_accounts, csv_of, files_in, is_whole, numbers_in, numbers_in_file, put_folder_at,
  summary_of, summary_path,
}

with scenarios

test "routine samples are saved between incidents, and make way for one" {
  with_daemon(Settings { ..long_windows, sample_every_ms: 1000, disk: "1500" }, _ => {
    reader = connect("reader laser\n")
    stream(reader, 0, 60)
    samples = files_in("routine").flat_map(name => numbers_in_file("box/routine/{name}", "laser"))
    expect 5 <= samples.size <= 7 and samples.is_sorted()

    // The lead-up and the aftermath come to more than the whole budget.
    reader.add("trigger\n")
    for number in 60..90 { reader.add("{number} 20\n") }
    reader.add("end\n")
    wait(4s)
    held = numbers_in(1, "laser")
    expect files_in("routine") == [] and held.size > 30
    expect summary_of(1).runs[0].gaps == [Span { first: held[held.size - 1] + 1, last: 89 }]
  })
}

test "a channel that seldom reports is sampled, even if the lead-up is shorter than the interval" {
  with_daemon(Settings { ..long_windows, sample_every_ms: 10000 }, _ => {
    for number in 0..3 {
      _ = command("feed laser", "{number} 1\nend\n")
      wait(10s)
    }

    expect numbers_in_file("box/routine/000001.csv", "laser") == [0, 1, 2]
  })
}

test "an old summary that can't be read doesn't stop a new incident from being saved" {
  set_time_limit(120s)
  with_daemon(Settings { ..short_windows, disk: "600K" }, process => {
    pd1 = connect("reader pd1\n")
    var next = flood(pd1, 0, 500ms)
    for _ in 0..2 {
      _ = connect("trigger\n")
      next = flood(pd1, next, 1500ms)
    }

    expect is_whole(1) and is_whole(2)
    first_rows = csv_of(1)
    remove_file(summary_path(1))
    main_host().run_function(() => io.make_folders("box/incidents/000001.json"))
    _ = connect("trigger\n")
    _ = flood(pd1, next, 1500ms)
    expect is_whole(3) and summary_of(2).state == :discarded
    expect csv_of(1) == first_rows
    expect status().unsaved_bytes == 0
    expect process.stderr().count("incident 1: can't discard") == 1
  })
}

test "if no old incident can go, a new one keeps the rows that fit, and lists the rest as gaps" {
  with_daemon(Settings { ..long_windows, disk: "300" }, _ => {
    _ = command("feed oxygen", "1 20\n2 101\nend\n")
    wait(4s)
    remove_file(summary_path(1))
    put_folder_at(summary_path(1))
    _ = command("feed oxygen", "{records(1, 10, "20")}10 101\nend\n")
    wait(4s)
    check_accounts(2)
    expect summary_of(2).state == :complete and numbers_in(1, "oxygen") == [1, 2]
    expect summary_of(2).runs[0].gaps == [Span { first: 4, last: 10 }]
  })
}

test "a capture waits in memory for a disk that's full, failing or hung" {
  fault = each(scenarios.DiskFault.full, :error, :stalled("box/incidents"))
  with_daemon(long_windows, _ => {
    set_disk_fault(fault)
    reader = connect("reader laser\ntrigger\n")
    stream(reader, 0, 5)
    reader.add("end\n")
    wait(5s)
    shown = status()
    expect shown.unsaved_bytes > 0
    expect fault is :stalled(_) or shown.disk_problem is not none

    set_disk_fault(:ok)
    wait(3s)
    check_accounts(1)
    expect status().disk_problem is none
    expect numbers_in(1, "laser") == [0, 1, 2, 3, 4]
  })
}

test "a failing disk isn't taken for a bad old summary, so a capture waits for its room" {
  fault = each(scenarios.DiskFault.full, :error)
  with_daemon(Settings { ..long_windows, disk: "300" }, _ => {
    _ = command("feed oxygen", "1 20\n2 20\n3 20\n4 20\n5 101\nend\n")
    wait(4s)
    reader = connect("reader laser\ntrigger\n")
    wait(300ms)
    set_disk_fault(fault)
    reader.add("1 5\n2 5\nend\n")
    wait(5s)
    set_disk_fault(:ok)
    wait(3s)
    expect summary_of(1).state == :discarded and is_whole(2)
    expect numbers_in(2, "laser") == [1, 2]
  })
}
