// What's left of an incident after a kill or a power cut.
import server/scenarios { main_host, remove_file, wait }
import ./helpers/clients { command, connect }
import ./helpers/machine { Settings, long_windows, start_daemon, with_daemon, with_machine }
import ./helpers/saved_files {
  check_accounts, csv_path, files_in, numbers_in, put_folder_at, saved_summary, summary_of,
}

with scenarios

test "a power cut during the aftermath keeps the lead-up" {
  with_daemon(long_windows, _ => {
    _reader = connect("reader oxygen\n1 20\n2 101\n")
    wait(500ms)
    main_host().power_loss()
    _ = start_daemon()
    expect summary_of(1).state == :interrupted
    expect numbers_in(1, "oxygen") == [1, 2]
  })
}

test "a power cut after a quiet window has ended leaves a complete incident" {
  with_daemon(long_windows, _ => {
    _ = command("trigger smoke")
    wait(1500ms)
    main_host().power_loss()
    _ = start_daemon()
    expect summary_of(1).state == :complete
  })
}

test "a long list of gaps doesn't keep a later trigger off the disk" {
  with_daemon(long_windows, _ => {
    reader = connect("reader laser\ntrigger\n")
    reader.add(List.filled_by(2000, i => "{2 * i} 5\n").join(""))
    wait(500ms)
    reader.add("4000 5\ntrigger fire\n")
    wait(2s)
    main_host().power_loss()
    _ = start_daemon()
    expect summary_of(1).triggers.map(each => each.subject) == ["", "fire"]
    expect numbers_in(1, "laser").last() == 4000
  })
}

// Each of these makes a summary of more than 100 KB.
type Bulk = gaps | runs | notes

fn Bulk.lines(self) -> Text {
  match self {
    :gaps => "reader laser\n" + List.filled_by(2000, i => "{2 * i} 5\n").join("") + "end\n"
    :runs => "reader laser\n1 5\nend\n".repeat(500)
    :notes => List.filled_by(100, i => "trigger {i} {"x".repeat(1000)}\n").join("")
  }
}

test "however large the summary and however little follows, a power cut loses only moments" {
  bulk = each(Bulk.all)
  disk: Text? = each(none, some("0"))
  with_daemon(Settings { ..long_windows, disk }, _ => {
    client = connect("trigger\n{bulk.lines()}")
    wait(500ms)
    client.add("reader oxygen\n1 101\nend\n")
    wait(2s)
    main_host().power_loss()
    _ = start_daemon()
    saved = summary_of(1)
    expect saved.state == :complete and saved.triggers.last()?.cause == :above
    expect saved.runs.last()?.channel == "oxygen"
    expect disk is not none or numbers_in(1, "oxygen") == [1]
  })
}

test "whatever fails, no incident claims a record that it doesn't have" {
  // The budget has room for only one of the incidents, so the first is discarded along the way.
  with_daemon(Settings { ..long_windows, disk: "300" }, first => {
    _ = command("feed oxygen", "1 20\n2 101\n3 20\nend\n")
    wait(4s)
    simulate(() => {
      _ = command("feed oxygen --run job", "1 20\n2 101\n")
      wait(400ms)
      _ = command("feed oxygen --run job", "2 101\n4 20\nend\n")
      wait(400ms)
    })

    first.signal(:term)
    _ = first.wait_for_exit(1m)
    main_host().power_loss()
    _ = start_daemon()
    wait(1s)
    for id in 1..=3 {
      if saved_summary(id) is not none { check_accounts(id) }
    }

    // There's no file of records without its summary, and nothing from an unfinished save.
    for name in files_in("incidents") {
      expect name.ends_with(".json") or files_in("incidents").has(name.replace(".csv", ".json"))
      expect not name.starts_with(".")
    }
  })
}

test "an incident that can't be recovered doesn't hold up the others" {
  with_machine(long_windows, () => {
    for _ in 0..2 {
      process = start_daemon()
      _reader = connect("reader oxygen\n1 101\n")
      wait(500ms)
      process.signal(:kill)
      remove_file(csv_path(1))
      put_folder_at(csv_path(1))
    }

    _ = start_daemon()
    expect summary_of(1).state == :recording and summary_of(2).state == :interrupted
  })
}
