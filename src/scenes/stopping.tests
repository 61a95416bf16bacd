// What the daemon saves after a signal to stop, and what it says if it can't.
import net
import unix
import server/scenarios { main_host, set_disk_fault, wait }
import ./helpers/clients { all_answers, command, connect, four_small_faults, marks, small_fault }
import ./helpers/machine {
  long_windows, short_windows, start_daemon, stop, with_daemon, with_machine,
}
import ./helpers/saved_files { numbers_in, summary_of, summary_path }

with scenarios

test "SIGTERM saves what there is, and the next daemon goes on numbering" {
  with_machine(long_windows, () => {
    for id in [1, 2] {
      process = start_daemon()
      reader = connect("reader oxygen\n1 101\n")
      wait(100ms)
      reader.add("2 101\n")
      stop(process)
      expect summary_of(id).state == :interrupted and summary_of(id).triggers.size == 1
      expect numbers_in(id, "oxygen") == [1, 2]
    }
  })
}

test "each signal to stop saves all that readers had sent before it" {
  kind = each(unix.SignalKind.term, :int, :hup)
  with_daemon(long_windows, process => {
    reader = connect("reader laser\ntrigger\n")
    wait(100ms)

    // The daemon is paused, so that these are still in the socket when the signal comes.
    main_host().pause(100ms)
    reader.add(List.filled_by(600, i => "{i} 5 {"x".repeat(90)}\n").join(""))
    process.signal(kind)
    expect process.wait_for_exit(5s) == 0
    expect summary_of(1).runs.map(run => (run.saved, run.gaps.size)) == [(600, 0)]
  })
}

test "a signal to stop saves the records of readers that weren't accepted yet" {
  with_daemon(long_windows, process => {
    host = main_host()
    _readers = host.run_function(() => {
      List.filled_by(3, _ => {
        connection = net.connect_at("box/socket")
        connection.add("reader oxygen\n1 101\nend\n")
        connection
      })
    })

    stop(process)
    expect numbers_in(1, "oxygen") == [1, 1, 1]
  })
}

test "changes that were sent before a signal to stop are made and answered" {
  with_daemon(four_small_faults, process => {
    for _ in 0..2 { small_fault() }
    set_disk_fault(:stalled("box/incidents"))
    operator = connect("keep 1\nkeep 2\n")
    process.signal(:term)
    wait(1s)
    set_disk_fault(:ok)
    expect all_answers(operator) == ["ok", "ok"] and process.wait_for_exit(5s) == 0
    expect marks() == ["yes ", "yes "]
  })
}

test "a daemon that has to stop with records unsaved says so" {
  with_daemon(long_windows, process => {
    set_disk_fault(:full)
    expect command("trigger smoke").exit_code == 0
    process.signal(:term)
    expect process.wait_for_exit(1m) == 1
  })
}

test "a daemon that has to stop with its build unsaved says so" {
  with_daemon(short_windows, process => {
    set_disk_fault(:full)
    _ = command("build a")
    process.signal(:term)
    expect process.wait_for_exit(1m) == 1 and process.stderr().contains("had taken the build")
  })
}

test "a daemon that has to stop in the middle of a discard says so" {
  with_daemon(four_small_faults, process => {
    small_fault()
    set_disk_fault(:stalled(summary_path(1)))
    _operator = connect("discard 1\n")
    process.signal(:term)
    expect process.wait_for_exit(1m) == 1 and process.stderr().contains("or a discard")
  })
}
