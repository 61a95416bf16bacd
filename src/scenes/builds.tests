// The current build, and how it's saved.
import server/scenarios { CommandResult, main_host, read_file, set_disk_fault, wait, write_file }
import ./helpers/clients { answer_to, command, connect, listed, status }
import ./helpers/machine {
  long_windows, short_windows, start_daemon, stop, with_daemon, with_machine,
}
import ./helpers/saved_files { first_time, saved_summary, summary_of }

with scenarios

test "a change of build makes the layer unknown, and lists its triggers apart" {
  with_daemon(short_windows, _ => {
    _operator = connect("build a\nlayer 9\ntrigger smoke\nbuild b\ntrigger smoke\n")
    wait(1s)
    saved = summary_of(1)
    expect saved.build == "a" and saved.layer == 9 and saved_summary(2) is none
    expect saved.triggers.map(each => (each.build, each.layer, each.count))
      == [("a", 9, 1), ("b", none, 1)]
    row = "1,{first_time(1)},a,9,complete,0,42,no,operator smoke; operator smoke,"
    expect listed("--build a") == [row] and listed("--build b") == [row]
    expect listed("--build c") == []
  })
}

test "a build that's repeated or refused changes nothing" {
  with_daemon(short_windows, _ => {
    for arguments in ["build a", "layer 9", "build a"] {
      expect command(arguments) == CommandResult {}
    }

    for name in ["a/b", "''", "' '", "'b '"] {
      expect command("build {name}") == CommandResult {
        exit_code: 1,
        stderr: "faultbox: a build's name must be made of letters, digits, '.', '-' and '_'\n",
      }
    }

    expect answer_to(connect("build a/b\n")).starts_with("error a build's name must be")
    expect status().build == "a" and status().layer == 9
    expect command("build") == CommandResult {} and status().build is none
  })
}

test "the build outlasts a crash and a restart, but the layer doesn't" {
  loses_power = each(false, true)
  with_daemon(short_windows, first => {
    _operator = connect("build a\nlayer 9\n")
    wait(1s)
    if loses_power { main_host().power_loss() } else { first.signal(:kill) }
    second = start_daemon()
    expect command("build a/b").exit_code == 1
    _ = command("trigger smoke")
    wait(1s)
    expect summary_of(1).build == "a" and summary_of(1).layer is none

    expect answer_to(connect("build\n")) == "ok\n"
    stop(second)
    _ = start_daemon()
    expect status().build is none
  })
}

test "a build takes effect while the disk fails, and is saved once it works" {
  fault = each(scenarios.DiskFault.full, :error, :error_after(1), :stalled("box/build.json"))
  last = each("a", "b")
  with_daemon(short_windows, _ => {
    _ = command("build a")
    wait(1s)
    set_disk_fault(fault)
    expect command("build b") == CommandResult {} and status().build == "b"
    wait(1s)
    expect fault is :stalled(_) or status().disk_problem is not none
    _ = command("build {last}")
    set_disk_fault(:ok)
    wait(1s)
    expect status().disk_problem is none
    main_host().power_loss()
    _ = start_daemon()
    expect status().build == last
  })
}

test "a build is saved while the writer is held up" {
  with_daemon(short_windows, process => {
    set_disk_fault(:stalled("box/incidents"))
    _operator = connect("trigger\nbuild a\n")
    wait(1s)
    process.signal(:kill)
    set_disk_fault(:ok)
    _ = start_daemon()
    expect status().build == "a"
  })
}

test "a damaged build doesn't keep the daemon from starting, and stays until there's another" {
  with_machine(long_windows, () => {
    write_file("box/build.json", "junk")
    process = start_daemon()
    expect status().build is none and read_file("box/build.json") == "junk"
    _ = command("build")
    stop(process)
    expect not start_daemon().stderr().contains("can't read the saved build")
  })
}
