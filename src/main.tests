// The command line. src/scenes/ has the other tests of the real main, by subject.
import server/scenarios { CommandResult, wait }
import ./scenes/helpers/clients { command, status }
import ./scenes/helpers/machine {
  long_windows, only_o2, start, start_daemon, stop, with_daemon, with_machine,
}
import ./scenes/helpers/saved_files { all_causes, numbers_in, summary_of }

with scenarios

test "a second daemon doesn't start" {
  with_daemon(long_windows, _ => { expect start_daemon().exit_code() == 1 })
}

test "the operator's commands, and a feed that's resumed" {
  with_daemon(long_windows, _ => {
    expect command("layer 12") == CommandResult {}
    expect command("feed laser --run job", "1 5\n2 5\nend\n") == CommandResult {}
    expect command("feed laser --run job", "2 5\n3 5\nend\n") == CommandResult {}
    expect command("trigger smoke") == CommandResult { stdout: "incident 1\n" }
    shown = status()
    expect shown.layer == 12 and shown.open_incident == 1
    expect shown.channels[1].totals.repeats == 1

    wait(4s)
    expect summary_of(1).triggers.map(each => (each.subject, each.layer)) == [("smoke", 12)]
    expect numbers_in(1, "laser") == [1, 2, 3]
  })
}

test "a feed whose input stops without `end` is a vanished reader" {
  with_daemon(long_windows, _ => {
    expect command("feed laser", "1 5\n") == CommandResult {}
    wait(1s)
    expect summary_of(1).triggers.map(each => each.cause) == [:reader_gone]
  })
}

test "commands say what went wrong" {
  with_machine(long_windows, () => {
    expect command("status").exit_code == 1
    expect command("serve --config missing.json").exit_code == 2
    _ = start_daemon()
    expect command("feed argon") == CommandResult {
      exit_code: 1,
      stderr: "faultbox: refused: the config has no such channel\n",
    }

    expect command("feed laser", "oops\nend\n").stderr
      == "faultbox: the daemon refused at least 1 of the lines\n"
  })
}

test "an argument can't pass for another line or another word" {
  with_daemon(only_o2, _ => {
    expect command("trigger 'a\nlayer 5'")
      == CommandResult { exit_code: 1, stderr: "faultbox: a request has to be one line\n" }
    for arguments in ["feed 'o2 a'", "feed o2 --run 'a b'"] {
      result = command(arguments)
      expect result.exit_code == 2 and result.stderr.contains("must be one word")
    }

    wait(1s)
    expect status().layer is none and all_causes() == []
  })
}

test "a feed fails if the daemon stops before its input has ended, and that's no fault" {
  with_daemon(only_o2, process => {
    feed = start("feed o2")
    feed.type_text("1 500\n")
    wait(500ms)
    stop(process)
    expect all_causes() == [] and feed.wait_for_exit(5s) == 1
    expect feed.stderr() == "faultbox: the daemon hung up before the input had ended\n"
  })
}
