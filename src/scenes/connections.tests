// The order of a connection's answers, and when it's paused or cut off.
import server/scenarios { set_disk_fault, wait }
import ./helpers/clients {
  all_answers, answer_to, answers_to, command, connect, faults, four_faults, four_small_faults,
  marks, small_fault, status, stream,
}
import ./helpers/machine {
  Settings, half_second_windows, long_windows, only_o2, short_windows, start, with_daemon,
}
import ./helpers/saved_files { all_causes, is_whole, numbers_in, summary_of }

with scenarios

test "status counts what its own connection has just sent" {
  with_daemon(Settings { ..only_o2, before_ms: 60_000 }, _ => {
    expected = `ok {"build":null,"layer":null,"open_incident":null,"routine_bytes":328,`
      + `"unsaved_bytes":0,"disk_problem":null,"channels":[{"name":"o2","readers":0,"totals":`
      + `{"records":2,"repeats":1,"bad_lines":1,"unreadable_values":1,"muted_vanishings":0}}]}`
    expect answers_to("reader o2\n1 500\n1 500\n2 ERR x\njunk\nend\nstatus\n").last() == expected
  })
}

test "an `end` outside a stream is refused, and the connection goes on" {
  with_daemon(only_o2, _ => {
    refusal = "error this connection isn't a reader"
    expect answers_to("end\nreader o2\n1 500\nend\nend\nlayer 5\n")
      == [refusal, "ok run 1", "ok", refusal, "ok"]
    wait(1s)
    expect all_causes() == []
  })
}

test "a reader that never looks at its answers isn't cut off, however long it's idle" {
  with_daemon(long_windows, _ => {
    reader = connect("reader oxygen\nend\n")
    for _ in 0..5 {
      reader.add("?\n".repeat(1000))
      wait(10ms)
    }

    wait(2m)
    reader.add("reader oxygen\n1 101\nend\n")
    wait(4s)
    expect summary_of(1).triggers.map(each => each.cause) == [:above]
  })
}

test "a reader of an unknown channel finds out, even if it never looks at its answers" {
  with_daemon(long_windows, _ => {
    reader = connect("reader argon\n")
    wait(1s)
    expect stream(reader, 0, 20) fails _
  })
}

// The ways to be outside a stream, once a reader has had one.
table Exit      | lines: Str {
  ended         | "end\n"
  wrong_channel | "end\nreader argon\n"
}

type Bursts = Int where 0 <= it <= 5

test "a record outside a stream gets its sender cut off, whatever answers it's owed" (
  bursts: Bursts,
  exit: Exit,
  waits_for_disk: Bool,
  is_fed: Bool,
) {
  with_daemon(short_windows, _ => {
    if waits_for_disk { set_disk_fault(:stalled("box/incidents")) }

    // Each burst gets 46 KB of answers.
    pieces = List<Text>.filled(bursts, "?\n".repeat(1000)) + ["release 1\n", exit.lines, "1 1500\n"]
    if is_fed {
      feed = start("feed oxygen")
      for piece in pieces {
        wait(100ms)
        feed.type_text(piece)
      }

      expect feed.wait_for_exit(5s) == 1
    } else {
      reader = connect("reader oxygen\n")
      for piece in pieces {
        wait(100ms)
        reader.add(piece)
      }

      expect stream(reader, 2, 50) fails _
    }
  })
}

test "discards are answered in order with other lines" {
  with_daemon(four_faults, _ => {
    faults(1)
    expect answers_to("discard 9\ndiscard\ndiscard 1 2\ndiscard 1\nlayer 5\n") == [
      "error can't discard it: no incident with that number has been saved",
      "error that line isn't a record or a command",
      "error that line isn't a record or a command",
      "ok",
      "ok",
    ]
  })
}

test "while a keep waits for the disk, later lines take effect, and only their answers wait" {
  with_daemon(four_small_faults, _ => {
    small_fault()
    set_disk_fault(:stalled("box/incidents"))
    operator = connect("layer 1\nkeep 1\nbuild a\nkeep 9\n")
    expect answer_to(operator) == "ok\n"
    operator.add("trigger\nreader argon\n")
    waiting = start("keep 1 why")
    wait(20s)
    expect status().build == "a" and command("trigger b").stdout == "incident 3\n"
    expect waiting.exit_code() is none

    set_disk_fault(:ok)
    expect all_answers(operator) == [
      "ok",
      "ok",
      "error can't keep it: no incident with that number has been saved",
      "ok incident 2",
      "error the config has no such channel",
    ]

    expect waiting.wait_for_exit(1s) == 0 and marks()[0] == "yes why"
  })
}

test "a client that has finished sending gets every answer, however many had to wait" {
  with_daemon(four_small_faults, _ => {
    small_fault()
    set_disk_fault(:stalled("box/incidents"))
    operator = connect("keep 1\n{"?\n".repeat(2000)}")
    wait(1s)

    // That's too much to hold, so this isn't read yet.
    operator.add("build a\n")
    Net.shutdown(operator)
    wait(1s)
    expect status().build is none
    set_disk_fault(:ok)
    answers = all_answers(operator)
    expect answers.size == 2002 and answers[0] == "ok" and answers[2001] == "ok"
  })
}

table Chatter | line: Str {
  request     | "release 1\n"
  status      | "status\n"
  junk        | "?\n"
}

type LineCount = Int where 0 <= it <= 3000

test "a reader is recorded, however many of its own requests and answers wait for the disk" (
  chatter: Chatter,
  count: LineCount,
  is_between_streams: Bool,
) {
  with_daemon(half_second_windows, _ => {
    set_disk_fault(:stalled("box/incidents"))
    reader = connect("reader oxygen\n{if is_between_streams { "end\n" } else { "" }}keep 1\n")
    reader.add(chatter.line.repeat(count))
    wait(100ms)
    if is_between_streams { reader.add("reader oxygen\n") }
    _operator = connect("trigger\n")
    stream(reader, 0, 4)
    reader.add("end\n")
    wait(2s)
    set_disk_fault(:ok)
    wait(2s)
    expect is_whole(1) and numbers_in(1, "oxygen") == [0, 1, 2, 3]
  })
}
