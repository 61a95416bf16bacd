// What makes an incident, and what its window holds.
import sim
import tasks
import time
import server/scenarios { CommandResult, move_clock, wait }
import /src/spans { Span }
import ./helpers/clients { Totals, command, connect, flood, status }
import ./helpers/machine {
  Settings, half_second_windows, long_windows, only_o2, short_windows, with_daemon,
}
import ./helpers/saved_files {
  all_causes, check_accounts, csv_of, is_whole, numbers_in, saved_summary, summary_of,
}

with scenarios

test "a crossing saves the moments around it, with the layer and the gap" {
  with_daemon(long_windows, _ => {
    reader = connect("reader oxygen\nlayer 41\n1 20\n")
    wait(3s)
    reader.add("2 20\n4 20\n")
    wait(1s)
    reader.add("5 101 chamber\n6 99\n7 101\n")
    wait(500ms)
    reader.add("8 50\n")
    wait(1s)
    reader.add("9 50\nend\n")
    wait(3s)

    saved = summary_of(1)
    expect saved.state == :complete and saved.layer == 41 and saved.until - saved.from == 3s
    expect saved.triggers.map(each => (each.cause, each.count)) == [(:above, 1)]
    expect saved.runs.map(run => run.gaps) == [[Span.of(3)]]
    expect numbers_in(1, "oxygen") == [2, 4, 5, 6, 7, 8]
    expect saved_summary(2) is none
  })
}

test "a closed connection, a silence and a signal that overlap make one incident" {
  with_daemon(long_windows, process => {
    oxygen = connect("reader oxygen\n1 20\n")
    _laser = connect("reader laser\n")
    wait(4s)
    _ = take oxygen
    wait(3s)
    process.signal(:usr1)
    wait(4s)
    expect summary_of(1).triggers.map(each => each.cause)
      == [:reader_gone, :reader_silent, :operator]
    expect summary_of(1).state == :complete and saved_summary(2) is none
  })
}

test "readers and an operator that act at once share one incident" {
  with_daemon(long_windows, _ => {
    // The simulator may otherwise hold up a reader for seconds, until the window has ended.
    sim.set_max_delay(50ms)
    simulate(only: [], () => {
      _ = tasks.map(["feed oxygen", "feed laser", "trigger smoke"], arguments => {
        command(arguments, "1 20\n2 101\n3 20\nend\n")
      })
    })

    wait(10s)
    check_accounts(1)
    expect summary_of(1).triggers.size == 2 and saved_summary(2) is none
    for channel in ["oxygen", "laser"] { expect numbers_in(1, channel) == [1, 2, 3] }
  })
}

test "a hovering reading triggers once, though a second probe reads healthy" {
  with_daemon(half_second_windows, _ => {
    steady = connect("reader oxygen\n")
    hovering = connect("reader oxygen\n")
    for number in 0..=60 {
      value = if number < 40 { 999 + number % 2 * 2 } else if number < 60 { 700 } else { 1001 }
      steady.add("{number} 400\n")
      hovering.add("{number} {value}\n")
      wait(100ms)
    }

    steady.add("end\n")
    hovering.add("end\n")
    wait(2s)
    expect all_causes() == ["above x1", "above x1"]
  })
}

test "crossings of two thresholds are listed as one, with the first one's layer and detail" {
  channels = `
    [{"name": "o2", "silence_ms": null,
      "thresholds": [{"trip": 1000, "recover": 800}, {"trip": 5000, "recover": 4000}]}]
    `
  with_daemon(Settings { ..only_o2, channels }, _ => {
    _reader = connect("reader o2\nlayer 1\n1 1500\nlayer 2\n2 6000\nend\n")
    wait(1s)
    expect all_causes() == ["above x2"]
    expect summary_of(1).triggers.map(each => (each.layer, each.detail))
      == [(1, "record 1 read 1500, and the threshold is 1000")]
    expect (csv_of(1) else "").lines().map(row => copy row.split(',').list()[4])
      == ["layer", "1", "2"]
  })
}

test "a value that's followed by a tab is unreadable, and doesn't trigger" {
  with_daemon(only_o2, _ => {
    expect command("feed o2", "1 1500\tppm\nend\n") == CommandResult {}
    wait(1s)
    expect all_causes() == []
    expect status().channels[0].totals is Totals { records: 1, unreadable_values: 1, .. }
  })
}

test "a reader that keeps dying is one fault, and leaves room for the others" {
  set_time_limit(120s)
  with_daemon(Settings { ..short_windows, disk: "3M" }, process => {
    pd1 = connect("reader pd1\n")
    var next = flood(pd1, 0, 500ms)
    _operator = connect("trigger recoater\n")
    next = flood(pd1, next, 1500ms)
    for death in 1..=45 {
      if death == 41 { _ = connect("reader oxygen\n1 5000\nend\n") }
      _ = connect("reader door\n")
      next = flood(pd1, next, 200ms)
    }

    next = flood(pd1, next, 800ms)
    expect all_causes() == ["operator x1", "reader_gone x5", "above x1"]
    expect [1, 2, 3].all(id => is_whole(id)) and status().channels[2].totals.muted_vanishings == 40
    expect process.stderr().count("muting") == 1

    // A second has passed since the last one, which ends the streak.
    _ = connect("reader door\n")
    _ = flood(pd1, next, 1s)
    expect all_causes()[3..] == ["reader_gone x1"]
      and status().channels[2].totals.muted_vanishings == 40
  })
}

test "an incident with a long list of gaps still gets its last summary" {
  with_daemon(long_windows, _ => {
    reader = connect("reader laser\ntrigger\n")
    reader.add(List.filled_by(2000, i => "{2 * i} 5\n").join(""))
    wait(500ms)
    reader.add("4000 5\nend\n")
    wait(4s)
    saved = summary_of(1)
    expect saved.state == :complete and saved.runs[0].saved == 2001
    expect saved.runs[0].gaps == List.filled_by(2000, i => Span.of(2 * i + 1))
  })
}

test "setting the date moves neither a window nor the times in it" {
  change = each(-1h, 1h)
  with_daemon(long_windows, _ => {
    reader = connect("reader laser\n1 5\ntrigger\n")
    wait(500ms)
    move_clock(change)
    reader.add("2 5\nend\n")
    wait(4s)
    saved = summary_of(1)
    expect saved.state == :complete and numbers_in(1, "laser") == [1, 2]
    for row in (csv_of(1) else "").lines()[1..] {
      expect time.parse(row.cut(',').0) is some(at) and saved.from <= at < saved.until
    }
  })
}
