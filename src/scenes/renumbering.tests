// Readers whose numbers go back, from a wrap, a restart, a garbled number or a re-send.
import server/scenarios { wait }
import ./helpers/clients { answer_to, command, connect, records, stream }
import ./helpers/machine { Settings, half_second_windows, only_o2, short_windows, with_daemon }
import ./helpers/saved_files { all_causes, numbers_in, summary_of }

with scenarios

test "a fault after a counter has wrapped makes an incident" {
  set_time_limit(120s)
  with_daemon(half_second_windows, _ => {
    reader = connect("reader oxygen\n{records(0, 65_536, "400")}")
    wrapped_at = Clock.now()
    stream(reader, 0, 400, [400], pause: 10ms)
    stream(reader, 400, 600, [5000], pause: 10ms)
    reader.add("end\n")
    wait(2s)
    expect all_causes() == ["reader_renumbered x1", "above x1"]
    renumbering = summary_of(1).triggers[0]
    expect renumbering.subject == "oxygen" and 1990ms < renumbering.at - wrapped_at < 2100ms
    [run] = summary_of(2).runs else panic("it should have one run")
    expect run.run == 2 and 99 <= run.saved <= 101 and run.gaps == []
  })
}

test "so does a fault after one whose number was garbled" {
  with_daemon(half_second_windows, _ => {
    reader = connect("reader oxygen\n1 400\n2 400\n30000003 5000\n")
    stream(reader, 4, 404, [400], pause: 10ms)
    stream(reader, 404, 604, [5000], pause: 10ms)
    reader.add("end\n")
    wait(2s)
    expect all_causes() == ["above x1", "reader_renumbered x1", "above x1"]
  })
}

test "a hovering reading triggers once across a counter's wrap, until it recovers" {
  (ending, count) = each(("end\n", 1), ("30 700\n31 1001\nend\n", 2))
  with_daemon(Settings { ..short_windows, before_ms: 3000, after_ms: 2000 }, _ => {
    reader = connect("reader oxygen\n65534 500\n65535 500\n")
    stream(reader, 0, 30, [1001, 999])
    reader.add(ending)
    wait(6s)
    expect all_causes() == ["above x{count}, reader_renumbered x1"]
  })
}

test "so does one after a garbled number" {
  with_daemon(short_windows, _ => {
    reader = connect("reader oxygen\n1 500\n9002 500\n")
    stream(reader, 3, 33, [1001, 999])
    reader.add("end\n")
    wait(1s)
    expect all_causes() == ["above x1", "reader_renumbered x1"]
  })
}

test "a reader that starts over under its old run name gets a new run, which takes the name" {
  with_daemon(half_second_windows, _ => {
    _first = connect("reader oxygen job\n{records(0, 1000, "400")}end\n")
    wait(100ms)
    second = connect("reader oxygen job\n")
    expect answer_to(second) == "ok run 1\n"
    stream(second, 0, 300, [400], pause: 10ms)
    second.add("end\n")
    wait(2s)
    expect all_causes() == ["reader_renumbered x1"]
    expect answer_to(connect("reader oxygen job\n")) == "ok run 2\n"
  })
}

test "a quick re-send isn't a renumbering" {
  with_daemon(half_second_windows, _ => {
    _first = connect("reader oxygen job\n{records(1, 1001, "400")}end\n")
    wait(100ms)
    _second = connect("reader oxygen job\n{records(1, 1011, "400")}end\n")
    wait(100ms)
    _ = command("trigger smoke")
    wait(3s)
    expect all_causes() == ["operator x1"] and summary_of(1).runs.map(run => run.run) == [1]
    expect numbers_in(1, "oxygen") == List.filled_by(1010, at => at + 1)
  })
}

test "a slow re-send is a renumbering, and its healthy repeats are a recovery" {
  with_daemon(only_o2, _ => {
    _first = connect("reader o2 a\n{records(1, 26, "500")}26 1500\nend\n")
    wait(1s)
    second = connect("reader o2 a\n")
    stream(second, 1, 26, [500])
    second.add("26 1500\nend\n")
    wait(1s)
    expect all_causes().join(", ") == "above x1, reader_renumbered x1, above x1"
  })
}
