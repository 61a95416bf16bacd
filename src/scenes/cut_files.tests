// An open incident's files are cut short or removed by something else.
import io
import server/scenarios { main_host, read_file, remove_file, wait, write_file }
import /src/spans { Span }
import ./helpers/clients { connect }
import ./helpers/machine { long_windows, start_daemon, with_daemon }
import ./helpers/saved_files {
  check_accounts, csv_of, csv_path, files_in, in_incidents, summary_of,
}

with scenarios

fn is_kept_anywhere(text: Str) -> Bool {
  files_in("incidents").any(name => (read_file(in_incidents(name)) else "").starts_with(text))
}

test "records that are removed while their incident is open become a gap" {
  with_daemon(long_windows, _ => {
    reader = connect("reader laser\n1 5\ntrigger\n")
    wait(500ms)
    main_host().run_function(() => io.remove_tree("box/incidents"))
    reader.add("2 5\nend\n")
    wait(5s)
    check_accounts(1)
    expect summary_of(1).runs[0].gaps == [Span.of(1)]
  })
}

test "a crash after an open incident's file was removed or cut leaves no false summary" {
  is_removed = each(true, false)
  with_daemon(long_windows, _ => {
    reader = connect("reader laser\n1 5\ntrigger\n")
    wait(500ms)
    if is_removed { remove_file(csv_path(1)) } else { write_file(csv_path(1), "time") }
    simulate(only: [:crash, :power_loss], () => {
      reader.add("2 5\n") catch _ {}  // The daemon may be dead already.
      wait(400ms)
    })

    main_host().power_loss()
    _ = start_daemon()
    check_accounts(1)
  })
}

test "recovery doesn't destroy a file that's a byte shorter than its summary says" {
  with_daemon(long_windows, process => {
    _reader = connect("reader oxygen\n1 20\n2 101\n")
    wait(500ms)
    process.signal(:kill)
    left = copy (csv_of(1) else panic("it was saved")).trim_suffix("\n")
    write_file(csv_path(1), left)
    _ = start_daemon()
    check_accounts(1)
    expect is_kept_anywhere(left)
  })
}

// The header and two rows take about 120 bytes.
type Cut = Int where 1 <= it <= 100

test "wherever an open incident's file is cut, what's left of it is kept" (
  cut: Cut,
  crashes: Bool,
) {
  with_daemon(long_windows, process => {
    reader = connect("reader laser\n")
    var remains = List<Text>()
    for round in 0..2 {
      reader.add("{2 * round} 5\n{2 * round + 1} 5\ntrigger\n")
      wait(500ms)
      whole = csv_of(1) else panic("it was saved")
      remains.push(whole.first_bytes(whole.size - cut))
      write_file(csv_path(1), remains[round])
    }

    if crashes {
      process.signal(:kill)
      _ = start_daemon()
    } else {
      reader.add("4 5\nend\n")
      wait(4s)
    }

    check_accounts(1)
    expect remains.all(left => is_kept_anywhere(left))
  })
}
