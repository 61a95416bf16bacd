// The `list` command.
import io
import server/scenarios { CommandResult, main_host, wait, write_file }
import ./helpers/clients { command, connect, listed }
import ./helpers/machine { long_windows, short_windows, stop, with_daemon, with_machine }
import ./helpers/saved_files {
  csv_path, first_time, in_incidents, mark_path, put_folder_at, summary_of, summary_path,
}

with scenarios

test "list gives each incident's build, with or without a daemon" {
  with_daemon(short_windows, process => {
    operator = connect()
    for lines in [
      "build bracket-7\nlayer 41\ntrigger smoke, left side\n",
      "build bracket-7\ntrigger noise\n",
      "build vane-2\ntrigger dust\n",
      "build\ntrigger idle\n",
    ] {
      operator.add(lines)
      wait(1s)
    }

    rows: List<Text> = [
      "1,{first_time(1)},bracket-7,41,complete,0,42,no,\"operator smoke, left side\",",
      "2,{first_time(2)},bracket-7,41,complete,0,42,no,operator noise,",
      "3,{first_time(3)},vane-2,,complete,0,42,no,operator dust,",
      "4,{first_time(4)},,,complete,0,42,no,operator idle,",
    ]

    expect listed() == rows
    stop(process)
    expect listed() == rows and listed("--build bracket-7") == rows[..2]
  })
}

test "list counts the gaps of every run" {
  with_daemon(short_windows, _ => {
    _reader = connect("reader pd1\n1 5\n4 5\n6 5\nend\nreader door\n1 0\n3 0\nend\ntrigger\n")
    wait(1s)
    expect listed() == ["1,{first_time(1)},,,complete,3,{summary_of(1).file_bytes},no,operator ,"]
  })
}

test "list shows what it can of incidents whose summaries it can't read, and changes nothing" {
  with_machine(long_windows, () => {
    write_file(summary_path(2), "junk")
    put_folder_at(summary_path(3))
    write_file(csv_path(999999), "abc")
    write_file(mark_path(999999), `say "why"`)
    write_file(csv_path(1000000), "")
    put_folder_at(mark_path(1000000))
    for stray in ["000004.keep", "000005-cut-1.csv", "6.json"] {
      write_file(in_incidents(stray), "")
    }

    expect listed() == [
      "2,,,,unreadable,,0,no,,",
      "3,,,,unreadable,,0,no,,",
      `999999,,,,unreadable,,3,yes,,"say ""why"""`,
      "1000000,,,,unreadable,,0,yes,,",
    ]

    expect listed("--build a") == []
    expect main_host().run_function(() => io.list_names("box")) == ["incidents"]
  })
}

test "list fails for a folder that's missing, but not for an unused one" {
  with_machine(long_windows, () => {
    expect command("list") is CommandResult { exit_code: 1, stdout: "", .. }
    write_file("box/other", "")
    expect listed() == []
  })
}
