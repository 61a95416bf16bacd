test "each kind of request" {
  expect parse("12 20.5 more") is some(:record(12, reading)) and reading == "20.5 more".bytes
  expect parse("reader oxygen") is some(:reader("oxygen", none))
  expect parse("reader oxygen job-7") is some(:reader("oxygen", some("job-7")))
  expect parse("trigger  odd  noise ") is some(:trigger("odd  noise"))
  expect parse("trigger") is some(:trigger(""))
  expect parse("layer 31") is some(:layer(31))
  expect parse("end") is some(:end) and parse("status") is some(:status)
}

test "a build's name has the characters of a channel's" {
  expect parse("build  Vane_2.b-1 ") is some(:build(some("Vane_2.b-1")))
  expect parse(each("build", " build ")) is some(:build(none))
  expect parse(each("build a/b", "build a b", "build a,b", "build é")) is some(:misnamed_build)
  expect parse(concat(["build a", [u8(255)]])) is some(:misnamed_build)
}

test "keep and release take an incident's number" {
  expect parse("keep 7  recoater,  crash ") is some(:change(:keep(7, "recoater,  crash")))
  expect parse("keep 7") is some(:change(:keep(7, "")))
  expect parse("release 7") is some(:change(:release(7)))
  expect parse(each("keep", "keep 7x", "keep -1", "release", "release 7 8")) is none
}

test "discard takes an incident's number, and nothing else" {
  expect parse(each("discard 7", " discard  007 ")) is some(:change(:discard(7)))
  expect parse("discard {each("", "x", "7x", "-1", "7 8", "99999999999999999999")}") is none
}

test "lines that aren't requests" {
  line =
    each("", "-1 5", "1.5 5", "9223372036854775807 5", "layer -1", "layer 4294967296", "reader")
  expect parse(line) is none
}

test "a reading's value is its first word" {
  expect value_of("1e3 4") == 1000.0 and value_of(" -2") == -2.0
  expect value_of("inf") == F64.infinity()
  expect value_of("open") is none and value_of("") is none
}

test "a number that's too large for a float is beyond every threshold" {
  expect value_of("1e999") == F64.infinity() and value_of("-1e999") == -F64.infinity()
  expect value_of("1e-999") == 0.0
}

fn split_all(pieces: [[u8]]) -> List<Text> {
  var lines = Lines.new(), found = List<Text>()
  for piece in pieces {
    lines.split(piece, line => found.push(line?.utf8_lossy() else "too long"))
  }

  found
}

test "lines are the same wherever the reads end, and an unfinished one isn't passed on" {
  bytes = "a b\r\n\nc\n12 10".bytes
  at = each(0..=12)
  expect split_all([bytes[..at], bytes[at..]]) == ["a b", "", "c"]
}

test "a line that's too long is skipped whole" {
  longest = "x".repeat(max_line_bytes)
  expect split_all([longest, "\n", longest, "x", "7 1\nb\n"]) == [longest, "too long", "b"]
}

test "whatever its note is, a trigger is a trigger" (note: List<u8>) {
  expect parse(concat(["trigger ", note])) is some(:trigger(_))
}
