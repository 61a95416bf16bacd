test "a row has the record's value and the rest of its line, quoted if need be" {
  plain = Record { at: 1500, channel: 0, run: 2, number: 7, reading: "20.5".bytes }
  odd = Record { ..plain, at: 1501, number: 8, layer: 31, reading: `1,5 say "hi"`.bytes }
  expect encode([plain, odd], ["oxygen"], Calendar { zero: Moment.epoch() }).utf8_lossy() == """
    1970-01-01T00:00:01.500Z,oxygen,2,7,,20.5,
    1970-01-01T00:00:01.501Z,oxygen,2,8,31,"1,5","say ""hi""\"

    """
}
