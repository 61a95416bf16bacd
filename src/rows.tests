import csv

test "a row has the record's value and the rest of its line, quoted if need be" {
  plain = Record { at: 1500, channel: 0, run: 2, number: 7, reading: "20.5".bytes }
  odd = Record { ..plain, at: 1501, number: 8, layer: 31, reading: `1,5 say "hi"`.bytes }
  expect encode([plain, odd], ["oxygen"], Calendar { zero: Moment.epoch() }).utf8_lossy() == """
    1970-01-01T00:00:01.500Z,oxygen,2,7,,20.5,
    1970-01-01T00:00:01.501Z,oxygen,2,8,31,"1,5","say ""hi""\"

    """
}

table Piece       | text: Str {
  digit           | "7"
  space           | " "
  comma           | ","
  quote           | "\""
  carriage_return | "\r"
}

// The writer counts rows by their newlines, to tell which records it has saved.
test "whatever the readings are, each is one row that reads back" (readings: List<List<Piece>>) {
  texts = readings.map(pieces => pieces.map(piece => copy piece.text).join(""))
  batch = texts.map(text => Record { at: 0, channel: 0, run: 1, number: 1, reading: text.bytes })
  file = encode(batch, ["oxygen"], Calendar { zero: Moment.epoch() }).utf8_lossy()
  expect file.count("\n") == texts.size
  found = csv.rows(file, ',')
  expect found.size == texts.size
  for index, row in found {
    (value, extra) = texts[index].trim_start().cut(' ')
    expect row.size == 7 and row[5] == value and row[6] == (extra else "")
  }
}

test "the value's column has the number that the alarms saw" (pieces: List<Piece>) {
  reading = pieces.map(piece => copy piece.text).join("")
  record = Record { at: 0, channel: 0, run: 1, number: 1, reading: reading.bytes }
  file = encode([record], ["oxygen"], Calendar { zero: Moment.epoch() }).utf8_lossy()
  expect protocol.value_of(csv.rows(file, ',')[0][5]) == protocol.value_of(reading)
}

test "a value that's padded with spaces is in the value's column" {
  record = Record { at: 0, channel: 0, run: 1, number: 1, reading: "  1001 ppm".bytes }
  row = encode([record], ["oxygen"], Calendar { zero: Moment.epoch() }).utf8_lossy()
  expect row.ends_with(",1,1,,1001,ppm\n")
}
