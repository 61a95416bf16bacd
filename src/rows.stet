// Records as the rows of a CSV file. Incidents and routine samples have the same columns.
import time
import ./protocol
import ./records { Record, Time }

pub const header = "time,channel,run,number,layer,value,extra\n"

const needs_quotes = ascii_set(",\"\r")

// Turns the steady clock's times into dates. `zero` is the date when that clock read 0.
pub data Calendar { zero: Moment }

pub fn Calendar.date(self, at: Int) -> Moment { @zero + Duration.from_ms(at) }

fn add_field(edit row: List<u8>, field: [u8]) {
  if field.find_in(needs_quotes) is none { return row.extend(field) }
  row.push('"')
  row.extend(field.replace("\"", "\"\""))
  row.push('"')
}

pub fn encode(records: [Record], channel_names: [Text], calendar: Calendar) -> List<u8> {
  var csv = List<u8>(), date = "", dated: Time? = none
  for record in records {
    if dated != record.at {
      date = time.format(calendar.date(record.at))
      dated = record.at
    }

    csv.extend("{date},{channel_names[record.channel]},{record.run},{record.number},")
    if record.layer is some(layer) { csv.extend("{layer}") }
    (value, extra) = protocol.value_and_extra(record.reading)
    csv.push(',')
    add_field(edit csv, value)
    csv.push(',')
    if extra is some(field) { add_field(edit csv, field) }
    csv.push('\n')
  }

  csv
}
