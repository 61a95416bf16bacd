// The lines that readers and operators send to the socket. README.md describes them.
import ./config { Name }
import ./records { Layer }
import ./spans { Number }

pub const max_line_bytes = 64 << 10
pub const build_name_rule = "a build's name must be made of letters, digits, '.', '-' and '_'"

// What an operator can have done to a saved incident.
pub type Change =
  | keep(incident: Size, note: Text)
  | release(incident: Size)
  | discard(incident: Size)

pub type Request =
  | record(number: Number, reading: [u8])
  | reader(channel: Str, run: Str?)
  | end
  | layer(Layer)
  | build(Name?)
  | misnamed_build
  | trigger(note: Text)
  | change(Change)
  | status

// Returns none for a line that isn't a request.
pub fn parse(line: [u8]) -> Request? {
  (word, rest) = line.cut(' ')
  if word.parse_digits(10) is some(number) { return :record(try Number.of(number), rest else []) }

  // A fault mustn't be missed because of how its note is written.
  if line.words().first() == "trigger".bytes { return :trigger(after_first_word(line)) }

  if line.words().first() == "build".bytes {
    name = after_first_word(line)
    if name.is_empty() { return :build(none) }
    return :build(Name.of(name) else return :misnamed_build)
  }

  if line.words().first() == "keep".bytes {
    operands = after_first_word(line)
    incident = try incident_number(try operands.words().first())
    return :change(:keep(incident, after_first_word(operands)))
  }

  text = try line.utf8()
  match text.words().list() {
    ["reader", channel] => :reader(channel, none)
    ["reader", channel, run] => :reader(channel, run)
    ["end"] => :end
    ["layer", layer] => :layer(try Layer.of(try layer.parse_digits(10)))
    ["release", incident] => :change(:release(try incident_number(incident)))
    ["discard", incident] => :change(:discard(try incident_number(incident)))
    ["status"] => :status
    else => none
  }
}

fn incident_number(word: Str) -> Size? { Size.of(try word.parse_digits(10)) }

fn after_first_word(line: [u8]) -> Text {
  line.trim()[(line.words().first()?.size else 0)..].trim().utf8_lossy()
}

// Splits a reading, whose value may be padded to a width.
pub fn value_and_extra(reading: [u8]) -> ([u8], [u8]?) { reading.trim_start().cut(' ') }

// The number that thresholds are compared with. A sensor that's off its scale may report "inf".
pub fn value_of(reading: [u8]) -> F64? {
  text = try value_and_extra(reading).0.utf8()
  value = text.parse_float() catch e {
    match e {
      :too_large => if text.starts_with("-") { -F64.infinity() } else { F64.infinity() }
      else => try text.to_inf_or_nan()
    }
  }

  if value.is_nan() { none } else { value }
}

// Cuts a connection's bytes into lines, wherever its reads happen to end.
pub type Lines { unfinished: List<u8> = [], is_too_long: Bool = false }

pub fn Lines.new() -> Lines { Lines {} }

// Passes on each line that these bytes finish, or none in place of one that's too long.
pub fn Lines.split(edit self, bytes: [u8], handle: fn([u8]?)) {
  var rest = bytes
  loop {
    (piece, after) = rest.cut('\n')
    if @unfinished.size + piece.size > max_line_bytes { @is_too_long = true }
    if not @is_too_long { @unfinished.extend(piece) }
    rest = after else return
    if @is_too_long {
      handle(none)
    } else {
      handle(@unfinished.strip_suffix("\r") else @unfinished)
    }

    @unfinished.clear()
    @is_too_long = false
  }
}
