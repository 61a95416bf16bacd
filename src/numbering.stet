// Tells a reader's new records from those that it has sent before.
import ./spans { Number, Spans, covers }

// A reader that keeps losing records mustn't use up the memory, so its oldest gaps are forgotten.
const max_spans = 1024

pub type Arrival =
  | newest(skipped: Number)  // It's the highest yet, and this many just below it haven't come.
  | late                     // It fills a gap.
  | repeat
  | too_old  // It's from so long ago that there's no telling whether it's a repeat.

// One run of numbers. Nothing is known about those below `horizon`.
pub type Numbering { seen: Spans = Spans.new(), horizon: Int = 0 }
  claim @horizon == 0 or (@seen.spans.last() is some(top) and @horizon <= top.last)

pub fn Numbering.new() -> Numbering { Numbering {} }

// Whether a record with this number could be taken now.
pub spec fn Numbering.is_awaited(self, number: Int) -> Bool {
  number >= @horizon and not covers(@seen.spans, number)
}

pub spec fn Numbering.has_seen(self, number: Int) -> Bool {
  number >= @horizon and covers(@seen.spans, number)
}

// The highest number that has come, or -1 if none has.
pub fn Numbering.highest(self) -> Int {
  if @seen.spans.last() is some(top) { top.last } else { -1 }
}

// How many numbers a record would jump over. Nothing is owed from before a run's first record.
pub spec fn Numbering.skipped_by(self, number: Int) -> Int {
  if @highest() < 0 { 0 } else { max(number - @highest() - 1, 0) }
}

pub fn Numbering.receive(edit self, number: Number) -> Arrival {
  claim (result is :newest(_) | :late) == (old self).is_awaited(number)
  claim (result is :repeat) == (old self).has_seen(number)
  claim (result is :newest(_)) == (number > (old self).highest())
  claim if result is :newest(skipped) {
    skipped <= number and skipped == (old self).skipped_by(number)
  }

  claim @highest() == max((old self).highest(), number)

  // An awaited number is only given up once the run has too many gaps.
  claim @horizon == old @horizon or old @seen.spans.size >= max_spans

  // No number is ever taken twice.
  claim not @is_awaited(number)
  claim every other: Int {
    if @is_awaited(other) { (old self).is_awaited(other) }
  }

  // A record is only called a repeat if its number has come before.
  claim if result is :repeat { covers(old @seen.spans, number) }
  claim every other: Int {
    if covers(@seen.spans, other) { other == number or covers(old @seen.spans, other) }
  }

  if number < @horizon { return :too_old }
  expected = if @seen.spans.last() is some(highest) { highest.last + 1 } else { number }
  if not @seen.add(number) { return :repeat }
  if @seen.spans.size > max_spans { @horizon = max(@horizon, @seen.remove_lowest().last + 1) }

  if number >= expected { :newest(number - expected) } else { :late }
}
