// Sets of record numbers. Those mostly come in long unbroken stretches, so a set keeps only the
// ends of each stretch.
import json { Json }

// The numbers from `first` to `last`, including both.
pub data Span is Json { first: Number, last: Number } where first <= last

pub type Number = Int where 0 <= it <= 1 << 62

pub fn Span.of(number: Number) -> Span { Span { first: number, last: number } }

pub fn Span.has(self, number: Int) -> Bool { @first <= number <= @last }

// Returns the shortest span that covers both.
pub fn Span.hull(self, other: Span) -> Span {
  Span { first: min(@first, other.first), last: max(@last, other.last) }
}

pub spec fn covers(spans: [Span], number: Int) -> Bool {
  any i in 0..spans.size { spans[i].first <= number <= spans[i].last }
}

pub type Spans { pub readonly spans: List<Span> = [] }
  // The spans are in order, with a gap between any two.
  claim every i in 0..@spans.size {
    every j in i + 1..@spans.size { @spans[i].last + 1 < @spans[j].first }
  }

pub fn Spans.new() -> Spans { Spans {} }

// Returns false if the number was already in the set.
pub fn Spans.add(edit self, number: Number) -> Bool {
  claim result == not covers(old @spans, number)
  claim every other: Int {
    covers(@spans, other) == (other == number or covers(old @spans, other))
  }

  at = @spans.partition_point(span => span.last < number)
  if at < @spans.size and @spans[at].first <= number { return false }

  joins_previous = at > 0 and @spans[at - 1].last + 1 == number
  joins_next = at < @spans.size and @spans[at].first - 1 == number
  if joins_previous and joins_next {
    @spans[at - 1] = Span { first: @spans[at - 1].first, last: @spans[at].last }
    @spans.remove(at)
  } else if joins_previous {
    @spans[at - 1] = Span { first: @spans[at - 1].first, last: number }
  } else if joins_next {
    @spans[at] = Span { first: number, last: @spans[at].last }
  } else {
    @spans.insert(at, Span.of(number))
  }

  true
}

// Removes the lowest span, and returns it.
pub fn Spans.remove_lowest(edit self) -> Span {
  require not @spans.is_empty()
  claim every number: Int {
    covers(@spans, number) == (covers(old @spans, number) and number > result.last)
  }

  @spans.remove(0)
}

// Returns the parts of `whole` that aren't in the set.
pub fn Spans.gaps(self, whole: Span) -> List<Span> {
  claim every number: Int {
    covers(result, number) == (whole.first <= number <= whole.last and not covers(@spans, number))
  }

  var gaps = List<Span>(), next: Int = whole.first
  for at, span in @spans {
    invariant next == if at == 0 { whole.first } else { max(whole.first, @spans[at - 1].last + 1) }
    invariant every number: Int {
      covers(gaps, number)
        == (whole.first <= number <= whole.last and number < next and not covers(@spans, number))
    }

    if next < span.first and next <= whole.last {
      gaps.push(Span { first: next, last: min(span.first - 1, whole.last) })
    }

    next = max(next, span.last + 1)
  }

  if next <= whole.last { gaps.push(Span { first: next, last: whole.last }) }
  gaps
}
