type Small = Int where 0 <= it <= 20

test "a set agrees with a plain list" (numbers: List<Small>, from: Small, to: Small) {
  var set = Spans.new(), plain = List<Int>()
  for number in numbers {
    expect set.add(number) == not plain.has(number)
    plain.push(number)
  }

  whole = Span.of(from).hull(Span.of(to))
  gaps = set.gaps(whole)
  for number in 0..=20 {
    is_missing = whole.has(number) and not plain.has(number)
    expect gaps.count(gap => gap.has(number)) == Int(is_missing)
  }
}

test "a number that fills a gap joins its neighbors" {
  var set = Spans.new()
  for number in [1, 2, 4, 3] { expect set.add(number) }
  expect set.spans == [Span { first: 1, last: 4 }]
}

test "the largest number" {
  var set = Spans.new()
  expect set.add(1 << 62)
  expect set.gaps(Span { first: 0, last: 1 << 62 }) == [Span { first: 0, last: (1 << 62) - 1 }]
}
