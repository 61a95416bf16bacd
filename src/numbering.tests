type Small = Int where 0 <= it <= 12

test "agrees with a list of all that has come" (numbers: List<Small>) {
  var numbering = Numbering.new(), seen = List<Int>()
  for number in numbers {
    highest = seen.max() else (number - 1)
    expected: Arrival = if seen.has(number) {
      :repeat
    } else if number > highest {
      :newest(number - highest - 1)
    } else {
      :late
    }

    expect numbering.receive(number) == expected
    seen.push(number)
  }
}

test "a lossy reader's oldest gaps are forgotten" {
  var numbering = Numbering.new()
  for number in 0..4000 by 2 { expect numbering.receive(number) is :newest(_) }
  expect numbering.seen.spans.size == max_spans
  expect numbering.receive(0) == :too_old and numbering.receive(1) == :too_old
  expect numbering.receive(3001) == :late and numbering.receive(3001) == :repeat
}
