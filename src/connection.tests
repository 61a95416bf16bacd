test "only a refused client is cut off, and its grace only waits for the disk if no input is lost" {
  (ending, seconds) = each<(Ending, Int?)>((:finished, none), (:refused, 13), (:dropping_input, 3))
  start = Clock.monotonic()
  var state = Connection.new()
  for reason in [ending, :finished] { state.note(Answer { ending: reason }, start) }

  // Its last answer is ready after 10 seconds.
  for second in 0..20 {
    now = start + 1s * second
    is_waiting = second < 10
    expect (state.next_action(Int(is_waiting), now) is :hang_up) != is_waiting
    expect state.is_out_of_grace(now) == (seconds is some(limit) and second >= limit)
  }
}
