type Client = Int where 0 <= it <= 2

// A client sends lines, each of which is either a change or answered at once.
type Step = send(Client, are_changes: List<Bool>) | finish | reply

fn answer_to(change: Change) -> Text {
  match change {
    :keep(incident, _) | :release(incident) | :discard(incident) => "{incident}"
  }
}

fn change_of(incident: Size) -> Change {
  if incident % 2 == 0 { :discard(incident) } else { :release(incident) }
}

test "each client gets all of its answers in order, and is only hung up on after them" (
  steps: List<Step>,
) {
  var answers = Answers.new(), count = 0
  var expected = List<Text>.filled(3, ""), replies = List<Reply>()
  for step in steps {
    match step {
      :send(client, are_changes) => {
        var answer = Answer {}
        for is_change in are_changes {
          count += 1
          expected[client].add("{count}\n")
          if is_change {
            answer.deferred.push(Deferred { change: change_of(count) })
          } else if edit answer.deferred.last() is some(last) {
            last.later_text.add("{count}\n")
          } else {
            answer.text.add("{count}\n")
          }
        }

        answers.add(client, answer)
      }
      :finish => if answers.next() is some(change) { answers.finish(answer_to(change)) }
      :reply => replies.append(answers.take_replies())
    }
  }

  for client in 0..3 { answers.add(client, Answer { hangs_up: true }) }
  replies.append(answers.take_replies())
  while answers.next() is some(change) {
    answers.finish(answer_to(change))
    replies.append(answers.take_replies())
  }

  expect answers.owed.is_empty()
  for client in 0..3 {
    own = replies.filter(reply => reply.client == client)
    expect own.map(reply => reply.text).join("") == expected[client]
    expect own.find_where(reply => reply.hangs_up) == own.size - 1
  }
}

fn releases(count: Size) -> Answer {
  Answer { deferred: List.filled_by(count, incident => Deferred { change: :release(incident) }) }
}

test "a client with many changes waiting is paused, and holds up no other" {
  var answers = Answers.new()
  answers.add(1, releases(2000))
  answers.add(2, releases(1))
  for _ in 0..2 { answers.finish("ok") }
  expect answers.take_replies().map(reply => (reply.text, reply.is_paused))
    == [("ok\n", true), ("ok\n", false)]
  for _ in 0..1000 { answers.finish("ok") }
  expect answers.take_replies().map(reply => reply.is_paused) == [false]
}

test "a reader is never paused, but is cut off before it can fill the memory" {
  var answers = Answers.new()
  answers.add(1, Answer { ..releases(1), is_for_reader: true })
  for is_too_much in [false, true] {
    answers.add(1, Answer { text: "x".repeat(10 << 20) })
    expect answers.take_replies().map(reply => (reply.is_paused, reply.cuts_off))
      == [(false, is_too_much)]
  }
}
