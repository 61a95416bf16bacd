import ./connection { Action, Connection }

type Client = Int where 0 <= it <= 2

// A client sends lines, each of which is either a change or answered at once.
type Step = send(Client, are_changes: List<Bool>) | finish | reply

fn answer_to(change: Change) -> Text {
  match change {
    :keep(incident, _) | :release(incident) | :discard(incident) => "{incident}"
  }
}

fn change_of(incident: Size) -> Change {
  if incident % 2 == 0 { :discard(incident) } else { :release(incident) }
}

// A backlog and its clients' connections, joined up as in the event loop.
type Desk { answers: Answers = Answers.new(), states: Map<ClientId, Connection> = Map() }

type Sent { client: ClientId, text: Text, action: Action }

fn Desk.add(edit self, client: ClientId, answer: Answer) {
  @states.get_or_insert(client, Connection.new()).note(answer, Clock.monotonic())
  @answers.add(client, answer)
}

fn Desk.send_replies(edit self) -> List<Sent> {
  var sent = List<Sent>()
  for reply in @answers.take_replies() {
    action = @states[reply.client].next_action(reply.waiting_bytes, Clock.monotonic())
    sent.push(Sent { client: reply.client, text: reply.text, action })
  }

  sent
}

test "each client gets all of its answers in order, and is only hung up on after them" (
  steps: List<Step>,
) {
  var desk = Desk {}, count = 0
  var expected = List<Text>.filled(3, ""), replies = List<Sent>()
  for step in steps {
    match step {
      :send(client, are_changes) => {
        var answer = Answer {}
        for is_change in are_changes {
          count += 1
          expected[client].add("{count}\n")
          if is_change {
            answer.deferred.push(Deferred { change: change_of(count) })
          } else if edit answer.deferred.last() is some(last) {
            last.later_text.add("{count}\n")
          } else {
            answer.text.add("{count}\n")
          }
        }

        desk.add(client, answer)
      }
      :finish => if desk.answers.next() is some(change) { desk.answers.finish(answer_to(change)) }
      :reply => replies.append(desk.send_replies())
    }
  }

  for client in 0..3 { desk.add(client, Answer { ending: :finished }) }
  replies.append(desk.send_replies())
  while desk.answers.next() is some(change) {
    desk.answers.finish(answer_to(change))
    replies.append(desk.send_replies())
  }

  expect desk.answers.owed.is_empty()
  for client in 0..3 {
    own = replies.filter(reply => reply.client == client)
    expect own.map(reply => reply.text).join("") == expected[client]
    expect own.find_where(reply => reply.action is :hang_up) == own.size - 1
  }
}

fn releases(count: Size) -> Answer {
  Answer { deferred: List.filled_by(count, incident => Deferred { change: :release(incident) }) }
}

test "a client with many changes waiting is paused, and holds up no other" {
  var desk = Desk {}
  desk.add(1, releases(2000))
  desk.add(2, releases(1))
  for _ in 0..2 { desk.answers.finish("ok") }
  expect desk.send_replies().map(reply => (reply.text, reply.action))
    == [("ok\n", :pause), ("ok\n", :keep_reading)]
  for _ in 0..1000 { desk.answers.finish("ok") }
  expect desk.send_replies().map(reply => reply.action) == [:keep_reading]
}

test "a reader is never paused, but is cut off before it can fill the memory" {
  var desk = Desk {}
  desk.add(1, Answer { ..releases(1), begins_stream: true })
  for action in [Action.keep_reading, :cut_off] {
    desk.add(1, Answer { text: "x".repeat(10 << 20) })
    expect desk.send_replies().map(reply => reply.action) == [action]
  }
}
