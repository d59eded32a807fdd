// Who took each message up, and how long that took.
import ../log/message { Message }
import ./links { Link, is_under }

// A message is taken up by a reply from someone else, either to it or to what its author added
// under it. So talking to oneself never answers a question. `people` has each message's person.
spec fn takes_up(reply: Int, message: Int, people: [Text], linked: [Link]) -> Bool {
  0 <= message < reply < min(people.size, linked.size)
    and people[reply] != people[message]
    and hangs_under(reply, message, people, linked)
}

// Whether a chain of replies leads up from `reply` to `message`, through its author's own messages.
spec fn hangs_under(reply: Int, message: Int, people: [Text], linked: [Link]) -> Bool {
  decreases max(reply, 0)

  if not (0 <= message < reply < min(people.size, linked.size)) { return false }
  parent = linked[reply].parent else return false
  if parent == message { return true }
  message < parent < reply
    and people[parent] == people[message]
    and hangs_under(parent, message, people, linked)
}

spec fn points_backward(linked: [Link]) -> Bool {
  every message, link in linked {
    if link.parent is some(parent) { 0 <= parent < message }
  }
}

// For each message, the first that takes it up.
pub fn first_answers(people: [Text], linked: [Link]) -> List<Int?> {
  proved require people.size == linked.size
  proved require points_backward(linked)
  claim result.size == people.size

  // An answer is a real one.
  claim every message, found in result {
    if found is some(answer) { takes_up(answer, message, people, linked) }
  }

  claim every message, found in result {
    if found is some(answer) { is_under(answer, message, linked) }
  }

  // No answer is missed, and none came sooner.
  claim every message, found in result {
    every reply in 0..people.size {
      if takes_up(reply, message, people, linked) { found is some(answer) and answer <= reply }
    }
  }

  var answers = List<Int?>.filled(people.size, none)
  for reply in 0..people.size {
    // Each turn takes one more message of the log into account.
    invariant are_first(answers, reply, people, linked)

    record_reply(edit answers, reply, people, linked)
  }

  prove every message, found in answers {
    if found is some(answer) { is_under(answer, message, linked) }
  } by {
    hanging_is_under(found else 0, message, people, linked)
  }

  answers
}

proof fn hanging_is_under(reply: Int, message: Int, people: [Text], linked: [Link]) {
  decreases max(reply, 0)
  claim if hangs_under(reply, message, people, linked) { is_under(reply, message, linked) }

  if 0 <= reply < linked.size and linked[reply].parent is some(parent) and 0 <= parent < reply {
    hanging_is_under(parent, message, people, linked)
  }
}

// Whether these are the first answers that the log has before `end`.
spec fn are_first(answers: [Int?], end: Int, people: [Text], linked: [Link]) -> Bool {
  answers.size == people.size
    and (every message, found in answers {
      if found is some(answer) { answer < end and takes_up(answer, message, people, linked) }
    })
    and every message, found in answers {
      every reply in 0..end {
        if takes_up(reply, message, people, linked) { found is some(answer) and answer <= reply }
      }
    }
}

// Walks up through the asker's own messages. Once one has an answer already, so have those above
// it.
fn record_reply(edit answers: [Int?], reply: Int, people: [Text], linked: [Link]) {
  proved require 0 <= reply < people.size == linked.size and points_backward(linked)
  proved require are_first(answers, reply, people, linked)
  claim are_first(answers, reply + 1, people, linked)

  var waiting = linked[reply].parent else return
  asker = people[waiting]
  if people[reply] == asker { return }

  while answers[waiting] is none {
    invariant takes_up(reply, waiting, people, linked) and people[waiting] == asker
    invariant every message, found in answers {
      if message > waiting
          and (old answers)[message] is none
          and takes_up(reply, message, people, linked) {
        found == reply
      } else {
        found == (old answers)[message]
      }
    }

    invariant every message in 0..waiting {
      takes_up(reply, message, people, linked)
        == (people[message] == asker and hangs_under(waiting, message, people, linked))
    }

    answers[waiting] = reply
    above = linked[waiting].parent else return
    if people[above] != asker { return }
    waiting = above
  }

  spec earlier = answers[waiting] else 0
  prove every message in 0..waiting {
    if takes_up(reply, message, people, linked) { takes_up(earlier, message, people, linked) }
  } by {
    chains_join(earlier, waiting, message, people, linked)
  }
}

proof fn chains_join(low: Int, middle: Int, top: Int, people: [Text], linked: [Link]) {
  decreases max(low, 0)
  claim if hangs_under(low, middle, people, linked)
      and hangs_under(middle, top, people, linked)
      and people[middle] == people[top] {
    hangs_under(low, top, people, linked)
  }

  if 0 <= low < linked.size and linked[low].parent is some(parent) and 0 <= parent < low {
    chains_join(parent, middle, top, people, linked)
  }
}

// In seconds. It's none if the log dates the reply first, as it does after a clock is put back.
pub fn wait_between(asked: Message, reply: Message) -> Int? {
  claim if result is some(seconds) {
    seconds >= 0 and asked.at + seconds == reply.at
  } else {
    reply.at < asked.at
  }

  if reply.at < asked.at { none } else { reply.at - asked.at }
}

// Of an even number, it's halfway between the middle two, to a whole second.
pub spec fn is_median(middle: Int?, waits: [Int]) -> Bool {
  if waits.size == 0 { return middle is none }
  in_order = waits.sorted()
  half = waits.size / 2
  middle
    == if waits.size % 2 == 1 { in_order[half] } else { (in_order[half - 1] + in_order[half]) / 2 }
}

pub fn median(waits: [Int]) -> Int? {
  claim is_median(result, waits)

  // No more than half waited less, and no more than half waited longer, however far out they are.
  claim if result is some(middle) {
    2 * waits.count(wait => wait < middle) <= waits.size
      and 2 * waits.count(wait => wait > middle) <= waits.size
  }

  if waits.is_empty() { return none }
  sorted = waits.sorted()
  (sorted[(sorted.size - 1) / 2] + sorted[sorted.size / 2]) / 2
}

expect median([]) is none and median([900, 5, 60]) == 60 and median([900, 10, 5, 60]) == 35
