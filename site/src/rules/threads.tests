import ./links { Evidence, Guess }

fn guessed(parent: Int) -> Evidence { Evidence { guess: Guess { parent } } }

test "two conversations that take turns are pulled apart" {
  threads = Threads([Evidence {}, Evidence {}, guessed(0), guessed(1), guessed(2)])
  expect threads.members == [[0, 2, 4], [1, 3]]
  expect threads.around(3) == [1, 3]
}

test "a quotation outranks a guess, and a correction outranks both" {
  var evidence = List.filled(3, Evidence {})
  evidence.push(guessed(0))
  expect Threads(evidence).links[3] == Link { parent: 0, reason: :guessed }
  evidence[3].quoted = 1
  expect Threads(evidence).links[3] == Link { parent: 1, reason: :quoted }
  evidence[3].correction = :replies_to(2)
  expect Threads(evidence).links[3] == Link { parent: 2, reason: :corrected }
  evidence[3].correction = :starts_conversation
  expect Threads(evidence).members == [[0], [1], [2], [3]]
}

test "evidence that doesn't point backward gives way to the next best" (parent: Int) {
  if parent == 0 { return }
  wild = Evidence { correction: :replies_to(parent), quoted: parent, guess: Guess { parent: 0 } }
  expect Threads([Evidence {}, wild]).links[1] == Link { parent: 0, reason: :guessed }
}

test "an empty log has no conversations" { expect Threads([]).members.is_empty() }

test "shortcuts find just the messages that are above a reply" (steps_back: List<u8>) {
  threads = Threads(List.filled_by(40, n => guessed(n - 1 - Int(steps_back.get(n) else 0) % 4)))
  for reply in 0..40 {
    var above = List<Int>()
    while threads.links[above.last() else reply].parent is some(parent) { above.push(parent) }
    for message in 0..40 {
      expect threads.is_under(reply, message) == above.has(message)
    }
  }
}

// Climbing one reply at a time would take ten billion steps.
test "every message of two chains that run for years is placed quickly" {
  threads = Threads(List.filled_by(150_000, n => guessed(if n < 3 { 0 } else { n - 2 })))
  for reply in 2..150_000 {
    expect threads.is_under(reply, 0) and threads.is_under(reply, 1) == (reply % 2 == 1)
  }
}
