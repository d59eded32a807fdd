import ./links { Evidence, Guess }

fn guessed(parent: Int) -> Evidence { Evidence { guess: Guess { parent } } }

test "two conversations that take turns are pulled apart" {
  threads = Threads([Evidence {}, Evidence {}, guessed(0), guessed(1), guessed(2)])
  expect threads.members == [[0, 2, 4], [1, 3]]
  expect threads.around(3) == [1, 3]
}

test "a quotation outranks a guess, and a correction outranks both" {
  var evidence = List.filled(3, Evidence {})
  evidence.push(guessed(0))
  expect Threads(evidence).links[3] == Link { parent: 0, reason: :guessed }
  evidence[3].quoted = 1
  expect Threads(evidence).links[3] == Link { parent: 1, reason: :quoted }
  evidence[3].correction = :replies_to(2)
  expect Threads(evidence).links[3] == Link { parent: 2, reason: :corrected }
  evidence[3].correction = :starts_conversation
  expect Threads(evidence).members == [[0], [1], [2], [3]]
}

test "evidence that doesn't point backward gives way to the next best" (parent: Int) {
  if parent == 0 { return }
  wild = Evidence { correction: :replies_to(parent), quoted: parent, guess: Guess { parent: 0 } }
  expect Threads([Evidence {}, wild]).links[1] == Link { parent: 0, reason: :guessed }
}

test "an empty log has no conversations" { expect Threads([]).members.is_empty() }
