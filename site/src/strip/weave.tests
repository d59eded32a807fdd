import ../rules/links { Evidence }

// Each number says how many messages back the reply goes, and 0 starts a conversation.
fn threads_of(steps_back: [u8]) -> Threads {
  Threads(List.filled_by(steps_back.size, i => Evidence { quoted: i - steps_back[i] }))
}

fn weave_of(threads: Threads) -> Weave {
  Weave(List.filled_by(threads.links.size, i => i), threads)
}

test "a conversation on its own runs straight, and two that take turns cross" {
  expect weave_of(threads_of([0, 1, 1, 1])).strands[0].lanes == [0.0; 4]
  strands = weave_of(threads_of([0, 0, 2, 2, 2, 2, 2, 2])).strands
  expect strands[0].lane(1) < strands[1].lane(1) and strands[0].lane(6) > strands[1].lane(6)
  expect strands[0].color != strands[1].color
}

test "a conversation that's taken up much later returns in its own color" {
  weave = weave_of(threads_of([u8(0); 44].list() + [44]))
  expect weave.strands.size == 45 and weave.strand(44).color == weave.strand(0).color
}

test "every message is on a strand of its own conversation, which stays in bounds" (
  steps: List<u8>,
) {
  threads = threads_of(steps.repeat(4).map(step => step % 40))
  weave = weave_of(threads)
  for place in 0..threads.links.size {
    strand = weave.strand(place)
    expect strand.conversation == threads.conversation_of[place]
    expect strand.first <= place <= strand.last and strand.lane(place).abs() <= outer_lane + 0.001
    expect weave.strands_between(place, place).size
      == weave.strands.count(other => other.first <= place <= other.last)
  }
}
