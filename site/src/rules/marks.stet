// What members have said about questions and their answers, and which of their choices fit.
import ./links { Link, is_under }
import ./threads { Threads }

// A question's answer. It's `missing` if this copy of the log lacks the message that was chosen.
pub type Choice = message(Int) | missing | nobody

// Each is by message.
pub data Marks { is_question: Map<Int, Bool> = Map(), answers: Map<Int, Choice> = Map() }

// What every answer has to be: a later message by somebody else, under the question. `people`
// has each message's person.
pub spec fn can_answer(answer: Int, question: Int, people: [Text], linked: [Link]) -> Bool {
  0 <= question < answer < people.size
    and people[answer] != people[question]
    and is_under(answer, question, linked)
}

pub fn fits(answer: Int, question: Int, people: [Text], threads: Threads) -> Bool {
  proved require 0 <= question < people.size == threads.links.size
  claim result == can_answer(answer, question, people, threads.links)

  question < answer < people.size
    and people[answer] != people[question]
    and threads.is_under(answer, question)
}

// The answer to a question, given what a member chose and the answer that the page found.
pub fn answer_to(
  question: Int,
  choice: Choice?,
  found: Int?,
  people: [Text],
  threads: Threads,
) -> Int? {
  proved require 0 <= question < people.size == threads.links.size
  claim result == match choice {
    some(:nobody) => none
    some(:message(chosen)) if can_answer(chosen, question, people, threads.links) => some(chosen)
    else => found
  }

  match choice {
    some(:nobody) => none
    some(:message(chosen)) if fits(chosen, question, people, threads) => chosen
    else => found
  }
}
