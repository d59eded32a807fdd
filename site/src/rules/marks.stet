// What members have said about questions and their answers, and which of their choices fit.
import ../log/message { Message }
import ./links { Link, is_under }
import ./threads { Threads }

// A question's answer. It's `missing` if this copy of the log lacks the message that was chosen.
pub type Choice = message(Int) | missing | nobody

// Each is by message.
pub data Marks { is_question: Map<Int, Bool> = Map(), answers: Map<Int, Choice> = Map() }

// What every answer has to be: a later message by somebody else, under the question.
pub spec fn can_answer(answer: Int, question: Int, messages: [Message], linked: [Link]) -> Bool {
  0 <= question < answer < messages.size
    and messages[answer].person() != messages[question].person()
    and is_under(answer, question, linked)
}

pub fn fits(answer: Int, question: Int, messages: [Message], threads: Threads) -> Bool {
  proved require 0 <= question < messages.size == threads.links.size
  claim result == can_answer(answer, question, messages, threads.links)

  question < answer < messages.size
    and messages[answer].person() != messages[question].person()
    and threads.is_under(answer, question)
}

// The answer to a question, given what a member chose and the answer that the page found.
pub fn answer_to(
  question: Int,
  choice: Choice?,
  found: Int?,
  messages: [Message],
  threads: Threads,
) -> Int? {
  proved require 0 <= question < messages.size == threads.links.size
  claim result == match choice {
    some(:nobody) => none
    some(:message(chosen)) if can_answer(chosen, question, messages, threads.links) => some(chosen)
    else => found
  }

  match choice {
    some(:nobody) => none
    some(:message(chosen)) if fits(chosen, question, messages, threads) => chosen
    else => found
  }
}
