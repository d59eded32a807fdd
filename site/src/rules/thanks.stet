// Which reply the asker of each question thanked.
import ../log/message { Message }
import ./marks { can_answer }
import ./threads { Threads }

// What there is to go on. Each list is by message, and `is_question` is as marked or else as read.
pub data Talk {
  messages: [Message],
  threads: read Threads,
  is_question: [Bool],
  says_thanks: [Bool],
} where messages.size == threads.links.size == is_question.size == says_thanks.size

// For each question, the last thanks that points to an answer. That's the message it replies to.
pub fn deciding(talk: Talk) -> List<Int?> {
  var found = List<Int?>.filled(talk.messages.size, none)
  var latest_question = Map<(Int, Text), Int>()
  for message, said in talk.messages {
    if not (talk.is_question[message] or talk.says_thanks[message]) { continue }

    asker = (talk.threads.conversation_of[message], said.person())
    if talk.is_question[message] {
      latest_question[asker] = message
    } else if latest_question.get(asker) is some(question)
        and talk.threads.links[message].parent is some(answer)
        and marks.fits(answer, question, talk.messages, talk.threads) {
      found[question] = message
    }
  }

  found
}
