// Which reply the asker of each question thanked.
import ./marks { can_answer }
import ./threads { Threads }

// What there is to go on. Each list is by message, and `is_question` is as marked or else as read.
pub data Talk { people: [Text], threads: read Threads, is_question: [Bool], says_thanks: [Bool] }
  where people.size == threads.links.size == is_question.size == says_thanks.size

// For each question, the last thanks that points to an answer. That's the message it replies to.
pub fn deciding(talk: Talk) -> List<Int?> {
  var found = List<Int?>.filled(talk.people.size, none)
  for members in talk.threads.members { record_thanks(edit found, members, talk) }
  found
}

// Takes the messages of one conversation.
fn record_thanks(edit found: [Int?], members: [Int], talk: Talk) {
  var latest_question = Map<Text, Int>()
  for message in members {
    if talk.is_question[message] {
      latest_question[talk.people[message]] = message
    } else if talk.says_thanks[message]
        and latest_question.get(talk.people[message]) is some(question)
        and talk.threads.links[message].parent is some(answer)
        and marks.fits(answer, question, talk.people, talk.threads) {
      found[question] = message
    }
  }
}
