// Which reply the asker of each question thanked.
import ./marks { can_answer }
import ./threads { Threads }

// What there is to go on. Each list is by message, and `is_question` is as marked or else as read.
pub data Talk { people: [Text], threads: read Threads, is_question: [Bool], says_thanks: [Bool] }
  where people.size == threads.links.size == is_question.size == says_thanks.size

// Whether both are one person's, in one conversation.
spec fn Talk.has_same_asker(self, one: Int, other: Int) -> Bool {
  0 <= one < @people.size
    and 0 <= other < @people.size
    and @people[one] == @people[other]
    and @threads.conversation_of[one] == @threads.conversation_of[other]
}

// A thanks is about its author's latest earlier question in the same conversation.
spec fn Talk.is_about(self, thanks: Int, question: Int) -> Bool {
  0 <= question < thanks < @people.size
    and @says_thanks[thanks]
    and not @is_question[thanks]
    and @is_question[question]
    and @has_same_asker(question, thanks)
    and every later in question + 1..thanks {
      not (@is_question[later] and @has_same_asker(later, thanks))
    }
}

// It counts only if what it replies to can be that question's answer.
spec fn Talk.counts(self, thanks: Int, question: Int) -> Bool {
  @is_about(thanks, question)
    and @threads.links[thanks].parent is some(answer)
    and can_answer(answer, question, @people, @threads.links)
}

// Whether `found` is the last thanks before `end` that counts for a question, or none does.
spec fn Talk.is_last(self, found: Int?, question: Int, end: Int) -> Bool {
  (if found is some(last) { last < end and @counts(last, question) }) and every thanks in 0..end {
    if @counts(thanks, question) { found is some(last) and thanks <= last }
  }
}

// Whether `answer` is what the last thanks that counts replies to, or none counts.
pub spec fn Talk.is_thanked(self, answer: Int?, question: Int) -> Bool {
  if answer is none { return @is_last(none, question, @people.size) }
  any thanks, link in @threads.links {
    @is_last(thanks, question, @people.size) and link.parent == answer
  }
}

// For each question, the answer that its asker thanked.
pub fn answers(talk: Talk) -> List<Int?> {
  claim result.size == talk.people.size
  claim every question, answer in result { talk.is_thanked(answer, question) }

  // The harm to rule out: a polite word makes advice of a remark, or of a reply to something else.
  claim every question, found in result {
    if found is some(answer) {
      talk.is_question[question] and can_answer(answer, question, talk.people, talk.threads.links)
    }
  }

  last_thanks(talk).map(thanks => talk.threads.links[try thanks].parent)
}

fn last_thanks(talk: Talk) -> List<Int?> {
  claim result.size == talk.people.size
  claim every question, found in result { talk.is_last(found, question, talk.people.size) }

  var found = List<Int?>.filled(talk.people.size, none)
  for conversation in 0..talk.threads.members.size {
    invariant every question, it in found {
      if talk.threads.conversation_of[question] < conversation {
        talk.is_last(it, question, found.size)
      } else {
        it is none
      }
    }

    record_thanks(edit found, conversation, talk)
  }

  found
}

fn record_thanks(edit found: [Int?], conversation: Int, talk: Talk) {
  proved require found.size == talk.people.size and 0 <= conversation < talk.threads.members.size
  proved require every question, it in found {
    talk.threads.conversation_of[question] != conversation or it is none
  }

  claim every question, it in found {
    if talk.threads.conversation_of[question] == conversation {
      talk.is_last(it, question, found.size)
    } else {
      it == (old found)[question]
    }
  }

  members = talk.threads.members[conversation]
  var latest_question = Map<Text, Int>()
  for done, message in members {
    invariant every question, it in found {
      if talk.threads.conversation_of[question] == conversation {
        talk.is_last(it, question, members.get(done) else found.size)
      } else {
        it == (old found)[question]
      }
    }

    invariant every person, question in latest_question {
      0 <= question < (members.get(done) else found.size)
        and talk.is_question[question]
        and talk.people[question] == person
        and talk.threads.conversation_of[question] == conversation
    }

    invariant every asked in 0..(members.get(done) else found.size) {
      if talk.is_question[asked] and talk.threads.conversation_of[asked] == conversation {
        latest_question.get(talk.people[asked]) is some(latest) and asked <= latest
      }
    }

    prove every skipped in message + 1..(members.get(done + 1) else found.size) {
      talk.threads.conversation_of[skipped] != conversation
    }

    prove every question in 0..found.size {
      talk.is_about(message, question)
        == (talk.says_thanks[message]
          and not talk.is_question[message]
          and latest_question.get(talk.people[message]) == question)
    }

    if talk.is_question[message] {
      latest_question[talk.people[message]] = message
    } else if talk.says_thanks[message]
        and latest_question.get(talk.people[message]) is some(question)
        and talk.threads.links[message].parent is some(answer)
        and marks.fits(answer, question, talk.people, talk.threads) {
      found[question] = message
    }
  }
}
