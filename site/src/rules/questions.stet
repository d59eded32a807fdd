// What became of each question in a log.
import ../log/message { hour, minute }
import ./archive { Archive }
import ./waits

pub table Outcome | label: Str          | heading: Str {
  at_once         | "Under a minute"    | "Answered in under a minute"
  soon            | "1 to 5 minutes"    | "Answered in 1 to 5 minutes"
  in_an_hour      | "5 to 60 minutes"   | "Answered in 5 to 60 minutes"
  late            | "An hour or more"   | "Answered after an hour or more"
  misdated        | "Clock was wrong"   | "Answered, but dated after the answer"
  unanswered      | "Nobody took it up" | "Questions that nobody took up"
}

pub fn outcome(archive: Archive, question: Int) -> Outcome {
  if archive.answers[question] is none { return :unanswered }
  wait = archive.time_to_answer(question) else return :misdated
  if wait < minute { return :at_once }
  if wait < 5 * minute { return :soon }
  if wait < hour { :in_an_hour } else { :late }
}

pub fn all(archive: Archive) -> List<Int> {
  claim every message in 0..archive.chat.is_question.size {
    result.has(message) == archive.chat.is_question[message]
  }

  var questions = List<Int>()
  for message, is_question in archive.chat.is_question {
    if is_question { questions.push(message) }
  }

  questions
}

// The latest come first.
pub fn with_outcome(archive: Archive, wanted: Outcome) -> List<Int> {
  // The list of unanswered questions leaves none out, and has none that was answered.
  claim if wanted == :unanswered {
    every message in 0..min(archive.chat.is_question.size, archive.answers.size) {
      result.has(message)
        == (archive.chat.is_question[message] and archive.answers[message] is none)
    }
  }

  all(archive).filter(question => outcome(archive, question) == wanted).reversed()
}

pub fn median_wait(archive: Archive) -> Int? {
  waits.median(all(archive).filter_map(question => archive.time_to_answer(question)))
}
