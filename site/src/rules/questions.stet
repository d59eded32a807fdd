// What became of each question in a log.
import ../log/message { hour, minute }
import ./archive { Archive }
import ./waits

pub table Outcome | label: Str          | heading: Str {
  at_once         | "Under a minute"    | "Answered in under a minute"
  soon            | "1 to 5 minutes"    | "Answered in 1 to 5 minutes"
  in_an_hour      | "5 to 60 minutes"   | "Answered in 5 to 60 minutes"
  late            | "An hour or more"   | "Answered after an hour or more"
  misdated        | "Clock was wrong"   | "Answered, but with a wrong date"
  unanswered      | "Nobody took it up" | "Questions that nobody took up"
}

// What each group's label promises of a question that's in it.
spec fn belongs_in(group: Outcome, archive: Archive, question: Int) -> Bool {
  if not (0 <= question < archive.chat.messages.size and archive.is_question[question]) {
    return false
  }

  answer = archive.answers[question] else return group == :unanswered
  seconds = archive.seconds_between(question, answer) else return group == :misdated
  match group {
    :at_once => seconds < 60
    :soon => 60 <= seconds < 300
    :in_an_hour => 300 <= seconds < 3600
    :late => 3600 <= seconds
    :misdated | :unanswered => false
  }
}

pub fn outcome(archive: Archive, question: Int) -> Outcome {
  require 0 <= question < archive.chat.messages.size and archive.is_question[question]
  claim belongs_in(result, archive, question)

  if archive.answers[question] is none { return :unanswered }
  wait = archive.time_to_answer(question) else return :misdated
  if wait < minute { return :at_once }
  if wait < 5 * minute { return :soon }
  if wait < hour { :in_an_hour } else { :late }
}

pub fn all(archive: Archive) -> List<Int> {
  claim result
    == range_list(0, archive.chat.messages.size).filter(message => archive.is_question[message])
  claim every message in 0..archive.is_question.size {
    result.has(message) == archive.is_question[message]
  }

  var questions = List<Int>()
  for message, is_question in archive.is_question {
    if is_question { questions.push(message) }
  }

  questions
}

// The latest come first.
pub fn with_outcome(archive: Archive, wanted: Outcome) -> List<Int> {
  // The list of unanswered questions leaves none out, and has none that was answered.
  claim if wanted == :unanswered {
    every message in 0..min(archive.is_question.size, archive.answers.size) {
      result.has(message) == (archive.is_question[message] and archive.answers[message] is none)
    }
  }

  claim every message: Int { result.has(message) == belongs_in(wanted, archive, message) }
  claim every i in 1..result.size { result[i - 1] > result[i] }
  claim result.size == count_in(wanted, archive, archive.chat.messages.size)

  var found = List<Int>()
  for message, is_question in archive.is_question {
    invariant found.size == count_in(wanted, archive, message)
    invariant every i in 1..found.size { found[i - 1] < found[i] }
    invariant every earlier: Int {
      found.has(earlier) == (earlier < message and belongs_in(wanted, archive, earlier))
    }

    if is_question and outcome(archive, message) == wanted { found.push(message) }
  }

  found.reversed()
}

// The questions with each outcome, in the order of `Outcome.all`.
pub fn grouped(archive: Archive) -> List<List<Int>> {
  claim result.size == Outcome.all.size
  claim every group: Outcome { result[Int(group)] == with_outcome(archive, group) }

  // Every question is in exactly one group, so the groups add up to the number of questions.
  claim every message, is_question in archive.is_question {
    result.count(group => group.has(message)) == Int(is_question)
  }

  claim result.sum(group => group.size) == archive.is_question.count(is_question => is_question)

  groups = Outcome.all.map(group => with_outcome(archive, group))
  prove groups == [groups[0], groups[1], groups[2], groups[3], groups[4], groups[5]]
  proof groups_add_up(archive, archive.chat.messages.size)
  groups
}

// How many of the messages before `end` belong in a group.
spec fn count_in(group: Outcome, archive: Archive, end: Int) -> Int {
  range_list(0, end).count(message => belongs_in(group, archive, message))
}

proof fn groups_add_up(archive: Archive, end: Int) {
  require 0 <= end <= archive.chat.messages.size
  claim Outcome.all.sum(group => count_in(group, archive, end))
    == archive.is_question[..end].count(is_question => is_question)

  if end > 0 { groups_add_up(archive, end - 1) }
}

// A question with no answer, or where a clock was wrong, has no wait to count.
pub fn median_wait(archive: Archive) -> Int? {
  claim waits.is_median(
    result,
    all(archive)
      .filter_map(question => archive.seconds_between(question, archive.answers[question])),
  )

  waits.median(all(archive).filter_map(question => archive.time_to_answer(question)))
}
