// Why a message is linked and counted as it is, in a member's words.
import ./archive { Archive }

pub table Grounds | label: Str {
  corrected       | "Set by a member"
  quoted          | "Quotes it"
  named           | "A guess, from a name"
  worded          | "A guess, from rare words"
  timed           | "A guess, from timing alone"
  unlinked        | "Nothing ties it to an earlier message"
}

pub fn of_link(archive: Archive, message: Int) -> Grounds {
  match (archive.threads.links[message].reason, archive.chat.guessed[message]) {
    (:corrected, _) => :corrected
    (:quoted, _) => :quoted
    (:guessed, some(guess)) if guess.has_name => :named
    (:guessed, some(guess)) if not guess.shared_words.is_empty() => :worded
    (:guessed, _) => :timed
    (:no_evidence, _) => :unlinked
  }
}

pub fn explain(archive: Archive, message: Int) -> Text {
  grounds = of_link(archive, message)
  words = (archive.chat.guessed[message]?.shared_words else []).first_items(4).join(", ")
  match grounds {
    :named if not words.is_empty() => "{grounds.label} and rare words: {words}"
    :worded => "{grounds.label}: {words}"
    else => grounds.label
  }
}

// Whether a message is a question, who says so, and what its answer is.
pub fn of_question(archive: Archive, message: Int) -> Text {
  kind = if archive.is_question[message] { "a question" } else { "a remark" }
  var said = if archive.marked.is_question.has(message) {
    "A member marked it as {kind}."
  } else {
    "The page reads it as {kind}."
  }

  if why_set_aside(archive, message) is some(why) { said.add(" A choice is set aside, as {why}.") }
  if archive.is_question[message] { said.add(" {of_answer(archive, message)}") }
  said
}

fn of_answer(archive: Archive, question: Int) -> Text {
  if archive.marked.answers.get(question) is some(:nobody) {
    return "A member says that nobody answered it."
  }

  answer = archive.message(archive.answers[question] else return "Nobody has taken it up.")
  kind = if archive.chosen_answer(question) is not none {
    "chosen answer"
  } else if archive.thanked_answer(question) is not none {
    "thanked answer"
  } else {
    "first reply"
  }

  "Its {kind} is from {answer.author}: “{answer.body.first_chars(120)}”"
}

pub fn why_set_aside(archive: Archive, question: Int) -> Text? {
  if not archive.is_set_aside(question) { return none }
  if not archive.is_question[question] { return "this isn't a question now" }
  :message(answer) = archive.marked.answers[question] else return "its answer isn't in this copy"
  if archive.message(answer).person() == archive.message(question).person() {
    "its answer is the asker's own"
  } else {
    "its answer isn't under the question"
  }
}
