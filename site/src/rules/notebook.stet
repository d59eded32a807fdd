// Members' corrections and marks, in a form that outlasts one copy of the log. Next month's will be
// longer and may start later, so a message is known here by a fingerprint and not by its number.
import json { Json }
import ./archive { Archive }
import ./fingerprints { Fingerprints }
import ./links { Correction, Link }
import ./marks { Choice, Marks, can_answer }
import ./notes { Note, Said, Topic }
import ./spellings { Spellings }

// These fields are how notes are written in members' browsers and files, so they can't change.
// Other files read a notebook by `topics` and `said`, and change it by `write`.
pub type Notebook {
  // A message's parent, or none if it starts a conversation.
  replies_to: Map<Spellings, Spellings?>,
  is_question: Map<Spellings, Bool> = Map(),
  // A question's answer, or none if nobody answered it.
  answered_by: Map<Spellings, Spellings?> = Map(),
}

pub Notebook is Json

pub fn Notebook.new() -> Notebook {
  claim every topic: Topic { result.said(topic) == :blank }

  Notebook { replies_to: Map() }
}

pub fn Notebook.of(written: [Note]) -> Notebook {
  var book = Notebook()
  for note in written { book.write(note) }
  book
}

// All that it has a note about.
pub fn Notebook.topics(self) -> List<Topic> {
  claim every topic: Topic { result.has(topic) == (@said(topic) != :blank) }

  @replies_to.keys().map(line => Topic { line, subject: :link })
    + @is_question.keys().map(line => Topic { line, subject: :question })
    + @answered_by.keys().map(line => Topic { line, subject: :answer })
}

pub fn Notebook.said(self, topic: Topic) -> Said {
  match topic.subject {
    :link => said_in(@replies_to, topic.line)
    :question => Said.of_mark(@is_question.get(topic.line))
    :answer => said_in(@answered_by, topic.line)
  }
}

fn said_in(named: Map<Spellings, Spellings?>, line: Spellings) -> Said {
  other = named.get(line) else return :blank
  :message(other else return :no)
}

pub fn Notebook.note(self, topic: Topic) -> Note { Note { topic, said: @said(topic) } }

// A blank note removes what was there.
pub fn Notebook.write(edit self, note: Note) {
  claim @said(note.topic) == note.said

  // Nothing else changes, so no mark moves a link.
  claim every other: Topic { other == note.topic or @said(other) == old @said(other) }

  line = note.topic.line
  match note.topic.subject {
    :link => write_in(edit @replies_to, line, note.said)
    :question if note.said == :blank => _ = @is_question.swap_remove(line)
    :question => @is_question[line] = note.said == :yes
    :answer => write_in(edit @answered_by, line, note.said)
  }
}

fn write_in(edit named: Map<Spellings, Spellings?>, line: Spellings, said: Said) {
  match said {
    :blank => _ = named.swap_remove(line)
    :message(other) => named[line] = other
    else => named[line] = none
  }
}

// The corrections that are about this log. If a message's parent isn't above it in this copy, the
// message starts a conversation, since a member has said that it replies to nothing else.
pub fn Notebook.corrections(self, prints: Fingerprints) -> Map<Int, Correction> {
  claim every message, correction in result {
    if correction is :replies_to(parent) { 0 <= parent < message }
  }

  // None is dropped or made up, and each goes to the message that it was written for.
  claim every message, _ in result { 0 <= message < prints.of_message.size }
  claim every message, fingerprint in prints.of_message {
    result.has(message) == @replies_to.has(Spellings(fingerprint))
  }

  // Its parent is the one that was written, whenever this copy has that above it.
  claim every message in 0..prints.of_message.size {
    every parent in 0..message {
      (result.get(message) == some(Correction.replies_to(parent)))
        == (@said(notes.topic_of(prints, message, :link)) == :message(prints.line(parent)))
    }
  }

  var found = Map<Int, Correction>()
  for line, target in @replies_to {
    invariant every message, _ in found { 0 <= message < prints.of_message.size }
    invariant every message, own in prints.of_message {
      found.has(message) == (@replies_to.has(Spellings(own)) and not _rest.has(Spellings(own)))
    }

    invariant every message, correction in found {
      every parent in 0..message {
        (correction == :replies_to(parent))
          == (said_in(@replies_to, prints.line(message)) == :message(prints.line(parent)))
      }
    }

    message = prints.message_of(line) else continue
    found[message] = if target is some(wanted)
        and prints.message_of(wanted) is some(parent)
        and parent < message {
      :replies_to(parent)
    } else {
      :starts_conversation
    }
  }

  found
}

// The marks that are about this log.
pub fn Notebook.marks(self, prints: Fingerprints) -> Marks {
  // None is dropped or made up, and each goes to the message that it was written for.
  claim every message: Int {
    if prints.of_message.get(message) is some(fingerprint) {
      result.is_question.get(message) == @is_question.get(Spellings(fingerprint))
        and result.answers.get(message)
          == @answered_by.get(Spellings(fingerprint)).map(it => choice_of(it, prints))
    } else {
      not (result.is_question.has(message) or result.answers.has(message))
    }
  }

  var questions = Map<Int, Bool>(), answers = Map<Int, Choice>()
  for line, is_question in @is_question {
    invariant every message, _ in questions { 0 <= message < prints.of_message.size }
    invariant every message, own in prints.of_message {
      questions.get(message)
        == if _rest.has(Spellings(own)) { none } else { @is_question.get(Spellings(own)) }
    }

    message = prints.message_of(line) else continue
    questions[message] = is_question
  }

  for line, answer in @answered_by {
    invariant every message, _ in answers { 0 <= message < prints.of_message.size }
    invariant every message, own in prints.of_message {
      answers.get(message)
        == if _rest.has(Spellings(own)) {
          none
        } else {
          @answered_by.get(Spellings(own)).map(it => choice_of(it, prints))
        }
    }

    message = prints.message_of(line) else continue
    answers[message] = choice_of(answer, prints)
  }

  Marks { is_question: questions, answers }
}

fn choice_of(answer: Spellings?, prints: Fingerprints) -> Choice {
  claim (result == :nobody) == (answer is none)
  claim every message, fingerprint in prints.of_message {
    (result == :message(message)) == (answer == Spellings(fingerprint))
  }

  line = answer else return :nobody
  :message(prints.message_of(line) else return :missing)
}

// The same corrections and marks, in this copy's spelling. If a message has one in each spelling,
// the one that was made to this copy stands. Which of any others does is the same each time.
pub fn Notebook.respelled(self, prints: Fingerprints) -> Notebook {
  // None is lost, and none is made up.
  claim every topic in @topics() { result.said(topic.respelled(prints)) != :blank }
  claim every here: Topic {
    result.said(here) == :blank or any topic in @topics() { topic.respelled(prints) == here }
  }

  // One that was made to this copy stands.
  claim every topic in @topics() {
    if topic.is_in(prints) { result.said(topic) == @said(topic).respelled(prints) }
  }

  // One that's about this copy, and names a message in it or none, is left just as it was.
  claim every topic in @topics() {
    if topic.is_in(prints) and (if @said(topic) is :message(it) { prints.has(it) }) {
      result.said(topic) == @said(topic)
    }
  }

  var found = Notebook(), taken_from = Map<Topic, Spellings>()
  topics = @topics()
  for at, topic in topics {
    invariant every here, _ in taken_from { found.said(here) != :blank }
    invariant every here: Topic {
      found.said(here) == :blank or any it in topics { it.respelled(prints) == here }
    }

    // One that gives way to this copy's own is covered once that's been reached.
    invariant every it in topics[..at] {
      found.said(it.respelled(prints)) != :blank
        or (it.respelled(prints) != it and @said(it.respelled(prints)) != :blank)
    }

    invariant every it in topics[..at] {
      if it.is_in(prints) { found.said(it) == @said(it).respelled(prints) }
    }

    here = topic.respelled(prints)
    if here != topic {
      if @said(here) != :blank { continue }
      if taken_from.get(here) is some(rival) and rival < topic.line { continue }
      taken_from[here] = topic.line
    }

    found.write(Note { topic: here, said: @said(topic).respelled(prints) })
  }

  // Each note's own topic, or the one that it gave way to, has now been written.
  prove every it in topics {
    it.respelled(prints) == it or it.respelled(prints).is_in(prints)
  }

  prove every it in topics {
    if it.is_in(prints) { found.said(it) != :blank }
  }

  prove every it: Topic {
    if it.is_in(prints) and @said(it) != :blank { found.said(it) != :blank }
  }

  found
}

// Just the part that's about one log.
pub fn Notebook.about(self, prints: Fingerprints) -> Notebook {
  claim result.is_part_of(self, prints)

  var part = Notebook()
  topics = @topics()
  for at, topic in topics {
    invariant every it: Topic {
      part.said(it) == if it.is_in(prints) and topics[..at].has(it) { @said(it) } else { :blank }
    }

    if topic.is_in(prints) { part.write(@note(topic)) }
  }

  part
}

// Whether it has every correction and mark that `whole` has about this log, and no others.
spec fn Notebook.is_part_of(self, whole: Notebook, prints: Fingerprints) -> Bool {
  every topic: Topic {
    @said(topic) == if prints.of_message.has(Text(topic.line)) { whole.said(topic) } else { :blank }
  }
}

// The file to pass on.
pub fn Notebook.file_about(self, prints: Fingerprints) -> Text {
  claim from_file(result) is some(passed_on) and passed_on.is_part_of(self, prints)

  json.encode(@about(prints))
}

// Is none if the text isn't a file of corrections.
pub fn from_file(text: Str) -> Notebook? { json.try_decode<Notebook>(text) }

// The whole way from what a member chose to the link that's shown, past any quotation or guess.
pub proof fn a_correction_decides(
  notebook: Notebook,
  prints: Fingerprints,
  marked: Marks,
  message: Int,
  chosen: Correction,
) {
  require 0 <= message < prints.chat.messages.size
  require if chosen is :replies_to(parent) { 0 <= parent < message }
  require notebook.said(notes.topic_of(prints, message, :link))
    == notes.of_link(prints, message, chosen).said
  claim Archive(prints.chat, notebook.corrections(prints), marked: marked).threads.links[message]
    == Link {
      parent: if chosen is :replies_to(parent) { parent } else { none },
      reason: :corrected,
    }
}

// The whole way from the answer that a member chose to the one that's shown, past any first reply.
pub proof fn a_choice_decides(
  notebook: Notebook,
  prints: Fingerprints,
  question: Int,
  answer: Int,
) {
  require 0 <= question < answer < prints.chat.messages.size
  require notebook.said(notes.topic_of(prints, question, :answer)) == :message(prints.line(answer))
  require notebook.is_question.get(prints.line(question))
    else prints.chat.reads_as_question[question]

  spec shown = Archive(prints.chat, notebook.corrections(prints), marked: notebook.marks(prints))
  claim if can_answer(answer, question, prints.chat.people, shown.threads.links) {
    shown.answers[question] == answer and shown.chosen_answer(question) == answer
  } else {
    shown.is_set_aside(question)
  }
}
