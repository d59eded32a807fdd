// A note is one correction or mark. They're all made, compared and passed on in this one form.
import ./archive { Archive }
import ./fingerprints { Fingerprints }
import ./links { Correction, is_under }
import ./spellings { Spellings }

// The three things that are settled separately for each message.
pub type Subject = link | question | answer

// What a note is about.
pub data Topic { line: Spellings, subject: Subject }

// Whether the line replies to anything, is a question or was answered. A link or an answer says so
// by naming the other message. With `blank`, the page goes by its own judgment.
pub type Said = blank | no | yes | message(Spellings)

pub data Note { topic: Topic, said: Said }
  where if topic.subject == :question { said is not :message(_) } else { said != :yes }

pub fn topic_of(prints: Fingerprints, message: Int, subject: Subject) -> Topic {
  Topic { line: prints.line(message), subject }
}

// A correction of none gives the message back to the page's own judgment, as does a mark of none.
pub fn of_link(prints: Fingerprints, message: Int, correction: Correction?) -> Note {
  claim (result.said == :blank) == (correction is none)

  said: Said = match correction {
    none => :blank
    some(:starts_conversation) => :no
    some(:replies_to(parent)) => :message(prints.line(parent))
  }

  Note { topic: topic_of(prints, message, :link), said }
}

pub fn of_question(prints: Fingerprints, message: Int, is_question: Bool?) -> Note {
  Note { topic: topic_of(prints, message, :question), said: Said.of_mark(is_question) }
}

pub fn of_answer(prints: Fingerprints, question: Int, said: Said) -> Note {
  Note { topic: topic_of(prints, question, :answer), said }
}

// Choosing an answer that isn't under its question also corrects its link.
pub fn of_choice(archive: Archive, prints: Fingerprints, question: Int, answer: Int) -> List<Note> {
  require 0 <= question < answer < archive.chat.messages.size == prints.of_message.size
  spec chosen = Note {
    topic: Topic { line: prints.line(question), subject: :answer },
    said: :message(prints.line(answer)),
  }

  spec linked = Note {
    topic: Topic { line: prints.line(answer), subject: :link },
    said: :message(prints.line(question)),
  }

  claim if is_under(answer, question, archive.threads.links) {
    result == [chosen]
  } else {
    result == [chosen, linked]
  }

  var notes: List<Note> = [of_answer(prints, question, :message(prints.line(answer)))]
  if not archive.threads.is_under(answer, question) {
    notes.push(of_link(prints, answer, some(:replies_to(question))))
  }

  notes
}

pub fn Said.of_mark(is_question: Bool?) -> Said {
  match is_question {
    none => :blank
    some(true) => :yes
    some(false) => :no
  }
}

// The same, but with the parent or the answer that it names spelled another way.
pub fn Said.spelled(self, spell: fn(Spellings) -> Spellings) -> Said {
  claim if self is :message(_) { result is :message(_) } else { result == self }

  if self is :message(other) { :message(spell(other)) } else { self }
}

pub fn Said.respelled(self, prints: Fingerprints) -> Said { @spelled(it => prints.respell(it)) }

pub fn Topic.respelled(self, prints: Fingerprints) -> Topic {
  Topic { line: prints.respell(@line), subject: @subject }
}

// Whether this log respells it as `here`. That's slow, so the subjects are compared first.
pub fn Topic.means(self, here: Topic, prints: Fingerprints) -> Bool {
  @subject == here.subject and prints.respell(@line) == here.line
}

// Whether it's about one of this log's messages, and spelled as this log does.
pub fn Topic.is_in(self, prints: Fingerprints) -> Bool { prints.has(@line) }
