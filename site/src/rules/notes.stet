// A member's changes to the notebook, in a form that can be compared and taken back.
import ./archive { Archive }
import ./fingerprints { Fingerprints }
import ./links { Correction, is_under }
import ./notebook { Entry, Notebook }

// The three things that are settled separately for each message.
pub type Said = link(Entry) | question(Bool?) | answer(Entry)

pub data Note { fingerprint: Text, said: Said }

// A correction of none gives the message back to the page's own judgment, as does a mark of none.
pub fn of_link(prints: Fingerprints, message: Int, correction: Correction?) -> Note {
  Note { fingerprint: prints.of_message[message], said: :link(Entry.of(correction, prints)) }
}

pub fn of_question(prints: Fingerprints, message: Int, is_question: Bool?) -> Note {
  Note { fingerprint: prints.of_message[message], said: :question(is_question) }
}

pub fn of_answer(prints: Fingerprints, question: Int, answer: Entry) -> Note {
  Note { fingerprint: prints.of_message[question], said: :answer(answer) }
}

// Choosing an answer that isn't under its question also corrects its link.
pub fn of_choice(archive: Archive, prints: Fingerprints, question: Int, answer: Int) -> List<Note> {
  require 0 <= question < answer < archive.chat.messages.size == prints.of_message.size
  spec chosen = Note {
    fingerprint: prints.of_message[question],
    said: :answer(:written(prints.of_message[answer])),
  }

  spec linked = Note {
    fingerprint: prints.of_message[answer],
    said: :link(:written(prints.of_message[question])),
  }

  claim if is_under(answer, question, archive.threads.links) {
    result == [chosen]
  } else {
    result == [chosen, linked]
  }

  var notes: List<Note> = [of_answer(prints, question, :written(prints.of_message[answer]))]
  if not archive.threads.is_under(answer, question) {
    notes.push(of_link(prints, answer, some(:replies_to(question))))
  }

  notes
}

pub fn all_in(book: Notebook) -> List<Note> {
  book.replies_to.map((fingerprint, it) => Note { fingerprint, said: :link(:written(it)) })
    + book.is_question.map((fingerprint, it) => Note { fingerprint, said: :question(it) })
    + book.answered_by.map((fingerprint, it) => Note { fingerprint, said: :answer(:written(it)) })
}

pub fn Note.is_blank(self) -> Bool { @said is :link(:blank) | :question(none) | :answer(:blank) }

// The same, but with the parent or the answer that it names spelled another way.
pub fn Said.respelled(self, spell: fn(Text) -> Text) -> Said {
  claim result.is_like(self)

  match self {
    :link(:written(some(parent))) => :link(:written(spell(parent)))
    :answer(:written(some(answer))) => :answer(:written(spell(answer)))
    else => self
  }
}

// What a notebook says now about the same thing. Writing that later takes this note back.
pub fn Note.as_in(self, book: Notebook) -> Note {
  said: Said = match @said {
    :link(_) => :link(book.entry(@fingerprint))
    :question(_) => :question(book.is_question.get(@fingerprint))
    :answer(_) => :answer(book.answer(@fingerprint))
  }

  Note { fingerprint: @fingerprint, said }
}

pub fn Note.write_in(self, edit book: Notebook) {
  claim @as_in(book) == self

  // Nothing else changes, so no mark moves a link.
  claim every other: Note {
    other.is_about_same(self) or other.as_in(book) == other.as_in(old book)
  }

  match @said {
    :link(entry) => book.write(@fingerprint, entry)
    :question(none) => book.is_question.swap_remove(@fingerprint)
    :question(some(is_question)) => book.is_question[@fingerprint] = is_question
    :answer(:blank) => book.answered_by.swap_remove(@fingerprint)
    :answer(:written(answer)) => book.answered_by[@fingerprint] = answer
  }
}

pub spec fn Note.is_about_same(self, other: Note) -> Bool {
  @fingerprint == other.fingerprint and @said.is_like(other.said)
}

pub fn Said.is_like(self, other: Said) -> Bool {
  (self, other) is (:link(_), :link(_)) | (:question(_), :question(_)) | (:answer(_), :answer(_))
}
