// The log that's open, and the corrections and marks that this browser holds.
import storage
import ../rules/archive { Archive, Chat }
import ../rules/fingerprints { Fingerprints }
import ../rules/notebook { Notebook }
import ../rules/notes { Note }
import ../rules/questions
import ../rules/saving
import ../rules/search { Index }

// It's empty only until the first log has been read.
pub var chat: Frozen<Chat> = Frozen.of(Chat([]))

// It's none for the sample.
pub var name: Text? = none
pub var logs_shown = 0

live saved = storage.slot("untangle.corrections", Notebook(), area: :unsent)

pub live fingerprints = Frozen.of(Fingerprints(@chat))
pub live notebook = @saved.value.respelled(@fingerprints)
pub live corrections = @notebook.corrections(@fingerprints)
pub live marks = @notebook.marks(@fingerprints)
pub live archive = Frozen.of(Archive(@chat, @corrections, marked: @marks))
pub live chosen_answers = Set.of(@marks.answers.keys().filter_map(it => @archive.chosen_answer(it)))

pub live thanked_answers =
  Set.of(questions.all(@archive).filter_map(it => @archive.thanked_answer(it)))

pub live index = Frozen.of(Index(@chat.messages))

pub fn show(take chat: Chat, name: Text?) {
  @chat = Frozen.of(chat)
  @name = name
  @logs_shown += 1
}

// What was saved about some notes, before and after they were written. The log that they were
// written in is kept, since another may be open by the time that they're undone.
pub data Change {
  notes: List<Note>,
  prints: Frozen<Fingerprints>,
  before: List<Note>,
  after: List<Note>,
}

pub fn write(notes: List<Note>) -> Change {
  prints = @fingerprints
  before = saving.kept_for(notes, @saved.value, prints)
  @saved.change(it => {
    for note in notes { saving.save(note, edit it, prints) }
  })

  after = saving.kept_for(notes, @saved.value, prints)
  Change { notes, prints, before, after }
}

// Returns false, and does nothing, if any of it has been changed again since.
pub fn undo(change: Change) -> Bool {
  now = saving.kept_for(change.notes, @saved.value, change.prints)
  if now != change.after { return false }
  @saved.change(it => saving.swap(change.after, change.before, edit it))
  true
}

// Takes a notebook that's been respelled for the open log.
pub fn take_in(other: Notebook) {
  prints = @fingerprints
  @saved.change(it => saving.take_in(other, edit it, prints))
}
