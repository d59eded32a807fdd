// The log that's open, and the corrections and marks that this browser holds.
import storage
import ../rules/archive { Archive, Chat }
import ../rules/fingerprints { Fingerprints }
import ../rules/notebook { Notebook }
import ../rules/notes { Note }
import ../rules/questions
import ../rules/saving { AlreadySo, Change, ChangedSince, Tally }
import ../rules/search { Index }

// It's empty only until the first log has been read.
pub var chat: Frozen<Chat> = Frozen.of(Chat([]))

// It's none for the sample.
pub var name: Text? = none
pub var logs_shown = 0

live saved = storage.slot("untangle.corrections", Notebook(), area: :unsent)

pub live fingerprints = Frozen.of(Fingerprints(@chat))
pub live notebook = @saved.value.respelled(@fingerprints)
pub live corrections = @notebook.corrections(@fingerprints)
pub live marks = @notebook.marks(@fingerprints)
pub live archive = Frozen.of(Archive(@chat, @corrections, marked: @marks))
pub live chosen_answers = Set.of(@marks.answers.keys().filter_map(it => @archive.chosen_answer(it)))

pub live thanked_answers =
  Set.of(questions.all(@archive).filter_map(it => @archive.thanked_answer(it)))

pub live index = Frozen.of(Index(@chat.messages))

pub fn show(take chat: Chat, name: Text?) {
  @chat = Frozen.of(chat)
  @name = name
  @logs_shown += 1
}

// Returns none if the log shows all of these already.
pub fn make(wanted: List<Note>) -> Change? {
  prints = @fingerprints
  @saved.change(it => saving.make(wanted, edit it, prints)) catch AlreadySo(_) { return none }
}

// Returns false, and does nothing, if any of it has been changed again since.
pub fn undo(change: Change) -> Bool {
  @saved.change(it => saving.undo(change, edit it)) catch ChangedSince(_) { return false }
  true
}

// Also returns how many of the member's own choices the file's links and marks have set aside.
pub fn add_file(file: Notebook) -> (Tally, Int) {
  prints = @fingerprints
  holding = @marks.answers.keys().filter(question => not @archive.is_set_aside(question))
  tally = @saved.change(it => saving.add_file(file, edit it, prints))
  (tally, holding.count(question => @archive.is_set_aside(question)))
}
