// The log that's open, and the corrections and marks that this browser holds.
import storage
import ../rules/archive { Archive, Chat }
import ../rules/fingerprints { Fingerprints }
import ../rules/notebook { Notebook }
import ../rules/notes { Note }
import ../rules/questions
import ../rules/saving
import ../rules/search { Index }

// It's empty only until the first log has been read.
pub var chat: Frozen<Chat> = Frozen.of(Chat([]))

// It's none for the sample.
pub var name: Text? = none
pub var logs_shown = 0

live saved = storage.slot("untangle.corrections", Notebook { replies_to: Map() }, area: :unsent)

pub live fingerprints = Frozen.of(Fingerprints(@chat.messages))
pub live notebook = @saved.value.respelled(@fingerprints, @chat.messages)
pub live corrections = @notebook.corrections(@fingerprints)
pub live marks = @notebook.marks(@fingerprints)
pub live archive = Frozen.of(Archive(@chat, @corrections, marked: @marks))
pub live chosen_answers = Set.of(@marks.answers.keys().filter_map(it => @archive.chosen_answer(it)))

pub live thanked_answers =
  Set.of(questions.all(@archive).filter_map(it => @archive.thanked_answer(it)))

pub live index = Frozen.of(Index(@chat.messages))

pub fn show(take chat: Chat, name: Text?) {
  @chat = Frozen.of(chat)
  @name = name
  @logs_shown += 1
}

pub fn write(notes: List<Note>) {
  (prints, open_chat) = (@fingerprints, @chat)
  @saved.change(it => {
    for note in notes { saving.save(note, edit it, prints, open_chat.messages) }
  })
}

// Takes a notebook that's been respelled for the open log.
pub fn take_in(other: Notebook) { change(it => it.take_in(other)) }

// What's saved is respelled first, or a removed correction would live on in its other spelling.
fn change(make_change: pure fn(edit Notebook)) {
  (prints, open_chat) = (@fingerprints, @chat)
  @saved.change(it => {
    it = it.respelled(prints, open_chat.messages)
    make_change(edit it)
  })
}
