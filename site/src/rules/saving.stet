// Changes the saved notebook. That holds the notes for every log, each spelled as the copy that it
// was made in has it.
import ../log/message { Message }
import ./fingerprints { Fingerprints }
import ./notebook { Notebook }
import ./notes { Note }

// Takes a note in the open log's spelling.
pub fn save(note: Note, edit saved: Notebook, prints: Fingerprints, messages: [Message]) {
  // The harm to rule out: a note about something else is lost, or spelled in a way that its own
  // copy doesn't know.
  claim every other: Note {
    is_about(other, note, prints, messages) or other.as_in(saved) == other.as_in(old saved)
  }

  saved = saved.respelled(prints, messages)
  note.write_in(edit saved)
}

fn is_about(kept: Note, note: Note, prints: Fingerprints, messages: [Message]) -> Bool {
  kept.said.is_like(note.said) and prints.respell(kept.fingerprint, messages) == note.fingerprint
}
