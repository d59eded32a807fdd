// Changes the saved notebook. That holds the notes for every log, each spelled as in the copies
// where it holds. So it's only respelled to be shown, and never to be saved.
import ./fingerprints { Fingerprints }
import ./notebook { Notebook }
import ./notes { Note }

// Takes a note in the open log's spelling.
pub fn save(note: Note, edit saved: Notebook, prints: Fingerprints) {
  require prints.message_with.has(note.fingerprint)

  // The harm to rule out: a note about something else is lost, or spelled in a way that its own
  // copy doesn't know.
  claim every other: Note {
    is_about(other, note, prints) or other.as_in(saved) == other.as_in(old saved)
  }

  // A note that's hidden behind the one that's shown, and says something else, is another copy's.
  shown = note.as_in(saved.respelled(prints)).said
  kept = kept_for([note], saved, prints)
  replaced = kept.filter(it => it.said.respelled(other => prints.respell(other)) == shown)
  if note.is_blank() { return swap(replaced, [], edit saved) }

  // A new spelling could outrank that one, or be outranked by it.
  spellings = replaced.map(it => it.fingerprint)
  fingerprints: List<Text> = if replaced.size < kept.size {
    spellings
  } else {
    [prints.in_every_spelling(note.fingerprint, spellings)]
  }

  said = note.said.respelled(other => prints.in_every_spelling(other, []))
  swap(replaced, fingerprints.map(fingerprint => Note { fingerprint, said }), edit saved)
}

// What's saved about the same things as these notes, in whatever spelling.
pub fn kept_for(written: [Note], saved: Notebook, prints: Fingerprints) -> List<Note> {
  claim every kept in result {
    any note in written { is_about(kept, note, prints) }
  }

  notes.all_in(saved)
    .filter(kept => written.any(note => is_about(kept, note, prints)))
    .sorted_by(kept => kept.fingerprint)
}

// To undo a change, swap what's kept after it for what was kept before.
pub fn swap(outgoing: [Note], incoming: [Note], edit saved: Notebook) {
  claim every other: Note {
    other.as_in(saved) == other.as_in(old saved)
      or (any note in outgoing { other.is_about_same(note) })
      or any note in incoming { other.is_about_same(note) }
  }

  for note in outgoing {
    note.as_in(Notebook { replies_to: Map() }).write_in(edit saved)
  }

  for note in incoming { note.write_in(edit saved) }
}

// Adds another member's notes, which are in the open log's spelling, unless there's one already.
pub fn take_in(other: Notebook, edit saved: Notebook, prints: Fingerprints) {
  claim every note: Note {
    note.as_in(old saved).is_blank() or note.as_in(saved) == note.as_in(old saved)
  }

  own = saved.respelled(prints)
  saved.take_in(Notebook {
    replies_to: other.replies_to.filter((it, _) => not own.replies_to.has(it)),
    is_question: other.is_question.filter((it, _) => not own.is_question.has(it)),
    answered_by: other.answered_by.filter((it, _) => not own.answered_by.has(it)),
  })
}

fn is_about(kept: Note, note: Note, prints: Fingerprints) -> Bool {
  kept.said.is_like(note.said) and prints.respell(kept.fingerprint) == note.fingerprint
}
