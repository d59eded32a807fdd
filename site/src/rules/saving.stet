// Changes the saved notebook. That holds the notes for every log, each spelled as in the copies
// where it holds. So it's only respelled to be shown, and never to be saved.
import ./fingerprints { Fingerprints }
import ./notebook { Notebook }
import ./notes { Note, Topic }

// Takes a note in the open log's spelling.
pub fn save(note: Note, edit saved: Notebook, prints: Fingerprints) {
  require note.topic.is_in(prints)

  // The harm to rule out: a note about something else is lost, or spelled in a way that its own
  // copy doesn't know.
  claim every other: Topic {
    other.respelled(prints) == note.topic or saved.said(other) == old saved.said(other)
  }

  // A note that's hidden behind the one that's shown, and says something else, is another copy's.
  kept = kept_for([note], saved, prints)
  shown = Notebook.of(kept).respelled(prints).said(note.topic)
  replaced = kept.filter(it => it.said.respelled(prints) == shown)
  if note.said == :blank { return swap(replaced, [], edit saved) }

  // A new spelling could outrank that one, or be outranked by it.
  known = replaced.map(it => it.topic.line)
  lines: List<Text> = if replaced.size < kept.size {
    known
  } else {
    [prints.in_every_spelling(note.topic.line, known)]
  }

  said = note.said.spelled(other => prints.in_every_spelling(other, []))
  swap(replaced, lines.map(line => Note { topic: Topic { ..note.topic, line }, said }), edit saved)
}

// What's saved about the same things as these notes, in whatever spelling.
pub fn kept_for(written: [Note], saved: Notebook, prints: Fingerprints) -> List<Note> {
  claim every kept in result {
    any note in written { kept.topic.respelled(prints) == note.topic }
  }

  saved.topics()
    .filter(topic => written.any(note => is_about(topic, note, prints)))
    .sorted_by(topic => topic.line)
    .map(topic => saved.note(topic))
}

// Respelling is the slow part, so the subjects are compared first.
fn is_about(topic: Topic, note: Note, prints: Fingerprints) -> Bool {
  topic.subject == note.topic.subject and prints.respell(topic.line) == note.topic.line
}

// To undo a change, swap what's kept after it for what was kept before.
pub fn swap(outgoing: [Note], incoming: [Note], edit saved: Notebook) {
  claim every other: Topic {
    saved.said(other) == old saved.said(other)
      or (any note in outgoing { note.topic == other })
      or any note in incoming { note.topic == other }
  }

  for note in outgoing { saved.write(Note { topic: note.topic, said: :blank }) }
  for note in incoming { saved.write(note) }
}

// Adds another member's notes, which are in the open log's spelling, unless there's one already.
pub fn take_in(other: Notebook, edit saved: Notebook, prints: Fingerprints) {
  claim every topic: Topic {
    old saved.said(topic) == :blank or saved.said(topic) == old saved.said(topic)
  }

  own = saved.respelled(prints)
  saved.take_in(
    Notebook.of(other.topics().filter(it => own.said(it) == :blank).map(it => other.note(it)))
  )
}
