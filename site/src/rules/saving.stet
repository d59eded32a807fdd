// The saved notebook changes in three ways, by `make`, `undo` and `add_file`. It holds the notes
// for every log, each spelled as in the copies where it holds. So it's only respelled to be shown,
// and never to be saved.
import ./fingerprints { Fingerprints }
import ./notebook { Notebook }
import ./notes { Note, Topic }
import ./spellings { Spellings }

// What was saved about some topics, before and after a change. The log that it was made in is kept,
// since another may be open by the time that it's undone.
pub type Change {
  prints: Frozen<Fingerprints>,
  topics: List<Topic>,
  before: List<Note>,
  after: List<Note>,
}

pub data AlreadySo {}
pub data ChangedSince {}

// Takes notes in the open log's spelling, and fails if that log shows all of them already.
pub fn make(wanted: [Note], edit saved: Notebook, prints: Frozen<Fingerprints>) -> Change {
  claim every other: Topic {
    saved.said(other) == old saved.said(other)
      or any note in wanted { other.means(note.topic, prints) }
  }

  topics = wanted.map(note => note.topic)
  before = kept_for(topics, saved, prints)
  shown = Notebook.of(before).respelled(prints)
  if wanted.all(note => shown.said(note.topic) == note.said) { fail AlreadySo {} }

  for note in wanted { save(note, edit saved, prints) }
  Change { after: kept_for(topics, saved, prints), prints, topics, before }
}

// Fails, and does nothing, if any of it has been changed again since.
pub fn undo(change: Change, edit saved: Notebook) {
  if kept_for(change.topics, saved, change.prints) != change.after { fail ChangedSince {} }
  swap(change.after, change.before, edit saved)
}

fn save(note: Note, edit saved: Notebook, prints: Fingerprints) {
  require note.topic.is_in(prints)

  // The harm to rule out: a note about something else is lost, or spelled in a way that its own
  // copy doesn't know.
  claim every other: Topic {
    other.means(note.topic, prints) or saved.said(other) == old saved.said(other)
  }

  // A note that's hidden behind the one that's shown, and says something else, is another copy's.
  kept = kept_for([note.topic], saved, prints)
  shown = Notebook.of(kept).respelled(prints).said(note.topic)
  replaced = kept.filter(it => it.said.respelled(prints) == shown)
  if note.said == :blank { return swap(replaced, [], edit saved) }

  // A new spelling could outrank that one, or be outranked by it.
  known = replaced.map(it => it.topic.line)
  prove every line in known { prints.respell(line) == note.topic.line }
  lines: List<Spellings> = if replaced.size < kept.size {
    known
  } else {
    [prints.in_every_spelling(note.topic.line, known)]
  }

  said = note.said.spelled(other => prints.in_every_spelling(other, []))
  incoming = lines.map(line => Note { topic: Topic { ..note.topic, line }, said })
  swap(replaced, incoming, edit saved)
}

// What's saved about these topics, in whatever spelling.
fn kept_for(wanted: [Topic], saved: Notebook, prints: Fingerprints) -> List<Note> {
  claim every kept in result {
    any here in wanted { kept.topic.means(here, prints) }
  }

  saved.topics()
    .filter(topic => wanted.any(here => topic.means(here, prints)))
    .sorted_by(topic => topic.line)
    .map(topic => saved.note(topic))
}

fn swap(outgoing: [Note], incoming: [Note], edit saved: Notebook) {
  claim every other: Topic {
    saved.said(other) == old saved.said(other)
      or (any note in outgoing { note.topic == other })
      or any note in incoming { note.topic == other }
  }

  for note in outgoing { saved.write(Note { topic: note.topic, said: :blank }) }
  for note in incoming { saved.write(note) }
}

// What became of a file's notes. All but the last are counted in the open log.
pub data Tally {
  links: Int,      // Corrections that were added.
  marks: Int,      // Marks that were added.
  disputed: Int,   // Messages about which one's own note stands, though the file differs.
  elsewhere: Int,  // Notes about messages that the open log lacks.
}

// Adds another member's notes, for any log. Where the two disagree, one's own stands.
pub fn add_file(file: Notebook, edit saved: Notebook, prints: Fingerprints) -> Tally {
  claim every topic: Topic {
    old saved.said(topic) == :blank or saved.said(topic) == old saved.said(topic)
  }

  (theirs, own) = (file.respelled(prints), saved.respelled(prints))
  lookalikes = own.topics().group_by(without_date)
  var taken = List<Topic>(), disputed = Set<Spellings>()
  for topic in theirs.topics() {
    note = theirs.note(topic)
    is_rivaled = lookalikes.get(without_date(topic)) is some(alike)
      and alike.any(mine => is_rival(own.note(mine), note, prints))
    if own.said(topic) == :blank and not is_rivaled {
      taken.push(topic)
    } else if topic.is_in(prints) and own.said(topic) != note.said {
      disputed.add(topic.line)
    }
  }

  fill_in(edit saved, taken, theirs)
  added = taken.filter(topic => topic.is_in(prints))
  links = added.count(topic => topic.subject == :link)
  elsewhere = theirs.topics().count(topic => not topic.is_in(prints))
  Tally { links, marks: added.size - links, disputed: disputed.size, elsewhere }
}

// The open log can't respell everything. So two notes on lines that differ only in their dates may
// be about one message, and the file's would outrank one's own in a copy that spells it their way.
fn is_rival(mine: Note, theirs: Note, prints: Fingerprints) -> Bool {
  are_known_apart = mine.topic.is_in(prints) and theirs.topic.is_in(prints)
  not are_known_apart
    and mine.said.spelled(it => it.undated()) != theirs.said.spelled(it => it.undated())
}

fn without_date(topic: Topic) -> Topic { Topic { ..topic, line: topic.line.undated() } }

fn fill_in(edit saved: Notebook, taken: [Topic], theirs: Notebook) {
  claim every topic: Topic {
    saved.said(topic)
      == if old saved.said(topic) == :blank and taken.has(topic) {
        theirs.said(topic)
      } else {
        old saved.said(topic)
      }
  }

  for topic in taken {
    if saved.said(topic) == :blank { saved.write(theirs.note(topic)) }
  }
}
