// A fingerprint has its message's date in it, and two copies of a log can disagree about that. So a
// note names a message by all the fingerprints that it's known to have.
import ../log/message { day }

// One message's name in one copy: its time, a hash of its text, and which repeat of that it is.
pub type Fingerprint = Text

// One or more fingerprints of the same message. They're saved with a space between them.
pub type Spellings = distinct Text

pub fn joined(fingerprints: [Fingerprint]) -> Spellings { Spellings(fingerprints.join(" ")) }

pub fn Spellings.fingerprints(self) -> List<Fingerprint> {
  Str(self).split(' ').list().map(it => Text(it))
}

// What all of them have in common, and so do an identical line's on any other day.
pub fn Spellings.undated(self) -> Spellings {
  first = @fingerprints()[0]
  parts = Parts.of(first) else return self
  Spellings(parts.at_time(parts.at % day))
}

// A fingerprint, taken apart. `rest` is all that follows the time, as it's written.
pub data Parts { at: Int, hash: Int, rest: Str }

// Is none for text that no page would write, which a member's file may still have.
pub fn Parts.of(fingerprint: Str) -> Parts? {
  [at, hash, _] = fingerprint.split_text("-") else return none
  Parts { at: try at.to_int(), hash: try hash.to_int(), rest: fingerprint[at.size..] }
}

pub fn Parts.at_time(self, at: Int) -> Fingerprint { "{at}{@rest}" }
