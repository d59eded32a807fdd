// Members' corrections, in a form that outlasts one copy of the log. Next month's copy will be
// longer and may start later, so a message is known here by a fingerprint and not by its number.
import fnv
import json { Json }
import ../log/message { Message }
import ./links { Correction }

// For each corrected message, the one that it replies to, or none if it starts a conversation.
pub data Notebook { replies_to: Map<Text, Text?> }
pub Notebook is Json

pub type Fingerprints { pub readonly of_message: List<Text>, message_with: Map<Text, Int> }

// The same line can be sent twice in a minute, so repeats are numbered.
pub fn Fingerprints.new(messages: [Message]) -> Fingerprints {
  var repeats = Map<Text, Int>(), prints = Fingerprints { of_message: [], message_with: Map() }
  for number, message in messages {
    line = "{message.at}-{fnv.hash_32(message.source.trim())}"
    repeats.get_or_insert(line, 0) += 1
    fingerprint = "{line}-{repeats[line]}"
    prints.message_with[fingerprint] = number
    prints.of_message.push(fingerprint)
  }

  prints
}

// The corrections that are about this log. If a message's parent isn't above it in this copy, the
// message starts a conversation, since a member has said that it replies to nothing else.
pub fn Notebook.corrections(self, prints: Fingerprints) -> Map<Int, Correction> {
  claim every message, correction in result {
    if correction is :replies_to(parent) { 0 <= parent < message }
  }

  var found = Map<Int, Correction>()
  for fingerprint, target in @replies_to {
    message = prints.message_with.get(fingerprint) else continue
    found[message] = match prints.message_with.get(target else "") {
      some(parent) if 0 <= parent < message => :replies_to(parent)
      else => :starts_conversation
    }
  }

  found
}

// What the notebook says about one message.
pub type Entry = blank | written(parent: Text?)

pub fn Entry.of(correction: Correction?, prints: Fingerprints) -> Entry {
  match correction {
    none => :blank
    some(:starts_conversation) => :written(none)
    some(:replies_to(parent)) => :written(prints.of_message[parent])
  }
}

pub fn Notebook.entry(self, fingerprint: Str) -> Entry {
  if @replies_to.get(fingerprint) is some(parent) { :written(parent) } else { :blank }
}

pub fn Notebook.write(edit self, fingerprint: Str, entry: Entry) {
  claim @entry(fingerprint) == entry
  claim every other: Text { other == fingerprint or @entry(other) == old @entry(other) }

  match entry {
    :blank => _ = @replies_to.swap_remove(fingerprint)
    :written(parent) => @replies_to[fingerprint] = parent
  }
}

// Takes up another member's corrections. Where the two disagree, this notebook's stands.
pub fn Notebook.take_in(edit self, other: Notebook) {
  claim every fingerprint: Text {
    @entry(fingerprint)
      == if old @entry(fingerprint) == :blank {
        other.entry(fingerprint)
      } else {
        old @entry(fingerprint)
      }
  }

  for fingerprint, parent in other.replies_to {
    if not @replies_to.has(fingerprint) { @replies_to[fingerprint] = parent }
  }
}

// Just the part that's about one log, to pass on.
pub fn Notebook.about(self, prints: Fingerprints) -> Notebook {
  var part = copy self
  part.replies_to.retain((fingerprint, _) => prints.message_with.has(fingerprint))
  part
}
