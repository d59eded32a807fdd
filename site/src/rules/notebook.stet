// Members' corrections, in a form that outlasts one copy of the log. Next month's copy will be
// longer and may start later, so a message is known here by a fingerprint and not by its number.
import json { Json }
import ../log/message { Message }
import ./archive { Archive, Chat }
import ./fingerprints { Fingerprints }
import ./links { Correction, Link }

// For each corrected message, the one that it replies to, or none if it starts a conversation.
pub data Notebook { replies_to: Map<Text, Text?> }
pub Notebook is Json

// The corrections that are about this log. If a message's parent isn't above it in this copy, the
// message starts a conversation, since a member has said that it replies to nothing else.
pub fn Notebook.corrections(self, prints: Fingerprints) -> Map<Int, Correction> {
  claim every message, correction in result {
    if correction is :replies_to(parent) { 0 <= parent < message }
  }

  // None is dropped or made up, and each goes to the message that it was written for.
  claim every message, _ in result { 0 <= message < prints.of_message.size }
  claim every message, fingerprint in prints.of_message {
    result.has(message) == @replies_to.has(fingerprint)
  }

  // Its parent is the one that was written, whenever this copy has that above it.
  claim every message, fingerprint in prints.of_message {
    every parent in 0..message {
      (result.get(message) == some(Correction.replies_to(parent)))
        == (@entry(fingerprint) == :written(prints.of_message[parent]))
    }
  }

  var found = Map<Int, Correction>()
  for fingerprint, target in @replies_to {
    invariant every message, _ in found { 0 <= message < prints.of_message.size }
    invariant every message, own in prints.of_message {
      found.has(message) == (@replies_to.has(own) and not _rest.has(own))
    }

    invariant every message, correction in found {
      every parent in 0..message {
        (correction == :replies_to(parent))
          == (@entry(prints.of_message[message]) == :written(prints.of_message[parent]))
      }
    }

    message = prints.message_with.get(fingerprint) else continue
    found[message] = if target is some(wanted)
        and prints.message_with.get(wanted) is some(parent)
        and parent < message {
      :replies_to(parent)
    } else {
      :starts_conversation
    }
  }

  found
}

// What the notebook says about one message.
pub type Entry = blank | written(parent: Text?)

pub fn Entry.of(correction: Correction?, prints: Fingerprints) -> Entry {
  claim (result == :blank) == (correction is none)

  match correction {
    none => :blank
    some(:starts_conversation) => :written(none)
    some(:replies_to(parent)) => :written(prints.of_message[parent])
  }
}

pub fn Notebook.entry(self, fingerprint: Str) -> Entry {
  if @replies_to.get(fingerprint) is some(parent) { :written(parent) } else { :blank }
}

pub fn Notebook.write(edit self, fingerprint: Str, entry: Entry) {
  claim @entry(fingerprint) == entry
  claim every other: Text { other == fingerprint or @entry(other) == old @entry(other) }

  match entry {
    :blank => _ = @replies_to.swap_remove(fingerprint)
    :written(parent) => @replies_to[fingerprint] = parent
  }
}

// Takes up another member's corrections. Where the two disagree, this notebook's stands.
pub fn Notebook.take_in(edit self, other: Notebook) {
  claim every fingerprint: Text {
    @entry(fingerprint)
      == if old @entry(fingerprint) == :blank {
        other.entry(fingerprint)
      } else {
        old @entry(fingerprint)
      }
  }

  for fingerprint, parent in other.replies_to {
    if not @replies_to.has(fingerprint) { @replies_to[fingerprint] = parent }
  }
}

// The same corrections, in this copy's spelling. If a message has one in each spelling, the one
// that was made to this copy stands.
pub fn Notebook.respelled(self, prints: Fingerprints, messages: [Message]) -> Notebook {
  // None is lost, and none is made up.
  claim every fingerprint, _ in result.replies_to {
    any written, _ in @replies_to { prints.respell(written, messages) == fingerprint }
  }

  claim every fingerprint, _ in @replies_to {
    result.replies_to.has(prints.respell(fingerprint, messages))
  }

  // One that's about this copy, and names a message in it or none, is left just as it was.
  claim every fingerprint, parent in @replies_to {
    if prints.message_with.has(fingerprint) and prints.message_with.has(parent else fingerprint) {
      result.entry(fingerprint) == :written(parent)
    }
  }

  var replies_to = Map<Text, Text?>()
  for fingerprint, parent in @replies_to {
    invariant every written, _ in @replies_to {
      _rest.has(written)
        or replies_to.has(prints.respell(written, messages))
        or _rest.has(prints.respell(written, messages))
    }

    here = prints.respell(fingerprint, messages)
    if here == fingerprint or not @replies_to.has(here) {
      replies_to[here] = parent.map(it => prints.respell(it, messages))
    }
  }

  Notebook { replies_to }
}

// Just the part that's about one log.
pub fn Notebook.about(self, prints: Fingerprints) -> Notebook {
  claim every fingerprint: Text {
    result.entry(fingerprint)
      == if prints.of_message.has(fingerprint) { @entry(fingerprint) } else { :blank }
  }

  var part = copy self
  part.replies_to.retain((fingerprint, _) => prints.message_with.has(fingerprint))
  part
}

// The file to pass on. Whoever reads it gets every correction about this log, and no others.
pub fn Notebook.file_about(self, prints: Fingerprints) -> Text {
  claim from_file(result) is some(passed_on) and every fingerprint: Text {
    passed_on.entry(fingerprint)
      == if prints.of_message.has(fingerprint) { @entry(fingerprint) } else { :blank }
  }

  json.encode(@about(prints))
}

// Is none if the text isn't a file of corrections.
pub fn from_file(text: Str) -> Notebook? { json.try_decode<Notebook>(text) }

// The whole way from what a member chose to the link that's shown, past any quotation or guess.
pub proof fn a_correction_decides(
  notebook: Notebook,
  chat: Frozen<Chat>,
  prints: Fingerprints,
  message: Int,
  chosen: Correction,
) {
  require 0 <= message < chat.messages.size == prints.of_message.size
  require if chosen is :replies_to(parent) { 0 <= parent < message }
  require notebook.entry(prints.of_message[message]) == Entry.of(chosen, prints)
  claim Archive(chat, notebook.corrections(prints)).threads.links[message] == Link {
    parent: if chosen is :replies_to(parent) { parent } else { none },
    reason: :corrected,
  }
}
