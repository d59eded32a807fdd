// Why a message is linked as it is, in a member's words.
import ./archive { Archive }

pub table Grounds | label: Str {
  corrected       | "Set by a member"
  quoted          | "Quotes it"
  named           | "A guess, from a name"
  worded          | "A guess, from rare words"
  timed           | "A guess, from timing alone"
  unlinked        | "Nothing ties it to an earlier message"
}

pub fn of_link(archive: Archive, message: Int) -> Grounds {
  match (archive.threads.links[message].reason, archive.chat.guessed[message]) {
    (:corrected, _) => :corrected
    (:quoted, _) => :quoted
    (:guessed, some(guess)) if guess.has_name => :named
    (:guessed, some(guess)) if not guess.shared_words.is_empty() => :worded
    (:guessed, _) => :timed
    (:no_evidence, _) => :unlinked
  }
}

pub fn explain(archive: Archive, message: Int) -> Text {
  grounds = of_link(archive, message)
  words = (archive.chat.guessed[message]?.shared_words else []).first_items(4).join(", ")
  match grounds {
    :named if not words.is_empty() => "{grounds.label} and rare words: {words}"
    :worded => "{grounds.label}: {words}"
    else => grounds.label
  }
}
