// Which earlier message does a message reply to? This file weighs the three kinds of evidence.
// Throughout the program, a message is known by its place in the log, counting from 0.

// What the page had to go on when it guessed. With no name and no words, it went by timing.
pub data Guess { parent: Int, has_name: Bool = false, shared_words: List<Text> = [] }

// What a member has said about a message.
pub type Correction = replies_to(Int) | starts_conversation

pub data Evidence { correction: Correction? = none, quoted: Int? = none, guess: Guess? = none }

pub type Reason = corrected | quoted | guessed | no_evidence

// A message with no parent starts a conversation.
pub data Link { parent: Int?, reason: Reason }

// Evidence that points at the message itself, at a later one or outside the log counts for nothing.
pub fn choose(message: Int, evidence: Evidence) -> Link {
  // A message can reply only to an earlier one, whatever the evidence says.
  claim if result.parent is some(parent) { 0 <= parent < message }

  // A correction outranks everything.
  claim if evidence.correction is some(:starts_conversation) {
    result == Link { parent: none, reason: :corrected }
  }

  claim if evidence.correction is some(:replies_to(parent)) and 0 <= parent < message {
    result == Link { parent, reason: :corrected }
  }

  // A quotation outranks any guess.
  claim if evidence.correction is none
      and evidence.quoted is some(parent)
      and 0 <= parent < message {
    result == Link { parent, reason: :quoted }
  }

  // A guess is used when there's nothing better, and no link is ever made up.
  claim if evidence.correction is none and evidence.quoted is none {
    match evidence.guess {
      some(guess) if 0 <= guess.parent < message => result
        == Link { parent: guess.parent, reason: :guessed }
      else => result == Link { parent: none, reason: :no_evidence }
    }
  }

  match evidence.correction {
    some(:starts_conversation) => return Link { parent: none, reason: :corrected }
    some(:replies_to(parent)) if is_earlier(parent, message) => return Link {
      parent,
      reason: :corrected,
    }
    else => {}
  }

  if evidence.quoted is some(parent) and is_earlier(parent, message) {
    return Link { parent, reason: :quoted }
  }

  if evidence.guess is some(guess) and is_earlier(guess.parent, message) {
    return Link { parent: guess.parent, reason: :guessed }
  }

  Link { parent: none, reason: :no_evidence }
}

fn is_earlier(other: Int, message: Int) -> Bool { 0 <= other < message }

// Whether a chain of replies leads up from `reply` to `message`, through anybody's messages.
pub spec fn is_under(reply: Int, message: Int, linked: [Link]) -> Bool {
  decreases max(reply, 0)

  if not (0 <= message < reply < linked.size) { return false }
  parent = linked[reply].parent else return false
  parent == message or (parent < reply and is_under(parent, message, linked))
}

// Above a message that a reply is under, the two have the same chain.
pub proof fn chains_meet(reply: Int, middle: Int, top: Int, linked: [Link]) {
  decreases max(reply, 0)
  claim if is_under(reply, middle, linked) and top < middle {
    is_under(reply, top, linked) == is_under(middle, top, linked)
  }

  if 0 <= reply < linked.size and linked[reply].parent is some(parent) and 0 <= parent < reply {
    chains_meet(parent, middle, top, linked)
  }
}
