// Members' corrections and marks, in a form that outlasts one copy of the log. Next month's will be
// longer and may start later, so a message is known here by a fingerprint and not by its number.
import json { Json }
import ./archive { Archive }
import ./fingerprints { Fingerprints, undated }
import ./links { Correction, Link }
import ./marks { Choice, Marks, can_answer }

pub data Notebook {
  replies_to: Map<Text, Text?>,  // A message's parent, or none if it starts a conversation.
  is_question: Map<Text, Bool> = Map(),
  answered_by: Map<Text, Text?> = Map(),  // A question's answer, or none if nobody answered it.
}

pub Notebook is Json

// The corrections that are about this log. If a message's parent isn't above it in this copy, the
// message starts a conversation, since a member has said that it replies to nothing else.
pub fn Notebook.corrections(self, prints: Fingerprints) -> Map<Int, Correction> {
  claim every message, correction in result {
    if correction is :replies_to(parent) { 0 <= parent < message }
  }

  // None is dropped or made up, and each goes to the message that it was written for.
  claim every message, _ in result { 0 <= message < prints.of_message.size }
  claim every message, fingerprint in prints.of_message {
    result.has(message) == @replies_to.has(fingerprint)
  }

  // Its parent is the one that was written, whenever this copy has that above it.
  claim every message, fingerprint in prints.of_message {
    every parent in 0..message {
      (result.get(message) == some(Correction.replies_to(parent)))
        == (@entry(fingerprint) == :written(prints.of_message[parent]))
    }
  }

  var found = Map<Int, Correction>()
  for fingerprint, target in @replies_to {
    invariant every message, _ in found { 0 <= message < prints.of_message.size }
    invariant every message, own in prints.of_message {
      found.has(message) == (@replies_to.has(own) and not _rest.has(own))
    }

    invariant every message, correction in found {
      every parent in 0..message {
        (correction == :replies_to(parent))
          == (@entry(prints.of_message[message]) == :written(prints.of_message[parent]))
      }
    }

    message = prints.message_with.get(fingerprint) else continue
    found[message] = if target is some(wanted)
        and prints.message_with.get(wanted) is some(parent)
        and parent < message {
      :replies_to(parent)
    } else {
      :starts_conversation
    }
  }

  found
}

// The marks that are about this log.
pub fn Notebook.marks(self, prints: Fingerprints) -> Marks {
  // None is dropped or made up, and each goes to the message that it was written for.
  claim every message: Int {
    if prints.of_message.get(message) is some(fingerprint) {
      result.is_question.get(message) == @is_question.get(fingerprint)
        and result.answers.get(message)
          == @answered_by.get(fingerprint).map(it => choice_of(it, prints))
    } else {
      not (result.is_question.has(message) or result.answers.has(message))
    }
  }

  var questions = Map<Int, Bool>(), answers = Map<Int, Choice>()
  for fingerprint, is_question in @is_question {
    invariant every message, _ in questions { 0 <= message < prints.of_message.size }
    invariant every message, own in prints.of_message {
      questions.get(message) == if _rest.has(own) { none } else { @is_question.get(own) }
    }

    message = prints.message_with.get(fingerprint) else continue
    questions[message] = is_question
  }

  for fingerprint, answer in @answered_by {
    invariant every message, _ in answers { 0 <= message < prints.of_message.size }
    invariant every message, own in prints.of_message {
      answers.get(message)
        == if _rest.has(own) {
          none
        } else {
          @answered_by.get(own).map(it => choice_of(it, prints))
        }
    }

    message = prints.message_with.get(fingerprint) else continue
    answers[message] = choice_of(answer, prints)
  }

  Marks { is_question: questions, answers }
}

fn choice_of(answer: Text?, prints: Fingerprints) -> Choice {
  claim (result == :nobody) == (answer is none)
  claim every message, fingerprint in prints.of_message {
    (result == :message(message)) == (answer == fingerprint)
  }

  fingerprint = answer else return :nobody
  :message(prints.message_with.get(fingerprint) else return :missing)
}

// What the notebook says about one message's parent, or about its answer.
pub type Entry = blank | written(Text?)

pub fn Entry.of(correction: Correction?, prints: Fingerprints) -> Entry {
  claim (result == :blank) == (correction is none)

  match correction {
    none => :blank
    some(:starts_conversation) => :written(none)
    some(:replies_to(parent)) => :written(prints.of_message[parent])
  }
}

pub fn Notebook.entry(self, fingerprint: Str) -> Entry {
  if @replies_to.get(fingerprint) is some(parent) { :written(parent) } else { :blank }
}

pub fn Notebook.answer(self, fingerprint: Str) -> Entry {
  if @answered_by.get(fingerprint) is some(answer) { :written(answer) } else { :blank }
}

pub fn Notebook.write(edit self, fingerprint: Str, entry: Entry) {
  claim @entry(fingerprint) == entry
  claim every other: Text { other == fingerprint or @entry(other) == old @entry(other) }
  claim identical(@is_question, old @is_question) and identical(@answered_by, old @answered_by)

  match entry {
    :blank => _ = @replies_to.swap_remove(fingerprint)
    :written(parent) => @replies_to[fingerprint] = parent
  }
}

// Takes up another member's corrections and marks. Where the two disagree, this notebook's stands.
pub fn Notebook.take_in(edit self, other: Notebook) {
  claim is_filled_in(@replies_to, old @replies_to, other.replies_to)
  claim is_filled_in(@is_question, old @is_question, other.is_question)
  claim is_filled_in(@answered_by, old @answered_by, other.answered_by)

  fill_in(edit @replies_to, other.replies_to)
  fill_in(edit @is_question, other.is_question)
  fill_in(edit @answered_by, other.answered_by)
}

spec fn is_filled_in<V: Equal>(now: Map<Text, V>, own: Map<Text, V>, other: Map<Text, V>) -> Bool {
  every fingerprint: Text {
    now.get(fingerprint)
      == if own.has(fingerprint) { own.get(fingerprint) } else { other.get(fingerprint) }
  }
}

fn fill_in<V: Copy + Equal>(edit own: Map<Text, V>, other: Map<Text, V>) {
  claim is_filled_in(own, old own, other)

  from other

  for fingerprint, said in other {
    if not own.has(fingerprint) { own[fingerprint] = said }
  }
}

// The same corrections and marks, in this copy's spelling. If a message has one in each spelling,
// the one that was made to this copy stands. Which of any others does is the same each time.
pub fn Notebook.respelled(self, prints: Fingerprints) -> Notebook {
  // None is lost, and none is made up.
  claim is_about_same_messages(result.replies_to, @replies_to, prints)
  claim is_about_same_messages(result.is_question, @is_question, prints)
  claim is_about_same_messages(result.answered_by, @answered_by, prints)

  // One that's about this copy, and names a message in it or none, is left just as it was.
  claim every fingerprint, parent in @replies_to {
    if prints.message_with.has(fingerprint) and prints.message_with.has(parent else fingerprint) {
      result.entry(fingerprint) == :written(parent)
    }
  }

  claim every fingerprint, mark in @is_question {
    if prints.message_with.has(fingerprint) { result.is_question.get(fingerprint) == mark }
  }

  claim every fingerprint, answer in @answered_by {
    if prints.message_with.has(fingerprint) and prints.message_with.has(answer else fingerprint) {
      result.answered_by.get(fingerprint) == some(answer)
    }
  }

  Notebook {
    replies_to: respell_both(@replies_to, prints),
    is_question: respell_keys(@is_question, prints),
    answered_by: respell_both(@answered_by, prints),
  }
}

spec fn is_about_same_messages<V>(
  now: Map<Text, V>,
  before: Map<Text, V>,
  prints: Fingerprints,
) -> Bool {
  (every fingerprint, _ in now {
    any written, _ in before { prints.respell(written) == fingerprint }
  }) and every written, _ in before { now.has(prints.respell(written)) }
}

fn respell_keys<V: Copy + Equal>(written: Map<Text, V>, prints: Fingerprints) -> Map<Text, V> {
  claim is_about_same_messages(result, written, prints)
  claim every fingerprint, said in written {
    if prints.message_with.has(fingerprint) { result.get(fingerprint) == some(said) }
  }

  var found = Map<Text, V>(), taken_from = Map<Text, Text>()
  for fingerprint, said in written {
    invariant every here, _ in taken_from { found.has(here) }
    invariant every here, _ in found {
      any other, _ in written { prints.respell(other) == here }
    }

    invariant every other, _ in written {
      _rest.has(other)
        or found.has(prints.respell(other))
        or (_rest.has(prints.respell(other)) and prints.message_with.has(prints.respell(other)))
    }

    here = prints.respell(fingerprint)
    is_outranked =
      written.has(here) or (taken_from.get(here) is some(rival) and rival < fingerprint)
    if here == fingerprint or not is_outranked {
      found[here] = said
      taken_from[here] = fingerprint
    }
  }

  found
}

fn respell_both(written: Map<Text, Text?>, prints: Fingerprints) -> Map<Text, Text?> {
  claim is_about_same_messages(result, written, prints)
  claim every fingerprint, other in written {
    if prints.message_with.has(fingerprint) and prints.message_with.has(other else fingerprint) {
      result.get(fingerprint) == some(other)
    }
  }

  by_new_key = respell_keys(written, prints)
  var found = Map<Text, Text?>()
  for fingerprint, other in by_new_key {
    invariant every key: Text {
      found.has(key) == (by_new_key.has(key) and not _rest.has(key))
    }

    invariant every key, value in found {
      if by_new_key.get(key) is some(was) and prints.message_with.has(was else key) { value == was }
    }

    found[fingerprint] = other.map(it => prints.respell(it))
  }

  found
}

// What's safe to take from a file. The open log can't respell everything, so one of these may be
// about the same message as one's own, and would outrank it in a copy that spells it their way.
pub fn Notebook.without_rivals(self, own: Notebook, prints: Fingerprints) -> Notebook {
  Notebook {
    replies_to: unrivaled(@replies_to, own.replies_to, prints, may_be_same),
    is_question: unrivaled(@is_question, own.is_question, prints, (a, b) => a == b),
    answered_by: unrivaled(@answered_by, own.answered_by, prints, may_be_same),
  }
}

fn may_be_same(a: Text?, b: Text?) -> Bool { a.map(it => undated(it)) == b.map(it => undated(it)) }

fn unrivaled<V: Copy>(
  theirs: Map<Text, V>,
  own: Map<Text, V>,
  prints: Fingerprints,
  agree: fn(V, V) -> Bool,
) -> Map<Text, V> {
  lookalikes = own.keys().group_by(it => undated(it))
  theirs.filter((their_print, said) => {
    (lookalikes.get(undated(their_print)) else []).all(own_print => {
      is_settled = own_print == their_print
        or (prints.message_with.has(own_print) and prints.message_with.has(their_print))
      is_settled or agree(own[own_print], said)
    })
  })
}

// Just the part that's about one log.
pub fn Notebook.about(self, prints: Fingerprints) -> Notebook {
  claim result.is_part_of(self, prints)

  var part = copy self
  part.replies_to.retain((fingerprint, _) => prints.message_with.has(fingerprint))
  part.is_question.retain((fingerprint, _) => prints.message_with.has(fingerprint))
  part.answered_by.retain((fingerprint, _) => prints.message_with.has(fingerprint))
  part
}

// Whether it has every correction and mark that `whole` has about this log, and no others.
spec fn Notebook.is_part_of(self, whole: Notebook, prints: Fingerprints) -> Bool {
  every it: Text {
    if prints.of_message.has(it) {
      @entry(it) == whole.entry(it)
        and @is_question.get(it) == whole.is_question.get(it)
        and @answered_by.get(it) == whole.answered_by.get(it)
    } else {
      not (@replies_to.has(it) or @is_question.has(it) or @answered_by.has(it))
    }
  }
}

// The file to pass on.
pub fn Notebook.file_about(self, prints: Fingerprints) -> Text {
  claim from_file(result) is some(passed_on) and passed_on.is_part_of(self, prints)

  json.encode(@about(prints))
}

// Is none if the text isn't a file of corrections.
pub fn from_file(text: Str) -> Notebook? { json.try_decode<Notebook>(text) }

// The whole way from what a member chose to the link that's shown, past any quotation or guess.
pub proof fn a_correction_decides(
  notebook: Notebook,
  prints: Fingerprints,
  marked: Marks,
  message: Int,
  chosen: Correction,
) {
  require 0 <= message < prints.chat.messages.size
  require if chosen is :replies_to(parent) { 0 <= parent < message }
  require notebook.entry(prints.of_message[message]) == Entry.of(chosen, prints)
  claim Archive(prints.chat, notebook.corrections(prints), marked: marked).threads.links[message]
    == Link {
      parent: if chosen is :replies_to(parent) { parent } else { none },
      reason: :corrected,
    }
}

// The whole way from the answer that a member chose to the one that's shown, past any first reply.
pub proof fn a_choice_decides(
  notebook: Notebook,
  prints: Fingerprints,
  question: Int,
  answer: Int,
) {
  require 0 <= question < answer < prints.chat.messages.size
  require notebook.answer(prints.of_message[question]) == :written(prints.of_message[answer])
  require notebook.is_question.get(prints.of_message[question])
    else prints.chat.reads_as_question[question]

  spec shown = Archive(prints.chat, notebook.corrections(prints), marked: notebook.marks(prints))
  claim if can_answer(answer, question, prints.chat.people, shown.threads.links) {
    shown.answers[question] == answer and shown.chosen_answer(question) == answer
  } else {
    shown.is_set_aside(question)
  }
}
