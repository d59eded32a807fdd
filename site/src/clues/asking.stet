// Tells a question or a thanks from a remark.
import text_search
import ./passages
import ./run_ons
import ./words

// The first word and then any of the others ask something, even with no question mark.
const pairs: List<(Text, List<Text>)> = [
  ("alguien", ["sabe", "tiene", "conoce", "puede", "ha"]),
  ("quien", ["tiene", "vende"]),
  ("anyone", ["know", "have"]),
  ("anybody", ["know", "have"]),
]

// `source` is the message that this one quotes, if there is one.
pub fn is_question(body: Str, source: Str? = none) -> Bool {
  if has_question_mark(body, source: source) { return true }

  // This runs for years of messages, and most needn't be split into words.
  folded = text_search.fold(body)
  pairs.any(((first, _)) => folded.contains(first)) and in_own_words(body, source, has_pair)
}

// A question can have these words too, so it's for the caller to rule that out.
pub fn says_thanks(body: Str, source: Str? = none) -> Bool {
  folded = text_search.fold(body)
  (folded.contains("gracias") or folded.contains("thank"))
    and in_own_words(body, source, has_thanks)
}

fn has_question_mark(body: Str, source: Str? = none) -> Bool {
  if not (body.has('?') or body.contains("¿")) { return false }

  own = passages.without_quoted_lines(body)
  if own.is_empty() and source is some(quoted) { return run_ons.has_question_mark(body, quoted) }
  passages.question_marks(own) > 0
}

fn in_own_words(body: Str, source: Str?, is_found: fn([Text]) -> Bool) -> Bool {
  if is_found(passages.own_words(body)) { return true }

  quoted = source else return false
  passages.quoted_in(body)
    .any(passage => passage.is_line and is_found(run_ons.own_words_in(passage, quoted)))
}

fn has_pair(said: [Text]) -> Bool {
  for i in 1..said.size {
    if pairs.any(((first, next)) => said[i - 1] == first and next.has(said[i])) { return true }
  }

  false
}

fn has_thanks(said: [Text]) -> Bool {
  said.has("gracias") or said.has("thanks") or words.spaced(said).contains(" thank you ")
}

expect has_question_mark("¿alguien tiene un cable") and has_question_mark("> it broke\nwhich one?")

expect not has_question_mark("> which one? <- the red")
  and not has_question_mark("«which one?» the red")

expect not has_question_mark("it's at club.cu/get?file=7") and has_question_mark("is it 5/8=0.6?")
