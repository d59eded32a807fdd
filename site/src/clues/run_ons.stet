// A reply can run straight on from a quoted line, as in "> limpia la ram gracias", with nothing to
// show where it begins. Three things need to know, and each has its own way to tell:
//   later quotations     `reply_in`, with the earlier messages, in their reach and under their names
//   wordings             `own_words_in`, with just the text of the one message that's quoted
//   question marks       `has_question_mark`, which counts them, since they aren't words
// They can disagree, and making them agree would change members' links and figures.
import ./passages { Passage }
import ./searches { Search }
import ./words

// `find_all` matches a quoted name to the members' whole names, and here it's only a clue. So
// "El Chino" also fits Chino, whose message can then decide where a reply begins.
const no_members: Set<Text> = Set()

// The words that are left over after the first of a line's searches that finds its source.
pub fn reply_in(line: Passage, finds: fn(Search) -> Bool) -> List<Text> {
  for search in searches.of_passage(line, no_members) {
    if finds(search) { return left_over(line.text, search) }
  }

  []
}

fn left_over(line: Str, search: Search) -> List<Text> {
  if search.place != :at_end { return [] }
  said = if search.speaker == :anyone { none } else { searches.speech_in(line) }
  rest = words.split(said?.body else line)[search.words.size..].list()

  // Of several lines, a reply can only run on from the last.
  if rest.size < words.split(line.cut_last('\n').1 else line).size { rest } else { [] }
}

// The reply to a line that quotes `source`, as `passages.unmarked_words` gives its words.
pub fn own_words_in(line: Passage, source: Str) -> List<Text> {
  whole = words.spaced(words.split(source))
  own = words.spaced(words.split(passages.without_quoted_lines(source)))
  reply = reply_in(line, search => {
    phrase = words.spaced(search.words)
    (search.place == :anywhere and whole.contains(phrase))
      or whole.ends_with(phrase)
      or own.ends_with(phrase)
  })

  if reply.is_empty() { [] } else { passages.unmarked_words(line.text).last_items(reply.size) }
}

// For a message that's all quoted lines. It's counted only if it's one line, and then against the
// whole of its source, even if it quotes just a part.
pub fn has_question_mark(body: Str, source: Str) -> Bool {
  not body.has('\n') and passages.question_marks(body) > passages.question_marks(source)
}
