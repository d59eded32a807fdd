// The claims about quotations and questions take this file's word for what a message quotes. So
// these tests build messages from parts whose meaning is known.

type Word = red | cable | modem
type Phrase = List<Word> where 1 <= it.size <= 4

fn written(phrase: Phrase) -> Text { phrase.map(word => Text(word.name)).join(" ") }

// What programs and people write that only looks like the start of a quotation.
table Lookalike | pattern: Str {
  placeholder   | "<WORDS>"
  attachment    | "<attached: WORDS.jpg>"
  markup        | "<b>WORDS</b>"
  heart         | "<3 WORDS"
  frown         | ">:( WORDS"
  amount        | ">2 GB WORDS"
  subject       | "[aviso] WORDS: WORDS"
  appointment   | "10:30 WORDS: WORDS"
  agenda        | "10:30 - WORDS: WORDS"
  dated_plan    | "5/3/19 10:30 WORDS: WORDS"
}

test "a message in which nobody quotes is all its author's own" (lines: List<(Lookalike, Phrase)>) {
  body = lines.map(((line, phrase)) => line.pattern.replace("WORDS", written(phrase))).join("\n")
  expect quoted_in(body).is_empty() and without_quoted_lines(body) == body
}
