// The claims about quotations and questions take this file's word for what a message quotes. So
// these tests build messages from parts whose meaning is known.

type Word = red | cable | modem
type Phrase = List<Word> where 1 <= it.size <= 4

fn written(phrase: Phrase) -> Text { phrase.map(word => Text(word.name)).join(" ") }

// What programs and people write that only looks like the start of a quotation.
table Lookalike | pattern: Str {
  placeholder   | "<WORDS>"
  attachment    | "<attached: WORDS.jpg>"
  markup        | "<b>WORDS</b>"
  heart         | "<3 WORDS"
  frown         | ">:( WORDS"
  amount        | ">2 GB WORDS"
  subject       | "[aviso] WORDS: WORDS"
  appointment   | "10:30 WORDS: WORDS"
  agenda        | "10:30 - WORDS: WORDS"
  dated_plan    | "5/3/19 10:30 WORDS: WORDS"
}

test "a message in which nobody quotes is all its author's own" (lines: List<(Lookalike, Phrase)>) {
  body = lines.map(((line, phrase)) => line.pattern.replace("WORDS", written(phrase))).join("\n")
  expect quoted_in(body).is_empty() and without_quoted_lines(body) == body
}

// What a command, a program or a sentence may have between its words.
table Joint | text: Str {
  space     | " "
  pipe      | " | "
  dashes    | " -- "
  shift     | " << "
}

test "a quoted line is kept whole if the reply has a line of its own" (
  start: Phrase,
  more: List<(Joint, Phrase)>,
  reply: Phrase,
) {
  text = written(start) + more.map(((joint, phrase)) => joint.text + written(phrase)).join("")
  body = each("> {text}\n{written(reply)}", "{written(reply)}\n> {text}")
  expect quoted_in(body) == [Passage { text, is_line: true }]
  expect without_quoted_lines(body) == written(reply)
}

test "a quotation with another inside it hides its words, but not its question marks" {
  text = `dijo "quien tiene «eso» hoy?"`
  expect not unmarked_words(text).has("quien") and question_marks(text) == 1
}
