// Tells what a message quotes from what its author is saying.
import ../log/speech { read_speech }
import ../log/stamps
import ./words

// A quoted line, such as "> hola", is surely a quotation. Words in quotation marks may not be.
pub data Passage { text: Text, is_line: Bool }

const marks: [(Str, Str); 3] = [("«", "»"), ("“", "”"), ("\"", "\"")]
const line_marks = ascii_set("> ")

// Where a message is one line, these part the quotation from the reply.
const separators: [Str; 5] = [" <- ", " <-- ", " << ", " | ", " -- "]

pub fn quoted_in(body: Str) -> List<Passage> {
  var lines = body.lines().filter_map(line => part_line(line).0.map(text => Text(text)))

  // They're most likely from one message, and any one of them, such as "hola", may be in others.
  if lines.size > 1 { lines.insert(0, lines.join("\n")) }

  own = without_quoted_lines(body)
  marked = marks.flat_map(((opening, closing)) => between(own, opening, closing))
  lines.map(text => Passage { text, is_line: true })
    + marked.map(text => Passage { text, is_line: false })
}

pub fn without_quoted_lines(body: Str) -> Text {
  body.lines().map(line => Text(part_line(line).1)).join("\n").trim()
}

// `source` is the message that this one quotes, if there is one.
pub fn is_question(body: Str, source: Str? = none) -> Bool {
  if not (body.has('?') or body.contains("¿")) { return false }

  // Where a reply runs straight on from a quoted line, any marks that its source lacks are its own.
  own = without_quoted_lines(body)
  if own.is_empty() and not body.has('\n') and source is some(quoted) {
    return question_marks(body) > question_marks(quoted)
  }

  question_marks(own) > 0
}

// One doesn't count in quotation marks, or in a web address.
fn question_marks(text: Str) -> Int {
  var own = Text(text)
  for (opening, closing) in marks {
    for inside in between(text, opening, closing) {
      own = own.replace("{opening}{inside}{closing}", " ")
    }
  }

  own.words().list().sum(word => {
    word.count("¿") + if is_address(word) { 0 } else { word.count("?") }
  })
}

fn is_address(word: Str) -> Bool {
  not word.ends_with("?")
    and (word.contains("://") or word.starts_with("www.") or (word.has('/') and word.has('=')))
}

// Returns the line's quotation, if it has one, and the rest of it.
fn part_line(line: Str) -> (Str?, Str) {
  if not is_quoted_line(line.trim_start()) { return (none, line) }

  text = line.trim_start_chars(line_marks)
  for separator in separators {
    if text.cut_text(separator) is (quoted, some(own)) { return (quoted, own) }
  }

  (text, "")
}

// Either it has a ">", though not as ">:(" or ">2 GB" do, or it's a line pasted from the log.
fn is_quoted_line(line: Str) -> Bool {
  if line.strip_prefix(">") is some(rest) {
    first = rest.first_chars(1).char_list().first() else return false
    return first is ' ' | '>' | '<' | '[' | '¿' | '¡'
      or (words.is_in_word(first) and not first.is_digit())
  }

  if line.starts_with("<") { return is_spoken(line) }
  stamp = stamps.read_stamp(line) else return false

  // People type "10:30 meeting: bring cables", but only a program writes a stamp in these ways.
  style = stamp.style
  is_from_a_log = style.is_bracketed
    or stamp.rest.starts_with("<")
    or (style.has_date and (style.has_dash or style.has_seconds))
  is_from_a_log and is_spoken(stamp.rest)
}

// It has a name and then words, which "<Media omitted>" and "<b>hola</b>" don't.
fn is_spoken(text: Str) -> Bool {
  said = read_speech(text) else return false
  not (said.body.is_blank() or said.body.contains("</{said.author}>"))
}

fn between(text: Str, opening: Str, closing: Str) -> List<Str> {
  var found = List<Str>(), rest = text
  while rest.cut_text(opening) is (before, some(opened)) {
    rest = opened
    is_inches = opening == "\"" and (before.bytes.last() else ' ').is_digit()
    if is_inches { continue }

    (inside, some(after)) = opened.cut_text(closing) else break
    if not inside.is_blank() { found.push(inside) }
    rest = after
  }

  found
}

expect is_question("¿alguien tiene un cable") and is_question("> it broke\nwhich one?")
expect not is_question("> which one? <- the red") and not is_question("«which one?» the red")
expect not is_question("it's at club.cu/get?file=7") and is_question("is it 5/8=0.6?")
