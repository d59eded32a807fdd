// Tells what a message quotes from what its author is saying.
import ../log/speech { Speech, read_speech }
import ../log/stamps
import ./words

// A quoted line, such as "> hola", is surely a quotation. Words in quotation marks may not be.
pub data Passage { text: Text, is_line: Bool }

const marks: [(Str, Str); 3] = [("«", "»"), ("“", "”"), ("\"", "\"")]
const line_marks = ascii_set("> ")

// These part a quoted line from the reply. The second kind are common in commands too, so they
// only do that if the reply has no line of its own.
const arrows: [Str; 2] = [" <- ", " <-- "]
const other_separators: [Str; 3] = [" << ", " | ", " -- "]

// Stands for a word that isn't the author's, so that those on each side of it aren't in a row.
const masked = " x "

pub fn quoted_in(body: Str) -> List<Passage> {
  var lines = part_lines(body).filter_map(line => line.0.map(text => Text(text)))

  // They're most likely from one message, and any one of them, such as "hola", may be in others.
  if lines.size > 1 { lines.insert(0, lines.join("\n")) }

  own = without_quoted_lines(body)
  lines.map(text => Passage { text, is_line: true })
    + marked_in(own).map(text => Passage { text, is_line: false })
}

pub fn marked_in(text: Str) -> List<Str> {
  marks.flat_map(((opening, closing)) => between(text, opening, closing))
}

// Each quotation once. Quoted lines make one, unless the author says something between them.
pub fn quotations_in(body: Str) -> List<Text> {
  var found = List<Text>(), lines = ""
  for (quoted, own) in part_lines(body) {
    if quoted is some(text) { lines.add("{text}\n") }
    if not (own.is_blank() or lines.is_empty()) { found.push(replace(edit lines, "")) }
  }

  if not lines.is_empty() { found.push(lines) }
  own = without_quoted_lines(body)
  found + marked_in(own).map(text => Text(text))
}

pub fn without_quoted_lines(body: Str) -> Text {
  part_lines(body).map(line => Text(line.1)).join("\n").trim()
}

// A message's words, with `masked` in place of what it quotes.
pub fn own_words(body: Str) -> List<Text> {
  lines =
    part_lines(body).map(((quoted, own)) => if quoted is none { "{own}" } else { masked + own })
  unmarked_words(lines.join("\n"))
}

// The words of a text, with `masked` in place of each that's in quotation marks or a web address.
pub fn unmarked_words(text: Str) -> List<Text> {
  own = replace_marked(text, hides_nested: true, mask)
  own.words().list().flat_map(word => words.split(if is_address(word) { mask(word) } else { word }))
}

fn mask(text: Str) -> Text { masked.repeat(words.split(text).size) }

// One doesn't count in quotation marks, or in a web address.
pub fn question_marks(text: Str) -> Int {
  own = replace_marked(text, hides_nested: false, _ => " ")
  own.words().list().sum(word => {
    word.count("¿") + if is_address(word) { 0 } else { word.count("?") }
  })
}

// Puts something else in place of each quotation and its marks. Without `hides_nested`, one is left
// as it is if another inside it was replaced first, as the outer one is in "a «b» c?".
fn replace_marked(text: Str, hides_nested: Bool, stand_in: fn(Str) -> Text) -> Text {
  var own = Text(text)
  for (opening, closing) in marks {
    searched = if hides_nested { copy own } else { Text(text) }
    for inside in between(searched, opening, closing) {
      own = own.replace("{opening}{inside}{closing}", stand_in(inside))
    }
  }

  own
}

fn is_address(word: Str) -> Bool {
  not word.ends_with("?")
    and (word.contains("://") or word.starts_with("www.") or (word.has('/') and word.has('=')))
}

// Returns each line's quotation, if it has one, and the rest of it.
fn part_lines(body: Str) -> List<(Str?, Str)> {
  lines = body.lines()
  has_own_line = lines.any(line => not (line.is_blank() or is_quoted_line(line.trim_start())))
  lines.map(line => part_line(line, has_own_line))
}

fn part_line(line: Str, has_own_line: Bool) -> (Str?, Str) {
  if not is_quoted_line(line.trim_start()) { return (none, line) }

  text = line.trim_start_chars(line_marks)
  if cut_at_any(text, arrows) is some((quoted, own)) { return (quoted, own) }
  if not has_own_line and cut_at_any(text, other_separators) is some((quoted, own)) {
    return (quoted, own)
  }

  (text, "")
}

fn cut_at_any(text: Str, separators: [Str]) -> (Str, Str)? {
  for separator in separators {
    if text.cut_text(separator) is (before, some(after)) { return (before, after) }
  }

  none
}

// Either it has a ">", though not as ">:(" or ">2 GB" do, or it's a line pasted from the log.
fn is_quoted_line(line: Str) -> Bool {
  if line.strip_prefix(">") is some(rest) {
    first = rest.first_chars(1).char_list().first() else return false
    return first is ' ' | '>' | '<' | '[' | '¿' | '¡'
      or (words.is_in_word(first) and not first.is_digit())
  }

  is_pasted(line)
}

// Whether it's a line of a log, with its speaker's name.
pub fn is_pasted(line: Str) -> Bool {
  if line.starts_with("<") { return is_spoken(read_speech(line, :other)) }
  stamp = stamps.read_pasted_stamp(line) else return false

  // People type "10:30 meeting: bring cables", but only a program writes a stamp in these ways.
  style = stamp.style
  is_from_a_log = style.is_bracketed
    or stamp.rest.starts_with("<")
    or (style.has_date and (style.has_dash or style.has_seconds))
  is_from_a_log and is_spoken(stamp.speech())
}

// It has a name and then words, which "<Media omitted>" and "<b>hola</b>" don't.
fn is_spoken(speech: Speech?) -> Bool {
  said = speech else return false
  not (said.body.is_blank() or said.body.contains("</{said.author}>"))
}

fn between(text: Str, opening: Str, closing: Str) -> List<Str> {
  var found = List<Str>(), rest = text
  while rest.cut_text(opening) is (before, some(opened)) {
    rest = opened
    is_inches = opening == "\"" and (before.bytes.last() else ' ').is_digit()
    if is_inches { continue }

    (inside, some(after)) = opened.cut_text(closing) else break
    if not inside.is_blank() { found.push(inside) }
    rest = after
  }

  found
}
