// Tells what someone said from a notice, by the part of a line that follows its stamp.
import unicode
import ./writers { Writer, starts_with_marks }

pub data Speech { author: Str, body: Str }

pub const rank_marks = ascii_set(" @+%~&")

const longest_name = 64

// Some programs put a star before a notice, just as they do before a member's action.
const starred_openings: [Str; 11] = [
  "Joins:",
  "Parts:",
  "Quits:",
  "Now talking ",
  "Topic is ",
  "Topic for ",
  "Set by ",
  "Disconnected",
  "Attempting to rejoin ",
  "Rejoined channel ",
  "Retrieving #",
]

const starred_events: [Str; 7] = [
  "has quit",
  " Quit (",
  "sets mode",
  "is now known as",
  "was kicked by",
  "changes topic to",
  "has changed the topic",
]

const comings_and_goings: [Str; 2] = ["has joined", "has left"]
const rooms: [Str; 4] = [" the channel", " the room", " the chat", " channel"]
const frowns: [Str; 4] = [":(", ":-(", ":'(", "=("]  // These open no bracket.

pub fn read_speech(text: Str, writer: Writer) -> Speech? {
  if writers.cut_as_whatsapp(text, writer) is some((name, body)) {
    return read_whatsapp(name.trim(), body.trim_start())
  }

  if text.starts_with("* ") or text.starts_with("*\t") { return read_action(text) }
  if cut_as_irc(text) is some((name, body)) { return spoken(name, body) }
  read_with_colon(text)
}

// The name is kept as it's written.
fn read_whatsapp(name: Str, body: Str) -> Speech? {
  is_long = name.size > longest_name and unicode.grapheme_count(name) > longest_name
  if name.is_empty() or is_long or is_sentence(name, body) { return none }
  Speech { author: name, body }
}

// Reads IRC's "* ana waves".
fn read_action(text: Str) -> Speech? {
  action = text[2..].trim()
  if is_starred_notice(action) { none } else { spoken(action.cut(' ').0, text) }
}

// Cuts "<ana> hola", or a name and its words with a tab between them.
fn cut_as_irc(text: Str) -> (Str, Str)? {
  if text.strip_prefix("<") is some(inside) and inside.cut('>') is (name, some(body)) {
    return (name, body)
  }

  (name, some(body)) = text.cut('\t') else return none
  if name.has(':') { none } else { (name, body) }
}

// Reads "ana: hola", which any program may have written.
fn read_with_colon(text: Str) -> Speech? {
  (name, some(body)) = text.cut(':') else return none
  if is_sentence(name, body) { return none }

  // With no space after it, the colon may be in a notice's web address or time.
  first = body.get(0) else ' '
  if first.is_space() or not (name.has(' ') or first is '/' | '0'..='9') {
    spoken(name, body)
  } else {
    none
  }
}

fn is_starred_notice(action: Str) -> Bool {
  starred_openings.any(words => action.starts_with(words))
    or starred_events.any(words => action.contains(words))
    or comings_and_goings.any(words => action.cut_text(words).1 is some(what) and is_room(what))
}

// Someone may also have left "the modem on the desk".
fn is_room(what: Str) -> Bool {
  first = what.trim_start().get(0) else return true
  first is not 'a'..='z' or rooms.any(room => what.starts_with(room))
}

// Whether a colon is in the middle of a notice, and doesn't end a name.
fn is_sentence(before: Str, after: Str) -> Bool {
  before.contains(" topic ") or is_enclosed(before, after)
}

// Whether a colon is between marks that close the line, as in "Bo left the room (quit: bye)."
fn is_enclosed(before: Str, after: Str) -> Bool {
  end = after.trim_end().trim_suffix(".")
  opened = before.count("(") - frowns.sum(frown => before.count(frown))
  (end.ends_with(")") and opened > before.count(")"))
    or (end.ends_with("”") and before.count("“") > before.count("”"))
    or (end.ends_with("\"") and before.count("\"") % 2 == 1)
}

fn spoken(name: Str, body: Str) -> Speech? {
  author = name.trim_chars(rank_marks)
  if starts_with_marks(author) or author.size > longest_name { return none }
  Speech { author, body: body.trim_start() }
}
