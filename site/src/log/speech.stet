// Tells what someone said from a notice, by the part of a line that follows its stamp.
import unicode

pub data Speech { author: Str, body: Str }

// Which program wrote a line, as far as its stamp shows.
pub type Writer = whatsapp | either | other

pub const notice_marks = ascii_set("*-<=>!")
pub const rank_marks = ascii_set(" @+%~&")

const longest_name = 64

// Some programs put a star before a notice, just as they do before a member's action.
const starred_openings: [Str; 11] = [
  "Joins:",
  "Parts:",
  "Quits:",
  "Now talking ",
  "Topic is ",
  "Topic for ",
  "Set by ",
  "Disconnected",
  "Attempting to rejoin ",
  "Rejoined channel ",
  "Retrieving #",
]

const starred_events: [Str; 7] = [
  "has quit",
  " Quit (",
  "sets mode",
  "is now known as",
  "was kicked by",
  "changes topic to",
  "has changed the topic",
]

const comings_and_goings: [Str; 2] = ["has joined", "has left"]
const rooms: [Str; 4] = [" the channel", " the room", " the chat", " channel"]
const frowns: [Str; 4] = [":(", ":-(", ":'(", "=("]  // These open no bracket.

// A WhatsApp name can have anything in it but a colon and a space.
pub fn read_speech(text: Str, writer: Writer) -> Speech? {
  if writer == :other { return read_irc(text) }
  (before, after) = text.cut_text(": ")
  if after is none and not text.ends_with(":") { return read_irc(text) }

  start = if after is none { before.trim_suffix(":") } else { before }
  if starts_as_irc(start, writer) { return read_irc(text) }

  (name, body) = (start.trim(), (after else "").trim_start())
  is_long = name.size > longest_name and unicode.grapheme_count(name) > longest_name
  if name.is_empty() or is_long or is_sentence(name, body) { return none }
  Speech { author: name, body }
}

// `start` is what's before the colon. "*** Topic is" begins a notice, but "- Leo -" is a name.
fn starts_as_irc(start: Str, writer: Writer) -> Bool {
  has_nick = start.starts_with("<") and start.trim_end_chars(notice_marks).has('>')
  is_marked = starts_with_marks(start) and start.trim_end_chars(notice_marks) == start
  has_nick or start.has('\t') or (writer == :either and is_marked)
}

// Reads "<ana> hola", "ana: hola", "* ana waves", or a name and its words with a tab between them.
fn read_irc(text: Str) -> Speech? {
  if text.starts_with("* ") or text.starts_with("*\t") {
    action = text[2..].trim()
    return if is_starred_notice(action) { none } else { spoken(action.cut(' ').0, text) }
  }

  if text.strip_prefix("<") is some(inside) and inside.cut('>') is (name, some(body)) {
    return spoken(name, body)
  }

  if text.cut('\t') is (name, some(body)) and not name.has(':') { return spoken(name, body) }
  (name, some(body)) = text.cut(':') else return none
  if is_sentence(name, body) { return none }

  // With no space after it, the colon may be in a notice's web address or time.
  first = body.get(0) else ' '
  if first.is_space() or not (name.has(' ') or first is '/' | '0'..='9') {
    spoken(name, body)
  } else {
    none
  }
}

fn is_starred_notice(action: Str) -> Bool {
  starred_openings.any(words => action.starts_with(words))
    or starred_events.any(words => action.contains(words))
    or comings_and_goings.any(words => action.cut_text(words).1 is some(what) and is_room(what))
}

// Someone may also have left "the modem on the desk".
fn is_room(what: Str) -> Bool {
  first = what.trim_start().get(0) else return true
  first is not 'a'..='z' or rooms.any(room => what.starts_with(room))
}

// Whether a colon is in the middle of a notice, and doesn't end a name.
fn is_sentence(before: Str, after: Str) -> Bool {
  before.contains(" topic ") or is_enclosed(before, after)
}

// Whether a colon is between marks that close the line, as in "Bo left the room (quit: bye)."
fn is_enclosed(before: Str, after: Str) -> Bool {
  end = after.trim_end().trim_suffix(".")
  opened = before.count("(") - frowns.sum(frown => before.count(frown))
  (end.ends_with(")") and opened > before.count(")"))
    or (end.ends_with("”") and before.count("“") > before.count("”"))
    or (end.ends_with("\"") and before.count("\"") % 2 == 1)
}

fn starts_with_marks(text: Str) -> Bool { text.cut(' ').0.trim_chars(notice_marks).is_empty() }

fn spoken(name: Str, body: Str) -> Speech? {
  author = name.trim_chars(rank_marks)
  if starts_with_marks(author) or author.size > longest_name { return none }
  Speech { author, body: body.trim_start() }
}
