// Tells what someone said from a notice, by the part of a line that follows its stamp.

pub data Speech { author: Str, body: Str }

pub const notice_marks = ascii_set("*-<=>!")
pub const rank_marks = ascii_set(" @+%~&")

const longest_name = 64

// Some programs put a star before a notice, just as they do before a member's action.
const starred_openings: [Str; 11] = [
  "Joins:",
  "Parts:",
  "Quits:",
  "Now talking ",
  "Topic is ",
  "Topic for ",
  "Set by ",
  "Disconnected",
  "Attempting to rejoin ",
  "Rejoined channel ",
  "Retrieving #",
]

const starred_events: [Str; 7] = [
  "has quit",
  " Quit (",
  "sets mode",
  "is now known as",
  "was kicked by",
  "changes topic to",
  "has changed the topic",
]

const comings_and_goings: [Str; 2] = ["has joined", "has left"]
const rooms: [Str; 4] = [" the channel", " the room", " the chat", " channel"]

// Reads "<ana> hola", "ana: hola", "* ana waves", or a name and its words with a tab between them.
pub fn read_speech(text: Str) -> Speech? {
  if text.starts_with("* ") or text.starts_with("*\t") {
    action = text[2..].trim()
    return if is_starred_notice(action) { none } else { spoken(action.cut(' ').0, text) }
  }

  if text.strip_prefix("<") is some(inside) and inside.cut('>') is (name, some(body)) {
    return spoken(name, body)
  }

  if text.cut('\t') is (name, some(body)) and not name.has(':') { return spoken(name, body) }
  (name, some(body)) = text.cut(':') else return none
  if name.contains(" topic ") or is_enclosed(name, body) { return none }

  // With no space after it, the colon may be in a notice's web address or time.
  first = body.get(0) else ' '
  if first.is_space() or not (name.has(' ') or first is '/' | '0'..='9') {
    spoken(name, body)
  } else {
    none
  }
}

fn is_starred_notice(action: Str) -> Bool {
  starred_openings.any(words => action.starts_with(words))
    or starred_events.any(words => action.contains(words))
    or comings_and_goings.any(words => action.cut_text(words).1 is some(what) and is_room(what))
}

// Someone may also have left "the modem on the desk".
fn is_room(what: Str) -> Bool {
  first = what.trim_start().get(0) else return true
  first is not 'a'..='z' or rooms.any(room => what.starts_with(room))
}

// Whether a colon is between marks that close the line, as in "Bo left the room (quit: bye)."
fn is_enclosed(before: Str, after: Str) -> Bool {
  end = after.trim_end().trim_suffix(".")
  (end.ends_with(")") and before.count("(") > before.count(")"))
    or (end.ends_with("”") and before.count("“") > before.count("”"))
    or (end.ends_with("\"") and before.count("\"") % 2 == 1)
}

fn spoken(name: Str, body: Str) -> Speech? {
  author = name.trim_chars(rank_marks)
  is_notice = author.cut(' ').0.trim_chars(notice_marks).is_empty()
  if is_notice or author.size > longest_name { return none }
  Speech { author, body: body.trim_start() }
}
