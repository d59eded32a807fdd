// Turns the text of a log into its messages, in the order that the log has them.
import ./message { Message, day, minute }
import ./stamps { Stamp, WrittenDate }

// Skipped lines are those that are in no message, such as "Ana has joined". Blank ones don't count.
pub data Reading { messages: List<Message> = [], skipped_lines: Int = 0 }

pub data Speech { author: Str, body: Str }

// How a log writes its dates, which no single line can settle.
data Habits { has_dated_lines: Bool, is_month_first: Bool }

type Reader {
  habits: Habits,
  reading: Reading = Reading {},
  day_number: Int = 0,
  time_of_day: Int = 0,
  is_in_message: Bool = false,
  is_stamp_set_off: Bool = false,  // Whether that message's stamp has brackets or a dash.
  blank_lines: Text = "",          // These join the message only if more of it follows them.
}

const last_day = 2_932_896  // 31 December 9999.
const longest_name = 64
const rank_marks = ascii_set(" @+%~&")
const notice_marks = ascii_set("*-<=>!")

const session_lines: [Str; 8] = [
  "--- Day changed", "--- Log opened", "--- Log closed", "Session Start:", "Session Close:",
  "Session Time:", "Session Ident:", "**** BEGIN LOGGING",
]

const comings_and_goings: [Str; 8] = [
  "has joined", "has left", "has quit", "sets mode", "is now known as", "Joins:", "Parts:",
  "Quits:",
]

pub fn read_log(log: Str) -> Reading {
  lines = lines_of(log)
  found = lines.map(stamps.read_stamp)
  var reader = Reader { habits: habits_of(found) }
  for i, line in lines { reader.read_line(line, found[i]) }
  reader.reading
}

// Files that were joined end to end have byte order marks in the middle, which would hide a stamp.
fn lines_of(log: Str) -> List<Str> { log.lines().map(line => line.trim_prefix("\u{feff}")) }

fn habits_of(found: [Stamp?]) -> Habits {
  // Only lines that someone speaks in have a say, since any line may begin with a date or a time.
  var dated = 0, undated = 0, is_month_first = false
  for line in found {
    stamp = line else continue
    if stamp.date is some(date) and date.needs_month_first() { is_month_first = true }
    if read_speech(stamp.rest) is none { continue }
    if stamp.date is none { undated += 1 } else { dated += 1 }
  }

  Habits { has_dated_lines: dated >= max(1, undated), is_month_first }
}

fn Reader.read_line(edit self, line: Str, found: Stamp?) {
  if line.is_blank() { return @blank_lines.add("\n{line}") }

  if found is some(stamp) and @believes(stamp) {
    @set_clock(stamp)
    speech = read_speech(stamp.rest) else return @skip()
    at = @day_number * day + @time_of_day
    @reading.messages.push(Message { at, author: speech.author, body: speech.body, source: line })
    @is_in_message = true
    @is_stamp_set_off = stamp.is_bracketed or stamp.has_dash
  } else if session_lines.any(start => line.starts_with(start)) {
    if stamps.find_named_date(line) is some(date) { @start_day(date) }
    @skip()
  } else if not @habits.has_dated_lines and stamps.read_date_line(line) is some(date) {
    @start_day(date)
    @skip()
  } else if @is_in_message and edit @reading.messages.last() is some(last) {
    last.body.add("{@blank_lines}\n{line}")
    last.source.add("{@blank_lines}\n{line}")
  } else {
    @skip()
  }

  @blank_lines = ""
}

// A message can have a line such as "10:30 suits me", and that mustn't be mistaken for a stamp. Nor
// must "5/3/19 10:30 at the club", if the message's own stamp shows that a notice wouldn't be so
// bare.
fn Reader.believes(self, stamp: Stamp) -> Bool {
  if stamp.date is none and @habits.has_dated_lines { return false }
  if stamp.date is not none and (stamp.has_dash or not (@is_in_message and @is_stamp_set_off)) {
    return true
  }

  stamp.is_bracketed
    or read_speech(stamp.rest) is not none
    or notice_marks.has(stamp.rest.get(0) else ' ')
}

fn Reader.set_clock(edit self, stamp: Stamp) {
  if stamp.date is some(date) {
    @start_day(date)
  } else if stamp.time_of_day < @time_of_day - 5 * minute {
    // A smaller step back is only a clock being put right.
    @day_number = min(@day_number + 1, last_day)
  }

  @time_of_day = stamp.time_of_day
}

fn Reader.start_day(edit self, date: WrittenDate) {
  @day_number = date.day_number(@habits.is_month_first) else return
  @time_of_day = 0
}

fn Reader.skip(edit self) {
  @reading.skipped_lines += 1
  @is_in_message = false
}

// Reads "<ana> hola", "ana: hola", "* ana waves", or a name and its words with a tab between them.
pub fn read_speech(text: Str) -> Speech? {
  if text.strip_prefix("* ") is some(action) {
    if comings_and_goings.any(words => action.contains(words)) { return none }
    return spoken(action.trim_start().cut(' ').0, text)
  }

  if text.strip_prefix("<") is some(inside) and inside.cut('>') is (name, some(body)) {
    return spoken(name, body)
  }

  if text.cut('\t') is (name, some(body)) and not name.has(':') { return spoken(name, body) }
  (name, some(body)) = text.cut(':') else return none

  // With no space after it, the colon may be in a notice's web address or time.
  first = body.get(0) else ' '
  if first.is_space() or not (name.has(' ') or first is '/' | '0'..='9') {
    spoken(name, body)
  } else {
    none
  }
}

fn spoken(name: Str, body: Str) -> Speech? {
  author = name.trim_chars(rank_marks)
  is_notice = author.cut(' ').0.trim_chars(notice_marks).is_empty()
  if is_notice or author.size > longest_name { return none }
  Speech { author, body: body.trim_start() }
}
