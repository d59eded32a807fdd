// Reads the dates and times that chat programs write.
import scan { Scanner }
import text_search
import time
import ./message { hour, minute }
import ./speech { Speech, read_speech }
import ./writers { Look, Writer }

// A date's three numbers, in the order they were written. What 4/3/19 means depends on the whole
// log.
pub data WrittenDate { first: Int, second: Int, third: Int }

// How a stamp is written. One program writes all of its stamps in one style.
pub data Style {
  has_date: Bool,
  is_year_first: Bool,
  is_time_first: Bool,  // As in a message that was copied out of WhatsApp.
  has_seconds: Bool,
  is_bracketed: Bool,
  has_dash: Bool,
}

// The start of a line, and then what follows it.
pub data Stamp { date: WrittenDate?, time_of_day: Int, style: Style, writer: Writer, rest: Str }

const digits = ascii_set("0123456789")
const zone_marks = ascii_set("0123456789:.+-Z")
const after_date = ascii_set(" ,T\t")
const rule_marks = ascii_set(" -=*[]#")

// Phones put these in a stamp, where they can't be seen.
const left_to_right_mark = "\u{200e}"
const spaces: [Str; 3] = [" ", "\u{a0}", "\u{202f}"]

// Each month's short names, in English and Spanish.
const months: List<List<Text>> = [
  ["jan", "ene"], ["feb"], ["mar"], ["apr", "abr"], ["may"], ["jun"], ["jul"], ["aug", "ago"],
  ["sep", "sept"], ["oct"], ["nov"], ["dec", "dic"],
]

// Reads a start such as "[21:15]", "2019-03-04 21:15:02", "4/3/19, 9:15 p. m. -" or
// "[21:15, 4/3/2019]".
pub fn read_stamp(line: Str) -> Stamp? { read_start(line, false) }

// A phone copies a message as "[4/3 21:15]". With no year that can't date a message, but it can
// quote one.
pub fn read_pasted_stamp(line: Str) -> Stamp? { read_start(line, true) }

fn read_start(line: Str, may_lack_year: Bool) -> Stamp? {
  var scanner = scan.new(line.trim_prefix(left_to_right_mark))
  is_square = scanner.eat("[")
  is_bracketed = is_square or scanner.eat("(")
  var date = eat_date(edit scanner)
  lacks_year =
    date is none and may_lack_year and is_square and eat_two_numbers(edit scanner) is not none
  has_comma = (date is not none or lacks_year) and scanner.eat_while(after_date).has(',')
  (time_of_day, has_seconds) = try eat_time(edit scanner, is_square)
  is_time_first = is_square and date is none and scanner.eat(",")
  if is_time_first {
    eat_space(edit scanner)
    date = try eat_date(edit scanner)
  }

  if is_bracketed and not (scanner.eat("]") or scanner.eat(")")) { return none }

  rest = line.last_bytes(scanner.remaining()).trim_start()
  (has_date, is_year_first) = (date is not none, (date?.first else 0) > 31)
  look = Look {
    is_copied: lacks_year or is_time_first,
    has_date,
    is_year_first,
    has_comma,
    is_square,
  }

  has_dash = look.has_dash(rest)
  Stamp {
    date,
    time_of_day,
    style: Style { has_date, is_year_first, is_time_first, has_seconds, is_bracketed, has_dash },
    writer: look.writer(rest),
    rest: if has_dash { rest[2..] } else { rest },
  }
}

pub fn Stamp.speech(self) -> Speech? { read_speech(@rest, @writer) }

// Whether it lacks a date, brackets or a dash that the other has.
pub fn Style.is_plainer_than(self, other: Style) -> Bool {
  (other.has_date and not @has_date)
    or (other.is_bracketed and not @is_bracketed)
    or (other.has_dash and not @has_dash)
}

// Reads a line that's only a date, such as "--- 2019-03-04 ---".
pub fn read_date_line(line: Str) -> WrittenDate? {
  var scanner = scan.new(line.trim_chars(rule_marks))
  date = try eat_date(edit scanner)
  if scanner.is_at_end() { date } else { none }
}

// Finds the date in a line such as "Session Start: Mon Mar 04 21:00:00 2019", or "mar abr 02 2019".
pub fn find_named_date(line: Str) -> WrittenDate? {
  words = line.words().list()

  // "mar" is also Tuesday, but then it isn't followed by the day and a time or a year.
  at = try words.find_last_where(word => month_named(word) is not none)
  if not (try words.get(at + 2))[0].is_digit() { return none }
  WrittenDate {
    first: try (try words.last()).to_int(),
    second: try month_named(words[at]),
    third: try (try words.get(at + 1)).to_int(),
  }
}

fn month_named(word: Str) -> Int? {
  name = text_search.fold(word.trim_suffix("."))
  1 + (try months.find_where(names => names.has(name)))
}

// Whether more of these are dates at all with the month first than with the day first.
pub fn are_month_first(dates: [WrittenDate]) -> Bool {
  dates.count(date => date.day_number(true) is not none)
    > dates.count(date => date.day_number(false) is not none)
}

// Counts from 1970, and is none for a date that doesn't exist or is before then.
pub fn WrittenDate.day_number(self, is_month_first: Bool) -> Int? {
  year = match @third {
    0..=69 => 2000 + @third
    70..=99 => 1900 + @third
    else => @third
  }

  date = try if @first > 31 {
    time.Date.of(@first, @second, @third)
  } else if is_month_first {
    time.Date.of(year, @first, @second)
  } else {
    time.Date.of(year, @second, @first)
  }

  if date.year < 1970 { none } else { date.day_number() }
}

// Leaves the scanner where it was if there's no date.
fn eat_date(edit scanner: Scanner) -> WrittenDate? {
  var ahead = copy scanner
  (first, second) = try eat_two_numbers(edit ahead)
  if not eat_date_mark(edit ahead) { return none }
  third = try eat_number(edit ahead)
  scanner = ahead
  WrittenDate { first, second, third }
}

fn eat_two_numbers(edit scanner: Scanner) -> (Int, Int)? {
  var ahead = copy scanner
  first = try eat_number(edit ahead)
  if not eat_date_mark(edit ahead) { return none }
  second = try eat_number(edit ahead)
  scanner = ahead
  (first, second)
}

fn eat_date_mark(edit scanner: Scanner) -> Bool {
  scanner.eat("-") or scanner.eat("/") or scanner.eat(".")
}

// Returns the time of day, and whether it was written with its seconds.
fn eat_time(edit scanner: Scanner, date_may_follow: Bool) -> (Int, Bool)? {
  var hours = try eat_number(edit scanner)
  if not scanner.eat(":") { return none }
  minutes = try eat_number(edit scanner)
  written_seconds = if scanner.eat(":") { eat_number(edit scanner) } else { none }
  seconds = written_seconds else 0
  if hours > 23 or minutes > 59 or seconds > 59 { return none }

  scanner.skip_while(zone_marks)
  if eat_half_of_day(edit scanner, date_may_follow) is some(start) { hours = start + hours % 12 }
  (hours * hour + minutes * minute + seconds, written_seconds is not none)
}

// Reads "AM" or "p. m.", and returns the hour at which that half of the day starts.
fn eat_half_of_day(edit scanner: Scanner, date_may_follow: Bool) -> Int? {
  var ahead = copy scanner
  eat_space(edit ahead)
  is_morning = ahead.eat("a") or ahead.eat("A")
  if not (is_morning or ahead.eat("p") or ahead.eat("P")) { return none }
  if ahead.eat(".") { eat_space(edit ahead) }
  if not (ahead.eat("m") or ahead.eat("M")) { return none }
  _ = ahead.eat(".")

  // In "9:15 amalia: hola", those letters begin a name.
  next = ahead.peek_byte() else ' '
  if not (next is ' ' | '\t' | ']' | ')' or (next == ',' and date_may_follow)) { return none }
  scanner = ahead
  if is_morning { 0 } else { 12 }
}

fn eat_space(edit scanner: Scanner) {
  for space in spaces { _ = scanner.eat(space) }
}

fn eat_number(edit scanner: Scanner) -> Int? {
  written = scanner.eat_while(digits)
  if written.size > 4 { none } else { written.to_int() }
}
