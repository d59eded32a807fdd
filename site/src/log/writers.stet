// Decides whether a line is WhatsApp's or not. A WhatsApp name can have almost anything in it, so
// "- Leo -" and "*** Topic is" can be a member in one log, and the start of a notice in another.
// The stamp is asked first, and then the words after it.

// Which program wrote a line, as far as its stamp shows.
pub type Writer = whatsapp | either | other

// What there is to go by in a stamp.
pub data Look {
  is_copied: Bool,  // It has its time first or no year, as only a copy out of WhatsApp does.
  has_date: Bool,
  is_year_first: Bool,
  has_comma: Bool,  // After the date.
  is_square: Bool,
}

// IRC programs put these before a notice.
pub const notice_marks = ascii_set("*-<=>!")

// `rest` is all that follows the stamp's time and its brackets.
pub fn Look.writer(self, rest: Str) -> Writer {
  if @is_copied { return :whatsapp }
  if not @has_date { return :other }
  of_dated_stamp(rest.starts_with("- "), @is_square, @has_comma, @is_year_first)
}

// Android puts a dash after a stamp, and an iPhone puts it in square brackets. So do some IRC
// programs, but they don't put a comma after the date, and mostly put the year first.
table of_dated_stamp(
  has_dash: Bool,
  is_square: Bool,
  has_comma: Bool,
  is_year_first: Bool,
) -> Writer {
  false | false | _    | _     => :other
  _     | _     | true | _     => :whatsapp
  true  | false | _    | false => :whatsapp
  true  | false | _    | true  => :either
  _     | true  | _    | false => :either
  _     | true  | _    | true  => :other
}

// Whether `rest` begins with a dash that's the stamp's. An iPhone's stamp has none of its own, so
// after that "- Leo -" is all a name.
pub fn Look.has_dash(self, rest: Str) -> Bool {
  rest.starts_with("- ")
    and not (@is_square and @writer(rest) != :other and is_between_dashes(rest))
}

fn is_between_dashes(rest: Str) -> Bool {
  name = rest.cut_text(": ").0
  name.ends_with("-") and name.get(2) is not some('-' | '<')
}

// What's before and after the colon that ends a WhatsApp name. It's none if the line isn't to be
// read as WhatsApp's.
pub fn cut_as_whatsapp(text: Str, writer: Writer) -> (Str, Str)? {
  if writer == :other { return none }
  (before, after) = text.cut_text(": ")
  start = if after is none { try before.strip_suffix(":") } else { before }
  if starts_as_irc(start, writer) { none } else { (start, after else "") }
}

// "*** Topic is" begins a notice, but "- Leo -" is a name.
fn starts_as_irc(start: Str, writer: Writer) -> Bool {
  has_nick = start.starts_with("<") and start.trim_end_chars(notice_marks).has('>')
  is_marked = starts_with_marks(start) and start.trim_end_chars(notice_marks) == start
  has_nick or start.has('\t') or (writer == :either and is_marked)
}

pub fn starts_with_marks(text: Str) -> Bool { text.cut(' ').0.trim_chars(notice_marks).is_empty() }
