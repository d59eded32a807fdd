// Turns the text of a log into its messages, in the order that the log has them.
import ./message { Message, Seconds, day, minute }
import ./stamps { Stamp, Style, WrittenDate }
import ./writers { notice_marks }

// Skipped lines are those that are in no message, such as "Ana has joined". Blank ones don't count.
pub data Reading {
  messages: List<Message> = [],
  skipped_lines: Int = 0,
  spans: ProofOnly<List<Span>> = proof_only([]),  // For each message, the lines that it came from.
  first_date: WrittenDate? = none,
  is_dated_throughout: Bool = false,  // No message comes before the first date.
  own_dates: List<WrittenDate> = [],  // Those that have a say in whether the month comes first.
  ends_at: Seconds = 0,
}

// What a file takes from the others that it's opened with. `starts_at` holds until its first date.
pub data Setting { is_month_first: Bool? = none, starts_at: Seconds = 0 }

pub data Span { from: Int, to: Int }

// How a log writes its stamps, which no single line can settle.
data Habits { usual_style: Style?, own_dates: List<WrittenDate>, starts_time_first: Bool }

type Reader {
  habits: Habits,
  is_month_first: Bool,
  day_number: Int,
  time_of_day: Int,
  reading: Reading = Reading {},
  open_style: Style? = none,  // That of the last message's stamp, until that message ends.
  blank_lines: Text = "",     // These join the message only if more of it follows them.
}

const last_day = 2_932_896  // 31 December 9999.

// Any more stamped lines than these in a row are no paste, but the log going on in another style.
// A member may paste a whole screen of some program's timed output, or of WhatsApp.
const longest_dated_paste = 20
const longest_undated_paste = 1000

const session_lines: [Str; 9] = [
  "--- Day changed", "--- Log opened", "--- Log closed", "Session Start:", "Session Close:",
  "Session Time:", "Session Ident:", "**** BEGIN LOGGING", "**** ENDING LOGGING",
]

pub fn read_log(log: Str, setting: Setting = Setting {}) -> Reading {
  spec own_lines = log.lines().map(line => line.trim_prefix("\u{feff}"))
  claim keeps_wording_and_order(result, own_lines, own_lines.size)
  claim counts_what_it_leaves_out(result, own_lines, own_lines.size)
  claim starts_where_someone_speaks(
    result,
    own_lines,
    own_lines.map(stamps.read_stamp),
    own_lines.size,
    habits_of(own_lines, own_lines.map(stamps.read_stamp)),
  )
  claim leaves_out_no_speaker(result, own_lines, own_lines.map(stamps.read_stamp), own_lines.size)
  claim cuts_nothing_short(
    result,
    own_lines,
    own_lines.map(stamps.read_stamp),
    log.lines().map(starts_file),
    own_lines.size,
  )

  // Where files were joined end to end, a byte order mark would hide a stamp.
  is_first = log.lines().map(starts_file)
  lines = log.lines().map(line => line.trim_prefix("\u{feff}"))
  found = lines.map(stamps.read_stamp)
  habits = habits_of(lines, found)
  var reader = Reader {
    habits,
    is_month_first: setting.is_month_first else stamps.are_month_first(habits.own_dates),
    day_number: setting.starts_at / day,
    time_of_day: setting.starts_at % day,
  }

  for i in 0..lines.size {
    invariant reader.has_read(lines, found, is_first, i) and reader.habits == habits

    reader.read_line(lines, found, is_first, i)
  }

  Reading {
    ..reader.reading,
    own_dates: habits.own_dates,
    ends_at: reader.day_number * day + reader.time_of_day,
  }
}

fn starts_file(line: Str) -> Bool { line.starts_with("\u{feff}") }

fn is_session_line(line: Str) -> Bool { session_lines.any(start => line.starts_with(start)) }

fn habits_of(lines: [Str], found: [Stamp?]) -> Habits {
  // A few messages that were copied out of WhatsApp, in a log that didn't start so, are quotations.
  opening = found.first_where(line => line is some(stamp) and stamp.speech() is not none)
  starts_time_first = opening is some(some(stamp)) and stamp.style.is_time_first
  are_quoted = not starts_time_first
    and found.count(line => line?.style.is_time_first == true) <= longest_dated_paste

  // Any line may begin with a date or a time, so a bare stamp has a say only if someone speaks.
  var uses = Map<Style, Int>(), dates = List<WrittenDate>()
  for line in found {
    stamp = line else continue
    if stamp.style.is_time_first and are_quoted { continue }
    is_spoken = stamp.speech() is not none
    if is_spoken { uses.get_or_insert(stamp.style, 0) += 1 }
    if stamp.date is some(date)
        and (is_spoken or stamp.style.is_bracketed or stamp.style.has_dash) {
      dates.push(date)
    }
  }

  usual_style = uses.keys().max_by(style => uses[style])
  if usual_style?.has_date != true { dates.append(lines.filter_map(stamps.read_date_line)) }

  // They may yet be messages, as after a notice, so they settle the order if nothing else can.
  if are_quoted and dates.is_empty() {
    dates =
      found.filter_map(line => if line?.style.is_time_first == true { line?.date } else { none })
  }

  Habits { usual_style, own_dates: dates, starts_time_first }
}

fn Reader.read_line(edit self, lines: [Str], found: [Stamp?], is_first: [Bool], number: Int) {
  proved require 0 <= number < lines.size == found.size and is_first.size == lines.size
  proved require @has_read(lines, found, is_first, number)
  claim @habits == old @habits
  claim keeps_wording_and_order(@reading, lines, number + 1)
  claim counts_what_it_leaves_out(@reading, lines, number + 1)
  claim starts_where_someone_speaks(@reading, lines, found, number + 1, @habits)
  claim cuts_nothing_short(@reading, lines, found, is_first, number + 1)
  claim @knows_its_place(lines, found, number + 1)

  line = lines[number]
  if line.is_blank() { return @blank_lines.add("\n{line}") }
  if is_first[number] { @open_style = none }

  if found[number] is some(stamp) and @believes(stamp, found[number + 1..]) {
    @set_clock(stamp)
    said = stamp.speech() else return @skip()
    at = @day_number * day + @time_of_day
    @reading.messages.push(Message { at, author: said.author, body: said.body, source: line })
    @reading.spans = proof_only(@reading.spans + [Span { from: number, to: number + 1 }])
    @open_style = stamp.style
  } else if found[number] is none and is_session_line(line) {
    if stamps.find_named_date(line) is some(date) { @start_day(date) }
    @skip()
  } else if found[number] is none
      and @heeds_date_lines()
      and stamps.read_date_line(line) is some(date) {
    @start_day(date)
    @skip()
  } else if @open_style is not none and edit @reading.messages.last() is some(last) {
    last.body.add("{@blank_lines}\n{line}")
    last.source.add("{@blank_lines}\n{line}")
    spec latest = @reading.spans.size - 1
    @reading.spans = proof_only(
      @reading.spans.with_item_at(latest, Span {
        from: @reading.spans[latest].from,
        to: number + 1,
      })
    )
  } else {
    @skip()
  }

  @blank_lines = ""
}

// A message can have a line such as "10:30 suits me" or "5/3/19 10:30 meeting: bring cables", and
// that mustn't be mistaken for a stamp. `later` has the stamps of the lines below.
fn Reader.believes(self, stamp: Stamp, later: [Stamp?]) -> Bool {
  claim result
    or stamp.speech() is none
    or (@open_style is some(around) and could_be_typed(stamp.style, around, @habits))

  style = stamp.style
  if @open_style is some(around)
      and could_be_typed(style, around, @habits)
      and is_soon_over(style, around, later) {
    return false
  }

  if stamp.speech() is not none { return true }

  // It's either a notice, or more of the message.
  if style.is_bracketed or notice_marks.has(stamp.rest.get(0) else ' ') { return true }
  style.has_date
    and (style.has_dash or (@open_style else style) == style or next_speaker_style(later) == style)
}

fn could_be_typed(style: Style, around: Style, habits: Habits) -> Bool {
  if style.is_time_first and not (around.is_time_first or habits.starts_time_first) { return true }
  style.is_plainer_than(around) and habits.usual_style != style
}

// Whether the log goes back to the style `around` before a paste would have ended. At the end of
// the log there's no telling, and a stamp is doubted only if it has lost its date, or is one of a
// few that were copied out of WhatsApp.
fn is_soon_over(style: Style, around: Style, later: [Stamp?]) -> Bool {
  has_lost_date = around.has_date and not style.has_date
  longest = if has_lost_date or style.is_time_first {
    longest_undated_paste
  } else {
    longest_dated_paste
  }

  var count = 1
  for line in later {
    stamp = line else continue
    if stamp.style == around { return true }
    count += 1
    if count > longest { return false }
  }

  has_lost_date or (style.is_time_first and count <= longest_dated_paste)
}

// It looks only a little way ahead, since it's asked about each line of a long paste.
fn next_speaker_style(later: [Stamp?]) -> Style? {
  for line in later.first_items(longest_dated_paste) {
    if line is some(stamp) and stamp.speech() is not none { return stamp.style }
  }

  none
}

// A date by itself starts a day, unless it's in a message of a log that dates each line.
fn Reader.heeds_date_lines(self) -> Bool {
  not (@open_style?.has_date == true and @habits.usual_style?.has_date == true)
}

fn Reader.set_clock(edit self, stamp: Stamp) {
  if stamp.date is some(date) {
    @start_day(date)
  } else if stamp.time_of_day < @time_of_day - 5 * minute {
    // A smaller step back is only a clock being put right.
    @day_number = min(@day_number + 1, last_day)
  }

  @time_of_day = stamp.time_of_day
}

fn Reader.start_day(edit self, date: WrittenDate) {
  @day_number = date.day_number(@is_month_first) else return
  @time_of_day = 0
  if @reading.first_date is none {
    @reading.first_date = date
    @reading.is_dated_throughout = @reading.messages.is_empty()
  }
}

fn Reader.skip(edit self) {
  @reading.skipped_lines += 1
  @open_style = none
}

// Each message's text is a run of the log's lines, unchanged. The runs come in the log's order, and
// never overlap. Here and below, only the lines before `end` have been read.
spec fn keeps_wording_and_order(reading: Reading, lines: [Str], end: Int) -> Bool {
  reading.spans.size == reading.messages.size
    and (every i, span in reading.spans {
      0 <= span.from < span.to <= end <= lines.size
        and reading.messages[i].source == lines[span.from..span.to].join("\n")
    })
    and every i in 1..reading.spans.size { reading.spans[i - 1].to <= reading.spans[i].from }
}

// Every line that isn't blank is either in a message or in the count that members are shown.
spec fn counts_what_it_leaves_out(reading: Reading, lines: [Str], end: Int) -> Bool {
  reading.skipped_lines + reading.spans.sum(span => written_between(lines, span.from, span.to))
    == written_between(lines, 0, end)
}

spec fn written_between(lines: [Str], from: Int, to: Int) -> Int {
  if 0 <= from <= to <= lines.size { lines[from..to].count(line => not line.is_blank()) } else { 0 }
}

// A message starts only at a line that has a stamp and a speaker. Each such line starts one, unless
// it's inside a message, and either its stamp is plainer than that one's and isn't in the usual
// style, or it was copied out of WhatsApp into a log that doesn't start so.
spec fn starts_where_someone_speaks(
  reading: Reading,
  lines: [Str],
  found: [Stamp?],
  end: Int,
  habits: Habits,
) -> Bool {
  every i in 0..min(end, min(lines.size, found.size)) {
    if not lines[i].is_blank() and found[i] is some(stamp) and stamp.speech() is not none {
      any span in reading.spans {
        span.from == i
          or (0 <= span.from < i < span.to
            and found[span.from] is some(around)
            and could_be_typed(stamp.style, around.style, habits))
      }
    } else {
      every span in reading.spans { span.from != i }
    }
  }
}

// The harm to rule out: what someone said is counted as a notice.
spec fn leaves_out_no_speaker(reading: Reading, lines: [Str], found: [Stamp?], end: Int) -> Bool {
  every i in 0..min(end, min(lines.size, found.size)) {
    if not lines[i].is_blank() and found[i] is some(stamp) and stamp.speech() is not none {
      any span in reading.spans { span.from <= i < span.to }
    }
  }
}

// A message goes on until a line that has a stamp, or that starts a file, a session or a day.
spec fn cuts_nothing_short(
  reading: Reading,
  lines: [Str],
  found: [Stamp?],
  is_first: [Bool],
  end: Int,
) -> Bool {
  every span in reading.spans {
    every next in max(span.to, 0)..min(end, min(lines.size, found.size)) {
      if not lines[next].is_blank() and written_between(lines, span.to, next) == 0 {
        found[next] is not none
          or is_first.get(next) == true
          or is_session_line(lines[next])
          or stamps.read_date_line(lines[next]) is not none
      }
    }
  }
}

spec fn Reader.has_read(self, lines: [Str], found: [Stamp?], is_first: [Bool], end: Int) -> Bool {
  keeps_wording_and_order(@reading, lines, end)
    and counts_what_it_leaves_out(@reading, lines, end)
    and starts_where_someone_speaks(@reading, lines, found, end, @habits)
    and cuts_nothing_short(@reading, lines, found, is_first, end)
    and @knows_its_place(lines, found, end)
}

// Only the last message can still be open, and then just blank lines have come since.
spec fn Reader.knows_its_place(self, lines: [Str], found: [Stamp?], end: Int) -> Bool {
  (every i, span in @reading.spans {
    (written_between(lines, span.to, end) == 0)
      == (@open_style is not none and i == @reading.spans.size - 1)
  })
    and if @open_style is some(style) {
      @reading.spans.last() is some(span)
        and found.get(span.from) is some(some(stamp))
        and stamp.style == style
        and lines[span.from..end].join("\n") == lines[span.from..span.to].join("\n") + @blank_lines
    }
}
