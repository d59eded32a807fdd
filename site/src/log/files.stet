// Joins several files, such as one for each month, into one log.
import ./reader
import ./stamps

pub data LogFile { name: Text, text: Text }

// Each file starts with a byte order mark, which tells the reader that a message can't go on there.
pub fn join(files: [LogFile]) -> Text {
  in_order(files).map(file => "\u{feff}{from_first_word(file.text)}").join("\n")
}

fn from_first_word(text: Str) -> Str {
  var rest = text.trim_start()
  while rest.strip_prefix("\u{feff}") is some(after) { rest = after.trim_start() }
  rest
}

// They go by their dates, and by their names where those are the same or a file has none.
fn in_order(files: [LogFile]) -> List<LogFile> {
  claim is_permutation(result, files)

  var ordered = files.sorted_by(file => with_numbers_padded(file.name))
  if ordered.any(has_undated_messages) { return ordered }

  is_month_first = stamps.are_month_first(ordered.flat_map(file => reader.dates_in(file.text)))
  ordered.sort_by(file => middle_day(file, is_month_first))
  ordered
}

fn has_undated_messages(file: LogFile) -> Bool {
  reader.dates_in(file.text).is_empty() and not reader.read_log(file.text).messages.is_empty()
}

// A file's first date may be a stray, but its middle one seldom is.
fn middle_day(file: LogFile, is_month_first: Bool) -> Int {
  days = reader.dates_in(file.text).filter_map(date => date.day_number(is_month_first)).sorted()
  days.get(days.size / 2) else 0
}

// This puts 2.log before 10.log.
fn with_numbers_padded(name: Str) -> List<u8> {
  name.bytes.chunks_by(byte => byte.is_digit()).flat_map(run => {
    List.filled(if run[0].is_digit() { max(20 - run.size, 0) } else { 0 }, u8('0')) + run
  })
}
