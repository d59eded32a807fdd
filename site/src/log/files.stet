// Reads several files, such as one for each month, as one log.
import ./merging { Line, line_of }
import ./message { Message, Seconds }
import ./reader { Reading, Setting }
import ./stamps { WrittenDate }

pub data LogFile { name: Text, text: Text }

// Repeats are the messages that were left out because another file has them.
pub data Combined { messages: List<Message>, skipped_lines: Int, repeats: Int }

// Their texts, in the order of their names.
pub fn texts(files: [LogFile]) -> List<Text> {
  files
    .sorted_by(file => with_numbers_padded(file.name))
    .map(file => Text(from_first_word(file.text)))
}

pub fn read(texts: [Text]) -> Combined {
  claim if texts is [only] { result.messages == reader.read_log(only).messages }

  if texts is [only] {
    reading = reader.read_log(only)
    return Combined { messages: reading.messages, skipped_lines: reading.skipped_lines, repeats: 0 }
  }

  readings = read_each(texts)
  var messages = combine(readings)
  keep_times_alone(edit messages, readings)
  Combined {
    skipped_lines: readings.sum(it => it.skipped_lines),
    repeats: readings.sum(it => it.messages.size) - messages.size,
    messages,
  }
}

// Files with dates are merged. One with none is kept whole, after the file that's before it.
fn combine(readings: [Reading]) -> List<Message> {
  var messages = merging.merge(readings.filter(is_dated).map(it => it.messages))
  var place = 0, follows: Message? = none
  for reading in readings {
    if is_dated(reading) {
      if reading.messages.last() is some(last) { follows = last }
      continue
    }

    if follows.take() is some(last) {
      found = messages.find_last_where(it => it.at == last.at and line_of(it) == line_of(last))
      place = 1 + (found else panic("merging loses no line"))
    }

    messages.replace_range(place, place, reading.messages)
    place += reading.messages.size
  }

  messages
}

// A message stands for its repeats too, and members may have corrected any of them.
fn keep_times_alone(edit messages: [Message], readings: [Reading]) {
  var times = Map<Line, List<Seconds>>()
  for reading in readings {
    for message in reading.messages {
      for at in message.times_alone { times.get_or_insert(line_of(message), []).push_unique(at) }
    }
  }

  if times.is_empty() { return }
  for edit message in messages { message.times_alone = times.get(line_of(message)) else [] }
}

fn is_dated(reading: Reading) -> Bool { reading.first_date is not none }

// Each file has the messages that it has alone, and only their dates depend on the others.
fn read_each(texts: [Text]) -> List<Reading> {
  alone = texts.map(text => reader.read_log(text))
  is_month_first = stamps.are_month_first(alone.flat_map(it => it.own_dates))
  var order = List.filled_by(texts.size, file => file)
  if alone.all(it => is_dated(it) or it.messages.is_empty()) {
    order.sort_by(file => alone[file].first_date?.day_number(is_month_first) else 0)
  }

  // Until its first date, a file goes on from the one before. Two with the same first date may be
  // copies, so they go on from the same one.
  var readings = List<Reading>(), clock: Seconds = 0, starts = Map<WrittenDate, Seconds>()
  for file in order {
    if alone[file].first_date is some(date) and not alone[file].is_dated_throughout {
      clock = starts.get_or_insert(date, clock)
    }

    reading = redate(alone[file], texts[file], is_month_first, clock)
    clock = reading.ends_at
    readings.push(reading)
  }

  readings
}

fn redate(alone: Reading, text: Str, is_month_first: Bool, starts_at: Seconds) -> Reading {
  if alone.is_dated_throughout and stamps.are_month_first(alone.own_dates) == is_month_first {
    return alone
  }

  var reading = reader.read_log(text, Setting { is_month_first, starts_at })
  for i, before in alone.messages {
    edit message = reading.messages[i]
    if is_dated(alone) and message.at != before.at { message.times_alone.push(before.at) }
  }

  reading
}

fn from_first_word(text: Str) -> Str {
  var rest = text.trim_start()
  while rest.strip_prefix("\u{feff}") is some(after) { rest = after.trim_start() }
  rest
}

// This puts 2.log before 10.log.
fn with_numbers_padded(name: Str) -> List<u8> {
  name.bytes.chunks_by(byte => byte.is_digit()).flat_map(run => {
    List.filled(if run[0].is_digit() { max(20 - run.size, 0) } else { 0 }, u8('0')) + run
  })
}
