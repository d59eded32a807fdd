// Reads several files, such as one for each month, as one log.
import ./message { Message, Seconds }
import ./reader { Reading, Setting }
import ./stamps { WrittenDate }

pub data LogFile { name: Text, text: Text }

pub data Combined { messages: List<Message>, skipped_lines: Int }

// Their texts, in the order of their names.
pub fn texts(files: [LogFile]) -> List<Text> {
  files
    .sorted_by(file => with_numbers_padded(file.name))
    .map(file => Text(from_first_word(file.text)))
}

pub fn read(texts: [Text]) -> Combined {
  readings = read_each(texts)
  Combined {
    messages: readings.flat_map(it => it.messages),
    skipped_lines: readings.sum(it => it.skipped_lines),
  }
}

// Each file has the messages that it has alone, and only their dates depend on the others.
fn read_each(texts: [Text]) -> List<Reading> {
  alone = texts.map(text => reader.read_log(text))
  if texts.size == 1 { return alone }

  is_month_first = stamps.are_month_first(alone.flat_map(it => it.own_dates))
  var order = List.filled_by(texts.size, file => file)
  if not alone.any(it => it.first_date is none and not it.messages.is_empty()) {
    order.sort_by(file => alone[file].first_date?.day_number(is_month_first) else 0)
  }

  // Until its first date, a file goes on from the one before. Copies that begin alike start alike.
  var readings = List<Reading>(), clock: Seconds = 0, starts = Map<(WrittenDate, Text), Seconds>()
  for file in order {
    if alone[file].first_date is some(date) and alone[file].messages.first() is some(first) {
      clock = starts.get_or_insert((date, first.source), clock)
    }

    reading = reader.read_log(texts[file], Setting { is_month_first, starts_at: clock })
    clock = reading.ends_at
    readings.push(reading)
  }

  readings
}

fn from_first_word(text: Str) -> Str {
  var rest = text.trim_start()
  while rest.strip_prefix("\u{feff}") is some(after) { rest = after.trim_start() }
  rest
}

// This puts 2.log before 10.log.
fn with_numbers_padded(name: Str) -> List<u8> {
  name.bytes.chunks_by(byte => byte.is_digit()).flat_map(run => {
    List.filled(if run[0].is_digit() { max(20 - run.size, 0) } else { 0 }, u8('0')) + run
  })
}
