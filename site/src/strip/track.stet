// The messages that are on the strip, laid end to end as they'd be at full size.
import ../log/message { Seconds, day, minute }
import ../rules/archive { Chat }

// These match the sizes in lines.css. The lines are in a fixed-width font so that every row's
// height can be known without drawing it.
pub const line_height = 19.0
pub const character_width = 7.9
pub const row_padding = 10.0

const room_for_date = 44.0
const room_for_pause = 14.0
const pause = 20 * minute

// How a row's text is set. On a narrow screen the name goes above the words.
pub data Setting { columns: Int, has_name_above: Bool }

// A message's position in `shown` is its *place*. Each list here is by place.
pub data Track { shown: List<Int>, times: List<Seconds>, tops: List<F64>, length: F64 }

pub fn Track.new(chat: Chat, take shown: List<Int>, setting: Setting) -> Track {
  times = shown.map(message => chat.times[message])
  var tops = List<F64>(), length = 0.0
  for place, message in shown {
    if place > 0 { length += room_between(times[place - 1], times[place]) }
    tops.push(length)
    lines = line_count(chat.messages[message].body, setting.columns)
    length += row_padding
      + line_height * F64(if setting.has_name_above { lines + 1 } else { lines })
  }

  Track { shown, times, tops, length }
}

fn room_between(earlier: Seconds, later: Seconds) -> F64 {
  if earlier / day != later / day { return room_for_date }
  if later - earlier > pause { room_for_pause } else { 0.0 }
}

pub fn Track.starts_day(self, place: Int) -> Bool {
  place == 0 or @times[place - 1] / day != @times[place] / day
}

// The first place at or after a time, which is one past the end if there's none.
pub fn Track.place_from(self, at: Int) -> Int { @times.partition_point(time => time < at) }

pub fn Track.place_nearest(self, at: Int) -> Int {
  after = min(@place_from(at), @times.size - 1)
  if after > 0 and at - @times[after - 1] < @times[after] - at { after - 1 } else { after }
}

// The place of a message, or of the nearest one that's shown.
pub fn Track.place_of(self, message: Int) -> Int {
  min(@shown.partition_point(other => other < message), @shown.size - 1)
}

// The place where the day with the most messages begins.
pub fn Track.busiest_day(self) -> Int {
  days = @times.chunks_by(at => at / day)
  @place_from((days.max_by(times => times.size) else return 0)[0])
}

// Wraps at spaces as a browser does, and breaks a word that's longer than a line.
fn line_count(text: Str, columns: Int) -> Int {
  if text.size <= columns and not text.has('\n') { return 1 }

  var count = 0
  for line in text.split('\n') {
    var used = 0
    count += 1
    for word in line.split(' ') {
      width = width_of(word)
      if used > 0 and width > 0 and used + width > columns { (count, used) = (count + 1, 0) }
      overflow = max(width - 1, 0) / columns
      count += overflow
      used += width - overflow * columns + 1
    }
  }

  count
}

// Emoji and other symbols come from another font, and can be over twice as wide as a letter.
fn width_of(word: Str) -> Int {
  var width = 0
  for c in word.chars {
    width += if c < '\u{2100}' { 1 } else { 3 }
  }

  width
}

expect line_count("", 10) == 1
  and line_count("señor ñato", 10) == 1
  and line_count("a\n\nb", 10) == 3

expect line_count("aaaaaa bbbbbb cccccc", 10) == 3 and line_count("a {"b".repeat(21)}", 10) == 4
