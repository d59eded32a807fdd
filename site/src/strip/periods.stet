// Cuts the calendar into equal periods, and counts what happened in each.
import time
import ../log/message { day, hour, minute }
import ../rules/archive { Archive }
import ../rules/waits
import ../wording
import ./track { Track }

pub type Period = seconds(Int) | months(Int)

pub data Tally { key start: Int, end: Int, messages: Int, unanswered: Int, median_wait: Int? }

const periods: List<Period> = [
  :seconds(minute), :seconds(5 * minute), :seconds(15 * minute), :seconds(hour), :seconds(6 * hour),
  :seconds(day), :seconds(2 * day), :seconds(7 * day), :months(1), :months(3), :months(12),
  :months(120), :months(1200),
]

// The shortest period that takes at least this many pixels.
pub fn spanning(pixels: F64, pixels_a_second: F64) -> Period {
  periods.first_where(period => F64(period.length()) * pixels_a_second >= pixels)
    else :months(12_000)
}

fn Period.length(self) -> Int {
  match self {
    :seconds(count) => count
    :months(count) => count * 30 * day
  }
}

// The start and end of the period that a time is in.
pub fn Period.around(self, at: Int) -> (Int, Int) {
  match self {
    :seconds(count) => (at - at % count, at - at % count + count)
    :months(count) => {
      date = wording.date_of(at)
      first = (date.year * 12 + date.month - 1) / count * count
      (start_of_month(first), start_of_month(first + count))
    }
  }
}

// When each period starts, after `first` and up to `last`.
pub fn Period.starts_between(self, first: Int, last: Int) -> List<Int> {
  var starts = List<Int>(), next = @around(first).1
  while next <= last {
    starts.push(next)
    next = @around(next).1
  }

  starts
}

// Months are counted from the year 0, and times stay between 1970 and the end of 9999.
fn start_of_month(month: Int) -> Int {
  date = time.Date.of(month / 12, month % 12 + 1, 1) else return time.max_millis / 1000 + 1
  max(date.day_number() * day, 0)
}

pub fn Period.name_of_start(self, start: Int) -> Text {
  match self {
    :seconds(count) => if count < day { wording.moment(start) } else { wording.date(start) }
    :months(count) => if count < 12 { wording.month(start) } else { wording.year(start) }
  }
}

pub fn Period.name(self, start: Int) -> Text {
  is_named_by_start = self == :seconds(day) or self is :months(1 | 12)
  if is_named_by_start { @name_of_start(start) } else { "From {@name_of_start(start)}" }
}

// A period in which nobody spoke has no tally.
pub fn tally(archive: Archive, track: Track, period: Period) -> List<Tally> {
  var tallies = List<Tally>(), place = 0
  while place < track.shown.size {
    (start, end) = period.around(track.times[place])
    next = track.place_from(end)
    inside = track.shown[place..next]
    tallies.push(Tally {
      start,
      end,
      messages: inside.size,
      unanswered: inside.count(message => archive.is_unanswered(message)),
      median_wait: waits.median(inside.filter_map(message => archive.time_to_answer(message))),
    })

    place = next
  }

  tallies
}

test "every time is inside its own period" (at: u32, pick: u8) {
  (start, end) = periods[pick % periods.size].around(at)
  expect 0 <= start <= at < end
}

expect Period.months(3).around(1_551_734_100) == (1_546_300_800, 1_554_076_800)
expect Period.months(12_000).around(time.max_millis / 1000).1 > time.max_millis / 1000
