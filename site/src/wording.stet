// How times and dates are put into words. They're the log's own, so no time zone comes into it.
import time
import ./log/message { day, hour, minute }

const weekdays: [Str; 7] = ["Mon", "Tue", "Wed", "Thu", "Fri", "Sat", "Sun"]

// Rounded down. Many logs have no seconds, so a wait of 0 is only known to be under a minute.
pub fn wait(seconds: Int) -> Text {
  if seconds == 0 { return "<1 min" }
  if seconds < minute { return "{seconds} s" }
  if seconds < 5 * minute {
    return with_rest("{seconds / minute} min", seconds % minute, "s")
  }

  if seconds < hour { return "{seconds / minute} min" }
  if seconds < 2 * day {
    return with_rest("{seconds / hour} h", seconds % hour / minute, "min")
  }

  "{(seconds / day).with_commas()} days"
}

pub fn wait_if_known(seconds: Int?) -> Text { seconds.map(wait) else "–" }

fn with_rest(start: Str, rest: Int, unit: Str) -> Text {
  if rest == 0 { start } else { "{start} {rest} {unit}" }
}

pub fn clock(at: Int) -> Text {
  "{(at % day / hour).zero_pad(2)}:{(at % hour / minute).zero_pad(2)}"
}

// A log with no dates of its own has its days numbered.
pub fn date(at: Int) -> Text {
  if is_undated(at) { "Day {at / day + 1}" } else { "{date_of(at).day} {month(at)}" }
}

pub fn long_date(at: Int) -> Text {
  if is_undated(at) { date(at) } else { "{weekdays[(at / day + 3) % 7]} {date(at)}" }
}

pub fn month(at: Int) -> Text {
  if is_undated(at) { return date(at) }
  "{time.month_names[date_of(at).month - 1][..3]} {date_of(at).year}"
}

pub fn year(at: Int) -> Text {
  if is_undated(at) { date(at) } else { "{date_of(at).year}" }
}

pub fn moment(at: Int) -> Text { "{date(at)}, {clock(at)}" }

pub fn dates(first: Int, last: Int) -> Text {
  if first / day == last / day { date(first) } else { "{date(first)} to {date(last)}" }
}

pub fn date_of(at: Int) -> time.Date { time.date(Moment.from_ms(at * 1000)) }

fn is_undated(at: Int) -> Bool { at < 10 * 365 * day }

expect [0, 59, 60, 95, 301, 3600, 7500, 3 * day].map(wait)
  == ["<1 min", "59 s", "1 min", "1 min 35 s", "5 min", "1 h", "2 h 5 min", "3 days"]

expect long_date(1_551_734_100) == "Mon 4 Mar 2019" and moment(day + 65) == "Day 2, 00:01"
