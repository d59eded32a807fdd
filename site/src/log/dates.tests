// Writes dates from eighty years in each order, and expects the same days back.
import time
import ../helpers { archive_of }
import ./message { day, hour }
import ./reader

type Order = day_first | month_first | year_first
type Place = in_stamp | on_own_line

// Days since 1970, from 1985 to 2065.
type Day = Int where 5479 <= it <= 34_699

fn written(number: Int, order: Order) -> Text {
  date = time.Date.from_day_number(number)
  year = (date.year % 100).zero_pad(2)
  match order {
    :day_first => "{date.day}/{date.month}/{year}"
    :month_first => "{date.month}/{date.day}/{year}"
    :year_first => "{date}"
  }
}

test "every message gets its own day, whatever date a member types" (
  drawn: List<Day>,
  typed: Day,
  typed_order: Order,
) {
  // 25 and 26 March 2019 show which way round the log is.
  days = drawn.map(it => Int(it)) + [17_980, 17_981]
  for order in Order.all {
    for place in Place.all {
      lines = days.map(number => match place {
        :in_stamp => "{written(number, order)}, 21:00 - Ana: hola"
        :on_own_line => "--- {written(number, order)} ---\n[21:00] <ana> hola"
      })

      log = "{lines.join("\n")}\n{written(typed, typed_order)} 10:30 at the club"
      expect reader.read_log(log).messages.map(it => Int(it.at))
        == days.map(number => number * day + 21 * hour)
    }
  }
}

// The days that a log's two messages are on, and the wait between them in minutes.
fn after_change_to(date: Str) -> (Text, Text, Int?) {
  log = """
    --- Log opened lun mar 04 20:00:00 2019
    20:00 <Pepe> la pc da 3 pitidos, que puede ser?
    --- Day changed {date}
    20:03 <Chino> > la pc da 3 pitidos <- limpia la ram
    """
  archive = archive_of([log])
  days = archive.chat.messages.map(it => "{time.Date.from_day_number(it.at / day)}")
  (days[0], days[1], archive.time_to_answer(0).map(seconds => seconds / 60))
}

test after_change_to {
  "mar mar 05 2019"   => ("2019-03-04", "2019-03-05", 24 * 60 + 3)
  "mar abr 02 2019"   => ("2019-03-04", "2019-04-02", 29 * 24 * 60 + 3)
  "mié mar 06 2019"   => ("2019-03-04", "2019-03-06", 2 * 24 * 60 + 3)
  "MIE. MAR. 06 2019" => ("2019-03-04", "2019-03-06", 2 * 24 * 60 + 3)
}

// Weeks start on Thursday, as 1970 did.
table Language | days: Str                            | months: Str {
  english      | "Thu Fri Sat Sun Mon Tue Wed"        | "Jan Feb Mar Apr May Jun Jul Aug Sep Oct Nov Dec"
  spanish      | "jue vie sáb dom lun mar mié"        | "ene feb mar abr may jun jul ago sep oct nov dic"
  dotted       | "jue. vie. sab. dom. lun. mar. mie." | "ene. feb. mar. abr. may. jun. jul. ago. sept. oct. nov. dic."
  capital      | "JUE VIE SÁB DOM LUN MAR MIÉ"        | "Ene Feb Mar Abr May Jun Jul Ago Sept Oct Nov Dic"
}

const day_lines: List<Text> = [
  "--- Day changed DATE YEAR",
  "--- Log opened DATE 20:00:00 YEAR",
  "Session Start: DATE 20:00:00 YEAR",
  "Session Time: DATE 00:00:00 YEAR",
  "**** BEGIN LOGGING AT DATE 20:00:00 YEAR",
]

test "a line that opens a log or changes its day gives that day, in either language" (
  number: Day,
  language: Language,
) {
  date = time.Date.from_day_number(number)
  weekday = language.days.words().list()[number % 7]
  month = language.months.words().list()[date.month - 1]
  for line in day_lines {
    written_out = line.replace("DATE", "{weekday} {month} {date.day.zero_pad(2)}")
    log = "{written_out.replace("YEAR", "{date.year}")}\n21:00 <ana> hola"
    expect reader.read_log(log).messages[0].at == number * day + 21 * hour
  }
}

test "Tuesday isn't taken for March in a line whose date can't be read" {
  expect after_change_to(each("mar 02 abr 2019", "mar 02 abril 2019", "mar. avr. 02 2019")).1
    == "2019-03-04"
}
