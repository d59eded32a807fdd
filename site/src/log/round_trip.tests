// Writes logs as each chat program would, and expects to read back just what was said.
import ../clues/quotations
import ./decoding
import ./files { LogFile }
import ./message { Message, day, hour, minute }
import ./reader

table Form  | start: Str                                     | notice: Str                                 | is_dated: Bool {
  bracketed | "[2019-03-DD HH:MM] <NAME> "                   | "[2019-03-DD HH:MM] *** NAME has joined"    | true
  ranked    | "2019-03-DD HH:MM:00 <@NAME> "                 | "2019-03-DD HH:MM:00 -!- NAME has quit"     | true
  iso       | "2019-03-DDTHH:MM:00.000Z NAME: "              | "2019-03-DDTHH:MM:00.000Z NAME has joined"  | true
  tabbed    | "2019-03-DD HH:MM:00\tNAME\t"                  | "2019-03-DD HH:MM:00\t-->\tNAME has joined" | true
  android   | "DD/3/19, HH:MM - NAME: "                      | "DD/3/19, HH:MM - NAME joined"              | true
  american  | "3/DD/19, hh:MM XM - NAME: "                   | "3/DD/19, hh:MM XM - NAME left"             | true
  iphone    | "\u{200e}[DD/3/19, hh:MM:00\u{202f}XM] NAME: " | "[DD/3/19, hh:MM:00 XM] NAME left"          | true
  copied    | "[HH:MM, DD/3/2019] NAME: "                    | "[HH:MM, DD/3/2019] NAME left"              | true
  copied_us | "[hh:MM XM, 3/DD/2019] NAME: "                 | "[hh:MM XM, 3/DD/2019] NAME left"           | true
  mirc      | "[HH:MM] <NAME> "                              | "[HH:MM] * NAME has joined #club"           | false
  irssi     | "HH:MM < NAME> "                               | "HH:MM -!- NAME has quit"                   | false
  pidgin    | "(HH:MM:00) NAME: "                            | "(HH:MM:00) NAME entered the room."         | false
}

fn Form.is_month_first(self) -> Bool { self is :american | :copied_us }

// Copied lines that came straight after a message in another form would be a quotation in it.
fn Form.opening(self) -> Str {
  if self is :copied | :copied_us { "\u{feff}" } else { "" }
}

table Person | called: Str {
  ana        | "ana"
  yoan       | "Yoan_88"
  chino      | "El Ñato"
}

// The lines that a message may go on with.
type More =
  | words(Text)
  | after_a_gap(Text)
  | quotation(Text)
  | starts_with_a_time
  | starts_with_a_date

data Said {
  who: Person,
  at_minute: u16,
  words: Text,
  more: List<More>,
  has_notice_first: Bool,
  is_new_file: Bool,  // Files that were joined end to end keep their byte order marks.
}

// The dates are from 13 March 2019 on, so that each shows whether the month comes first.
fn time_of(said: Said) -> Int { 17_968 * day + Int(said.at_minute) * minute % (15 * day) }

fn fill_in(pattern: Str, said: Said) -> Text {
  at = time_of(said)
  hours = at % day / hour
  pattern
    .replace("XM", if hours < 12 { "AM" } else { "PM" })
    .replace("DD", "{13 + at / day - 17_968}")
    .replace("HH", hours.zero_pad(2))
    .replace("hh", "{(hours + 11) % 12 + 1}")
    .replace("MM", (at % hour / minute).zero_pad(2))
    .replace("NAME", said.who.called)
}

fn on_one_line(words: Str) -> Text { "y {words.replace("\n", " ").replace("\r", " ")} " }

fn body_of(said: Said, form: Form) -> Text {
  lines = said.more.map(more => match more {
    :words(words) => "\n{on_one_line(words)}"
    :after_a_gap(words) => "\n\n \t\n  {on_one_line(words)}"
    :quotation(words) => "\n> [21:15] <bo> {on_one_line(words)}"
    :starts_with_a_time => "\n10:30 me viene bien"

    // Where stamps are a bare time, this can't be told from a notice.
    :starts_with_a_date if form is :irssi => ""
    :starts_with_a_date => "\n20/3/19 10:30 en el club"
  })

  on_one_line(said.words) + lines.join("")
}

fn write_log(chat: [Said], form: Form) -> Text {
  var log = ""
  for said in chat {
    if said.is_new_file { log.add("\n\u{feff}") }
    if not form.is_dated { log.add(fill_in("--- Day changed Wed Mar DD 2019\n", said)) }
    if said.has_notice_first { log.add("{fill_in(form.notice, said)}\n") }
    log.add("{fill_in(form.start, said)}{body_of(said, form)}\n")
  }

  log
}

fn messages_of(chat: [Said], form: Form) -> List<Message> {
  chat.map(said => Message {
    at: time_of(said),
    author: said.who.called,
    body: body_of(said, form),
    source: fill_in(form.start, said) + body_of(said, form),
  })
}

fn expect_read_back(log: Str, chat: [Said], form: Form) {
  reading = reader.read_log(log)
  expect reading.messages == messages_of(chat, form)
  expect reading.skipped_lines
    == chat.sum(said => Int(said.has_notice_first) + Int(not form.is_dated))
}

test "every form of log is read back word for word and in order, with LF, CR LF or both" (
  chat: List<Said>,
  has_cr: List<Bool>,
) {
  for form in Form.all {
    log = write_log(chat, form)
    expect_read_back(log, chat, form)
    expect_read_back(log.replace("\n", "\r\n"), chat, form)

    var mixed = ""
    for i, line in log.split('\n').list() {
      if i > 0 {
        mixed.add(if has_cr.get(i) == true { "\r\n" } else { "\n" })
      }

      mixed.add(line)
    }

    expect_read_back(mixed, chat, form)
  }
}

test "a log that changes from one form to another is read back too" (
  earlier: List<Said>,
  later: List<Said>,
  before: Form,
  after: Form,
) {
  // Both orders of day and month can't be in one log.
  if before.is_month_first() != after.is_month_first() { return }

  log = write_log(earlier, before) + after.opening() + write_log(later, after)
  expect reader.read_log(log).messages == messages_of(earlier, before) + messages_of(later, after)
}

test "a line with a plainer stamp than its message's is more of that message" (
  chat: List<(Said, Bool)>,
  form: Form,
) {
  if form is :irssi { return }
  is_set_off = form is not :ranked | :iso | :tabbed
  var sources = List<Text>()
  for (said, is_dated) in chat {
    start = fill_in(form.start, said)
    date = if is_dated and form.is_dated and is_set_off { "20/3/19 " } else { "" }
    sources.extend(["{start}plan\n{date}10:30 reunión: cables\ny más", "{start}ok"])
  }

  expect reader.read_log(sources.join("\n")).messages.map(it => it.source) == sources
}

test "a log is read back from UTF-8 or UTF-16, with any line ends" (chat: List<Said>, form: Form) {
  log = "\u{feff}" + write_log(chat, form).replace("\n", each("\r\n", "\n", "\r"))
  var utf16 = List<u8>()
  for unit in log.to_utf16() { utf16.put_le16(unit) }
  expect_read_back(decoding.decode(log.bytes), chat, form)
  expect_read_back(decoding.decode(utf16), chat, form)
}

data DayFile { name: Text, form: Form, has_title: Bool, chat: List<Said> }
type DayFiles = List<DayFile> where it.size <= 15

test "a file for each day is read back in the days' order, whatever its name and form" (
  drawn: DayFiles,
  is_american: Bool,
) {
  var given = List<LogFile>(), expected = List<Message>()
  for number, file in drawn {
    form = if is_american {
      Form.american
    } else if file.form.is_month_first() {
      :android
    } else {
      file.form
    }

    chat =
      file.chat.map(said => Said { ..said, at_minute: u16(number * 1440) + said.at_minute % 1440 })
    title = if file.has_title { "\nThe club's log\n" } else { "" }
    given.insert(0, LogFile { name: file.name, text: title + write_log(chat, form) })
    expected.extend(messages_of(chat, form))
  }

  expect files.read(files.texts(given)).messages == expected
}

test "a file may begin with blank lines and a byte order mark of its own" {
  given = ["2", "1"].map(n => LogFile { name: n, text: "\n\u{feff}2019-03-0{n} 21:00 <ana> {n}" })
  expect files.read(files.texts(given)).messages.map(it => it.body) == ["1", "2"]
}

test "files with no dates are read in the order of their numbers" (numbers: List<u16>) {
  given = numbers.map(n => LogFile { name: "club {n}.log", text: "[21:00] <ana> {n}" })
  expect files.read(files.texts(given)).messages.map(it => it.body)
    == numbers.sorted().map(n => "{n}")
}

test "a line of any form of log can be pasted to quote it" (said: Said, other: Said) {
  for form in Form.all {
    // Someone else says the same words later, so only the pasted name and time lead to the first.
    line = "{fill_in(form.start, said)}who has a modem"
    echo = Said { ..other, who: if said.who == :ana { :yoan } else { :ana } }
    start = fill_in(form.start, echo)
    log = "{line}\n{start}who has a modem\n{start}{line} <- me"
    expect quotations.find_all(reader.read_log(log).messages) == [none, none, 0]
  }
}

test "a dated file and a copy of it read as it does alone, however it begins and ends" (
  chat: List<Said>,
  form: Form,
  start: Said,
  ends_with_paste: Bool,
) {
  undated = "{fill_in(Form.mirc.start, start)}hola\n{form.opening()}"
  pasted = if ends_with_paste { "20/3/19 10:30 reunión: cables" } else { "" }
  text = each("", undated) + write_log([start].list() + chat, form) + pasted
  given = ["a", "b"].map(name => LogFile { name, text })
  expect files.read(files.texts(given)).messages == reader.read_log(text).messages
}

// What WhatsApp puts before a message that's copied out of it, in a browser or on a phone.
table Copied | start: Str {
  web        | "[HH:MM, DD/3/2019] NAME: "
  web_us     | "[hh:MM\u{202f}XM, 3/DD/2019] NAME: "
  phone      | "[DD/3 HH:MM] NAME: "
  phone_us   | "[3/DD, hh:MM XM] NAME: "
}

type Pasted = Int where 1 <= it <= 20

test "lines that are copied into a message of any other log stay in it, and quote" (
  said: Said,
  copied: Copied,
  count: Pasted,
  is_reply_first: Bool,
  is_last: Bool,
) {
  for form in Form.all {
    if form is :copied | :copied_us { continue }
    start = fill_in(form.start, said)
    echo = fill_in(form.start, Said { ..said, who: if said.who == :ana { :yoan } else { :ana } })
    paste = List.filled(count, "{fill_in(copied.start, said)}who has a modem?").join("\n")
    reply = if is_reply_first { "{echo}me\n{paste}" } else { "{echo}{paste}\nme" }
    sources = ["{start}who has a modem?", "{echo}who has a modem?", reply].list()
      + if is_last { [] } else { ["{start}thanks"] }

    messages = reader.read_log(sources.join("\n")).messages
    expect messages.map(it => it.source) == sources and quotations.find_all(messages)[2] == 0
    expect messages[0].at == reader.read_log(sources[0]).messages[0].at
  }
}
