import ../helpers { archive_of }
import ../rules/transcript

fn summary(log: Str) -> List<Text> {
  read_log(log).messages.map(it => {
    "{Moment.from_ms(it.at * 1000)} {it.author}|{it.body}".replace(".000Z", "Z")
  })
}

test "the usual ways to write a message all read alike" {
  for line in [
    "[2019-03-04 21:15] <ana> hola: qué tal",
    "2019-03-04 21:15:00 <@ana> hola: qué tal",
    "2019-03-04T21:15:00.000Z ana: hola: qué tal",
    "2019-03-04 21:15:00\tana\thola: qué tal",
    "4/3/19, 21:15 - ana: hola: qué tal",
    "2019-03-04 21:15 ana:hola: qué tal",
    "04.03.2019 9:15 PM - ana: hola: qué tal",
    "\u{200e}[4/3/19, 9:15:00\u{202f}p.\u{a0}m.] ana: hola: qué tal",
    "--- Day changed Mon Mar 04 2019\n21:15 < ana> hola: qué tal",
    "Session Start: Mon Mar 04 20:00:00 2019\r\n[21:15] <ana> hola: qué tal\r\n",
    "=== 2019-03-04 ===\n(21:15:00) ana: hola: qué tal",
  ] {
    expect summary(line) == ["2019-03-04T21:15:00Z ana|hola: qué tal"]
  }
}

test "one date that needs it puts the month first for the whole log" {
  expect summary("3/4/19, 12:05 AM - Ana: a\n3/25/19, 12:05 PM - Ana: b")
    == ["2019-03-04T00:05:00Z Ana|a", "2019-03-25T12:05:00Z Ana|b"]
}

test "a log with no dates passes midnight, but not when a clock is put back a minute" {
  expect summary("23:58 amalia: a\n23:57 <bo> b\n00:02 <bo> c")
    == ["1970-01-01T23:58:00Z amalia|a", "1970-01-01T23:57:00Z bo|b", "1970-01-02T00:02:00Z bo|c"]
}

test "notices are counted and left out, and an action is a message" {
  log = """
    My club's log
    [21:00] * ana has joined #club
    21:01 -!- bo [bo@10.0.0.2] has joined #club
    [21:02] *** Topic is: cables
    [21:03] * ana waves
    """
  expect summary(log) == ["1970-01-01T21:03:00Z ana|* ana waves"]
  expect read_log(log).skipped_lines == 4
}

test "a name may be decorated with the marks that a notice uses" {
  expect read_log("[21:00] <-=Neo=-> hola\n[21:01]\t-->\tbo has joined").messages
      .map(it => it.author)
    == ["-=Neo=-"]
}

test "a message runs on over lines that only look like stamps" {
  first = "4/3/19, 21:15 - Ana: the plan\n\n10:30 meeting: bring cables\n5/3/19"
  reading = read_log("{first}\n\n4/3/19, 21:16 - Bo: ok")
  expect reading.messages.map(it => it.source) == [first, "4/3/19, 21:16 - Bo: ok"]
  expect summary("[21:15] <ana> when?\n10:30 suits me")
    == ["1970-01-01T21:15:00Z ana|when?\n10:30 suits me"]
}

test "a line that begins with a date and a time doesn't cut its message short" {
  first = "4/3/19, 21:15 - Ana: the plan\n5/3/19 10:30 at the club\nbring cables"
  reading = read_log("{first}\n4/3/19, 21:16 - Bo left")
  expect reading.messages.map(it => it.source) == [first] and reading.skipped_lines == 1
  expect summary("[21:15] <ana> plan\n5/3/19 10:30 at the club")
    == ["1970-01-01T21:15:00Z ana|plan\n5/3/19 10:30 at the club"]
}

test "the first message of a file that was joined on isn't taken for more of the one before" {
  expect summary("\u{feff}[21:15] <ana> a\r\n\u{feff}[21:16] <bo> b")
    == ["1970-01-01T21:15:00Z ana|a", "1970-01-01T21:16:00Z bo|b"]
}

test "a message on a date that doesn't exist is kept, on the day before it in the log" {
  expect summary("2019-02-28 10:00 ana: a\n2019-02-30 11:00 bo: b")[1]
    == "2019-02-28T11:00:00Z bo|b"
}

test "every message keeps its own lines exactly, whatever is said" (said: List<(Text, Text)>) {
  sources = said.map(((first, second)) => {
    "[2019-03-04 21:15] <ana> {first.replace("\n", " ")}.\n  > {second.replace("\n", " ")}."
  })

  expect read_log(sources.join("\n")).messages.map(it => it.source) == sources
}

test "any text can be read, and no line goes uncounted" (pieces: List<(u8, Text)>) {
  starts = ["", "[21:15] ", "4/3/19, 9:15 p. m. - ", "23:59 <", "9999-12-31 00:00 a: ", "* "]
  log = pieces.map(((pick, text)) => "{starts[pick % starts.size]}{text}.").join("\n")
  reading = read_log(log)
  kept = reading.messages.sum(it => it.source.lines().count(line => not line.is_blank()))
  expect kept + reading.skipped_lines == log.lines().count(line => not line.is_blank())
}

test "a date that a member typed month first doesn't turn the log's own dates round" {
  expect summary("4/3/19, 21:15 - Ana: a\n3/25/19 10:30 at the club\n25/3/19, 21:15 - Bo: b")
    == ["2019-03-04T21:15:00Z Ana|a\n3/25/19 10:30 at the club", "2019-03-25T21:15:00Z Bo|b"]
}

test "dates on lines of their own can show that the month comes first" {
  expect summary("--- 3/4/19 ---\n[21:15] <ana> a\n--- 3/25/19 ---\n[21:15] <bo> b")
    == ["2019-03-04T21:15:00Z ana|a", "2019-03-25T21:15:00Z bo|b"]
}

test "the year 99 comes before the year 00" {
  expect summary("31/12/99 21:15 ana: a\n1/1/00 21:15 bo: b")
    == ["1999-12-31T21:15:00Z ana|a", "2000-01-01T21:15:00Z bo|b"]
}

test "the years before a club's logs had dates on each line aren't left out" {
  log = """
    Session Start: Sun Mar 04 20:00:00 2018
    [21:00] <ana> a
    [2019-03-04 21:00] <bo> b
    [2019-03-04 21:01] <bo> c
    """
  expect summary(log)
    == ["2018-03-04T21:00:00Z ana|a", "2019-03-04T21:00:00Z bo|b", "2019-03-04T21:01:00Z bo|c"]
}

test "a line that a member typed or pasted stays in the message, though it has a stamp" {
  for (first, second) in [
    ("[21:00] <ana> plan\n10:30 meeting: bring cables", "[21:01] <bo> ok"),
    ("4/3/19, 21:15 - Ana: plan\n5/3/19 10:30 reunión: cables", "4/3/19, 21:16 - Bo: ok"),
    ("4/3/19, 21:15 - Ana: look\n[1/3/19, 10:30:00] Cy: hola", "4/3/19, 21:16 - Bo: ok"),
    (
      "2019-03-04 21:15 ana: plan\n5/3/19 10:30 at the club\nbring cables",
      "2019-03-04 21:16 bo: ok",
    ),
  ] {
    expect read_log("{first}\n{second}").messages.map(it => it.source) == [first, second]
  }
}

test "a long run of plainer stamps is the log itself, and a short one is a paste" {
  around = "[2019-03-04 21:00] <ana> a\n".repeat(1001)
  for (line, longest) in [("2019-03-04 21:01 <bo> b\n", 20), ("[21:01] <bo> b\n", 1000)] {
    expect read_log(around + line.repeat(longest) + around).messages.size == 2002
    expect read_log(around + line.repeat(longest + 1) + around).messages.size == 2003 + longest
  }
}

test "a notice isn't a message for having a star or a colon in it" {
  for notice in [
    "[21:00] * bo (bo@club.cu) Quit (Ping timeout)",
    "(21:00:00) bo left the room (quit: Ping timeout).",
    `4/3/19, 21:15 - Bo changed the subject from "Club" to "Club: cables"`,
  ] {
    expect summary(notice) == []
  }

  expect summary("[21:00] * ana has left the modem on the desk").size == 1
}

test "many copied lines are a paste if the export goes on after them, and otherwise the log" {
  (export, copied) = ("4/3/19, 21:15 - Ana: a\n", "[21:16, 4/3/2019] Bo: b\n")
  expect read_log(export + copied.repeat(1000) + export).messages.size == 2
  expect read_log(export + copied.repeat(1001) + export).messages.size == 1003
  expect read_log(export + copied.repeat(20)).messages.size == 1
  expect read_log(export + copied.repeat(21)).messages.size == 22
}

test "in a log that starts with copied lines, each is a message, whatever comes between" {
  log = "[9:15 PM, 3/4/2019] Ana: a\n[3/1/19, 10:30:00] Cy: b\n[9:16 PM, 3/25/2019] Bo: c"
  expect summary(log)
    == ["2019-03-04T21:15:00Z Ana|a", "2019-03-01T10:30:00Z Cy|b", "2019-03-25T21:16:00Z Bo|c"]
}

test "a copied line in a message doesn't turn the export's dates round" {
  expect read_log("4/3/19, 21:15 - Ana: a\n[9:15 PM, 3/25/2019] Bo: b").messages[0].at
    == read_log("4/3/19, 21:15 - Ana: a").messages[0].at
}

test "a stamp with no year starts no message" {
  expect summary("[4/3 21:15] Ana: hola") == [] and summary("Mar 04 21:15:02 <ana> hola") == []
}

test "messages that were copied out of WhatsApp are read, and saved unchanged" {
  log: List<Text> = [
    "[21:15, 4/3/2019] Ana: alguien tiene un cable?",
    "[9:20 p. m., 4/3/2019] Bo: Ana: yo",
  ]

  archive = archive_of(log)
  expect archive.chat.messages.map(it => Int(it.at)) == [1_551_734_100, 1_551_734_400]
  expect archive.time_to_answer(0) == 300
  expect transcript.of_conversation(archive.chat.messages, archive.threads, 0)
    == "{log.join("\n")}\n"
}
