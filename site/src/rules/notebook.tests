import ../helpers { archive_with, beeps, make_change, passed_on, prints_of }
import ../log/message { Message }
import ../log/reader
import ./archive { Chat }
import ./saving

const lines: List<Text> = [
  "2019-03-04 21:00 <ana> why?",
  "2019-03-04 21:01 <bo> ok",
  "2019-03-04 21:01 <bo> ok",
  "2019-03-04 21:02 <cy> because",
]

fn of_lines(log: [Text]) -> Frozen<Fingerprints> { prints_of([log.join("\n")]) }

fn notebook_with(message: Int, parent: Int) -> Notebook {
  prints = of_lines(lines)
  var notebook = Notebook()
  _ = make_change(
    [notes.of_link(prints, message, some(:replies_to(parent)))],
    edit notebook,
    prints,
  )
  notebook
}

test "a correction follows its message into a longer copy, and leaves a repeat of it alone" {
  longer = ["2019-03-01 09:00 <di> hola"] + lines
  expect notebook_with(2, 0).corrections(of_lines(longer))
    == Map.of([3], it => (it, Correction.replies_to(1)))
}

test "a reply whose parent is missing, or now comes after it, starts a conversation" {
  expect notebook_with(3, 0).corrections(of_lines(lines[1..])).get(2)
    == Correction.starts_conversation
  expect notebook_with(3, 0).corrections(of_lines(lines.reversed())).get(0)
    == Correction.starts_conversation
}

test "a correction does nothing to another log" {
  expect notebook_with(3, 0)
    .corrections(of_lines(lines.map(line => line.replace("2019", "2020"))))
    .is_empty()
}

type Few = Int where 0 <= it < 4

test "corrections passed on by file mean the same in a longer copy, however often its lines repeat" (
  said: List<(Few, Few?)>,
  added: Few,
) {
  log = said.map(((words, _)) => "2019-03-04 21:0{words % 2} <ana> ok {words}")
  prints = of_lines(log)
  var notebook = Notebook(), expected = Map<Int, Correction>()
  for message, (_, chosen) in said {
    back = chosen else continue
    is_reply = 0 < back <= message
    correction: Correction = if is_reply {
      :replies_to(message - back)
    } else {
      :starts_conversation
    }

    _ = make_change([notes.of_link(prints, message, correction)], edit notebook, prints)
    expected[added + message] = if is_reply {
      :replies_to(added + message - back)
    } else {
      :starts_conversation
    }
  }

  longer = List.filled(added, Text("2019-03-03 21:00 <ana> ok 0")) + log + log
  expect passed_on(notebook, prints).corrections(of_lines(longer)) == expected
}

// The corrections that one log gets, after its second message was linked to its first in another.
fn carried_over(from: Str, to: Str) -> List<(Int, Correction)> {
  there = prints_of([from])
  var notebook = Notebook()
  _ = make_change([notes.of_link(there, 1, some(:replies_to(0)))], edit notebook, there)

  here = prints_of([to])
  notebook.respelled(here).corrections(here).map((message, it) => (message, it))
}

test "a correction holds when only the longer copy shows that the month comes first" {
  short = "3/4/19, 9:00 PM - Ana: why?\n3/5/19, 9:00 PM - Bo: because"
  long = "{short}\n3/25/19, 9:00 PM - Cy: hola"
  expect carried_over(short, long) == [(1, :replies_to(0))]
  expect carried_over(long, short) == [(1, :replies_to(0))]
}

test "a correction holds whichever day its message's date was read as" (days: u16) {
  messages = reader.read_log(lines.join("\n")).messages
  misread = messages.map(it => Message { ..it, at: it.at % 86_400 + Int(days) * 86_400 })
  there = Frozen.of(Fingerprints(Frozen.of(Chat(misread))))
  var notebook = Notebook()
  _ = make_change([notes.of_link(there, 2, some(:replies_to(0)))], edit notebook, there)

  here = of_lines(lines)
  expect notebook.respelled(here).corrections(here)
    == Map.of([2], it => (it, Correction.replies_to(0)))
}

test "a correction for 4 March does nothing to the same lines on 3 April" {
  said = "[21:00] <ana> hola\n[21:01] <bo> hola"
  expect carried_over("--- 2019-03-04 ---\n{said}", "--- 2019-04-03 ---\n{said}").is_empty()
}

test "any fingerprint in a file can be respelled" (at: Int, rest: Text) {
  line = Spellings("{each(at, 0, 1 << 40, 253_402_300_800)}-x{rest}")
  expect of_lines(lines).respell(line) == line
}

// The two lines that are linked by a correction, once the copy that it was made on joins the
// others.
fn linked_among(given: [Text], made_on: Int, message: Int) -> List<(Text, Text)> {
  there = prints_of([given[made_on]])
  var notebook = Notebook()
  _ = make_change(
    [notes.of_link(there, message, some(:replies_to(message - 1)))],
    edit notebook,
    there,
  )

  here = prints_of(given)
  messages = here.chat.messages
  notebook.respelled(here).corrections(here).map((reply, correction) => {
    parent = if correction is :replies_to(it) { messages[it].body } else { "" }
    (messages[reply].body, Text(parent))
  })
}

test "a correction holds when another file shows that a copy's date lines have the month first" {
  short = "--- 3/4/19 ---\n[21:00] <ana> why?\n[21:01] <bo> because"
  long = "{short}\n--- 3/25/19 ---\n[21:00] <cy> hola"
  expect linked_among([short, long], 0, 1) == [("because", "why?")]
  expect linked_among([long, short], 1, 1) == [("because", "why?")]
}

type March = Int where 10 <= it <= 14
type Days = List<March> where 2 <= it.size <= 8
type Cuts = List<(u8, u8)> where it.size <= 3

test "a correction made on any dated copy holds when it's opened with the others" (
  drawn: Days,
  cuts: Cuts,
  has_date_lines: Bool,
) {
  // Only a copy that reaches the 13th shows that the month comes first.
  days = drawn.sorted()
  chat = List.filled_by(days.size, n => {
    if not has_date_lines { return "3/{days[n]}/19, 21:0{n} - Ana: {n}" }
    heading = if days.get(n - 1) == days[n] { "" } else { "--- 3/{days[n]}/19 ---\n" }
    "{heading}[21:0{n}] <ana> {n}"
  })

  copies = cuts.map(((from, size)) => chat[from % chat.size..].first_items(2 + size % 7).join("\n"))
  undated = copies.filter(text => not text.contains("/19"))
  for made_on, text in copies {
    if undated.has(text) { continue }
    said = reader.read_log(text).messages.map(it => it.body)
    for message in 1..said.size {
      // A file with no dates isn't merged, so its lines are twins that no fingerprint tells apart.
      pair = said[message - 1..=message]
      if undated.any(other => pair.any(words => other.contains("> {words}"))) { continue }
      expect linked_among(copies, made_on, message) == [(said[message], said[message - 1])]
    }
  }
}

test "a correction holds above the first date of a copy that was cut in the middle of a day" {
  short = "[21:01] <bo> because\n--- 2019-03-11 ---\n[21:00] <cy> hola"
  expect linked_among([short, "[21:00] <ana> why?\n{short}"], 1, 1) == [("because", "why?")]
}

// A notebook in which, for each pair, the second message of this log answers the first. With
// `first_is_question`, the log's first message is marked too.
fn choosing(log: [Text], chosen: [(Int, Int)], first_is_question: Bool? = none) -> Notebook {
  prints = prints_of(log)
  wanted = chosen.map(((question, answer)) => {
    notes.of_answer(prints, question, :message(prints.line(answer)))
  })

  var saved = Notebook()
  _ = make_change(wanted + [notes.of_question(prints, 0, first_is_question)], edit saved, prints)
  saved
}

fn opened(log: [Text], saved: Notebook) -> Archive { archive_with(saved, prints_of(log)) }

test "a choice is set aside in a copy that lacks its answer, and holds once the copies are merged" {
  whole = beeps.join("\n")
  cut = (beeps[..4].list() + beeps[5..].list()).join("\n")
  notebook = choosing([whole], [(0, 4)])
  expect opened([cut], notebook).time_to_answer(0) == 60 and opened([cut], notebook).is_set_aside(0)
  expect opened([cut, whole], notebook).time_to_answer(0) == 720

  // It's passed on even from the copy in which it's set aside.
  expect passed_on(notebook, prints_of([cut])) == notebook
}

const short_copy = """
  --- 3/4/19 ---
  [21:00] <ana> my modem died
  [21:01] <bo> ana: oh
  [21:02] <cy> ana: reset it
  """

// This one shows that the month comes first.
const long_copy = "{short_copy}\n--- 3/25/19 ---\n[21:00] <cy> hola"

test "marks hold when another file puts their messages on another day" {
  notebook = choosing([short_copy], [(0, 2)], first_is_question: true)
  expect opened([short_copy, long_copy], notebook).chosen_answer(0) == 2
}

test "a file that's added to one log doesn't outrank one's own marks in another" {
  var own = choosing([short_copy], [(0, 2)], first_is_question: true)
  theirs = choosing([long_copy], [(0, 1), (1, 2)], first_is_question: false)

  open_now = prints_of([each(lines[0], short_copy, long_copy)])
  _ = saving.add_file(theirs, edit own, open_now)
  archive = opened([short_copy, long_copy], own)
  expect archive.chosen_answer(0) == 2 and archive.marked.answers.get(1) == Choice.message(2)
}

// Whether adding a file to one's own notebook, with this log open, saves each of its notes.
fn takes_all(theirs: Notebook, own: Notebook, log: Text) -> Bool {
  var saved = copy own
  _ = saving.add_file(theirs, edit saved, prints_of([log]))
  theirs.topics().all(topic => saved.said(topic) == theirs.said(topic))
}

test "a file's mark is taken if it agrees with one's own, or is on the same line of another day" {
  theirs = choosing([long_copy], [(0, 2)])
  expect takes_all(theirs, choosing([short_copy], [(0, 2)]), long_copy)
  expect not takes_all(theirs, choosing([short_copy], [(0, 1)]), long_copy)

  twice = "{long_copy}\n{short_copy.replace("3/4", "3/26")}"
  expect takes_all(theirs, choosing([twice], [(4, 5)]), twice)
}

test "a file's link, question mark and answer are settled separately, and one's own wins" {
  (has_link, has_question, has_answer) = (each(true, false), each(true, false), each(true, false))
  var own = Notebook()
  if has_link { own.replies_to["a"] = none }
  if has_question { own.is_question["a"] = false }
  if has_answer { own.answered_by["a"] = none }

  file = `{"replies_to": {"a": "b"}, "is_question": {"a": true}, "answered_by": {"a": "c"}}`
  _ = saving.add_file(from_file(file) else panic("unreadable"), edit own, of_lines(lines))
  expect (own.replies_to["a"] is none) == has_link and own.is_question["a"] != has_question
  expect (own.answered_by["a"] is none) == has_answer
}

test "corrections that were saved before there were marks still open" {
  expect from_file(`{"replies_to":{"a":null}}`)
    == Notebook { replies_to: Map.of(["a"], it => (Spellings(it), none)) }
}
