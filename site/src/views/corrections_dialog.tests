import test_tabs { becomes_true, css }
import ../helpers {
  add_corrections, beeps, cable, choose, club, figures, listed, mark, open_lines, open_with,
  paste_log, relink, remove_row, save_corrections, start_conversation, zoom,
}

with test_tabs

test "corrections travel by file to another copy of the log, where that member's own stand" {
  set_time_limit(120s)
  ana = open_lines(club)
  relink(ana, "Epson", "spare módem")
  relink(ana, "come by at six", "56k")
  relink(ana, "library lends", "ladder")

  // Bo's copy starts sooner, and lacks the last message.
  bo = open_with(
    [Text("[2019-01-01 10:00:00] <Fe> feliz año")].list() + club[..11].list(),
    browser: "bo",
  )
  zoom(bo, "Lines")
  start_conversation(bo, "Epson")
  expect add_corrections(bo, save_corrections(ana))
    == "Added 1 correction. Kept your own for 1 message where you differ. "
      + "Set 1 aside for messages that aren't in this log."

  expect listed(bo) == [
    "4 Mar 2019, 21:03 · starts a conversation",
    "4 Mar 2019, 21:12 · replies to Cy: Ana: I have one, is 56k enough?",
  ]
}

test "a correction in the list can be visited, or removed" {
  tab = open_lines(club)
  relink(tab, "Epson", "spare módem")
  expect tab.texts(css(".masthead .badge")) == ["1"]
  tab.click("Corrections")
  tab.click(css("dialog .corrected"))
  expect tab.texts(css(".line b")) == ["Ana", "Cy", "Bo", "Ana", "Cy"]
  tab.click("Corrections")
  tab.click("Remove")
  expect tab.is_disabled("Save to a file") and tab.count(css(".line")) == 4
}

test "a file that isn't corrections changes nothing" {
  tab = open_with(club)
  tab.click("Corrections")
  tab.add_file("other.json", "application/json", "\{}".bytes)
  tab.type("Add from a file", "other.json")
  expect becomes_true(
    5s,
    () => tab.is_visible("other.json isn't a file of corrections from this page."),
  )
}

test "the saved file has this log's corrections, and none that were made to another" {
  tab = open_with(club)
  _ = add_corrections(tab, `{"replies_to": {"another-log": null}}`)
  tab.click("Close")
  zoom(tab, "Lines")
  relink(tab, "Epson", "spare módem")
  passed_on = notebook.from_file(save_corrections(tab)) else panic("unreadable")
  expect passed_on.topics() is [only] and only.subject == :link and only.line != "another-log"
}

test "a choice is listed as set aside until it fits again, and each mark can be removed" {
  set_time_limit(120s)
  tab = open_lines(beeps)
  choose(tab, "pitidos", "goma")
  start_conversation(tab, "que hago")
  mark(tab, "epson", "Not a question")
  expect figures(tab)[2..] == ["3 min 30 s", "0 of 2"]
  expect tab.texts(css(".masthead .badge")) == ["3"]

  tab.click("Corrections")
  expect tab.texts(css("dialog li:has(.badge) b")) == ["Pepe"]
    and listed(tab) == [
      "4 Mar 2019, 20:00 · its answer isn't under the question · answered by Chino: Pepe: limpiala con una goma",
      "4 Mar 2019, 20:06 · starts a conversation",
      "4 Mar 2019, 22:20 · isn't a question",
    ]

  remove_row(tab, "starts a conversation")
  expect tab.count(css("dialog .badge")) == 0 and figures(tab)[2] == "9 min"
  remove_row(tab, "isn't a question")
  remove_row(tab, "answered by")
  expect listed(tab) == [] and figures(tab)[2..] == ["3 min 30 s", "1 of 3"]
}

test "a choice is set aside in a copy that lacks its answer, or once it isn't a question" {
  set_time_limit(120s)
  tab = open_lines(beeps)
  choose(tab, "pitidos", "goma")
  mark(tab, "epson", "Nobody answered it")
  mark(tab, "epson", "Not a question")
  paste_log(tab, beeps.filter(line => not line.contains("goma")))
  expect figures(tab)[2..] == ["1 min", "1 of 2"]
  tab.click("Corrections")
  expect tab.texts(css("dialog .badge")) == ["Set aside", "Set aside"]
    and listed(tab) == [
      "4 Mar 2019, 20:00 · its answer isn't in this copy · has a chosen answer",
      "4 Mar 2019, 22:20 · isn't a question",
      "4 Mar 2019, 22:20 · this isn't a question now · nobody answered it",
    ]
}

test "marks travel by file, and the member's own choice and own link each win" {
  set_time_limit(120s)
  has_own_link = each(false, true)
  ana = open_lines(beeps)
  choose(ana, "pitidos", "goma")
  choose(ana, "epson", "ftp")

  bo = open_lines(beeps, browser: "bo")
  choose(bo, "pitidos", "la ram")
  if has_own_link { start_conversation(bo, "ftp") }

  said = add_corrections(bo, save_corrections(ana))
  set_aside = bo.texts(css("dialog li:has(.badge) b"))
  bo.click("Close")
  zoom(bo, "Braids")
  if has_own_link {
    expect said == "Added 0 corrections and 1 mark. Kept your own for 2 messages where you differ."
    expect bo.texts(css(".label .outcome")) == ["answered in 3 min", "no answer"]
    expect bo.count(css(".label")) == 3 and set_aside == ["Lisa"]
  } else {
    expect said == "Added 1 correction and 1 mark. Kept your own for 1 message where you differ."
    expect bo.texts(css(".label .outcome")) == ["answered in 3 min", "answered in 37 h"]
    expect set_aside == []
  }
}

test "the page says when a file sets aside one of the member's own choices" {
  set_time_limit(120s)
  ana = open_lines(beeps)
  mark(ana, "pitidos", "Not a question")
  bo = open_lines(beeps, browser: "bo")
  choose(bo, "pitidos", "goma")
  expect add_corrections(bo, save_corrections(ana))
    == "Added 0 corrections and 1 mark. That sets aside 1 of your choices, as the list shows."

  remove_row(bo, "isn't a question")
  expect listed(bo) == ["4 Mar 2019, 20:00 · answered by Chino: Pepe: limpiala con una goma"]
}

// What the page saves once Mayito's line is chosen as the answer to Lisa, in `beeps`.
const mayito_answers_lisa = `{"replies_to":{"1551871200-463531288-1":"1551738000-2846904804-1"},"is_question":{},"answered_by":{"1551738000-2846904804-1":"1551871200-463531288-1"}}`

test "the file of corrections is written as it always was" {
  tab = open_lines(beeps)
  choose(tab, "epson", "ftp")
  expect save_corrections(tab) == mayito_answers_lisa
}

test "a file about another log is kept until that log is opened" {
  set_time_limit(120s)
  tab = open_with(cable)
  expect add_corrections(tab, mayito_answers_lisa)
    == "Added 0 corrections. Set 2 aside for messages that aren't in this log."
  expect listed(tab).is_empty()
  tab.click("Close")

  paste_log(tab, beeps)
  expect figures(tab) == ["7", "2", "6 min", "0 of 3"]
  tab.click("Corrections")
  expect listed(tab) == [
    "4 Mar 2019, 22:20 · answered by Mayito: lo puse en el ftp del club",
    "6 Mar 2019, 11:20 · replies to Lisa: quien tiene el driver de la epson",
  ]
}
