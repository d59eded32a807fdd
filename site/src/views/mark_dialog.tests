import test_tabs { BrowserTab, css }
import ../helpers {
  beeps, cable, choose, edit_marks, figures, grateful, listed, mark, open_lines, open_second_tab,
  open_with, paste_log, relink, select, visit_again, zoom,
}

with test_tabs

test "only later messages by other people are offered, and each says if its link would change" {
  tab = open_lines(beeps.map(line => line.replace("20:06] <Pepe>", "20:06] <PEPE_>")))
  edit_marks(tab, "pitidos")
  expect tab.texts(css(".now"))
    == ["The page reads it as a question. Its first reply is from Yas: “Pepe: ño”"]
  expect tab.texts(css(".candidate b")) == ["Yas", "Chino", "Chino", "Lisa", "Mayito"]
  expect tab.texts(css(".candidate:has(.warning) b")) == ["Lisa", "Mayito"]
  tab.type("Search later messages", "LÍMPIALA")
  expect tab.texts(css(".candidate .body")) == ["Pepe: limpiala con una goma"]
  tab.type("Search later messages", "hago")
  expect tab.is_visible("No later message has those words.")
  tab.click("Close")

  edit_marks(tab, "que hago")
  expect tab.texts(css(".candidate small")) == ["20:12", "22:20", "6 Mar 2019, 11:20"]
}

test "a chosen answer shows on its line, on the strip and in the figures, and moves no link" {
  set_time_limit(120s)
  tab = open_lines(beeps)
  expect figures(tab) == ["7", "3", "3 min 30 s", "1 of 3"]
  choose(tab, "pitidos", "goma")
  expect figures(tab) == ["7", "3", "9 min", "1 of 3"]
  expect tab.texts(css(".outcomes .bar-row > :last-child")) == ["0", "0", "2", "0", "1"]
  expect tab.texts(css(".tags span")) == ["↓ see Chino's reply", "chosen answer"]
  expect tab.texts(css(".line:has(.tags) time")) == ["20:00", "20:12"]
  expect tab.count(css(".link-chip.corrected")) == 0

  zoom(tab, "Band")
  expect tab.texts(css(".period .wait:not(:empty)")) == ["median answer 9 min"]
  zoom(tab, "Braids")
  expect tab.texts(css(".label .outcome")) == ["answered in 12 min", "no answer"]
  select(tab, "pitidos")
  expect figures(tab) == ["5", "12 min", "3 min", "6 min"]
}

test "a thanked answer shows on its line, on the strip and in the figures, until one is chosen" {
  set_time_limit(120s)
  tab = open_lines(grateful)
  expect figures(tab) == ["7", "2", "2 min 30 s", "0 of 2"]
  expect tab.texts(css(".tags span")) == ["thanked by the asker"]
  expect tab.texts(css(".line:has(.tags) time")) == ["20:03"]
  zoom(tab, "Band")
  expect tab.texts(css(".period .wait:not(:empty)"))
    == ["median answer 3 min", "median answer 2 min"]
  zoom(tab, "Braids")
  expect tab.texts(css(".label .outcome")) == ["answered in 3 min", "answered in 2 min"]
  select(tab, "pitidos")
  expect figures(tab)[1] == "3 min"

  edit_marks(tab, "pitidos")
  expect tab.texts(css(".now")) == [
    "The page reads it as a question. Its thanked answer is from Chino: “Pepe: limpia la ram con una goma”",
  ]

  tab.click(css(".candidate", showing: "ño"))
  expect tab.texts(css(".tags span")) == ["↓ see Yas's reply", "chosen answer"]
  expect figures(tab)[1] == "1 min"
  mark(tab, "pitidos", "Nobody answered it")
  expect tab.texts(css(".tags span")) == ["nobody answered"] and figures(tab)[1] == "No answer"
}

test "a line that's chosen for one question and thanked for another says both, even on a phone" {
  set_time_limit(120s)
  log = beeps[..5].list() + [Text("[2019-03-04 20:30] <Pepe> Chino: arrancó, gracias")]
  tab = open_with(log, width: 360, height: 740)
  select(tab, "pitidos")
  choose(tab, "pitidos", "goma")
  expect tab.texts(css(".tags:has(.thanked) span")) == ["chosen answer", "thanked by the asker"]
  expect not tab.overflows_horizontally(css(".tags .thanked"))
}

test "choosing an answer from another conversation corrects its link, and one Undo takes back both" {
  tab = open_lines(beeps)
  choose(tab, "epson", "ftp")
  expect tab.has_text(
    css(".toast"),
    "Mayito's message answers Lisa's question, and now replies to it.",
  )
  expect figures(tab) == ["7", "2", "6 min", "0 of 3"]
  expect tab.texts(css(".corrected span")) == ["Lisa", "37 h"]

  tab.click("Undo")
  expect figures(tab) == ["7", "3", "3 min 30 s", "1 of 3"]
  tab.click("Corrections")
  expect tab.count(css("dialog li")) == 0 and tab.is_disabled("Save to a file")
}

test "a choice outranks its answer's quotation, and choosing it again mends one that's set aside" {
  set_time_limit(120s)
  tab = open_lines(beeps + ["[2019-03-06 11:30] <Roly> > eso es la ram\nbusca en el ftp"])
  choose(tab, "epson", "busca")
  expect tab.texts(css(".corrected .whom")) == ["Lisa"]

  relink(tab, "busca", "goma")
  expect tab.texts(css(".tags span")) == ["choice set aside"] and figures(tab)[3] == "1 of 3"
  choose(tab, "epson", "busca")
  expect tab.texts(css(".corrected .whom")) == ["Lisa"] and figures(tab)[3] == "0 of 3"
}

test "an old Undo doesn't take back half of a choice that has been changed since" {
  tab = open_lines(beeps)
  choose(tab, "epson", "ftp")
  mark(tab, "epson", "Nobody answered it")
  tab.click(css(".toast:last-of-type button", text: "Undo"))
  expect tab.has_text(css(".toasts"), "changed again since")
  expect figures(tab) == ["7", "2", "3 min 30 s", "1 of 3"]
}

test "marks change the counts and the median, and are there on the next visit" {
  set_time_limit(120s)
  tab = open_lines(beeps)
  mark(tab, "pitidos", "Nobody answered it")
  expect figures(tab) == ["7", "3", "6 min", "2 of 3"]
  mark(tab, "que hago", "Not a question")
  expect figures(tab) == ["7", "3", "–", "2 of 2"]
  edit_marks(tab, "la ram")
  expect not tab.is_visible("Nobody answered it")
  tab.click("A question")
  expect tab.texts(css(".candidate b")) == ["Pepe", "Lisa", "Mayito"]

  visit_again(tab)
  zoom(tab, "Lines")
  expect figures(tab) == ["7", "3", "3 min", "2 of 3"]
  expect tab.texts(css(".tags span")) == ["nobody answered", "a question", "not a question"]
  expect tab.texts(css(".line.open b")) == ["Pepe", "Lisa"]
  expect tab.texts(css(".whom")) == ["starts", "Pepe", "Pepe", "Chino", "Pepe", "starts", "starts"]

  mark(tab, "que hago", "Let the page decide")
  tab.click("Close")
  mark(tab, "pitidos", "Remove the choice")
  expect figures(tab) == ["7", "3", "3 min", "1 of 4"]
}

test "two tabs keep each other's marks" {
  set_time_limit(120s)
  first = open_lines(beeps)
  second = open_second_tab()
  select(second, "epson")
  choose(first, "pitidos", "goma")
  choose(second, "epson", "ftp")
  visit_again(first)
  expect figures(first) == ["7", "2", "12 min", "0 of 3"]
}

test "the dialog fits a phone" {
  tab = open_with(beeps, width: 360, height: 740)
  select(tab, "pitidos")
  edit_marks(tab, "pitidos")
  expect tab.count(css(".candidate")) == 5 and not tab.overflows_horizontally(css("dialog"))
}

test "Undo takes back a choice in its own log, though another has been opened since" {
  set_time_limit(120s)
  tab = open_lines(beeps)
  choose(tab, "epson", "ftp")
  expect figures(tab) == ["7", "2", "6 min", "0 of 3"]
  paste_log(tab, cable)
  expect figures(tab) == ["2", "1", "1 min", "0 of 1"]
  tab.click("Undo")
  expect figures(tab) == ["2", "1", "1 min", "0 of 1"]

  paste_log(tab, beeps)
  expect figures(tab) == ["7", "3", "3 min 30 s", "1 of 3"]
  tab.click("Corrections")
  expect listed(tab).is_empty()
}

// The newest toast, and then what the flag's dialog says.
fn after_marking_pepe(tab: BrowserTab, button: Str) -> (Text, Text) {
  tab.click(button)
  toast = tab.texts(css(".toast"))[0].cut_text("Undo").0.trim()
  if tab.count(css("dialog")) == 0 { edit_marks(tab, "pitidos") }
  (Text(toast), tab.texts(css(".now"))[0])
}

test "the toast and the dialog say what each mark did" {
  set_time_limit(120s)
  tab = open_lines(beeps)
  edit_marks(tab, "epson")
  expect tab.texts(css(".now")) == ["The page reads it as a question. Nobody has taken it up."]
  tab.click("Close")

  edit_marks(tab, "pitidos")
  expect after_marking_pepe(tab, "Nobody answered it")
    == (
      "Nobody answered Pepe's question.",
      "The page reads it as a question. A member says that nobody answered it.",
    )

  expect after_marking_pepe(tab, "Not a question")
    == (
      "Pepe's message isn't a question.",
      "A member marked it as a remark. A choice is set aside, as this isn't a question now.",
    )

  expect after_marking_pepe(tab, "Remove the choice")
    == ("The choice for Pepe's message is removed.", "A member marked it as a remark.")
}
