// Corrections and marks, as a file is opened alone and then with another that changes its dates.
import test_tabs { BrowserTab, becomes_true, css, wait }
import ../helpers {
  as_files, club, figures, listed, mark, one_copy, open_files, open_lines, open_with, other_copy,
  paste_log, relink, remove_row, save_corrections, save_with, start_conversation, visit_again, zoom,
}
import ../log/files { LogFile }

with test_tabs

const pepe_and_yas = "20:00 <Pepe> la pc da 3 pitidos, que puede ser?\n20:01 <Yas> Pepe: ño"
const lisa_and_roly = "10:00 <Lisa> quien tiene el driver?\n10:01 <Roly> Lisa: yo no"

// b.log gives the start of a.log a date, or else shows that its month comes first.
const pairs: List<(LogFile, LogFile)> = [
  (
    LogFile {
      name: "a.log",
      text: "{pepe_and_yas}\n--- Day changed Tue Mar 05 2019\n09:00 <Ana> hola",
    },
    LogFile { name: "b.log", text: "--- Log opened Mon Mar 04 10:00:00 2019\n{lisa_and_roly}" },
  ),
  (
    LogFile { name: "a.log", text: "--- 4/3/19 ---\n{pepe_and_yas}" },
    LogFile { name: "b.log", text: "--- 3/25/19 ---\n{lisa_and_roly}" },
  ),
]

// Whose lines are under Corrections, and how many questions are unanswered.
fn shown(tab: BrowserTab) -> (List<Text>, Text) {
  tab.click("Corrections")
  authors = tab.texts(css("dialog li b")).sorted()
  tab.click("Close")
  (authors, figures(tab)[3])
}

test "a correction holds in its own file, after another is made with a second file open" {
  set_time_limit(120s)
  (a, b) = pairs[each(0, 1)]
  tab = open_with(club)
  open_files(tab, [a])
  start_conversation(tab, "ño")
  open_files(tab, [a, b])
  start_conversation(tab, "yo no")
  open_files(tab, [a])
  expect shown(tab) == (["Yas"], "1 of 1")

  open_files(tab, [a, b])
  expect shown(tab) == (["Roly", "Yas"], "2 of 2")
  tab.click("Corrections")
  remove_row(tab, "ño")
  tab.click("Close")
  open_files(tab, [a])
  expect shown(tab) == ([], "0 of 1")
  open_files(tab, [b])
  expect shown(tab) == (["Roly"], "1 of 1")
}

test "so does a mark, even if it's removed with both open and that's undone" {
  set_time_limit(120s)
  (a, b) = pairs[each(0, 1)]
  tab = open_with(club)
  open_files(tab, [a])
  mark(tab, "pitidos", "Nobody answered it")
  open_files(tab, [a, b])
  start_conversation(tab, "yo no")
  open_files(tab, [a])
  expect shown(tab) == (["Pepe"], "1 of 1")

  open_files(tab, [a, b])
  wait(20s)  // The earlier toasts go, so that the only Undo is the removal's.
  tab.click("Corrections")
  remove_row(tab, "pitidos")
  tab.click("Close")
  tab.click("Undo")
  open_files(tab, [a])
  expect shown(tab) == (["Pepe"], "1 of 1")
}

test "a correction that was saved with two files open shows with one of them, and with both" {
  set_time_limit(120s)
  (a, b) = pairs[0]
  tab = open_with(club)
  tab.store(
    :unsent,
    "untangle.corrections",
    `{"replies_to":{"1551729660-4054951820-1 72060-4054951820-1":null},"is_question":{},"answered_by":{}}`,
  )

  visit_again(tab)
  open_files(tab, [a])
  tab.click("Corrections")
  expect listed(tab) == ["Day 1, 20:01 · starts a conversation"] and figures(tab)[3] == "1 of 1"
  tab.click("Close")

  open_files(tab, [a, b])
  tab.click("Corrections")
  expect listed(tab) == ["4 Mar 2019, 20:01 · starts a conversation"]
  expect figures(tab)[3] == "1 of 2"
}

test "a correction that's made with two files open is saved as it always was" {
  (a, b) = pairs[0]
  tab = open_with(club)
  open_files(tab, [a, b])
  start_conversation(tab, "ño")
  expect tab.stored(:unsent, "untangle.corrections")
    == `{"replies_to":{"1551729660-4054951820-1 72060-4054951820-1":null},"is_question":{},"answered_by":{}}`
}

test "a correction made on one copy holds when it's opened with another, and is saved once" {
  set_time_limit(120s)
  tab = open_lines(other_copy)
  relink(tab, "yo tengo", "buenas")
  open_files(tab, as_files(one_copy, other_copy))
  expect tab.texts(css(".corrected span")) == ["Di", "10 min"]
  tab.click(css(".words", showing: "buenas"))
  expect save_with(tab, "Save as text") == other_copy[2..].join("\n") + "\n"
  expect figures(tab)[0] == "3"
}

test "corrections stay, and can be removed, once a longer copy shows that the month comes first" {
  set_time_limit(120s)
  short: List<Text> = ["3/4/19, 9:00 PM - Ana: any cables?", "3/5/19, 9:00 PM - Bo: in the drawer"]
  tab = open_with(short)
  zoom(tab, "Lines")
  relink(tab, "drawer", "cables")
  tab.add_file("corrections.json", "application/json", save_corrections(tab).bytes)
  tab.click("Close")

  paste_log(tab, short + ["3/25/19, 9:00 PM - Cy: hola"])
  tab.click("Corrections")
  expect listed(tab) == ["5 Mar 2019, 21:00 · replies to Ana: any cables?"]
  tab.click("Remove")
  expect tab.count(css("dialog li")) == 0

  tab.type("Add from a file", "corrections.json")
  expect becomes_true(5s, () => tab.is_visible("Added 1 correction."))
  expect listed(tab) == ["5 Mar 2019, 21:00 · replies to Ana: any cables?"]
}
