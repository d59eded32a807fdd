// Corrections and marks, as a file is opened alone and then with another that changes its dates.
import test_tabs { BrowserTab, becomes_true, css, wait }
import ../helpers { club, edit_link, edit_marks, open_with, settle, zoom }

with test_tabs

const pepe_and_yas = "20:00 <Pepe> la pc da 3 pitidos, que puede ser?\n20:01 <Yas> Pepe: ño"
const lisa_and_roly = "10:00 <Lisa> quien tiene el driver?\n10:01 <Roly> Lisa: yo no"

// b.log gives the start of a.log a date, or else shows that its month comes first.
fn with_two_files() -> BrowserTab {
  (a, b) = each(
    (
      "{pepe_and_yas}\n--- Day changed Tue Mar 05 2019\n09:00 <Ana> hola",
      "--- Log opened Mon Mar 04 10:00:00 2019\n{lisa_and_roly}",
    ),
    ("--- 4/3/19 ---\n{pepe_and_yas}", "--- 3/25/19 ---\n{lisa_and_roly}"),
  )

  tab = open_with(club)
  tab.add_file("a.log", "text/plain", a.bytes)
  tab.add_file("b.log", "text/plain", b.bytes)
  tab
}

fn open(tab: BrowserTab, names: [Str]) {
  wait(20s)
  tab.drop_files(css("#strip"), names)
  expect becomes_true(5s, () => tab.is_visible(css(".attachment")))
  tab.click("Untangle")
  settle(tab)
  zoom(tab, "Lines")
}

fn start_conversation(tab: BrowserTab, words: Str) {
  edit_link(tab, words)
  tab.click("It starts a conversation")
}

// Whose lines are under Corrections, and how many questions are unanswered.
fn shown(tab: BrowserTab) -> (List<Text>, Text) {
  tab.click("Corrections")
  authors = tab.texts(css("dialog li b")).sorted()
  tab.click("Close")
  (authors, tab.texts(css(".figures dd"))[3])
}

fn remove_correction(tab: BrowserTab, author: Str) {
  tab.click("Corrections")
  row = tab.texts(css("dialog li b")).find(author) else panic("no such row")
  tab.click(css("dialog li:nth-child({row + 1} of li:has(.corrected)) .ghost"))
  tab.click("Close")
}

test "a correction holds in its own file, after another is made with a second file open" {
  set_time_limit(120s)
  tab = with_two_files()
  open(tab, ["a.log"])
  start_conversation(tab, "ño")
  open(tab, ["a.log", "b.log"])
  start_conversation(tab, "yo no")
  open(tab, ["a.log"])
  expect shown(tab) == (["Yas"], "1 of 1")

  open(tab, ["a.log", "b.log"])
  expect shown(tab) == (["Roly", "Yas"], "2 of 2")
  remove_correction(tab, "Yas")
  open(tab, ["a.log"])
  expect shown(tab) == ([], "0 of 1")
  open(tab, ["b.log"])
  expect shown(tab) == (["Roly"], "1 of 1")
}

test "so does a mark, even if it's removed with both open and that's undone" {
  set_time_limit(120s)
  tab = with_two_files()
  open(tab, ["a.log"])
  edit_marks(tab, "pitidos")
  tab.click("Nobody answered it")
  open(tab, ["a.log", "b.log"])
  start_conversation(tab, "yo no")
  open(tab, ["a.log"])
  expect shown(tab) == (["Pepe"], "1 of 1")

  open(tab, ["a.log", "b.log"])
  remove_correction(tab, "Pepe")
  tab.click("Undo")
  open(tab, ["a.log"])
  expect shown(tab) == (["Pepe"], "1 of 1")
}
