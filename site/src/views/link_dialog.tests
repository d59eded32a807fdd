import test_tabs { css }
import ../helpers {
  club, edit_link, figures, open_lines, open_second_tab, open_with, relink, save_with, select,
  start_conversation, visit_again,
}

with test_tabs

test "only earlier messages are offered, however they're searched for" {
  tab = open_lines(club)
  edit_link(tab, "Epson")
  expect tab.texts(css(".candidate b")) == ["Cy", "Bo", "Ana"]
  expect tab.has_text(css(".candidate", showing: "Linked now"), "printer jams")
  expect tab.texts(css(".now"))
    == ["Linked now to Bo: “anyone know why the printer jams?” (A guess, from rare words: printer)"]
  tab.type("Search earlier messages", "printer")
  expect tab.texts(css(".candidate .body")) == ["anyone know why the printer jams?"]
  tab.type("Search earlier messages", "scanner")
  expect tab.is_visible("No earlier message has those words.")
  tab.click("Cancel")
  edit_link(tab, "spare")
  expect tab.is_visible("Nothing comes before this message.")
}

test "a correction outranks a quotation, changes the figures, and outlasts a reload" {
  set_time_limit(120s)
  tab = open_lines(club)
  relink(tab, "clean the roller", "spare módem")
  expect tab.has_text(css(".toast"), "Di's message replies to Ana, in another conversation.")
  expect tab.texts(css(".corrected span")) == ["Ana", "11 min"]
  expect figures(tab) == ["12", "5", "3 min", "3 of 6"]

  visit_again(tab)
  select(tab, "módem")
  expect save_with(tab, "Save as text") == [0, 2, 4, 5, 6].map(i => "{club[i]}\n").join("")

  edit_link(tab, "clean the roller")
  tab.click("Let the page decide")
  expect tab.texts(css(".line b")) == ["Ana", "Cy", "Ana", "Cy"]
}

test "a message that's split off takes its replies along, and Undo brings them back" {
  tab = open_with(club)
  select(tab, "módem")
  start_conversation(tab, "Cy: plenty")
  expect tab.texts(css(".line b")) == ["Ana", "Cy"]
  expect tab.texts(css(".left-open")) == ["Ana: I have one, is 56k enough?"]
  tab.click("Undo")
  expect tab.texts(css(".line b")) == ["Ana", "Cy", "Ana", "Cy"]
}

test "linking a conversation's first message shows the two that it joins" {
  tab = open_with(club)
  select(tab, "switch")
  relink(tab, "anyone selling", "ladder")
  expect tab.texts(css(".line b")) == ["Eva", "Di", "Di"]
  expect figures(tab) == ["3", "36 days", "36 days", "36 days"]
}

test "an old Undo doesn't wipe out a newer correction" {
  tab = open_lines(club)
  relink(tab, "clean the roller", "spare módem")
  relink(tab, "clean the roller", "56k")

  // The newest toast comes first.
  tab.click(css(".toast:last-of-type button", text: "Undo"))
  expect tab.has_text(css(".toasts"), "changed again since")
  expect tab.texts(css(".corrected .whom")) == ["Cy"]
}

test "a link can be corrected with the keys alone" {
  tab = open_with(club)
  select(tab, "printer")
  tab.press_in("Correct the link of Di's message at 21:11", "enter")
  tab.type("Search earlier messages", "ana")
  tab.press("down")
  tab.press("enter")
  expect tab.has_text(css(".toast"), "Di's message replies to Cy")
}

test "on a phone, the earlier messages wrap without running into each other" {
  tab = open_with(club, width: 360, height: 740)
  select(tab, "scanner")
  edit_link(tab, "library lends")
  rows = tab.bounding_boxes(css(".candidate"))
  expect rows.size == 11
  for i in 1..11 { expect rows[i - 1].y + rows[i - 1].height <= rows[i].y + 0.5 }
}

test "Escape closes the dialog, and keeps the selection and the link" {
  tab = open_with(club)
  select(tab, "printer")
  edit_link(tab, "Epson")
  tab.press("escape")
  expect tab.count(css("dialog")) == 0
    and tab.is_visible("Show all")
    and tab.count(css(".corrected")) == 0
}

test "two tabs keep each other's corrections" {
  set_time_limit(120s)
  first = open_with(club)
  second = open_second_tab()
  select(first, "printer")
  select(second, "módem")
  relink(first, "Epson", "spare módem")
  relink(second, "come by at six", "56k")
  visit_again(first)
  select(first, "módem")
  expect first.texts(css(".corrected .whom")) == ["Ana", "Cy"]
}
