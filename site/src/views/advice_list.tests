import test_tabs { BrowserTab, css, wait }
import ../helpers {
  beeps, choose, grateful, mark, open_lines, relink, save_with, start_conversation,
}

with test_tabs

test "the advice lists each chosen answer, and saves the entries that a search leaves" {
  set_time_limit(120s)
  tab = open_lines(beeps)
  choose(tab, "pitidos", "goma")
  choose(tab, "epson", "ftp")
  tab.click("Advice")
  expect tab.texts(css(".advice :is(.question, .answer, small, .badge)")) == [
    "quien tiene el driver de la epson",
    "↳ Mayito lo puse en el ftp del club",
    "Lisa · 4 Mar 2019, 22:20",
    "Chosen",
    "la pc da 3 pitidos, que puede ser?",
    "↳ Chino Pepe: limpiala con una goma",
    "Pepe · 4 Mar 2019, 20:00",
    "Chosen",
  ]

  tab.click("Save as text")
  tab.type("Search the advice", "pitidos ftp")
  expect tab.is_visible("0 answers") and tab.is_disabled("Save as text")
  tab.type("Search the advice", "PITIDOS goma")
  expect tab.texts(css(".advice small")) == ["Pepe · 4 Mar 2019, 20:00"]
  tab.click("Save as text")
  wait(1s)
  pepes = "== 4 Mar 2019 ==\n{beeps[0]}\n{beeps[2]}\n{beeps[3]}\n{beeps[4]}\n"
  lisas = "== 4 Mar 2019 ==\n{beeps[5]}\n{beeps[6]}\n"
  expect tab.downloads().map(file => (file.name, file.text()))
    == [("advice.txt", "{pepes}\n{lisas}"), ("advice.txt", pepes)]
}

test "an entry opens its whole conversation, and the search is still there afterward" {
  tab = open_lines(beeps)
  choose(tab, "pitidos", "goma")
  tab.click("Advice")
  tab.type("Search the advice", "goma")
  tab.click(css(".advice"))
  expect save_with(tab, "Save as text") == "{beeps[..5].join("\n")}\n"
  tab.click("Show all")
  expect tab.value("Search the advice") == "goma" and tab.count(css(".advice")) == 1
}

test "with nothing chosen, or the only choice set aside, the advice says how to begin" {
  tab = open_lines(beeps)
  tab.click("Advice")
  expect tab.has_text(css("aside"), "click the flag beside a question")
  choose(tab, "pitidos", "goma")
  expect tab.count(css(".advice")) == 1 and tab.count(css("aside .empty")) == 0
  start_conversation(tab, "que hago")
  expect tab.count(css(".advice")) == 0 and tab.count(css("aside .empty")) == 1
}

// Each entry's answer, and then whether it was chosen or thanked.
fn answers(tab: BrowserTab) -> List<Text> { tab.texts(css(".advice :is(.answer, .badge)")) }

const chinos_answer = "↳ Chino Pepe: limpia la ram con una goma"

test "a thanked answer is listed as thanked, searched and saved, and is no correction" {
  tab = open_lines(grateful)
  tab.click("Advice")
  expect answers(tab) == [chinos_answer, "Thanked"] and tab.is_visible("1 answer")
  tab.type("Search the advice", "pitidos gracias")
  expect answers(tab).is_empty()
  tab.type("Search the advice", "pitidos goma")
  expect answers(tab) == [chinos_answer, "Thanked"]
  expect save_with(tab, "Save as text") == "== 4 Mar 2019 ==\n{grateful[0]}\n{grateful[2]}\n"

  expect tab.texts(css(".whom")) == ["starts", "Pepe", "Pepe", "Chino", "starts", "Lisa", "Lisa"]
  expect tab.count(css(".masthead .badge")) == 0
  tab.click("Corrections")
  expect tab.count(css("dialog li")) == 0 and tab.is_disabled("Save to a file")
}

test "each question is listed once, with the answer that was thanked last" {
  tab = open_lines(
    grateful + [
      "[2019-03-04 22:45] <Lisa> Roly: gracias igual",
      "[2019-03-04 22:46] <Lisa> Mayito: thanks",
    ]
  )

  tab.click("Advice")
  expect answers(tab)
    == ["↳ Mayito Lisa: está en el ftp del club", "Thanked", chinos_answer, "Thanked"]
}

test "a member's choice takes a thanked answer's place in the advice, until it's removed" {
  set_time_limit(120s)
  tab = open_lines(grateful)
  tab.click("Advice")
  choose(tab, "pitidos", "ño")
  expect answers(tab) == ["↳ Yas Pepe: ño", "Chosen"]
  mark(tab, "pitidos", "Remove the choice")
  expect answers(tab) == [chinos_answer, "Thanked"]
  tab.click("Nobody answered it")
  expect answers(tab).is_empty() and tab.count(css("aside .empty")) == 1
  choose(tab, "pitidos", "goma")
  expect answers(tab) == [chinos_answer, "Chosen"]
}

test "the advice follows a correction to a thanks at once" {
  set_time_limit(120s)
  tab = open_lines(grateful)
  tab.click("Advice")
  relink(tab, "gracias", "ño")
  expect save_with(tab, "Save as text") == "== 4 Mar 2019 ==\n{grateful[0]}\n{grateful[1]}\n"
  start_conversation(tab, "gracias")
  expect answers(tab).is_empty()
  tab.click("Corrections")
  tab.click("Remove")
  expect answers(tab) == [chinos_answer, "Thanked"]
}
