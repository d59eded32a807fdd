import test_tabs { css, wait }
import ../helpers { beeps, choose, edit_link, open_lines }

with test_tabs

test "the advice lists each chosen answer, and saves the entries that a search leaves" {
  set_time_limit(120s)
  tab = open_lines(beeps)
  choose(tab, "pitidos", "goma")
  choose(tab, "epson", "ftp")
  tab.click("Advice")
  expect tab.texts(css(".advice > *")) == [
    "quien tiene el driver de la epson",
    "↳ Mayito lo puse en el ftp del club",
    "Lisa · 4 Mar 2019, 22:20",
    "la pc da 3 pitidos, que puede ser?",
    "↳ Chino Pepe: limpiala con una goma",
    "Pepe · 4 Mar 2019, 20:00",
  ]

  tab.click("Save as text")
  tab.type("Search the advice", "pitidos ftp")
  expect tab.is_visible("0 chosen answers") and tab.is_disabled("Save as text")
  tab.type("Search the advice", "PITIDOS goma")
  expect tab.texts(css(".advice small")) == ["Pepe · 4 Mar 2019, 20:00"]
  tab.click("Save as text")
  wait(1s)
  pepes = "== 4 Mar 2019 ==\n{beeps[0]}\n{beeps[2]}\n{beeps[3]}\n{beeps[4]}\n"
  lisas = "== 4 Mar 2019 ==\n{beeps[5]}\n{beeps[6]}\n"
  expect tab.downloads().map(file => (file.name, file.text()))
    == [("advice.txt", "{pepes}\n{lisas}"), ("advice.txt", pepes)]
}

test "an entry opens its whole conversation, and the search is still there afterward" {
  tab = open_lines(beeps)
  choose(tab, "pitidos", "goma")
  tab.click("Advice")
  tab.type("Search the advice", "goma")
  tab.click(css(".advice"))
  tab.click("Save as text")
  wait(1s)
  expect tab.downloads()[0].text() == "{beeps[..5].join("\n")}\n"
  tab.click("Show all")
  expect tab.value("Search the advice") == "goma" and tab.count(css(".advice")) == 1
}

test "with nothing chosen, or the only choice set aside, the advice says how to begin" {
  tab = open_lines(beeps)
  tab.click("Advice")
  expect tab.has_text(css("aside"), "click the flag beside a question")
  choose(tab, "pitidos", "goma")
  expect tab.count(css(".advice")) == 1 and tab.count(css("aside .empty")) == 0
  edit_link(tab, "que hago")
  tab.click("It starts a conversation")
  expect tab.count(css(".advice")) == 0 and tab.count(css("aside .empty")) == 1
}
