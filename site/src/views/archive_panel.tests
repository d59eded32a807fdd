import test_tabs { css }
import ../helpers {
  beeps, choose, club, figures, misdated_answer, open_lines, open_with, paste_log,
}

with test_tabs

test "the panel sums up the log, and lists the questions that nobody took up" {
  tab = open_with(club)

  // The four waits are 30 seconds, 3 minutes, 10 minutes and 15 hours, so the median is 6½ minutes.
  expect figures(tab) == ["12", "5", "6 min", "2 of 6"]
  expect tab.texts(css(".outcomes .bar-row > :last-child")) == ["1", "1", "1", "1", "2"]
  drawn = tab.bounding_boxes(css(".outcomes .bar"))
  expect drawn.map(bar => (bar.width / drawn[0].width).round()) == [1.0, 1.0, 1.0, 1.0, 2.0]
  expect tab.texts(css(".found .body"))
    == ["anyone selling a switch?", "hello, who has a long ladder?"]

  tab.click(css(".bar-row", showing: "5 to 60 minutes"))
  expect tab.texts(css(".found span"))
    == ["anyone know why the printer jams?", "Bo · 4 Mar 2019, 21:01", "answered in 10 min"]
}

test "a search ignores accents, leads to a conversation, and is still there afterward" {
  tab = open_with(club)
  tab.type("Search", "MODEM ana")
  expect tab.is_visible("1 message found")
  tab.click(css(".found"))
  expect tab.texts(css(".line b")) == ["Ana", "Cy", "Ana", "Cy"]
  tab.click("Show all")
  expect tab.texts(css(".found .body")) == ["does anyone have a spare módem?"]
  tab.type("Search", "modem printer")
  expect tab.is_visible("0 messages found")
}

test "a new log starts with no search, and one with no questions says so" {
  tab = open_with(club)
  tab.type("Search", "scanner")
  paste_log(tab, ["[21:00] <Fe> hola"])
  expect figures(tab) == ["1", "1", "–", "0 of 0"] and tab.is_visible("There are none.")
}

test "coming back from a conversation far down the list returns to its row" {
  tab = open_with(List.filled_by(200, n => "{1990 + n}-01-01 20:00 <Fe> anyone got part {n}?"))
  tab.scroll_by(css("aside"), 0.0, 5000.0)
  wanted = tab.texts(css(".found .body"))[10]
  tab.click(css(".found .body", text: wanted))
  tab.click("Show all")
  test_tabs.wait(1s)
  expect 50.0 < tab.bounding_box(css(".found .body", text: wanted)).y < 900.0
}

test "an answer that's dated before its question has a group of its own, and no wait" {
  tab = open_lines(beeps + [misdated_answer])
  expect tab.count(css(".outcomes .bar-row")) == 5
  choose(tab, "epson", "yo lo tengo")
  expect tab.texts(css(".outcomes .bar-row > :last-child")) == ["0", "1", "1", "0", "1", "0"]
  expect tab.texts(css(".outcomes .bar-row > :first-child"))[4] == "Clock was wrong"

  tab.click(css(".bar-row", showing: "Clock was wrong"))
  expect tab.texts(css("section:has(#found) h3")) == ["Answered, but with a wrong date"]
  expect tab.texts(css(".found span"))
    == ["quien tiene el driver de la epson", "Lisa · 4 Mar 2019, 22:20"]
  expect figures(tab)[2] == "3 min 30 s"
}
