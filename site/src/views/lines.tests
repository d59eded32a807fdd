import test_tabs { css }
import ../helpers { club, figures, open_lines, open_with, select, untangle, zoom }

with test_tabs

test "each line shows whom it replies to, after how long, and why" {
  tab = open_lines(club)
  expect tab.texts(css(".line b"))[..7] == ["Ana", "Bo", "Cy", "Bo", "Ana", "Di", "Cy"]
  expect tab.texts(css(".line time"))[5..8] == ["21:11", "21:12", "18:00"]
  expect tab.texts(css(".whom"))[..8]
    == ["starts", "starts", "Ana", "Bo", "Cy", "Bo", "Ana", "starts"]
  expect tab.texts(css(".after"))
    == ["3 min", "2 min 10 s", "30 s", "10 min", "9 min", "1 min", "15 h"]
  expect tab.texts(css(".open .words"))
    == ["hello, who has a long ladder?", "anyone selling a switch?"]

  expect tab.attribute(css(".line .link-chip", showing: "10 min"), "data-tip") == "Quotes it"
  expect tab.attribute(css(".line .link-chip", showing: "2 min 10 s"), "data-tip")
    == "A guess, from rare words: printer"
  expect tab.attribute(css(".line .link-chip", showing: "15 h"), "data-tip")
    == "A guess, from a name and rare words: scanner"
}

test "pointing at a line marks its conversation, and the line that it replies to" {
  tab = open_lines(club)
  tab.hover(css(".words", showing: "clean the roller"))
  expect tab.texts(css(".line.lit b")) == ["Bo", "Bo", "Di"]
  expect tab.texts(css(".line.parent .words")) == ["anyone know why the printer jams?"]
}

test "long messages wrap without running into each other" {
  width = each(390, 1400)
  bodies = [
    "palabra ".repeat(30),
    "x".repeat(200),
    "😀😀 ".repeat(20),
    "a\n\n   b\tc",
    "WWWW, ".repeat(25),
    "end",
  ]
  tab = open_with(
    bodies.map(body => "[21:00] <UnNombreMuyMuyMuyLargo> {body}"),
    width: width,
    height: 2000,
  )
  zoom(tab, "Lines")
  rows = tab.bounding_boxes(css(".line"))
  expect rows.size == 6 and tab.bounding_boxes(css(".line b"))[0].width > 60.0
  for i in 1..6 { expect rows[i - 1].y + rows[i - 1].height <= rows[i].y + 0.5 }
  for box in tab.bounding_boxes(css(".words")) { expect box.x + box.width <= F64(width) }
}

test "unusual names are shown as written, and each answer goes to the member that it names" {
  tab = open_lines([
    "4/3/19, 20:00 - José Luis: alguien tiene un cable?",
    "4/3/19, 20:01 - José Ramón: quien vende una fuente?",
    "4/3/19, 20:02 - Yas :D: José Luis: yo tengo uno",
    "4/3/19, 20:05 - +53 5 2345678: Yas :D: yo quiero otro",
  ])

  expect tab.texts(css(".line b")) == ["José Luis", "José Ramón", "Yas :D", "+53 5 2345678"]
  expect tab.texts(css(".whom")) == ["starts", "starts", "José Luis", "Yas :D"]
  expect figures(tab)[2..] == ["2 min", "1 of 2"]
}

test "a log whose days are in Spanish shows its dates, and a wait of over a day" {
  tab = open_lines([
    "--- Log opened lun mar 04 20:00:00 2019",
    "20:00 <Pepe> la pc da 3 pitidos, que puede ser?",
    "--- Day changed mar mar 05 2019",
    "20:03 <Chino> > la pc da 3 pitidos <- limpia la ram",
  ])

  expect tab.has_text(css(".source"), "4 Mar 2019 to 5 Mar 2019")
  expect figures(tab)[2] == "24 h 3 min"
}

test "two spellings of a name count as one person, and each line shows its own" {
  tab = open_with(club)
  tab.paste(
    css("#strip"),
    "[2019-03-04 21:15] <Raúl> alguien tiene un cable IDE?\n"
      + "[2019-03-04 21:16] <RAÚL_> > alguien tiene un cable IDE?\nlo necesito hoy",
  )

  expect tab.texts(css(".verdict")) == ["2 messages from 1 person, 4 Mar 2019."]
  untangle(tab)
  select(tab, "cable")
  expect tab.texts(css(".line b")) == ["Raúl", "RAÚL_"]
  expect tab.texts(css("aside header p")) == ["4 Mar 2019, 21:15 · Raúl"]
  expect figures(tab) == ["2", "No answer", "–", "–"]
}
