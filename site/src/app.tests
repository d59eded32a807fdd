import test_tabs { css, open_tab }
import ./helpers {
  choose, club, figures, open_with, paste_log, save_corrections, save_with, select, settle, zoom,
}

with test_tabs

test "a first visit shows the sample, and says that it's made up" {
  set_time_limit(120s)
  tab = open_tab("/")
  settle(tab)
  expect tab.texts(css(".source")) == ["A made-up sample · 2 Sep 2016 to 1 Dec 2019"]
}

test "the page fits a phone at every zoom, and with a conversation open" {
  tab = open_with(club, width: 360, height: 740)
  for level in ["Band", "Braids", "Lines"] {
    zoom(tab, level)
    expect not tab.overflows_horizontally(css("html"))
  }

  tab.click(css(".words", showing: "roller"))
  expect not tab.overflows_horizontally(css("html"))
  expect tab.bounding_box(css("aside")).y >= tab.bounding_box(css("#strip")).y + 300.0
}

test "on a phone, the Corrections badge takes no room from the log's name" {
  tab = open_with(club, width: 360, height: 740)
  room = tab.bounding_box(css(".source")).width
  select(tab, "printer")
  choose(tab, "anyone know", "roller")
  expect tab.texts(css(".masthead .badge")) == ["1"]
  expect tab.bounding_box(css(".source")).width == room and room >= 120.0
  expect not tab.overflows_horizontally(css(".source"))
    and not tab.overflows_horizontally(css("html"))
}

test "a log of one message can be seen at every zoom" {
  tab = open_with(["[9999-12-31 23:59:59] <Ana> ¿hay alguien?"])
  zoom(tab, "Band")
  expect tab.bounding_box(css("#strip .activity")).overlaps(tab.bounding_box(css("#strip")))
  zoom(tab, "Braids")
  expect tab.texts(css(".label .outcome")) == ["no answer"]
  zoom(tab, "Lines")
  expect tab.texts(css(".words")) == ["¿hay alguien?"]
}

test "a stray date doesn't stretch the strip, or move its message" {
  tab = open_with(
    club[..3].list()
      + [Text("[2000-01-01 00:00:05] <Bo> the printer is an Epson")]
      + club[4..].list()
  )
  expect tab.has_text(css(".source"), "4 Mar 2019 to 2 Jun 2019")
  zoom(tab, "Lines")
  expect tab.texts(css(".line time"))[2..5] == ["21:03", "00:00", "21:03"]
}

test "clicking about at random breaks nothing" {
  set_time_limit(180s)
  open_with(club).run_random_steps(60)
}

const example: List<Text> = [
  "[2019-03-04 20:00] <Pepe> la pc da 3 pitidos, que puede ser?",
  "[2019-03-04 20:01] <Lisa> quien tiene el driver de la epson",
  "[2019-03-04 20:02] <Yas> Pepe: ño",
  "[2019-03-04 20:05] <Chino> > la pc da 3 pitidos <- limpia la ram con una goma",
  "[2019-03-04 20:30] <Pepe> Chino: arrancó, gracias",
  "[2019-03-05 09:00] <Mayito> lo puse en el ftp del club",
]

fn example_lines(numbers: [Int]) -> Text { numbers.map(it => "{example[it]}\n").join("") }

test "the example in README.md runs as it's shown" {
  set_time_limit(120s)
  tab = open_with(club)
  paste_log(tab, example)
  expect figures(tab) == ["6", "3", "5 min", "1 of 2"]

  zoom(tab, "Lines")
  expect tab.texts(css(".whom")) == ["starts", "starts", "Pepe", "Pepe", "Chino", "starts"]
  expect tab.texts(css(".line:has(.link-chip.quoted):has(.thanked) b")) == ["Chino"]
  expect tab.texts(css(".line:has(.link-chip.named) b")) == ["Yas", "Pepe"]

  choose(tab, "epson", "ftp")
  expect figures(tab) == ["6", "2", "6 h 32 min", "0 of 2"]

  tab.click("Advice")
  expect save_with(tab, "Save as text")
    == "== 4 Mar 2019 ==\n{example_lines([0, 3])}\n== 4 Mar 2019 ==\n{example_lines([1, 5])}"

  tab.click(css(".words", showing: "que puede ser"))
  expect save_with(tab, "Save as text") == example_lines([0, 2, 3, 4])

  _ = save_corrections(tab)
  expect tab.downloads().map(file => file.name)
    == ["advice.txt", "4-mar-2019-pc-da-3-pitidos.txt", "corrections.json"]
}
