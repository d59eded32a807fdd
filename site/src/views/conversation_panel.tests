import test_tabs { css, wait }
import ../helpers { club, figures, open_lines, open_with, paste_log, select }

with test_tabs

test "selecting a conversation hides the rest, and measures its waits" {
  tab = open_with(club)
  select(tab, "módem")
  expect tab.texts(css(".line b")) == ["Ana", "Cy", "Ana", "Cy"] and tab.count(css(".beads")) == 1
  expect tab.texts(css("aside header p")) == ["4 Mar 2019, 21:00 · Ana, Cy"]
  expect figures(tab) == ["4", "3 min", "3 min", "9 min"]
  expect tab.texts(css(".waits .bar-row > :not(.bar)"))
    == ["Cy → Ana", "3 min", "Ana → Cy", "30 s", "Cy → Ana", "9 min"]
  drawn = tab.bounding_boxes(css(".waits .bar"))
  expect drawn.map(bar => (bar.width / drawn[2].width * 18.0).round()) == [6.0, 1.0, 18.0]

  tab.click("Show all")
  expect tab.count(css(".label")) == 5
}

test "a follow-up to oneself is no wait and no answer" {
  tab = open_with(club)
  select(tab, "switch")
  expect figures(tab) == ["2", "No answer", "–", "–"]
  expect tab.texts(css(".left-open")) == ["anyone selling a switch?"]
  tab.press("escape")
  select(tab, "printer")
  expect figures(tab) == ["3", "10 min", "10 min", "10 min"]
}

test "each reply is drawn to the message that it replies to" {
  tab = open_with(club)
  select(tab, "printer")
  beads = (tab.attribute(css(".beads"), "d") else "").replace("M", "").split_text("h0")
  paths = (tab.attribute(css(".cord"), "d") else "").split_text("M")[1..].list()
  expect paths.size == 2
  for i, path in paths {
    expect path.starts_with(beads[0]) and path.ends_with(beads[i + 1])
  }
}

test "a saved or copied conversation is the log's own lines, in order" {
  tab = open_lines(club)
  tab.click(css(".words", showing: "Epson"))
  expected = "{club[1]}\n{club[3]}\n{club[5]}\n"
  tab.click("Save as text")
  tab.click("Copy")
  wait(1s)
  expect tab.downloads().map(file => (file.name, file.text()))
    == [("4-mar-2019-printer-jams.txt", expected)]
  expect tab.copied() == expected
}

test "opening another log ends the selection" {
  tab = open_with(club)
  select(tab, "scanner")
  paste_log(tab, ["[21:00] <Fe> hola"])
  expect tab.texts(css(".label .opening")) == ["hola"] and not tab.is_visible("Show all")
}
