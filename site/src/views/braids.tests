import test_tabs { css }
import ../helpers { choose, club, open_lines, open_with, zoom }

with test_tabs

test "each conversation has a label, with its size and how long its question waited" {
  tab = open_with(club)
  expect tab.texts(css(".label b")) == ["Ana", "Bo", "Eva", "Di", "Bo"]
  expect tab.texts(css(".label .size")) == ["4", "3", "1", "2", "2"]
  expect tab.texts(css(".label .outcome"))
    == ["answered in 3 min", "answered in 10 min", "no answer", "no answer", "answered in 15 h"]
  expect tab.texts(css(".answer")).last() == "↳ Ana Bo: the library lends a scanner"
  expect tab.texts(css(".day"))
    == ["Mon 4 Mar 2019", "Tue 5 Mar 2019", "Wed 10 Apr 2019", "Sat 1 Jun 2019", "Sun 2 Jun 2019"]
}

test "each strand has a bead for each of its messages, at that message's height" {
  tab = open_with(club)
  heights = List.filled_by(5, n => {
    path = tab.attribute(css(".thread:nth-child({n + 1} of :has(.beads)) .beads"), "d") else ""
    path.split_text("h0").filter_map(bead => bead.cut(' ').1?.to_float())
  })

  in_order = heights.flatten().sorted()
  expect heights.map(beads => beads.map(y => in_order.find(y) else -1))
    == [[0, 2, 4, 6], [1, 3, 5], [7], [8, 9], [10, 11]]

  top = tab.bounding_box(css("#strip")).y
  marks = tab.bounding_boxes(css("g.unanswered circle"))
    .map(box => (box.y + box.height / 2.0 - top).round())
  expect marks == [in_order[7], in_order[8]].map(y => y.round())
}

test "pointing at a label lights its strand, until the pointer leaves" {
  tab = open_with(club)
  tab.hover(css(".label", showing: "printer"))
  expect tab.count(css(".thread.lit .cord")) == 1 and tab.has_text(css(".label.lit"), "printer")
  tab.hover(css("h1"))
  expect tab.count(css(".lit")) == 0
}

test "under a label is the first answer, and not the last word" {
  tab = open_with([club[0], club[2], club[4], club[6]])
  expect tab.texts(css(".answer")) == ["↳ Cy Ana: I have one, is 56k enough?"]
}

test "under a label is the answer that a member chose" {
  tab = open_lines([club[0], club[2], club[4], club[6]])
  choose(tab, "spare módem", "come by at six")
  zoom(tab, "Braids")
  expect tab.texts(css(".answer")) == ["↳ Cy > plenty, gracias <- come by at six"]
}
