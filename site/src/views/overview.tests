import test_tabs { css }
import ../helpers { club, long_log, open_with, select }

with test_tabs

test "the overview has a bar for each day that anyone spoke, as tall as it was busy" {
  tab = open_with(club)
  drawn = (tab.attribute(css(".overview .activity"), "d") else "").split_text("M")[1..].list()

  // The busiest day has 7 messages, and 10 April is 36 of the log's 89½ days along.
  expect drawn.map(it => it.cut('-').1?.cut('h').0 else "") == ["40", "5.7", "11.4", "5.7", "5.7"]
  expect drawn[2].starts_with("403.4 ")
  expect tab.texts(css(".overview span")) == ["Apr 2019", "May 2019", "Jun 2019"]
}

test "pressing the overview goes to that time, even from a selection, and letting go stops it" {
  tab = open_with(long_log())
  select(tab, "part 3?")
  years = css(".years")
  box = tab.bounding_box(years)

  // Halfway from 1 January to 25 December is 29 June, and the nearest message is on 1 July.
  tab.point_at(years, box.width * 0.502, 20.0)
  tab.pointer_down()
  tab.pointer_up()
  tab.point_at(years, 5.0, 20.0)
  expect tab.is_visible("anyone got part 150?") and not tab.is_visible("Show all")

  marked = tab.bounding_box(css(".overview .window"))
  expect marked.x < box.x + box.width / 2.0 < marked.x + marked.width < box.x + box.width * 0.6

  // The beads are 24 pixels apart, so there's room for 10 above that one and 20 below.
  expect tab.texts(css(".in-sight")) == ["16 Jun 2019 to 21 Jul 2019"]
}
