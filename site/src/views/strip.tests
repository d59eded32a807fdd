import test_tabs { BrowserTab, css, wait }
import ../helpers { club, long_log, open_with, select }

with test_tabs

fn level(tab: BrowserTab) -> List<Text> { tab.texts(css(".segmented [aria-pressed=true]")) }

fn top_of(tab: BrowserTab, words: Str) -> F64 {
  tab.bounding_box(css(".label", showing: words)).y.round()
}

test "zooming in turns the band into braids, and then into lines" {
  tab = open_with(long_log())
  tab.press_in(css("#strip"), "0")
  expect level(tab) == ["Band"]
    and tab.count(css(".cord")) == 0
    and tab.count(css("#strip .activity")) > 0

  tab.point_at(css("#strip"), 200.0, 400.0)
  tab.pointer_down()
  tab.pointer_up()
  wait(100ms)
  expect level(tab) == ["Braids"] and tab.count(css("#strip .activity")) == 0
  expect tab.count(css(".label")) > 10 and tab.count(css(".line")) == 0

  tab.press("+")
  tab.press("+")
  expect level(tab) == ["Lines"] and tab.count(css(".line")) > 5 and tab.count(css(".label")) == 0
  tab.type("Zoom", "0")
  expect level(tab) == ["Band"]
}

test "dragging from a label moves the strip, and selects nothing" {
  tab = open_with(long_log())
  before = top_of(tab, "part 12?")
  tab.point_at(css(".label", showing: "part 12?"), 50.0, 10.0)
  tab.pointer_down()
  tab.point_at(css(".label", showing: "part 12?"), 50.0, -90.0)
  tab.pointer_up()
  expect not tab.is_visible("Show all") and top_of(tab, "part 12?") == before - 100.0

  select(tab, "part 12?")
  tab.click("Show all")
  expect top_of(tab, "part 12?") == before - 100.0
}

test "clicking a bead selects its conversation" {
  tab = open_with(club)
  tab.point_at(css("g.unanswered:last-child circle"), 8.0, 8.0)
  tab.pointer_down()
  tab.pointer_up()
  expect tab.texts(css("aside h2")) == ["anyone selling a switch?"]
}

test "a pinch zooms, and one that's interrupted leaves no finger behind" {
  tab = open_with(long_log(), has_touch: true)
  strip = css("#strip")
  tab.finger_down(strip, 20.0, 300.0)
  tab.finger_down(strip, 20.0, 360.0, finger: 2)
  tab.finger_move(strip, 20.0, 600.0, finger: 2)
  tab.cancel_touch()
  expect level(tab) == ["Lines"]

  tab.finger_down(strip, 20.0, 600.0, finger: 3)
  tab.finger_move(strip, 20.0, 310.0, finger: 3)
  tab.finger_up(finger: 3)
  expect level(tab) == ["Lines"] and not tab.is_visible("Show all")
}

test "a selection stops a zoom that's under way" {
  tab = open_with(club)
  tab.set_reduced_motion(false)
  tab.click("Band")
  wait(100ms)
  select(tab, "scanner")
  wait(1s)
  expect level(tab) == ["Lines"]
}
