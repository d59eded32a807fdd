import test_tabs { BrowserTab, css, wait }
import ../helpers { cable, club, long_log, open_with, save_with, select, zoom }

with test_tabs

fn level(tab: BrowserTab) -> List<Text> { tab.texts(css(".segmented [aria-pressed=true]")) }

fn top_of(tab: BrowserTab, words: Str) -> F64 {
  tab.bounding_box(css(".label", showing: words)).y.round()
}

test "zooming in turns the band into braids, and then into lines" {
  tab = open_with(long_log())
  tab.press_in(css("#strip"), "0")
  expect level(tab) == ["Band"]
    and tab.count(css(".cord")) == 0
    and tab.count(css("#strip .activity")) > 0

  tab.point_at(css("#strip"), 200.0, 400.0)
  tab.pointer_down()
  tab.pointer_up()
  wait(100ms)
  expect level(tab) == ["Braids"] and tab.count(css("#strip .activity")) == 0
  expect tab.count(css(".label")) > 10 and tab.count(css(".line")) == 0

  tab.press("+")
  tab.press("+")
  expect level(tab) == ["Lines"] and tab.count(css(".line")) > 5 and tab.count(css(".label")) == 0
  tab.type("Zoom", "0")
  expect level(tab) == ["Band"]
}

test "dragging from a label moves the strip, and selects nothing" {
  tab = open_with(long_log())
  before = top_of(tab, "part 12?")
  tab.point_at(css(".label", showing: "part 12?"), 50.0, 10.0)
  tab.pointer_down()
  tab.point_at(css(".label", showing: "part 12?"), 50.0, -90.0)
  tab.pointer_up()
  expect not tab.is_visible("Show all") and top_of(tab, "part 12?") == before - 100.0

  select(tab, "part 12?")
  tab.click("Show all")
  expect top_of(tab, "part 12?") == before - 100.0
}

test "clicking a bead selects its conversation" {
  tab = open_with(club)
  tab.point_at(css("g.unanswered:last-child circle"), 8.0, 8.0)
  tab.pointer_down()
  tab.pointer_up()
  expect tab.texts(css("aside h2")) == ["anyone selling a switch?"]
}

test "clicking a strand between its beads selects it too" {
  asides = List.filled_by(8, n => "[21:0{n}] <P{n}> hello, anyone got part {n}?")
  tab = open_with(
    [Text("[21:00] <Ana> red or blue?")].list() + asides + [Text("[21:09] <Bo> > red or blue")]
  )
  box = tab.bounding_box(css(".thread:nth-child(1 of .thread) .cord"))
  strip = tab.bounding_box(css("#strip"))
  tab.point_at(css("#strip"), box.x + box.width / 2.0 - strip.x, box.y + box.height / 2.0 - strip.y)
  tab.pointer_down()
  tab.pointer_up()
  expect tab.texts(css("aside h2")) == ["red or blue?"]
}

test "the keys and the wheel move along the strip, and a trip to the band keeps the place" {
  tab = open_with(long_log())
  tab.press_in(css("#strip"), "end")
  expect tab.has_text(css(".in-sight"), "to 25 Dec 2019")
  tab.press("pageup")
  there = tab.texts(css(".in-sight"))
  expect there[0].ends_with("Nov 2019")
  zoom(tab, "Band")
  zoom(tab, "Braids")
  expect tab.texts(css(".in-sight")) == there

  tab.press_in(css("#strip"), "home")
  before = top_of(tab, "part 12?")
  tab.scroll_by(css("#strip"), 0.0, 50.0)
  expect top_of(tab, "part 12?") == before - 50.0
}

test "a pinch zooms, and one that's interrupted leaves no finger behind" {
  tab = open_with(long_log(), has_touch: true)
  strip = css("#strip")
  tab.finger_down(strip, 20.0, 300.0)
  tab.finger_down(strip, 20.0, 360.0, finger: 2)
  tab.finger_move(strip, 20.0, 600.0, finger: 2)
  tab.cancel_touch()
  expect level(tab) == ["Lines"]

  tab.finger_down(strip, 20.0, 600.0, finger: 3)
  tab.finger_move(strip, 20.0, 310.0, finger: 3)
  tab.finger_up(finger: 3)
  expect level(tab) == ["Lines"] and not tab.is_visible("Show all")
}

test "a selection stops a zoom that's under way" {
  tab = open_with(club)
  tab.set_reduced_motion(false)
  tab.click("Band")
  wait(100ms)
  select(tab, "scanner")
  wait(1s)
  expect level(tab) == ["Lines"]
}

test "a double click on an empty part of the braids zooms in to lines, and selects nothing" {
  tab = open_with(cable)
  expect level(tab) == ["Braids"]
  tab.double_click(css("#strip"))
  wait(100ms)
  expect level(tab) == ["Lines"] and not tab.is_visible("Show all")

  tab.click(css(".words", showing: "cable de red"))
  expect save_with(tab, "Save as text") == "{cable[0]}\n{cable[1]}\n"
  expect tab.downloads()[0].name == "day-1-cable-red.txt"
}
