import test_tabs { css }
import ../helpers { club, open_with, zoom }

with test_tabs

test "the band counts each period's messages, waits and unanswered questions" {
  tab = open_with(club)
  zoom(tab, "Band")

  // Weeks run from Thursday. In the first, the waits are 30 seconds, 3 minutes and 10 minutes.
  expect tab.texts(css(".period b")) == ["From 28 Feb 2019", "From 4 Apr 2019", "From 30 May 2019"]
  expect tab.texts(css(".period .count")) == ["8 messages", "2 messages", "2 messages"]
  expect tab.texts(css(".period .wait:not(:empty)"))
    == ["median answer 3 min", "median answer 15 h"]
  expect tab.texts(css(".period .open:not(:empty)")) == ["1 unanswered", "1 unanswered"]
}

test "each day's bar is as wide as the day was busy, and as far down as it was late" {
  tab = open_with(club)
  zoom(tab, "Band")
  drawn = tab.bounding_boxes(css("#strip .activity"))
  each = drawn[1].width
  expect drawn.map(bar => (bar.width / each).round()) == [7.0, 1.0, 2.0, 1.0, 1.0]
  a_day = drawn[1].y - drawn[0].y
  expect drawn.map(bar => ((bar.y - drawn[0].y) / a_day).round()) == [0.0, 1.0, 37.0, 89.0, 90.0]
  expect tab.bounding_boxes(css("rect.unanswered"))
      .map(core => (core.y, (core.width / each).round()))
    == [(drawn[1].y, 1.0), (drawn[2].y, 1.0)]
}
