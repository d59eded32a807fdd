import test_tabs { css, open_tab }
import ./helpers { club, open_with, settle, zoom }

with test_tabs

test "a first visit shows the sample, and says that it's made up" {
  set_time_limit(120s)
  tab = open_tab("/")
  settle(tab)
  expect tab.texts(css(".source")) == ["A made-up sample · 2 Sep 2016 to 1 Dec 2019"]
}

test "the page fits a phone at every zoom, and with a conversation open" {
  tab = open_with(club, width: 360, height: 740)
  for level in ["Band", "Braids", "Lines"] {
    zoom(tab, level)
    expect not tab.overflows_horizontally(css("html"))
  }

  tab.click(css(".words", showing: "roller"))
  expect not tab.overflows_horizontally(css("html"))
  expect tab.bounding_box(css("aside")).y >= tab.bounding_box(css("#strip")).y + 300.0
}
