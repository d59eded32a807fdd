import test_tabs { css }
import ../helpers { edit_link, edit_marks, open_lines }

with test_tabs

test "only the nearest hundred messages are offered, and a search reaches the rest" {
  set_time_limit(120s)
  replies = List.filled_by(150, n => "[21:00] <Bo> pieza {n + 1}")
  tab = open_lines([Text("[21:00] <Ana> pieza 0?")].list() + replies)
  tab.press_in(css("#strip"), "home")
  edit_marks(tab, "pieza 0?")
  expect tab.texts(css(".candidate .body"))[0] == "pieza 1"
  expect tab.texts(css(".picker > small"))
    == ["These are the first 100 of 150. Search to reach the rest."]
  tab.type("Search later messages", "150")
  expect tab.texts(css(".candidate .body")) == ["pieza 150"]
  expect tab.count(css(".picker > small")) == 0
  tab.click("Close")

  tab.press_in(css("#strip"), "end")
  edit_link(tab, "pieza 150")
  expect tab.texts(css(".candidate .body"))[0] == "pieza 149"
  expect tab.texts(css(".picker > small"))
    == ["These are the latest 100 of 150. Search to reach the rest."]
}
