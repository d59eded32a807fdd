import test_tabs { css, open_tab }
import ./helpers { settle }

with test_tabs

test "a first visit shows the sample, and says that it's made up" {
  set_time_limit(120s)
  tab = open_tab("/")
  settle(tab)
  expect tab.texts(css(".source")) == ["A made-up sample · 2 Sep 2016 to 1 Dec 2019"]
}
