import test_tabs { css, open_tab, wait }

with test_tabs

test "the page opens on the whole sample" {
  tab = open_tab("/")
  expect tab.texts(css(".period b"))[..2] == ["From Jul 2016", "From Oct 2016"]
}
