import test_tabs { BrowserTab, css }
import ../helpers { club, open_with, settle }

with test_tabs

// Over 1,000 of these lines are too long for the text box.
fn month(number: Int, count: Int) -> Text {
  List
    .filled_by(count, n => {
      "[2019-{number.zero_pad(2)}-01 20:00] <Pepe> mensaje numero {n} del mes {number}\n"
    })
    .join("")
}

// As Ctrl+V does, wherever the focus is.
fn paste(tab: BrowserTab, text: Str) {
  tab.paste(if tab.count(css(":focus")) == 1 { css(":focus") } else { css("dialog h2") }, text)
}

fn counted(tab: BrowserTab) -> Text { tab.texts(css(".verdict"))[0].cut(' ').0 }

test "an archive that's pasted in parts is opened whole, and in order" {
  set_time_limit(120s)
  april = each(month(4, 1200), month(4, 1200).trim_end())
  tab = open_with(club)
  tab.click("Open a log")
  var counts = List<Text>()
  for part in [month(3, 7), april, month(5, 1500), month(6, 5)] {
    paste(tab, part)
    counts.push(counted(tab))
  }

  expect counts == ["7", "1,207", "2,707", "2,712"]
  tab.click("Untangle")
  settle(tab)
  expect tab.texts(css(".figures dd"))[0] == "2,712"
  expect tab.stored_file("untangle.log")?.text()
    == month(3, 7) + month(4, 1200) + month(5, 1500) + month(6, 5)
}

test "Remove clears the parts, and a paste with the dialog closed starts afresh" {
  set_time_limit(120s)
  tab = open_with(club)
  tab.click("Open a log")
  paste(tab, month(4, 1200))
  paste(tab, month(5, 1500))
  tab.click("Remove")
  paste(tab, month(3, 7))
  expect counted(tab) == "7"

  paste(tab, month(4, 1200))
  tab.click("Cancel")
  tab.paste(css("#strip"), month(3, 7))
  expect counted(tab) == "7"
}
