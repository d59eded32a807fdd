import json
import test_tabs { becomes_true, css, wait }
import ../helpers { club, edit_link, open_with, relink, zoom }

with test_tabs

test "corrections travel by file to another copy of the log, where that member's own stand" {
  set_time_limit(120s)
  ana = open_with(club)
  zoom(ana, "Lines")
  relink(ana, "Epson", "spare módem")
  relink(ana, "come by at six", "56k")
  relink(ana, "library lends", "ladder")
  ana.click("Corrections")
  ana.click("Save to a file")
  wait(1s)

  // Bo's copy starts sooner, and lacks the last message.
  bo = open_with(
    [Text("[2019-01-01 10:00:00] <Fe> feliz año")].list() + club[..11].list(),
    browser: "bo",
  )
  zoom(bo, "Lines")
  edit_link(bo, "Epson")
  bo.click("It starts a conversation")
  bo.add_file("corrections.json", "application/json", ana.downloads()[0].body)
  bo.drop_files(css("#strip"), ["corrections.json"])
  expect becomes_true(5s, () => bo.is_visible("Save to a file"))
  expect bo.texts(css("dialog > p[role=status]")) == [
    "Added 1 correction. Kept your own for 1 message where you differ. "
      + "Set 1 aside for messages that aren't in this log.",
  ]

  expect bo.texts(css("dialog li small")) == [
    "4 Mar 2019, 21:03 · starts a conversation",
    "4 Mar 2019, 21:12 · replies to Cy: Ana: I have one, is 56k enough?",
  ]
}

test "a correction in the list can be visited, or removed" {
  tab = open_with(club)
  zoom(tab, "Lines")
  relink(tab, "Epson", "spare módem")
  expect tab.texts(css(".masthead .badge")) == ["1"]
  tab.click("Corrections")
  tab.click(css("dialog .corrected"))
  expect tab.texts(css(".line b")) == ["Ana", "Cy", "Bo", "Ana", "Cy"]
  tab.click("Corrections")
  tab.click("Remove")
  expect tab.is_disabled("Save to a file") and tab.count(css(".line")) == 4
}

test "a file that isn't corrections changes nothing" {
  tab = open_with(club)
  tab.click("Corrections")
  tab.add_file("other.json", "application/json", "\{}".bytes)
  tab.type("Add from a file", "other.json")
  expect becomes_true(
    5s,
    () => tab.is_visible("other.json isn't a file of corrections from this page."),
  )
}

test "the saved file has this log's corrections, and none that were made to another" {
  tab = open_with(club)
  tab.add_file("theirs.json", "application/json", `{"replies_to": {"another-log": null}}`.bytes)
  tab.drop_files(css("#strip"), ["theirs.json"])
  expect becomes_true(5s, () => tab.is_visible("Close"))
  tab.click("Close")
  zoom(tab, "Lines")
  relink(tab, "Epson", "spare módem")
  tab.click("Corrections")
  tab.click("Save to a file")
  wait(1s)
  passed_on = json.decode<Notebook>(tab.downloads()[0].body).replies_to
  expect passed_on.size == 1 and not passed_on.has("another-log")
}

test "corrections stay, and can be removed, once a longer copy shows that the month comes first" {
  set_time_limit(120s)
  short: List<Text> = ["3/4/19, 9:00 PM - Ana: any cables?", "3/5/19, 9:00 PM - Bo: in the drawer"]
  tab = open_with(short)
  zoom(tab, "Lines")
  relink(tab, "drawer", "cables")
  tab.click("Corrections")
  tab.click("Save to a file")
  wait(1s)
  tab.add_file("corrections.json", "application/json", tab.downloads()[0].body)
  tab.click("Close")

  tab.paste(css("#strip"), (short + ["3/25/19, 9:00 PM - Cy: hola"]).join("\n"))
  tab.click("Untangle")
  helpers.settle(tab)
  tab.click("Corrections")
  expect tab.texts(css("dialog li small")) == ["5 Mar 2019, 21:00 · replies to Ana: any cables?"]
  tab.click("Remove")
  expect tab.count(css("dialog li")) == 0

  tab.type("Add from a file", "corrections.json")
  expect becomes_true(5s, () => tab.is_visible("Added 1 correction."))
  expect tab.texts(css("dialog li small")) == ["5 Mar 2019, 21:00 · replies to Ana: any cables?"]
}
