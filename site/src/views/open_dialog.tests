import test_tabs { css }
import ../helpers {
  as_files, club, drop_logs, one_copy, open_with, other_copy, paste_log, select, untangle,
  visit_again, zoom,
}

with test_tabs

const other_log =
  "[21:00] * Fe has joined\n[21:05] <Fe> hola\n[21:03] <Gus> hola Fe\n[21:06] <Fe> ¿y?"

test "a typed log is described, opened, and still there after a reload" {
  set_time_limit(120s)
  tab = open_with(club)
  tab.click("Open a log")
  tab.type("The log", other_log)
  expect tab.texts(css(".verdict")) == [
    "3 messages from 2 people, Day 1. Left out: 1 line that nobody said, such as notices. "
      + "Dated out of order, but kept in place: 1 message.",
  ]

  untangle(tab)
  visit_again(tab)
  expect tab.texts(css(".source")) == ["Pasted log · Day 1"]
}

test "text that isn't a log can't be opened, and cancelling keeps both the old log and the typing" {
  tab = open_with(club)
  tab.click("Open a log")
  expect tab.is_disabled("Untangle")
  tab.type("The log", "rice, beans, plantains")
  expect tab.is_disabled("Untangle") and tab.has_text(css(".verdict"), "No messages found.")
  tab.click("Cancel")
  expect tab.has_text(css(".source"), "4 Mar 2019 to 2 Jun 2019")
  tab.click("Open a log")
  expect tab.value("The log") == "rice, beans, plantains"
}

test "pasting on the page offers to open it, and a long paste stays out of the field" {
  tab = open_with(club)
  tab.paste(css("#strip"), other_log)
  expect tab.value("The log") == other_log
  tab.paste("The log", "[21:00] <Fe> hola\n".repeat(4000))
  expect tab.texts(css(".verdict")) == [
    "4,003 messages from 2 people, Day 1 to Day 2. "
      + "Left out: 1 line that nobody said, such as notices. "
      + "Dated out of order, but kept in place: 1 message.",
  ]

  tab.click("Remove")
  expect tab.value("The log") == ""
}

test "dropped files are joined by name, whatever their encoding" {
  tab = open_with(club)
  tab.add_file("2.log", "text/plain", "2020-02-01 10:00 <Iñigo> b".bytes)
  tab.add_file("1.log", "text/plain", concat(["2020-01-01 10:00 <I", [0xf1], "igo> a"]))
  tab.drop_files(css("#strip"), ["2.log", "1.log"])
  expect test_tabs.becomes_true(5s, () => tab.is_visible("2 files"))
  expect tab.texts(css(".verdict")) == ["2 messages from 1 person, 1 Jan 2020 to 1 Feb 2020."]
}

test "a log is forgotten only after a yes" {
  set_time_limit(120s)
  tab = open_with(club)
  tab.click("Forget this log")
  tab.click("Cancel")
  expect tab.stored_file("untangle.log") is not none
  tab.click("Forget this log")
  tab.click("Forget it")
  expect test_tabs.becomes_true(20s, () => tab.has_text(css(".source"), "A made-up sample"))
  expect tab.stored_file("untangle.log") is none
}

test "a log that the browser can't keep is shown all the same, with a warning" {
  tab = open_with(club)
  tab.set_storage_full(true)
  paste_log(tab, [other_log])
  expect tab.texts(css(".source")) == ["Pasted log · Day 1"]
  expect tab.has_text(css(".toast"), "wouldn't keep the log")
}

test "a log whose lines end in a bare CR is read line by line, pasted or dropped" {
  tab = open_with(club)
  lines = "[21:00] <Fe> hola\r[21:01] <Gus> hola Fe\r"
  tab.paste(css("#strip"), lines.repeat(2000))
  expect tab.has_text(css(".verdict"), "4,000 messages from 2 people")
  tab.click("Cancel")
  drop_logs(tab, [LogFile { name: "old.log", text: lines }])
  expect tab.texts(css(".verdict")) == ["2 messages from 2 people, Day 1."]
}

test "a file for each month is read in the months' order, without its title or the corrections" {
  tab = open_with(club)
  drop_logs(tab, [
    LogFile { name: "enero.log", text: "Club\n2020-01-31 23:00 <Fe> who has a modem?" },
    LogFile { name: "abril.log", text: "Club\n2020-04-01 10:00 <Gus> > who has a modem" },
    LogFile { name: "mine.json", text: `{"replies_to": {}}` },
  ])

  expect tab.texts(css(".verdict")) == [
    "2 messages from 2 people, 31 Jan 2020 to 1 Apr 2020. "
      + "Left out: 2 lines that nobody said, such as notices. "
      + "Add the corrections in mine.json once the log is open.",
  ]

  untangle(tab)
  select(tab, "modem")
  expect tab.texts(css(".words")) == ["who has a modem?", "> who has a modem"]
}

test "copies that overlap are merged, whatever their names, and still are after a reload" {
  set_time_limit(120s)
  tab = open_with(club)
  for (first, second) in [(one_copy, other_copy), (other_copy, one_copy)] {
    drop_logs(tab, as_files(first, second))
    expect tab.texts(css(".verdict"))
      == ["6 messages from 4 people, 4 Mar 2019. Left out: 3 repeats of what another file has."]
    untangle(tab)
    visit_again(tab)
    zoom(tab, "Lines")
    expect tab.texts(css(".line b")) == ["Ana", "Bo", "Bo", "Di", "Cy", "Ana"]
  }
}
