import random
import test_tabs { BrowserTab, css }
import ../helpers {
  beeps, choose, club, edit_link, edit_marks, figures, misdated_answer, open_lines, open_with,
  untangle,
}

with test_tabs

// Over 1,000 of these lines are too long for the text box.
fn month(number: Int, count: Int) -> Text {
  List
    .filled_by(count, n => {
      "[2019-{number.zero_pad(2)}-01 20:00] <Pepe> mensaje numero {n} del mes {number}\n"
    })
    .join("")
}

// As Ctrl+V does, wherever the focus is.
fn paste(tab: BrowserTab, text: Str) { tab.paste(css(":focus"), text) }

fn counted(tab: BrowserTab) -> Text { tab.texts(css(".verdict"))[0].cut(' ').0 }

test "an archive that's pasted in parts is opened whole, and in order" {
  set_time_limit(120s)
  april = each(month(4, 1200), month(4, 1200).trim_end())
  tab = open_with(club)
  tab.click("Open a log")
  var counts = List<Text>()
  for part in [month(3, 7), april, month(5, 1500), month(6, 5)] {
    paste(tab, part)
    counts.push(counted(tab))
  }

  expect counts == ["7", "1,207", "2,707", "2,712"]
  untangle(tab)
  expect figures(tab)[0] == "2,712"
  expect tab.stored_file("untangle.log")?.text()
    == month(3, 7) + month(4, 1200) + month(5, 1500) + month(6, 5)
}

test "Remove clears the parts, and a paste with the dialog closed starts afresh" {
  set_time_limit(120s)
  tab = open_with(club)
  tab.click("Open a log")
  paste(tab, month(4, 1200))
  paste(tab, month(5, 1500))
  tab.click("Remove")
  paste(tab, month(3, 7))
  expect counted(tab) == "7"

  paste(tab, month(4, 1200))
  tab.click("Cancel")
  tab.paste(css("#strip"), month(3, 7))
  expect counted(tab) == "7"
}

type Step = paste(is_long: Bool, is_on_button: Bool) | choose_file | remove | cancel | reopen

// What the dialog should hold, worked out from the rules alone.
type Held { is_open: Bool = true, parts: List<Text> = [], has_file: Bool = false }

fn Held.take_step(edit self, step: Step, number: Int, tab: BrowserTab) {
  match step {
    :paste(is_long, is_on_button) => {
      part = "[21:00] <Fe> {number}" + if is_long { " bla".repeat(13_000) } else { "\n" }
      if not @is_open {
        tab.paste(css("#strip"), part)
        expect says(tab, "replaces") == (@has_file or not @parts.is_empty())
        self = Held { parts: [part] }
        return
      }

      if is_on_button { tab.paste("Cancel", part) } else { paste(tab, part) }
      expect says(tab, "wasn't added") == @has_file
      if not @has_file { @parts.push(part) }
    }
    :choose_file => {
      tab.drop_files(css(if @is_open { ".drop-zone" } else { "#strip" }), ["club.log"])
      expect test_tabs.becomes_true(5s, () => tab.is_visible("club.log"))
      expect says(tab, "to get it back") == not @parts.is_empty()
      (@is_open, @has_file) = (true, true)
    }
    :remove => if tab.is_visible("Remove") {
      tab.click("Remove")
      if @has_file { @has_file = false } else { @parts = [] }
    }
    :cancel | :reopen => if @is_open == (step == :cancel) {
      tab.click(if @is_open { "Cancel" } else { "Open a log" })
      @is_open = not @is_open
    }
  }
}

fn says(tab: BrowserTab, words: Str) -> Bool { tab.has_text(css("dialog"), words) }

fn expect_nothing_dropped(steps: [Step]) {
  tab = open_with(club)
  tab.add_file("club.log", "text/plain", club.join("\n").bytes)
  tab.click("Open a log")
  var held = Held {}
  for number, step in steps + [Step.reopen] {
    held.take_step(step, number, tab)
    count = if held.has_file { club.size } else { held.parts.size }
    if held.is_open {
      expect counted(tab) == if count == 0 { "" } else { "{count}" }
    }
  }

  if held.has_file { tab.click("Remove") }
  if held.parts.is_empty() { return }
  untangle(tab)
  expect tab.stored_file("untangle.log")?.text().lines().map(line => Text(line))
    == held.parts.map(part => Text(part.trim_end()))
}

// Opening a tab is slow, so these are a few long runs and not many short ones.
test "whatever is done in the dialog, each paste is kept in order, or the page says that it isn't" {
  set_time_limit(180s)
  var dice = random.new(each(1, 2, 3))
  expect_nothing_dropped(List.filled_by(40, _ => {
    others: [Step; 5] = [:choose_file, :remove, :remove, :cancel, :reopen]
    others.get(dice.below(12)) else :paste(dice.below(3) == 0, dice.below(2) == 0)
  }))
}

// Drawn steps seldom put each kind of paste after each thing that the dialog can hold.
test "any paste can follow a short one, a long one or a file, with the dialog open or closed" {
  set_time_limit(180s)
  first = each(Step.paste(false, false), Step.paste(true, false), Step.choose_file)
  var steps = List<Step>()
  for is_long in [false, true] {
    for is_on_button in [false, true] {
      steps.extend([first, :paste(is_long, is_on_button), :choose_file, :remove, :remove])
    }

    steps.extend([first, :cancel, :paste(is_long, false)])
  }

  expect_nothing_dropped(steps)
}

test "a paste is offered as a log while another dialog is open, unless it's into a field" {
  tab = open_lines(club)
  edit_link(tab, "Epson")
  tab.paste(css("dialog input"), "printer")
  expect tab.value(css("dialog input")) == "printer" and tab.count(css(".verdict")) == 0
  tab.click("Cancel")
  tab.click("Corrections")
  tab.paste("Close", month(3, 7))
  expect tab.texts(css(".verdict")) == ["7 messages from 1 person, 1 Mar 2019."]
}

test "a log that's pasted over a message's dialog closes it, and the panel starts over" {
  set_time_limit(120s)
  tab = open_lines(beeps)
  choose(tab, "epson", "ftp")
  tab.click("Advice")
  tab.type("Search the advice", "ftp")
  is_flag = each(false, true)
  if is_flag { edit_marks(tab, "la ram") } else { edit_link(tab, "la ram") }
  tab.focus(if is_flag { "Close" } else { "Cancel" })
  paste(tab, (beeps + [misdated_answer]).join("\n"))
  untangle(tab)

  expect tab.count(css("dialog")) == 0 and figures(tab)[0] == "8"
  expect tab.texts(css("[role=tab][aria-selected=true]")) == ["Questions"]
  tab.click("Advice")
  expect tab.value("Search the advice") == ""
}
