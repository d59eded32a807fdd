// A member makes drawn changes, with drawn files open. After each, every copy is opened again.
import ../helpers { make_change, passed_on, prints_of }
import ./notes { Said, Subject }

const cut = "20:00 <ana> a0\n20:01 <bo> a1\n--- Day changed Tue Mar 05 2019\n09:00 <cy> a2"
const day_before = "--- Log opened Mon Mar 04 10:00:00 2019\n10:00 <di> b0\n10:01 <ed> b1"
const week_before = "--- Log opened Tue Feb 26 10:00:00 2019\n10:00 <fe> c0"
const short = "--- 3/4/19 ---\n21:00 <ana> d0\n21:01 <bo> d1"
const long = "{short}\n--- 3/25/19 ---\n21:00 <cy> d2"

// The start of `cut` is on three different days in these, and `short` is on two.
const logs: List<List<Text>> = [
  [cut],
  [day_before],
  [cut, day_before],
  [cut, week_before],
  ["{day_before}\n{cut}"],
  [short],
  [long],
  [short, long],
]

type Few = Int where 0 <= it < 8

// With no other message, the note is removed.
data Step { log: Few, message: Few, subject: Subject, other: Few? }
type Steps = List<Step> where it.size <= 12

data Open { prints: Frozen<Fingerprints> }

fn opened(log: [Text]) -> Open { Open { prints: prints_of(log) } }

fn Open.note_for(self, step: Step) -> Note {
  count = @prints.chat.messages.size
  said: Said = match step.other {
    none => :blank
    some(other) if step.subject == :question => Said.of_mark(other % 2 == 0)
    some(other) =>
      @prints.of_message.get(other % (count + 1)).map(it => Said.message(Spellings(it))) else :no
  }

  Note { topic: notes.topic_of(@prints, step.message % count, step.subject), said }
}

fn Open.words_of(self, line: Spellings) -> Text {
  @prints.chat.messages[@prints.message_of(line) else return "missing"].body
}

// What this copy shows, by the messages' words, which are the same in every copy.
fn Open.shown(self, saved: Notebook) -> Map<(Text, Subject), Text> {
  here = saved.respelled(@prints).about(@prints)
  Map.of(here.topics(), topic => {
    said = here.said(topic)
    words = if said is :message(other) { @words_of(other) } else { "{said}" }
    ((@words_of(topic.line), topic.subject), words)
  })
}

test "a change takes nothing else away from any copy" (steps: Steps) {
  copies = logs.map(log => opened(log))
  var saved = Notebook()
  for step in steps {
    open = copies[step.log]
    note = open.note_for(step)
    changed = (open.words_of(note.topic.line), step.subject)
    before = copy saved
    made = make_change([note], edit saved, open.prints)
    if note.said != :blank { expect saved.respelled(open.prints).note(note.topic) == note }

    for other in copies {
      (was, now) = (other.shown(before), other.shown(saved))
      expect now.filter((key, _) => key != changed) == was.filter((key, _) => key != changed)
      expect now.has(changed) or note.said == :blank or not was.has(changed)
    }

    var undone = copy saved
    if made is some(change) { undo(change, edit undone) }
    for other in copies { expect other.shown(undone) == other.shown(before) }
  }
}

fn after_steps(steps: [Step], copies: [Open]) -> Notebook {
  var saved = Notebook()
  for step in steps {
    open = copies[step.log]
    _ = make_change([open.note_for(step)], edit saved, open.prints)
  }

  saved
}

// Every note, by its messages' words, in whichever copy it holds.
fn in_words(saved: Notebook, copies: [Open]) -> List<((Text, Subject), Text)> {
  saved.topics().map(topic => {
    said = saved.said(topic)
    words = if said is :message(other) { words_in_any(copies, other) } else { "{said}" }
    ((words_in_any(copies, topic.line), topic.subject), words)
  })
}

fn words_in_any(copies: [Open], line: Spellings) -> Text {
  found = copies.map(open => open.words_of(open.prints.respell(line)))
  found.first_where(words => words != "missing") else panic("no copy has it")
}

test "adding a file takes nothing away from any copy" (own: Steps, theirs: Steps, log: Few) {
  copies = logs.map(it => opened(it))
  (open, before) = (copies[log], after_steps(own, copies))
  file = passed_on(after_steps(theirs, copies), open.prints)
  var saved = copy before
  _ = add_file(file, edit saved, open.prints)

  // A note is left out only for a different one of the member's own, on that line in another copy.
  for (key, said) in in_words(file, copies) {
    is_rivaled = in_words(before, copies).any(mine => mine.0 == key and mine.1 != said)
    expect open.shown(saved).has(key) == (open.shown(before).has(key) or not is_rivaled)
  }

  expect open.shown(before).all((key, said) => open.shown(saved).get(key) == said)
  for other in copies {
    expect other.shown(before).all((key, _) => other.shown(saved).has(key))
  }
}

test "a line has one note, whether its file is open alone or with another" (steps: Steps) {
  together: List<Text> = each([cut, day_before], [short, "--- 3/25/19 ---\n21:00 <cy> d2"])
  copies = [opened(together)].list() + together.map(text => opened([text]))
  saved = after_steps(steps.map(it => Step { ..it, log: it.log % copies.size }), copies)
  for alone in copies[1..] {
    words = alone.prints.chat.messages.map(it => it.body) + ["no", "yes"]
    expect alone.shown(saved) == Map.of_pairs(copies[0].shown(saved).filter_map((key, said) => {
      if not words.has(key.0) { return none }
      (key, if words.has(said) { said } else { Text("missing") })
    }))
  }
}

test "a note that's made with two files open holds in a longer copy with the same dates" {
  copies = logs.map(log => opened(log))
  saved = after_steps([Step { log: 2, message: 4, subject: :link, other: 2 }], copies)
  for log in [0, 3, 4] { expect copies[log].shown(saved).get(("a2", :link)) == "a0" }
}

test "of two copies' different notes on one line, only the one that's shown is changed" {
  copies = logs.map(log => opened(log))
  in_short = Step { log: 5, message: 1, subject: :link, other: 0 }
  in_long = Step { ..in_short, log: 6, other: 3 }
  in_both = Step { ..in_short, log: 7, other: each(none, some(1)) }
  saved = after_steps([in_short, in_long, in_both], copies)
  expect copies[5].shown(saved).get(("d1", :link)) == "d0"
  expect copies[6].shown(saved).get(("d1", :link)) == in_both.other.map(_ => Text("d1"))
}
