// Compares the finder with a slow one that's written from README.md. That one is told each
// message's words, so the two share no reading of text.
import ../log/message { Message, day, hour }
import ./quotations

// There are few words, so that phrases often repeat, and one of them is part of another.
table Word | written: Str | quoted: Str {
  red      | "red"        | "RED"
  redes    | "redes,"     | "redes"
  modem    | "módem"      | "Modem"
}

type Phrase = List<Word> where 1 <= it.size <= 7
type Person = ana | bo
type Form = plain | line | run_on | line_naming(Person) | marked
data Said { who: Person, is_days_later: Bool, form: Form, quotes: Phrase, says: Phrase }

type Token = word(Word) | name(Person) | gap

// Of all its words, the first `quoted` are inside a quotation.
data Heard { who: Person, at: Int, all: List<Token>, own: List<Token>, quoted: Int }

// The message that's quoted, and how many words of the quotation are left over after its end.
data Found { source: Int, run_on: Int = 0 }

fn body_of(said: Said) -> Text {
  quotes = said.quotes.map(word => Text(word.quoted)).join(" ")
  says = said.says.map(word => Text(word.written)).join(" ")
  match said.form {
    :plain => says
    :line => "> {quotes} <- {says}"
    :run_on => "> {quotes} {says}"
    :line_naming(person) => "<{person.name}> {quotes}\n{says}"
    :marked => "«{quotes}» well {says}"
  }
}

fn tokens(phrase: Phrase) -> List<Token> { phrase.map(word => Token.word(word)) }

fn has_run(words: [Token], run: [Token]) -> Bool {
  List.filled_by(words.size, at => words[at..].starts_with(run)).has(true)
}

fn has_outside_quotation(it: Heard, run: [Token]) -> Bool {
  has_run(it.all[max(it.quoted - run.size + 1, 0)..], run)
}

// The latest who said it themselves, or else the latest who has it at all.
fn latest(heard: [Heard], is_meant: fn(Heard) -> Bool, has_it: fn([Token]) -> Bool) -> Int? {
  said = heard.find_last_where(it => is_meant(it) and has_it(it.own))
  if said is some(source) { return source }
  heard.find_last_where(it => is_meant(it) and has_it(it.all))
}

fn source_of_line(heard: [Heard], run: [Token], can_be: fn(Heard, [Token]) -> Bool) -> Found? {
  if latest(heard, it => can_be(it, run), words => has_run(words, run)) is some(source) {
    return Found { source }
  }

  for count in reverse 3..run.size {
    start = run[..count]
    if latest(heard, it => can_be(it, start), words => words.ends_with(start)) is some(source) {
      return Found {
        source,
        run_on: if has_run(heard[source].all, run) { 0 } else { run.size - count },
      }
    }
  }

  none
}

fn quoted_by(said: Said) -> List<Token> {
  tokens(said.quotes) + if said.form == :run_on { tokens(said.says) } else { [] }
}

fn source_of(said: Said, at: Int, heard: [Heard]) -> Found? {
  run = quoted_by(said)
  match said.form {
    :plain => none
    :line | :run_on => source_of_line(heard, run, (it, words) => {
      at - it.at <= day or (run.size >= 3 and has_outside_quotation(it, words))
    })
    :line_naming(person) => {
      if source_of_line(heard, run, (it, _) => it.who == person) is some(found) { return found }

      // What looked like a name may just be the first word.
      source_of_line(heard, [Token.name(person)].list() + run, (_, _) => true)
    }
    :marked => latest(
      heard,
      it => at - it.at <= day or (run.size >= 6 and has_outside_quotation(it, run)),
      words => if run.size >= 3 { has_run(words, run) } else { words == run },
    ).map(source => Found { source })
  }
}

// Repeating what one has just quoted doesn't make it one's own, though a chant of it partly does.
fn without(words: [Token], run: [Token]) -> List<Token> {
  var kept = List<Token>(), at = 0
  while at < words.size {
    is_repeat = words[at..].starts_with(run) and kept.last() != :gap
    kept.push(if is_repeat { :gap } else { words[at] })
    at += if is_repeat { run.size } else { 1 }
  }

  kept
}

fn expect_agreement(chat: [Said]) {
  var at = 0, messages = List<Message>(), heard = List<Heard>(), expected = List<Int?>()
  for said in chat {
    at += if said.is_days_later { 2 * day } else { 8 * hour }
    messages.push(Message { at, author: said.who.name, body: body_of(said), source: "" })
    found = source_of(said, at, heard)
    expected.push(found?.source)

    (quotes, says) = (quoted_by(said), tokens(said.says))
    run_on = quotes.last_items(found?.run_on else 0).list()
    gap: List<Token> = [:gap]
    (all, own) = match said.form {
      :plain => (says, says)
      :line => (quotes + says, run_on + says)
      :run_on => (quotes, run_on)
      :line_naming(person) => ([Token.name(person)].list() + quotes + says, run_on + says)
      :marked if found is none => (quotes + gap + says, quotes + gap + says)
      :marked => (quotes + gap + says, gap + without(says, quotes))
    }

    quoted = if said.form == :marked { quotes.size } else { all.size - own.size }
    heard.push(Heard { who: said.who, at, all, own, quoted })
  }

  expect quotations.find_all(messages) == expected
}

test "the finder agrees with a slow one" (chat: List<Said>) { expect_agreement(chat) }

fn quoting(quotes: Phrase, says: Phrase) -> Said {
  Said { who: :bo, is_days_later: false, form: :line, quotes, says }
}

// After a day, the first message is only reached by the line's first three words, which end it.
test "nothing runs on from a line that its source has whole" {
  line: Phrase = [:modem, :redes, :modem, :modem]
  expect_agreement([
    quoting(line, [:redes, :modem]),
    quoting([:redes], [:redes]),
    quoting([:redes], [:red]),
    quoting([:modem], [:modem]),
    quoting(line, [:red]),
    quoting([:modem], [:modem]),
  ])
}
