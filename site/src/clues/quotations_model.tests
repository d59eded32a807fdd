// Compares the finder with a slow one that's written from README.md. That one is told each
// message's words, so the two share no reading of text.
import ../log/message { Message, day, hour }
import ./quotations

// There are few words, so that phrases often repeat, and one of them is part of another.
table Word | written: Str | quoted: Str {
  red      | "red"        | "RED"
  redes    | "redes,"     | "redes"
  modem    | "módem"      | "Modem"
}

type Phrase = List<Word> where 1 <= it.size <= 7
type Person = ana | bo
type Form = plain | line | line_naming(Person) | marked
data Said { who: Person, is_days_later: Bool, form: Form, quotes: Phrase, says: Phrase }

type Token = word(Word) | name(Person) | gap
data Heard { who: Person, at: Int, all: List<Token>, own: List<Token> }

fn body_of(said: Said) -> Text {
  quotes = said.quotes.map(word => Text(word.quoted)).join(" ")
  says = said.says.map(word => Text(word.written)).join(" ")
  match said.form {
    :plain => says
    :line => "> {quotes} <- {says}"
    :line_naming(person) => "<{person.name}> {quotes}\n{says}"
    :marked => "«{quotes}» well {says}"
  }
}

fn tokens(phrase: Phrase) -> List<Token> { phrase.map(word => Token.word(word)) }

fn has_run(words: [Token], run: [Token]) -> Bool {
  List.filled_by(words.size, at => words[at..].starts_with(run)).has(true)
}

// The latest who said it themselves, or else the latest who has it at all.
fn latest(heard: [Heard], is_meant: fn(Heard) -> Bool, has_it: fn([Token]) -> Bool) -> Int? {
  if heard.find_last_where(it => is_meant(it) and has_it(it.own)) is some(source) { return source }
  heard.find_last_where(it => is_meant(it) and has_it(it.all))
}

fn source_of_line(heard: [Heard], run: [Token], who: Person?) -> Int? {
  var found = latest(heard, it => who is none or it.who == who, words => has_run(words, run))
  for count in reverse 3..run.size {
    if found is not none { break }
    found =
      latest(heard, it => who is none or it.who == who, words => words.ends_with(run[..count]))
  }

  found
}

fn source_of(said: Said, at: Int, heard: [Heard]) -> Int? {
  run = tokens(said.quotes)
  match said.form {
    :plain => none
    :line => source_of_line(heard, run, none)
    :line_naming(person) => {
      if source_of_line(heard, run, person) is some(source) { return source }

      // What looked like a name may just be the first word.
      source_of_line(heard, [Token.name(person)].list() + run, none)
    }
    :marked => latest(
      heard,
      it => run.size >= 6 or at - it.at <= day,
      words => if run.size >= 3 { has_run(words, run) } else { words == run },
    )
  }
}

// Repeating what one has just quoted doesn't make it one's own, though a chant of it partly does.
fn without(words: [Token], run: [Token]) -> List<Token> {
  var kept = List<Token>(), at = 0
  while at < words.size {
    is_repeat = words[at..].starts_with(run) and kept.last() != :gap
    kept.push(if is_repeat { :gap } else { words[at] })
    at += if is_repeat { run.size } else { 1 }
  }

  kept
}

test "the finder agrees with a slow one" (chat: List<Said>) {
  var at = 0, messages = List<Message>(), heard = List<Heard>(), expected = List<Int?>()
  for said in chat {
    at += if said.is_days_later { 2 * day } else { 8 * hour }
    messages.push(Message { at, author: said.who.name, body: body_of(said), source: "" })
    source = source_of(said, at, heard)
    expected.push(source)

    (quotes, says) = (tokens(said.quotes), tokens(said.says))
    gap: List<Token> = [:gap]
    (all, own) = match said.form {
      :plain => (says, says)
      :line => (quotes + says, says)
      :line_naming(person) => ([Token.name(person)].list() + quotes + says, says)
      :marked if source is none => (quotes + gap + says, quotes + gap + says)
      :marked => (quotes + gap + says, gap + without(says, quotes))
    }

    heard.push(Heard { who: said.who, at, all, own })
  }

  expect quotations.find_all(messages) == expected
}
