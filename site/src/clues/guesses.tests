import ../log/reader

fn guesses_for(log: Str) -> List<Guess?> {
  messages = reader.read_log(log).messages
  guess_all(messages, messages.map(_ => none))
}

fn parents(log: Str) -> List<Int?> { guesses_for(log).map(guess => guess?.parent) }

const two_questions = """
  [21:00] <Ana_88> ¿alguien sabe por qué la impresora no coge papel?
  [21:01] <Will> ¿alguien tiene el instalador de Debian?
  """

test "a name sends a reply past a nearer message" {
  expect guesses_for("{two_questions}\n[21:02] <cy> ana, limpia el rodillo")[2]
    == Guess { parent: 0, has_name: true }
}

test "a name beats having just been spoken to by someone else" {
  log = "{two_questions}\n[21:20] <Will> cy: ¿vienes?\n[21:20] <cy> ana: limpia el rodillo"
  expect parents("[20:59] <cy> buenas\n{log}")[4] == 1
}

test "a rare word ties two messages, even in the plural or without its accent" {
  expect guesses_for("{two_questions}\n[21:02] <cy> esas IMPRESORAS son así")[2]
    == Guess { parent: 0, shared_words: ["impresoras"] }
}

test "with nothing else to go on, a quick remark follows the last message, and a late one doesn't" {
  expect parents("{two_questions}\n[21:02] <cy> yo lo tengo") == [none, none, 1]
  expect parents("{two_questions}\n[23:30] <cy> yo lo tengo") == [none, none, none]
}

test "a name still counts the next morning, but not the next month" {
  asked = "2019-03-04 21:00 <ana> who has the key?"
  expect parents("{asked}\n2019-03-05 08:00 <bo> ana: I do") == [none, 0]
  expect parents("{asked}\n2019-04-05 08:00 <bo> ana: I do") == [none, none]
}

test "a name that's also a common word counts only when it's set off" {
  expect parents("{two_questions}\n[23:30] <cy> it will rain")[2] is none
  expect parents("{two_questions}\n[23:30] <cy> will: yo")[2] == 1
}

test "two pairs who talk across each other are kept apart" {
  log = """
    {two_questions}
    [21:02] <cy> ana: limpia el rodillo
    [21:02] <di> el instalador está en mi memoria
    [21:03] <Ana_88> ¿con alcohol?
    [21:03] <Will> gracias, paso luego
    [21:04] <cy> sí, y déjalo secar
    """
  expect parents(log) == [none, none, 0, 1, 2, 3, 4]
}

test "long pastes with thousands of words in common are compared quickly" {
  paste = List.filled_by(3000, n => "w{n}").join(" ")
  expect parents("[21:00] <ana> {paste}\n[22:00] <bo> {paste}\n[22:30] <cy> {paste}")
    == [none, 0, 1]
}

test "a guess only points backward, even when the clock doesn't go forward" (
  said: List<(u16, Bool, Text)>,
) {
  messages = said.map(((at, is_ana, body)) => {
    Message { at, author: if is_ana { "ana" } else { "?" }, body: "ana modem {body}", source: "" }
  })

  for message, guess in guess_all(messages, messages.map(_ => none)) {
    expect (guess?.parent else -1) < message
  }
}
