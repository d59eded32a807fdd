import ../helpers { archive_of }
import ./grounds
import ./transcript

const lines: List<Text> = [
  "[21:00] <ana> who has a spare  MODEM?",
  "[21:01] <bo> anyone know why the printer jams?",
  "[21:03] <cy> bo: «a spare modem» I do,\n\n  it's in the drawer ",
  "[21:04] <ana> cy: gracias, ñooo",
  "[21:09] <bo> the printer again?",
  "[21:08] <di> ana: mine is faster",
]

test "a quotation beats the name beside it" {
  archive = archive_of(lines)
  expect archive.chat.guessed[2]?.parent == 1
  expect archive.threads.members == [[0, 2, 3, 5], [1, 4]]
  expect archive.time_to_answer(0) == 180
  expect archive.is_unanswered(1) and archive.is_unanswered(4)
}

test "a correction takes the replies under it along, and changes who was answered" {
  archive = archive_of(lines, corrections: [(2, :replies_to(1))])
  expect archive.threads.members == [[0], [1, 2, 3, 4, 5]]
  expect archive.is_unanswered(0) and archive.time_to_answer(1) == 120
}

test "an answer that's dated before its question has no wait, but is an answer" {
  archive = archive_of(lines, corrections: [(5, :replies_to(4))])
  expect not archive.is_unanswered(4) and archive.time_to_answer(4) is none
}

test "a saved conversation is the log's own lines, in the log's order" {
  archive = archive_of(lines, corrections: [(5, :replies_to(4))])
  expect transcript.of_conversation(archive.chat.messages, archive.threads, 3)
    == "{lines[0]}\n{lines[2]}\n{lines[3]}\n"
  expect transcript.of_conversation(archive.chat.messages, archive.threads, 1)
    == "{lines[1]}\n{lines[4]}\n{lines[5]}\n"
}

test "a command that someone typed years ago doesn't take an answer from its question" {
  for (before, command) in [
    ("escribe esto\n> ping 10.0.0.1 -t", "ping 10.0.0.1 -t"),
    ("prueba con ipconfig a ver", "ipconfig"),
  ] {
    archive = archive_of([
      "[2019-03-04 21:15] <Ana> {before}",
      "[2021-07-01 10:00] <Bo> como veo si hay red?",
      "[2021-07-01 10:01] <Cy> Bo: prueba\n> {command}",
    ])

    expect archive.parent(2) == 1 and grounds.of_link(archive, 2) == :named
    expect archive.time_to_answer(1) == 60
  }
}

test "the same error message years later is no quotation, but the line that it was in is" {
  error = `"no se puede encontrar el archivo especificado"`
  archive = archive_of([
    "[2019-03-04 21:15] <Ana> me sale {error} en word",
    "[2021-07-01 10:00] <Bo> por qué la impresora dice {error}?",
    "[2021-07-09 10:00] <Cy> > me sale {error} en word\nreinstala",
  ])

  expect archive.chat.quoted == [none, none, 0]
}

test "the words with which a reply runs on can be quoted days later" {
  archive = archive_of([
    "[2019-03-04 21:15] <Ana> se me rompió la fuente",
    "[2019-03-04 21:26] <Cy> > se me rompió la fuente de cuántos watts era?",
    "[2019-03-09 21:26] <Ana> > de cuántos watts era?\n450",
  ])

  expect archive.chat.quoted == [none, 0, 1] and archive.time_to_answer(1) == 5 * day
}

test "someone who reconnects under another spelling doesn't answer their own question" {
  asked: List<Text> = [
    "[2019-03-04 21:15] <Raúl> alguien tiene un cable IDE?",
    "[2019-03-04 21:16] <RAÚL_> > alguien tiene un cable IDE?\nlo necesito hoy",
  ]

  expect archive_of(asked).is_unanswered(0)
  expect archive_of(asked + ["[2019-03-04 21:25] <Bo> raúl: yo tengo"]).time_to_answer(0) == 600
  expect archive_of([asked[0], asked[1].replace("RAÚL_", "Raul")]).time_to_answer(0) == 60
}

test "messages that were copied out of WhatsApp are read, and saved unchanged" {
  log: List<Text> = [
    "[21:15, 4/3/2019] Ana: alguien tiene un cable?",
    "[9:20 p. m., 4/3/2019] Bo: Ana: yo",
  ]

  archive = archive_of(log)
  expect archive.chat.messages.map(it => Int(it.at)) == [1_551_734_100, 1_551_734_400]
  expect archive.time_to_answer(0) == 300
  expect transcript.of_conversation(archive.chat.messages, archive.threads, 0)
    == "{log.join("\n")}\n"
}

test "a copied line in a message of an export is a quotation, above the reply or below it" {
  pasted = "{each("[4/3 21:15]", "[21:15, 4/3/2019]")} Ana: alguien tiene el driver de la Epson?"
  archive = archive_of([
    "4/3/19, 21:15 - Ana: alguien tiene el driver de la Epson?",
    "4/3/19, 21:16 - Bo: que calor hace",
    "5/3/19, 10:00 - Cy: {each("{pasted}\nyo lo tengo", "yo lo tengo\n{pasted}")}",
  ])

  expect archive.chat.quoted == [none, none, 0]
    and archive.chat.reads_as_question == [true, false, false]
}

test "a log's thanks are told from the words that its messages quote" {
  archive = archive_of([
    "[2019-03-04 21:15] <Ana> limpia la ram con una goma",
    "[2019-03-04 21:16] <Bo> > la ram con una goma arrancó, gracias",
    "[2019-03-04 21:17] <Ana> > arrancó, gracias <- de nada",
    "[2019-03-04 21:18] <Cy> thanks, and if it beeps again?",
  ])

  expect archive.chat.says_thanks == [false, true, false, true]
}
