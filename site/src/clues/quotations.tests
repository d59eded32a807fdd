import ../helpers { archive_of }
import ../log/reader
import ../rules/grounds

const earlier = """
  [2019-03-04 21:00] <ana> ¿Alguien tiene un módem viejo para el club?
  [2019-03-04 21:01] <bo> the red cable is loose
  [2019-03-04 21:02] <cy> I think the red cable is fine
  [2019-03-04 21:03] <di> me too
  """

fn quoted_by(body: Str, date: Str = "2019-03-04") -> Int? {
  find_all(reader.read_log("{earlier}\n[{date} 22:00] <ed> {body}").messages)[4]
}

test "a quotation is found however it's marked, without regard to case or accents" {
  for body in [
    "> alguien tiene un modem\nyo", ">¿Alguien tiene un módem vie... <- yo", "«un modem viejo» yo",
    "yo: “UN MÓDEM VIEJO”", `"un modem viejo" yo`, "<ana> un módem viejo << yo",
    "[21:00] <ana> un módem viejo | yo",
  ] {
    expect quoted_by(body) == 0
  }
}

test "a reply may run straight on from a quoted line, if that quotes a message to its end" {
  expect quoted_by("> the red cable is loose so push it in") == 1
  expect quoted_by("<bo> cable is loose so push it in") == 1
  expect quoted_by("> the red cable is on fire") is none
}

test "of two who said it, it's the later, unless the quotation names the other" {
  expect quoted_by("> the red cable") == 2
  expect quoted_by("> bo: the red cable") == 1
}

test "a pasted line's time tells two of one person's messages apart" {
  log =
    "[21:00] <bo> try again\n[21:09] <bo> try again\n[21:10] <cy> > [21:00] <bo> try again <- why"
  expect find_all(reader.read_log(log).messages) == [none, none, 0]
}

test "words that nobody said, or only part of a word, quote nothing" {
  expect quoted_by("> the blue cable") is none and quoted_by("> he red cab") is none
  expect quoted_by(">:( the red cable") is none and quoted_by(`"" >`) is none
}

test "a word or two in quotation marks counts only if it's a whole message" {
  expect quoted_by(`the "red cable" again`) is none
  expect quoted_by(`"me too" is no help`) == 3
}

test "years later, a quoted line or a long passage still counts, but a short phrase doesn't" {
  expect quoted_by("> un módem viejo", date: "2022-01-01") == 0
  expect quoted_by("«tiene un módem viejo para el club»", date: "2022-01-01") == 0
  expect quoted_by("«un módem viejo»", date: "2022-01-01") is none
}

test "quoting what was already quoted leads to its author" {
  log = "{earlier}\n[2019-03-04 22:00] <ed> «cable is loose» no\n[2019-03-04 22:01] <fe> «cable is loose» yes"
  expect find_all(reader.read_log(log).messages)[4..] == [1, 1]
}

// What the last of some more messages quotes.
fn quoted_after(more: [Text]) -> Int? {
  lines = more.map(line => "[2019-03-04 22:00] {line}")
  find_all(reader.read_log("{earlier}\n{lines.join("\n")}").messages)[3 + more.size]
}

test "a message can be quoted together with a quotation that's in it" {
  reply = "<ed> no, «cable is loose» is wrong"
  expect quoted_after([reply, "<fe> > no, «cable is loose» is wrong"]) == 4
  expect quoted_after([reply, "<fe> > [22:00] {reply}\nwhy?"]) == 4
}

test "a reply that ran straight on from a quoted line can be quoted in its turn" {
  reply = "<ed> > the red cable is loose so push it in"
  expect quoted_after([reply, "<fe> > so push it in"]) == 4
  expect quoted_after([reply, "<fe> > cable is loose"]) == 1
}

test "only an earlier message is ever quoted" (said: List<(u8, Text)>) {
  forms = ["one two three", "> one two three", "«one two three»", "<a> ", ">", "\""]
  messages = said.map(((pick, text)) => {
    Message { at: 0, author: "a", body: "{forms[pick % forms.size]} {text}", source: "" }
  })

  for message, quoted in find_all(messages) { expect (quoted else -1) < message }
}

test "a photo in a WhatsApp export doesn't quote the photo before it" {
  log = "4/3/19, 21:15 - Ana: <Media omitted>\n4/3/21, 21:15 - Cy: <Media omitted>"
  expect find_all(reader.read_log(log).messages) == [none, none]
}

test "a line pasted from a log whose stamps have no square brackets is a quotation" {
  expect quoted_by("21:01 <bo> the red cable <- push it in") == 1
  expect quoted_by("4/3/19, 21:01 - bo: the red cable\npush it in") == 1
}

test "a quotation of several lines leads to the message that has them all" {
  said: List<Text> = ["<ed> hola\nwho has a modem?", "<fe> hola"]
  expect quoted_after(said + ["<gus> > hola\n> who has a modem?\nI do"]) == 4
  expect quoted_after(said + ["<gus> «hola\nwho has a modem?» I do"]) == 4
}

type Line = hola | gracias | blank
type Lines = List<Line> where it.size <= 4

test "a message that's quoted whole is found, whichever of its lines others have said" (
  chat: List<Lines>,
) {
  bodies = List.filled_by(chat.size, number => {
    lines = chat[number].map(line => if line == :blank { "\n" } else { "{line.name}\n" })
    "{lines.join("")}see part {number}"
  })

  for number, body in bodies {
    for quoting in ["> {body.replace("\n", "\n> ")}\nyes", "«{body}» yes"] {
      messages =
        (bodies + [quoting]).map(it => Message { at: 0, author: "a", body: it, source: "" })
      expect find_all(messages)[chat.size] == number
    }
  }
}

test "a quoted command isn't cut at its pipe when the reply is on the next line" {
  said: List<Text> = ["<ed> does ls | more work?", "<fe> what does ls do"]
  expect quoted_after(said + ["<gus> > does ls | more work?\nyes"]) == 4
}

// What a message quotes, some time after these were said.
fn quoted_later(said: [Text], body: Str, when: Str = "2021-07-01 10:00") -> Int? {
  lines = said.map(line => "[2019-03-04 21:15] {line}") + ["[{when}] <zoe> {body}"]
  find_all(reader.read_log(lines.join("\n")).messages)[said.size]
}

test "a short line, or words that were only quoted, reach back exactly a day" {
  for (said, body) in [("<ana> usa ipconfig ya", "> ipconfig ya"), ("<ana> > a b c", "> a b c")] {
    expect quoted_later([said], body, when: "2019-03-05 21:15:00") == 0
    expect quoted_later([said], body, when: "2019-03-05 21:15:01") is none
  }

  expect quoted_later(["<ana> usa ipconfig ya"], "> usa ipconfig ya") == 0
}

test "a line with its speaker's name reaches back years, however short, and whatever it quotes" {
  for body in ["<ana> ok", "> <ana> ok", "[21:15] <ana> ok", "> ana: ok"] {
    expect quoted_later(["<ana> ok"], body) == 0 and quoted_later(["<ana> > ok"], body) == 0
  }

  // The line that both of them pasted is from before the log.
  expect quoted_later(["<ana> <bo> ok\nsí"], "<bo> ok\nno") == 0
}

test "an error message with a colon in it isn't taken for a line with a name" {
  expect quoted_later(["<ana> mira\n> error: disk is full"], "> error: disk is full") is none
}

test "words that are also outside the quotation reach back years" {
  expect quoted_later(["<ana> > ping the router\nsí, ping the router"], "> ping the router") == 0
}

test "a second quoted line isn't a reply that runs on from the first" {
  said: List<Text> = ["<ana> the cable is loose", "<bo> > the cable is loose\n> ping the router"]
  expect quoted_later(said, "> ping the router") is none
}

test "a reply can run on from any quoted line, and can have a quotation of its own" {
  ana = "<ana> the cable is loose\nis it"
  expect quoted_later([ana, "<bo> > the cable is loose\n> is it then push it in"], "> push it in")
    == 1
  expect quoted_later([ana, "<bo> > loose is it then push it in\n> hola"], "> push it in") == 1
  expect quoted_later([ana, "<bo> > loose is it run «ping the router»"], "> ping the router")
    is none
}

test "a command that someone typed years ago doesn't take an answer from its question" {
  for (before, command) in [
    ("escribe esto\n> ping 10.0.0.1 -t", "ping 10.0.0.1 -t"),
    ("prueba con ipconfig a ver", "ipconfig"),
  ] {
    archive = archive_of([
      "[2019-03-04 21:15] <Ana> {before}",
      "[2021-07-01 10:00] <Bo> como veo si hay red?",
      "[2021-07-01 10:01] <Cy> Bo: prueba\n> {command}",
    ])

    expect archive.parent(2) == 1 and grounds.of_link(archive, 2) == :named
    expect archive.time_to_answer(1) == 60
  }
}

test "the same error message years later is no quotation, but the line that it was in is" {
  error = `"no se puede encontrar el archivo especificado"`
  archive = archive_of([
    "[2019-03-04 21:15] <Ana> me sale {error} en word",
    "[2021-07-01 10:00] <Bo> por qué la impresora dice {error}?",
    "[2021-07-09 10:00] <Cy> > me sale {error} en word\nreinstala",
  ])

  expect archive.chat.quoted == [none, none, 0]
}

test "a copied line in a message of an export is a quotation, above the reply or below it" {
  pasted = "{each("[4/3 21:15]", "[21:15, 4/3/2019]")} Ana: alguien tiene el driver de la Epson?"
  archive = archive_of([
    "4/3/19, 21:15 - Ana: alguien tiene el driver de la Epson?",
    "4/3/19, 21:16 - Bo: que calor hace",
    "5/3/19, 10:00 - Cy: {each("{pasted}\nyo lo tengo", "yo lo tengo\n{pasted}")}",
  ])

  expect archive.chat.quoted == [none, none, 0]
    and archive.chat.reads_as_question == [true, false, false]
}
