// The reader's claims take read_speech's word for who is speaking. These are the lines that chat
// programs write by themselves, and those that they write for a member.
import ../helpers { archive_of, club }
import ../rules/archive { Chat }
import ./reader

table Person | called: Str {
  ana        | "ana"
  yoan       | "Yoan_88"
  nato       | "Ñato"
}

// What a member may put in a topic, a parting message or a message.
table Piece | text: Str {
  word      | "cables"
  label     | "Club:"
  address   | "http://club.cu"
  aside     | "(56k)"
  question  | "¿quién?"
}

const notices: List<Text> = [
  "* NAME (a@club.cu) has joined #club",
  "* NAME has left #club (WORDS)",
  "* NAME has left",
  "* NAME has quit IRC (WORDS)",
  "* NAME (a@club.cu) Quit (WORDS)",
  "* Quits: NAME (WORDS)",
  "* NAME was kicked by bo (WORDS)",
  "* NAME changes topic to 'WORDS'",
  "* NAME sets mode: +o bo",
  "* NAME is now known as bo",
  "* Now talking in #club",
  "* Topic is 'WORDS'",
  "* Set by NAME on Mon Mar 04 21:00:00",
  "* Disconnected",
  "*\tNAME has quit (WORDS)",
  "*** NAME has joined",
  "-!- Topic for #club: WORDS",
  "<--\tNAME has quit (WORDS)",
  "NAME left the room (quit: WORDS).",
  "NAME has set the topic to: WORDS",
  "The topic for #club is: WORDS",
  `NAME changed the subject from "Club" to "WORDS"`,
  "NAME creó el grupo “WORDS”",
]

const messages: List<Text> = [
  "<NAME> WORDS",
  "<+NAME> bo: WORDS",
  "<NAME> : WORDS",
  "<NAME> bo has left #club (WORDS)",
  "NAME: WORDS",
  `NAME: bo changed the topic to "WORDS"`,
  "NAME\tWORDS",
  "* NAME brings WORDS",
  "*\tNAME brings WORDS",
  "* NAME has left some WORDS",
  "* NAME has joined two WORDS",
]

fn authors(line: Str, name: Str, pieces: [Piece], stamp: Str = "[21:00]") -> List<Text> {
  words = pieces.map(piece => Text(piece.text)).join(" ")
  log = "{stamp} {line.replace("NAME", name).replace("WORDS", words)}"
  reader.read_log(log).messages.map(it => it.author)
}

test "a notice is nobody's message, and a message is its author's, whatever its words" (
  who: Person,
  pieces: List<Piece>,
) {
  // WhatsApp could have written the last two of these.
  stamp = each("[21:00]", "[2019-03-04 21:00]", "[04/03/2019 21:00]", "2019-03-04 21:00 -")
  for line in notices {
    expect (line, authors(line, who.called, pieces, stamp: stamp)) == (line, [])
  }

  for line in messages {
    expect (line, authors(line, who.called, pieces, stamp: stamp)) == (line, [who.called])
  }
}

test "a name from a phone's contacts can have brackets or quotation marks" (pieces: List<Piece>) {
  for name in ["Ana (club)", `Juan "El Chino"`, "Juan “El Chino”"] {
    for line in ["NAME: WORDS", `NAME: "WORDS"`, "NAME: “WORDS”"] {
      expect authors(line, name, pieces) == [name]
    }
  }
}

test "the line that ends an XChat session isn't more of the last message" {
  log = "21:15:02 <ana>\thola\n**** ENDING LOGGING AT Mon Mar  4 22:00:00 2019"
  expect reader.read_log(log).messages.map(it => it.body) == ["hola"]
}

test "a WhatsApp member is heard, and named as written" {
  name = each("Yas :D", "- Leo -", ":)", "𝓨𝓸𝓪𝓷𝓭𝓻𝓲 𝓡𝓸𝓭𝓻𝓲𝓰𝓾𝓮𝔃", "+53 5 2345678")
  log = """
    4/3/19, 20:00 - Pepe: la pc da 3 pitidos, que puede ser?
    4/3/19, 20:03 - {name}: Pepe: limpia la ram
    4/3/19, 20:04 - Raúl cambió el asunto de "Club" a "Club: La Habana"
    """
  reading = reader.read_log(log)
  expect reading.messages.map(it => it.author) == ["Pepe", name] and reading.skipped_lines == 1
  expect reading.messages[1].body == "Pepe: limpia la ram"
  expect archive_of([log]).time_to_answer(0) == 180
}

// What people put in the name that WhatsApp shows.
table Bit  | text: Str {
  word     | "Yas"
  number   | "5352"
  fancy    | "𝓨𝓸𝓪𝓷𝓭𝓻𝓲"
  family   | "👨‍👩‍👧‍👦"
  grin     | ":D"
  smile    | ":)"
  frown    | ":("
  heart    | "<3"
  dash     | "-"
  star     | "*"
  stars    | "***"
  arrow    | "=>"
  plus     | "+"
  tilde    | "~"
  at_sign  | "@"
  aside    | "(club)"
  nickname | "\"Chino\""
}

type Name = List<(Bit, Bool)> where 1 <= it.size <= 5

table Export | start: Str {
  android    | "4/3/19, 20:03 - "
  spanish    | "4/3/19 8:03 p. m. - "
  swedish    | "2019-03-04, 20:03 - "
  iphone     | "\u{200e}[4/3/19, 20:03:00] "
  copied     | "[20:03, 4/3/2019] "
}

test "in an export, any name is read as written, its notices aren't, and its line can be quoted" (
  bits: Name,
  export: Export,
  pieces: List<Piece>,
) {
  name = bits.map(((bit, is_spaced)) => bit.text + if is_spaced { " " } else { "" }).join("").trim()

  // README.md gives these to IRC, or to the stamp.
  is_between_dashes =
    name.ends_with("-") and not (name.starts_with("- -") or name.starts_with("- <"))
  if name.starts_with("<") and name.has('>') { return }
  if export is :iphone | :copied and name.starts_with("- ") and not is_between_dashes { return }

  words = pieces.map(piece => " {piece.text}").join("")
  said = "Pepe: si da 5 > 3{words} :)"
  line = "{export.start}{name}: {said}"
  log = """
    {line}
    {export.start}{name} cambió el asunto de "Club" a "Club: La Habana{words}"
    {export.start}Pepe: {said}
    {export.start}Lisa: {line} <- gracias
    """
  read = reader.read_log(log).messages
  expect read.map(it => it.author) == [name, "Pepe", "Lisa"] and read[0].body == said
  expect Chat(read).quoted[2] == 0
}

fn heard(line: Str) -> Text {
  said = reader.read_log(line).messages.first() else return "a notice"
  "{said.author}|{said.body}"
}

test heard {
  "4/3/19, 20:03 - ana:hola: qué tal"      => "ana:hola|qué tal"
  "4/3/19, 20:03 - ana:hola"               => "ana|hola"
  "4/3/19, 20:03 - Yas :D:\nhola"          => "Yas :D|\nhola"
  "4/3/19, 20:03 - :((club): hola :)"      => ":((club)|hola :)"
  "4/3/19, 20:03 - <<Leo>>: hola"          => "<<Leo>>|hola"
  "4/3/19, 20:03 - Yas :D salió"           => "a notice"
  "4/3/19, 20:03 - <+Ana> Pepe: hola"      => "Ana|Pepe: hola"
  "[4/3/19 20:03:00] - Leo -: hola"        => "- Leo -|hola"
  "[4/3/19 20:03:00] +53 5 2345678: hola"  => "+53 5 2345678|hola"
  "[4/3/19, 20:03:00] - Ana: hola"         => "Ana|hola"
  "[2019-03-04 20:03] +Ana: hola"          => "Ana|hola"
  "4/3/19, 20:03 - {"ñ".repeat(64)}: hola" => "{"ñ".repeat(64)}|hola"
  "4/3/19, 20:03 - {"ñ".repeat(65)}: hola" => "a notice"
}

test "a line with an unusual name can be quoted without its stamp, or from a phone" {
  name = each("Yas :D", "- Leo -", ":)", "𝓨𝓸𝓪𝓷𝓭𝓻𝓲 𝓡𝓸𝓭𝓻𝓲𝓰𝓾𝓮𝔃", "+53 5 2345678")
  log = """
    4/3/19, 20:03 - {name}: ok
    4/3/19, 20:04 - Yas: ok
    4/3/21, 20:05 - Lisa: {each(">", "[4/3 20:03]")} {name}: ok <- gracias
    """
  expect Chat.read([log]).quoted[2] == 0
}
