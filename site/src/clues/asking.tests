import ../helpers { archive_of }

test "a pair of words asks, whatever its capitals and accents" {
  for first in ["alguien", "quien", "anyone", "anybody", "nadie"] {
    asking = [
      "sabe", "tiene", "conoce", "puede", "ha", "vende", "know", "have", "hace", "knows",
    ].filter(second => is_question("bueno, {first} {second} eso"))
    expect asking.join(" ") == match first {
      "alguien" => "sabe tiene conoce puede ha"
      "quien" => "tiene vende"
      "nadie" => ""
      else => "know have"
    }
  }

  expect is_question("QUIÉN VENDE un mouse") and is_question("hola, alguien ha probado mint")
}

test "a pair has to be whole words in a row" {
  expect not is_question(
    each(
      "quién sabe",
      "alguien hace falta",
      "cualquien tiene",
      "alguien que tiene",
      "tiene alguien",
      `alguien «dijo» tiene`,
      "alguien\n> dijo\ntiene",
    )
  )
}

test "a pair in a quotation or a web address isn't the author's own" {
  expect not is_question(
    each(
      `dijo "alguien tiene un cable" ayer`,
      `dijo "alguien tiene un «cable»" ayer`,
      "> quien tiene el driver de la epson\nyo",
      "> quien tiene el driver de la epson <- yo",
      "[22:20] <Lisa> quien tiene el driver de la epson\nyo",
      "mira http://club.cu/foro/alguien-tiene-un-cable",
    )
  )
}

test "the words with which a reply runs on from a quotation are its own" {
  source = "alguien sabe de fuentes, se me rompió la mía"
  quoted = each("> {source}", "> se me rompió la mía", "[21:00] <Ana> {source}")
  expect is_question("{quoted} quien vende una", source: source)
  expect is_question("{quoted} quien vende una\ngracias", source: source)
  expect not is_question("{quoted} yo sé", source: source)
  expect not is_question("{quoted} pon «quien vende una» en el foro", source: source)
  expect not is_question("> que venga alguien tiene razón", source: "que venga alguien")
}

// Whether the page takes this for a question, after Ana has said that the red cable is loose.
fn is_asked(body: Str) -> Bool {
  archive_of([
    "[21:00] <ana> the red cable is loose",
    "[21:01] <bo> {body}",
  ]).chat.reads_as_question[1]
}

test "a question is known by its author's own question mark" {
  expect is_asked(`what does "?" mean?`)
  expect is_asked(`a 3.5" drive, who wants it? also a 17" screen`)
  expect is_asked("> the red cable is loose which end?")
  expect not is_asked("see http://club.cu/foro?12")
}

table Part      | text: Str                    | asks: Bool {
  remark        | "it works"                   | false
  question      | "why?"                       | true
  opened        | "¿por qué"                   | true
  paired        | "alguien sabe"               | true
  quoted_pair   | "«alguien sabe»"             | false
  quoted        | "«why?»"                     | false
  straight      | `"why?"`                     | false
  curled        | "“?”"                        | false
  inches        | `17" screen`                 | false
  address       | "http://club.cu/foro?12"     | false
  short_address | "club.cu/get?file=7"         | false
  about_address | "is it at www.club.cu/foro?" | true
}

table Opening | text: Str {
  bare        | ""
  line_above  | "> why is it loose?\n"
  parted      | "> why is it loose? <- "
  run_on      | "> why is it loose? "
  named       | "<ana> why is it loose? "
}

test "a message is a question if any part of it asks, whatever it quotes" (parts: List<Part>) {
  own = parts.map(part => Text(part.text)).join(" ")
  for opening in Opening.all {
    chat = archive_of(["[21:00] <ana> why is it loose?", "[21:01] <bo> {opening.text}{own}"]).chat
    expect chat.reads_as_question == [true, parts.any(part => part.asks)]
  }
}

test "three wordings thank, whatever their capitals, their accents or their sense" {
  expect says_thanks(
    each(
      "Chino: arrancó, gracias",
      "Chino: GRACIAS",
      "¡¡Grácias!!",
      "no gracias",
      "ok,thanks",
      "Chino: thank you!",
      "Thank-You",
      "> limpia la ram\ngracias",
      "> limpia la ram <- gracias",
      "«limpia la ram» gracias",
      "http://club.cu/ram gracias",
    )
  )
}

test "a thanks has to be whole words in a row" {
  expect not says_thanks(
    each(
      "",
      "Chino: que desgracias",
      "graciass",
      "thanksgiving",
      "thank",
      "thankyou",
      "thank your brother",
      "you thank him",
      "thank «god» you came",
      "thx",
    )
  )
}

test "thanks in a quotation or a web address aren't the author's own" {
  expect not says_thanks(
    each(
      `Chino: dijo "gracias a todos"`,
      "dijo «thank you» y “thanks”",
      "> arrancó, gracias\nde nada",
      "> arrancó, gracias <- de nada",
      "[20:30] <Pepe> arrancó, gracias\nde nada",
      "mira http://club.cu/gracias",
      "mira www.thank-you.com",
    )
  )
}

test "thanks that run on from a quotation are the author's own" {
  source = "gracias a ti, limpia la ram"
  quoted = each("> {source}", "> limpia la ram", "[20:03] <Chino> {source}")
  expect says_thanks("{quoted} arrancó, gracias", source: source)
  expect not says_thanks("{quoted} arrancó", source: source)
  expect not says_thanks("{quoted} dijo «gracias» y se fue", source: source)
  expect not says_thanks(quoted, source: source)
}

test "a log's thanks are told from the words that its messages quote" {
  archive = archive_of([
    "[2019-03-04 21:15] <Ana> limpia la ram con una goma",
    "[2019-03-04 21:16] <Bo> > la ram con una goma arrancó, gracias",
    "[2019-03-04 21:17] <Ana> > arrancó, gracias <- de nada",
    "[2019-03-04 21:18] <Cy> thanks, and if it beeps again?",
  ])

  expect archive.chat.says_thanks == [false, true, false, true]
}
