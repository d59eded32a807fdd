test "a pair of words asks, whatever its capitals and accents" {
  for first in ["alguien", "quien", "anyone", "anybody", "nadie"] {
    asking = [
      "sabe", "tiene", "conoce", "puede", "ha", "vende", "know", "have", "hace", "knows",
    ].filter(second => is_question("bueno, {first} {second} eso"))
    expect asking.join(" ") == match first {
      "alguien" => "sabe tiene conoce puede ha"
      "quien" => "tiene vende"
      "nadie" => ""
      else => "know have"
    }
  }

  expect is_question("QUIÉN VENDE un mouse") and is_question("hola, alguien ha probado mint")
}

test "a pair has to be whole words in a row" {
  expect not is_question(
    each(
      "quién sabe",
      "alguien hace falta",
      "cualquien tiene",
      "alguien que tiene",
      "tiene alguien",
      `alguien «dijo» tiene`,
      "alguien\n> dijo\ntiene",
    )
  )
}

test "a pair in a quotation or a web address isn't the author's own" {
  expect not is_question(
    each(
      `dijo "alguien tiene un cable" ayer`,
      `dijo "alguien tiene un «cable»" ayer`,
      "> quien tiene el driver de la epson\nyo",
      "> quien tiene el driver de la epson <- yo",
      "[22:20] <Lisa> quien tiene el driver de la epson\nyo",
      "mira http://club.cu/foro/alguien-tiene-un-cable",
    )
  )
}

test "the words with which a reply runs on from a quotation are its own" {
  source = "alguien sabe de fuentes, se me rompió la mía"
  quoted = each("> {source}", "> se me rompió la mía", "[21:00] <Ana> {source}")
  expect is_question("{quoted} quien vende una", source: source)
  expect is_question("{quoted} quien vende una\ngracias", source: source)
  expect not is_question("{quoted} yo sé", source: source)
  expect not is_question("{quoted} pon «quien vende una» en el foro", source: source)
  expect not is_question("> que venga alguien tiene razón", source: "que venga alguien")
}

test "three wordings thank, whatever their capitals, their accents or their sense" {
  expect says_thanks(
    each(
      "Chino: arrancó, gracias",
      "Chino: GRACIAS",
      "¡¡Grácias!!",
      "no gracias",
      "ok,thanks",
      "Chino: thank you!",
      "Thank-You",
      "> limpia la ram\ngracias",
      "> limpia la ram <- gracias",
      "«limpia la ram» gracias",
      "http://club.cu/ram gracias",
    )
  )
}

test "a thanks has to be whole words in a row" {
  expect not says_thanks(
    each(
      "",
      "Chino: que desgracias",
      "graciass",
      "thanksgiving",
      "thank",
      "thankyou",
      "thank your brother",
      "you thank him",
      "thank «god» you came",
      "thx",
    )
  )
}

test "thanks in a quotation or a web address aren't the author's own" {
  expect not says_thanks(
    each(
      `Chino: dijo "gracias a todos"`,
      "dijo «thank you» y “thanks”",
      "> arrancó, gracias\nde nada",
      "> arrancó, gracias <- de nada",
      "[20:30] <Pepe> arrancó, gracias\nde nada",
      "mira http://club.cu/gracias",
      "mira www.thank-you.com",
    )
  )
}

test "thanks that run on from a quotation are the author's own" {
  source = "gracias a ti, limpia la ram"
  quoted = each("> {source}", "> limpia la ram", "[20:03] <Chino> {source}")
  expect says_thanks("{quoted} arrancó, gracias", source: source)
  expect not says_thanks("{quoted} arrancó", source: source)
  expect not says_thanks("{quoted} dijo «gracias» y se fue", source: source)
  expect not says_thanks(quoted, source: source)
}
