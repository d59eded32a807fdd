// Words, as they're compared: without case, accents or punctuation, in Spanish or English.
import text_search
import unicode

const common_words_file: [u8] = embed "common_words.txt"
const common_words: Set<Text> = Set.of(split(common_words_file.utf8_lossy()))

// This much of a word tells it from others, and still lets "imprimir" meet "imprime".
const stem_length = 6

pub fn split(text: Str) -> List<Text> {
  folded = text_search.fold(text)
  unicode.split_where(folded, c => not is_in_word(c)).filter_map(word => {
    if word.is_empty() { none } else { Text(word) }
  })
}

// With a space on each side of each, so that a phrase is only found as whole words.
pub fn spaced(said: [Text]) -> Text { " {said.join(" ")} " }

pub fn is_in_word(c: Char) -> Bool {
  if c < '\u{80}' { c is 'a'..='z' | 'A'..='Z' | '0'..='9' } else { unicode.is_letter(c) }
}

pub fn is_common(word: Str) -> Bool { common_words.has(word) }

// Is none for a word that says nothing about the subject.
pub fn stem(word: Str) -> Str? {
  if word.size < 3 or is_common(word) { return none }
  singular = if word.size > 3 { word.trim_suffix("s") } else { word }
  singular.first_chars(stem_length)
}

expect split("¿Alguien TIENE el módem?¡Sí!") == ["alguien", "tiene", "el", "modem", "si"]
expect stem("impresoras") == stem("impresora") and stem("porque") is none
