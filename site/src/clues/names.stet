// Tells whom a name stands for, in a quotation or a mention. A member can be named in three ways,
// and each outranks the next. For José Luis Pérez they are:
//   his whole name   "jose luis perez", which is his alone
//   an opening       "jose luis", which is a clue to all whose names begin so
//   his call name    "jose", which is a clue to all who share it
import text_search
import unicode
import ../log/message { Message }
import ../log/speech { rank_marks }
import ./words

// These follow a name, as in "> Ana dijo: ok", and aren't part of it.
const speech_verbs: [Str; 3] = ["dijo", "escribio", "wrote"]
const digits = ascii_set("0123456789")

// A text's words as they're compared, and each mark between them. An underscore is a space, except
// that it stays on a number, which it joins to the word before.
pub fn pieces_of(text: Str) -> List<Text> {
  folded = text_search.fold(text)
  var pieces = List<Text>(), rest: Str = folded
  while not rest.is_empty() {
    joint = Int(rest[0] == '_' and (rest.get(1) else ' ').is_digit())
    if joint == 0 and rest[0] is ' ' | '\t' | '_' {
      rest = rest[1..]
      continue
    }

    size = joint + unicode.split_prefix_where(rest[joint..], words.is_in_word).0.size
    piece = if size == 0 { rest.first_chars(1) } else { rest[..size] }
    pieces.push(piece)
    rest = rest[piece.size..]
  }

  pieces
}

pub fn word_in(piece: Str) -> Str? {
  word = piece.trim_prefix("_")
  for c in word.chars {
    return if words.is_in_word(c) { word } else { none }
  }

  none
}

// A name as it's compared, with a space between its parts: "yoan 88" for Yoan_88 or for Yoan88.
fn key_of(name: Str) -> Text {
  pieces_of(name.trim_chars(rank_marks)).map(spaced_out).join(" ")
}

// Parts a word from the number at its end.
fn spaced_out(piece: Text) -> Text {
  if not (piece.bytes.last() else ' ').is_digit() { return piece }
  word = piece.trim_prefix("_")
  letters = without_number(word)
  if letters.is_empty() { word } else { "{letters} {word[letters.size..]}" }
}

fn without_number(word: Str) -> Str { word.trim_end_chars(digits) }

// What others would call someone: "yoan" for Yoan_88, and "chino" for El Chino.
fn call_name_of(name: Str) -> Text {
  parts = words.split(name)
  lettered = parts.map(without_number).filter(part => not part.is_empty())
  if lettered.is_empty() { return parts.join("") }
  lettered.first_where(part => part.size > 1 and not words.is_common(part)) else lettered[0]
}

expect ["Yoan_88", "El Chino", "dayi2", "+53 555 0100"].map(call_name_of)
  == ["yoan", "chino", "dayi", "535550100"]

// Whether it could only be there as part of a name.
fn is_telling(piece: Str) -> Bool {
  word_in(piece) is some(word) and not words.is_common(word) and not speech_verbs.has(word)
}

// The keys that begin with what someone is called and go further, the shortest first. They're
// "jose luis" and "jose luis perez" for José Luis Pérez.
fn openings_of(name: Str) -> List<Text> {
  key = key_of(name)
  parts = key.split(' ').list()
  from = parts.find(call_name_of(name)) else return []
  var openings = List<Text>()
  for last in from + 1..parts.size {
    if is_telling(parts[last]) { openings.push(parts[from..=last].join(" ")) }
  }

  openings
}

// Whose line a quotation says that it is.
pub type Name = whole(key: Text) | opening(key: Text) | called(Text)

pub fn keys_of_members(messages: [Message]) -> Set<Text> {
  Set.of(Set.of(messages.map(it => it.author)).keys().map(name => key_of(name)))
}

// The likeliest comes first. A pasted line has the name as the log does, however short.
pub fn of_speaker(written: Str, is_pasted: Bool, members: Set<Text>) -> List<Name> {
  (key, call_name) = (key_of(written), call_name_of(written))
  if members.has(key) and key != call_name { return [:whole(key)] }
  if members.has(key) and is_pasted { return [:whole(key), :called(call_name)] }
  if call_name.is_empty() { return [] }

  opening = openings_of(written).last() else return [:called(call_name)]
  [if members.has(opening) { :whole(opening) } else { :opening(opening) }]
}

pub fn Name.fits(self, author: Str) -> Bool {
  match self {
    :whole(key) => key_of(author) == key
    :opening(key) => openings_of(author).has(key)
    :called(name) => call_name_of(author) == name
  }
}

// Everyone who speaks in a log, by number, under each way to mention them.
pub type Roll {
  by_whole_name: Map<Text, List<Int>> = Map(),  // Unless that's just a call name.
  by_opening: Map<Text, List<Int>> = Map(),
  by_call_name: Map<Text, List<Int>> = Map(),
  starts: Set<Text> = Set(),  // All of those keys, and each run of parts that begins one.
}

pub fn Roll.new(names: [Text]) -> Roll {
  var roll = Roll {}
  for person, name in names {
    (key, call_name) = (key_of(name), call_name_of(name))
    if key != call_name { roll.by_whole_name.get_or_insert(key, []).push(person) }
    for opening in openings_of(name) { roll.by_opening.get_or_insert(opening, []).push(person) }
    roll.by_call_name.get_or_insert(call_name, []).push(person)
  }

  for key in roll.by_whole_name.keys() + roll.by_opening.keys() + roll.by_call_name.keys() {
    roll.starts.add(key)
    var start: Str = key
    while start.cut_last(' ') is (shorter, some(_)) {
      roll.starts.add(shorter)
      start = shorter
    }
  }

  roll
}

// Whom a text mentions, and its words that aren't part of those names.
pub data Mentions { people: List<Int> = [], other_words: List<Str> = [] }

// Takes the text's own `pieces_of`. Nobody after `newest` has spoken yet, so their names are only
// words, though no shorter name is looked for inside one.
pub fn Roll.mentions_in(self, text: Str, pieces: [Text], newest: Int) -> Mentions {
  var found = Mentions {}, place = 0
  while place < pieces.size {
    name = @name_at(text, pieces, place)
    end = place + (name?.size else 1)
    if name is some(it) and it.people.any(person => person <= newest) {
      for person in it.people {
        if person <= newest { found.people.push_unique(person) }
      }
    } else {
      for piece in pieces[place..end] { found.other_words.push(word_in(piece) else continue) }
    }

    place = end
  }

  found
}

// How many pieces a name takes up, and whom it could mean.
data Match { size: Int, people: [Int] }

fn Roll.name_at(self, text: Str, pieces: [Text], place: Int) -> Match? {
  // This runs for every word in years of messages, and few of them start a name.
  if not @starts.has(spaced_out(pieces[place])) { return none }
  if @longest_name_at(pieces, place) is some(name) { return name }

  people = try @by_call_name.get(pieces[place])
  if @is_call_name(text, pieces, place) { Match { size: 1, people } } else { none }
}

// The longest whole name or opening that starts at this piece.
fn Roll.longest_name_at(self, pieces: [Text], place: Int) -> Match? {
  var key = spaced_out(pieces[place]), end = place + 1, found: Match? = none
  while @starts.has(key) {
    if @people_with(key) is some(people) and could_be_name(pieces, place, end) {
      found = Match { size: end - place, people }
    }

    key.add(" {spaced_out(pieces.get(end) else break)}")
    end += 1
  }

  found
}

fn Roll.people_with(self, key: Str) -> [Int]? {
  from self

  if @by_whole_name.get(key) is some(people) { return people }
  try @by_opening.get(key)
}

// A name of common words or marks, such as "El Otro", has to open the text, and have a colon.
fn could_be_name(pieces: [Text], from: Int, to: Int) -> Bool {
  not is_numbered(pieces, to)
    and (pieces[from..to].any(it => is_telling(it)) or (from == 0 and pieces.get(to) == ":"))
}

// Whether a word that's somebody's call name is meant as that here.
fn Roll.is_call_name(self, text: Str, pieces: [Text], place: Int) -> Bool {
  if is_numbered(pieces, place + 1) { return false }

  // Someone called Will is only meant by "will: look", and not by "it will work".
  is_first = pieces[..place].all(it => word_in(it) is none)
  if words.is_common(pieces[place]) and not (is_first and is_set_off(text)) { return false }
  not (is_first and @opens_with_stranger(text))
}

// A name that goes on with a number, as "Yoan" does in "Yoan_77", is somebody else's.
fn is_numbered(pieces: [Text], end: Int) -> Bool { (pieces.get(end) else "").starts_with("_") }

fn is_set_off(text: Str) -> Bool {
  first = text.cut(' ').0
  first.starts_with("@") or first.ends_with(":")
}

// "José Antonio: hola" has a whole name, even if he never speaks. "José mira: hola" doesn't, and
// nor does "José Lisa: hola", if Lisa is a member.
fn Roll.opens_with_stranger(self, text: Str) -> Bool {
  (before, some(_)) = text.cut_text(": ") else return false
  [first, further] = before.words().list() else return false
  [word] = pieces_of(further) else return false
  words.is_in_word(first.char_list().last() else ' ')
    and unicode.is_upper(further.char_list()[0])
    and is_telling(word)
    and not @starts.has(spaced_out(word))
}
