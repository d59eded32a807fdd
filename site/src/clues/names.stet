// Tells whom a name stands for. One that's written whole is that member's, and a first name alone
// is a clue to all who share it.
import text_search
import unicode
import ../log/message { Message }
import ../log/speech { rank_marks }
import ./words

// These follow a name, as in "> Ana dijo: ok", and aren't part of it.
const speech_verbs: [Str; 3] = ["dijo", "escribio", "wrote"]

// A text's words as they're compared, and each mark between them. An underscore is a space, except
// that it stays on a number, which it joins to the word before.
pub fn pieces_of(text: Str) -> List<Text> {
  folded = text_search.fold(text)
  var pieces = List<Text>(), rest: Str = folded
  while not rest.is_empty() {
    joint = Int(rest[0] == '_' and (rest.get(1) else ' ').is_digit())
    if joint == 0 and rest[0] is ' ' | '\t' | '_' {
      rest = rest[1..]
      continue
    }

    size = joint + unicode.split_prefix_where(rest[joint..], words.is_in_word).0.size
    piece = if size == 0 { rest.first_chars(1) } else { rest[..size] }
    pieces.push(piece)
    rest = rest[piece.size..]
  }

  pieces
}

pub fn word_in(piece: Str) -> Str? {
  word = piece.trim_prefix("_")
  for c in word.chars {
    return if words.is_in_word(c) { word } else { none }
  }

  none
}

// A name as it's compared, with a space between its parts: "yoan 88" for Yoan_88 or for Yoan88.
fn key_of(name: Str) -> Text {
  pieces_of(name.trim_chars(rank_marks)).map(spaced_out).join(" ")
}

fn spaced_out(piece: Text) -> Text {
  if not (piece.bytes.last() else ' ').is_digit() { return piece }
  word = piece.trim_prefix("_")
  letters = words.as_call_name(word)
  if letters == word { word } else { "{letters} {word[letters.size..]}" }
}

// Whether it could only be there as part of a name.
fn is_telling(piece: Str) -> Bool {
  word_in(piece) is some(word) and not words.is_common(word) and not speech_verbs.has(word)
}

// The keys that begin with what someone is called and go further, the shortest first. They're
// "jose luis" and "jose luis perez" for José Luis Pérez.
fn openings_of(name: Str) -> List<Text> {
  key = key_of(name)
  parts = key.split(' ').list()
  from = parts.find(words.call_name(name)) else return []
  var openings = List<Text>()
  for last in from + 1..parts.size {
    if is_telling(parts[last]) { openings.push(parts[from..=last].join(" ")) }
  }

  openings
}

// Whose line a quotation says that it is.
pub type Name = whole(key: Text) | opening(key: Text) | called(Text)

pub fn keys_of_members(messages: [Message]) -> Set<Text> {
  Set.of(Set.of(messages.map(it => it.author)).keys().map(name => key_of(name)))
}

// The likeliest comes first. A pasted line has the name as the log does, however short.
pub fn of_speaker(written: Str, is_pasted: Bool, members: Set<Text>) -> List<Name> {
  (key, call_name) = (key_of(written), words.call_name(written))
  if members.has(key) and key != call_name { return [:whole(key)] }
  if members.has(key) and is_pasted { return [:whole(key), :called(call_name)] }
  if call_name.is_empty() { return [] }

  opening = openings_of(written).last() else return [:called(call_name)]
  [if members.has(opening) { :whole(opening) } else { :opening(opening) }]
}

pub fn Name.fits(self, author: Str) -> Bool {
  match self {
    :whole(key) => key_of(author) == key
    :opening(key) => openings_of(author).has(key)
    :called(name) => words.call_name(author) == name
  }
}

// Everyone who speaks in a log, by number, under each way to mention them.
pub type Roll {
  called: Map<Text, List<Int>> = Map(),
  by_key: Map<Text, List<Int>> = Map(),  // With each call name, and each start of a key.
}

pub fn Roll.new(names: [Text]) -> Roll {
  var roll = Roll {}, whole = Map<Text, List<Int>>()
  for person, name in names {
    (key, call_name) = (key_of(name), words.call_name(name))
    roll.called.get_or_insert(call_name, []).push(person)
    _ = roll.by_key.get_or_insert(call_name, [])
    if key != call_name { whole.get_or_insert(key, []).push(person) }
    for opening in openings_of(name) { roll.by_key.get_or_insert(opening, []).push(person) }
  }

  for key, people in whole { roll.by_key[key] = people }
  for key in roll.by_key.keys() {
    var start: Str = key
    while start.cut_last(' ') is (shorter, some(_)) {
      _ = roll.by_key.get_or_insert(shorter, [])
      start = shorter
    }
  }

  roll
}

// How many pieces a name takes up, and whom it could mean.
pub data Mention { size: Int, people: [Int] }

// The longest name that starts at this one of a text's pieces.
pub fn Roll.mention_at(self, text: Str, pieces: [Text], place: Int) -> Mention? {
  var key = spaced_out(pieces[place]), end = place + 1, found: Mention? = none

  // This runs for every word in years of messages, and few of them start a name.
  if not @by_key.has(key) { return none }
  while @by_key.get(key) is some(people) {
    next = pieces.get(end) else ""
    could_be_name = pieces[place..end].any(it => is_telling(it)) or (place == 0 and next == ":")
    if could_be_name and not people.is_empty() and not next.starts_with("_") {
      found = Mention { size: end - place, people }
    }

    if next.is_empty() { break }
    key.add(" {spaced_out(next)}")
    end += 1
  }

  if found is not none { return found }

  // No call name has a number, so one that has is somebody else's.
  people = try @called.get(pieces[place])
  if (pieces.get(place + 1) else "").starts_with("_") { return none }

  // Someone called Will is only meant by "will: look", and not by "it will work".
  is_first = pieces[..place].all(it => word_in(it) is none)
  if words.is_common(pieces[place]) and not (is_first and is_set_off(text)) { return none }
  if is_first and @opens_with_stranger(text) { none } else { Mention { size: 1, people } }
}

fn is_set_off(text: Str) -> Bool {
  first = text.cut(' ').0
  first.starts_with("@") or first.ends_with(":")
}

// "José Antonio: hola" has a whole name, even if he never speaks. "José mira: hola" doesn't, and
// nor does "José Lisa: hola", if Lisa is a member.
fn Roll.opens_with_stranger(self, text: Str) -> Bool {
  (before, some(_)) = text.cut_text(": ") else return false
  [first, further] = before.words().list() else return false
  [word] = pieces_of(further) else return false
  words.is_in_word(first.char_list().last() else ' ')
    and unicode.is_upper(further.char_list()[0])
    and is_telling(word)
    and not @by_key.has(spaced_out(word))
}
