// Works out, once for each message, what the guesser needs to know about it.
import ../log/message { Message, Seconds }
import ./asking
import ./names { Roll }
import ./passages
import ./words

// Rarity runs from 0, for a word that's everywhere, to 1.
pub data Term { stem: Text, word: Text, rarity: F64 }

// People are numbered in the order that they first spoke.
pub data Traits {
  at: Seconds,
  person: Int,
  named: List<Int>,
  terms: List<Term>,
  is_question: Bool,
  addresses_room: Bool,
}

// A message addresses the room if one of these is among its first few words.
const greeting_length = 4

const room_words: [Str; 14] = [
  "anyone", "anybody", "everyone", "everybody", "folks", "hello", "hi", "alguien", "gente", "hola",
  "buenas", "caballero", "saludos", "aviso",
]

// In a short log every word is in a large share of the messages, so it's judged as a longer one.
const shortest_log = 400

// Comparing every word of two long pastes would take minutes, and their openings say enough.
const most_terms = 40

pub fn of_all(messages: [Message]) -> List<Traits> {
  var numbers = Map<Text, Int>(), authors = List<Text>(), people = List<Int>()
  for message in messages {
    person = numbers.get_or_insert(message.person(), authors.size)
    if person == authors.size { authors.push(message.author) }
    people.push(person)
  }

  roll = Roll(authors)
  var newest = 0, uses = Map<Text, Int>(), all = List<Traits>()
  for number, message in messages {
    newest = max(newest, people[number])
    traits = traits_of(message, people[number], roll, newest)
    for term in traits.terms { uses.get_or_insert(term.stem, 0) += 1 }
    all.push(traits)
  }

  for edit traits in all {
    for edit term in traits.terms { term.rarity = rarity(uses[term.stem], messages.size) }
    traits.terms.retain(term => term.rarity > 0.0)
  }

  all
}

// `newest` is the latest person to have spoken for the first time.
fn traits_of(message: Message, person: Int, roll: Roll, newest: Int) -> Traits {
  own = passages.without_quoted_lines(message.body)
  pieces = names.pieces_of(own)
  mentions = roll.mentions_in(own, pieces, newest)
  Traits {
    at: message.at,
    person,
    named: mentions.people.filter(other => other != person),
    terms: terms_of(mentions.other_words),
    is_question: asking.is_question(message.body),
    addresses_room: addresses_room(pieces),
  }
}

fn terms_of(said: [Str]) -> List<Term> {
  var terms = Map<Text, Term>()
  for word in said {
    if terms.size == most_terms { break }
    if words.stem(word) is some(stem) { terms[stem] = Term { stem, word, rarity: 0.0 } }
  }

  terms.values()
}

fn addresses_room(pieces: [Text]) -> Bool {
  var count = 0
  for piece in pieces {
    if room_words.has(names.word_in(piece) else continue) { return true }
    count += 1
    if count == greeting_length { break }
  }

  false
}

// This is 0 for a word that's in one message of 12, and 1 for a word that's in one of 150.
fn rarity(uses: Int, message_count: Int) -> F64 {
  one_in = F64(max(message_count, shortest_log)) / F64(uses)
  ((one_in.ln() - 2.5) / 2.5).clamp(0.0, 1.0)
}
