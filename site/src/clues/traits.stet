// Works out, once for each message, what the guesser needs to know about it.
import ../log/message { Message, Seconds }
import ./asking
import ./names { Roll }
import ./passages
import ./words

// Rarity runs from 0, for a word that's everywhere, to 1.
pub data Term { stem: Text, word: Text, rarity: F64 }

// People are numbered in the order that they first spoke.
pub data Traits {
  at: Seconds,
  person: Int,
  named: List<Int>,
  terms: List<Term>,
  is_question: Bool,
  addresses_room: Bool,
}

const room_words: [Str; 14] = [
  "anyone", "anybody", "everyone", "everybody", "folks", "hello", "hi", "alguien", "gente", "hola",
  "buenas", "caballero", "saludos", "aviso",
]

// In a short log every word is in a large share of the messages, so it's judged as a longer one.
const shortest_log = 400

// Comparing every word of two long pastes would take minutes, and their openings say enough.
const most_terms = 40

pub fn of_all(messages: [Message]) -> List<Traits> {
  var numbers = Map<Text, Int>(), authors = List<Text>(), people = List<Int>()
  for message in messages {
    person = numbers.get_or_insert(message.person(), authors.size)
    if person == authors.size { authors.push(message.author) }
    people.push(person)
  }

  roll = Roll(authors)
  var newest = 0, uses = Map<Text, Int>(), all = List<Traits>()
  for number, message in messages {
    newest = max(newest, people[number])
    traits = traits_of(message, people[number], roll, newest)
    for term in traits.terms { uses.get_or_insert(term.stem, 0) += 1 }
    all.push(traits)
  }

  for edit traits in all {
    for edit term in traits.terms { term.rarity = rarity(uses[term.stem], messages.size) }
    traits.terms.retain(term => term.rarity > 0.0)
  }

  all
}

// Nobody after `newest` has spoken yet, so their names are only words.
fn traits_of(message: Message, person: Int, roll: Roll, newest: Int) -> Traits {
  own = passages.without_quoted_lines(message.body)
  pieces = names.pieces_of(own)
  var named = List<Int>(), terms = Map<Text, Term>(), first_words = List<Text>()
  var name_end = 0, is_name = false
  for place, piece in pieces {
    if place >= name_end and roll.mention_at(own, pieces, place) is some(mention) {
      meant = mention.people.filter(other => other <= newest)
      for other in meant {
        if other != person { named.push_unique(other) }
      }

      (name_end, is_name) = (place + mention.size, not meant.is_empty())
    }

    word = names.word_in(piece) else continue
    if first_words.size < 4 { first_words.push(word) }
    if not (is_name and place < name_end)
        and terms.size < most_terms
        and words.stem(word) is some(stem) {
      terms[stem] = Term { stem, word, rarity: 0.0 }
    }
  }

  Traits {
    at: message.at,
    person,
    named,
    terms: terms.values(),
    is_question: asking.is_question(message.body),
    addresses_room: first_words.any(word => room_words.has(word)),
  }
}

// This is 0 for a word that's in one message of 12, and 1 for a word that's in one of 150.
fn rarity(uses: Int, message_count: Int) -> F64 {
  one_in = F64(max(message_count, shortest_log)) / F64(uses)
  ((one_in.ln() - 2.5) / 2.5).clamp(0.0, 1.0)
}
