// Works out, once for each message, what the guesser needs to know about it.
import ../log/message { Message, Seconds }
import ./asking
import ./passages
import ./words

// Rarity runs from 0, for a word that's everywhere, to 1.
pub data Term { stem: Text, word: Text, rarity: F64 }

// People are numbered in the order that they first spoke.
pub data Traits {
  at: Seconds,
  person: Int,
  named: List<Int>,
  terms: List<Term>,
  is_question: Bool,
  addresses_room: Bool,
}

const room_words: [Str; 14] = [
  "anyone", "anybody", "everyone", "everybody", "folks", "hello", "hi", "alguien", "gente", "hola",
  "buenas", "caballero", "saludos", "aviso",
]

// In a short log every word is in a large share of the messages, so it's judged as a longer one.
const shortest_log = 400

// Comparing every word of two long pastes would take minutes, and their openings say enough.
const most_terms = 40

type People { numbers: Map<Text, Int> = Map(), called: Map<Text, List<Int>> = Map() }

pub fn of_all(messages: [Message]) -> List<Traits> {
  var people = People {}, uses = Map<Text, Int>(), all = List<Traits>()
  for message in messages {
    traits = traits_of(message, people.number(message), people)
    for term in traits.terms { uses.get_or_insert(term.stem, 0) += 1 }
    all.push(traits)
  }

  for edit traits in all {
    for edit term in traits.terms { term.rarity = rarity(uses[term.stem], messages.size) }
    traits.terms.retain(term => term.rarity > 0.0)
  }

  all
}

fn People.number(edit self, message: Message) -> Int {
  person = message.person()
  if @numbers.get(person) is some(known) { return known }

  number = @numbers.size
  @numbers[person] = number
  @called.get_or_insert(words.call_name(message.author), []).push(number)
  number
}

fn traits_of(message: Message, person: Int, people: People) -> Traits {
  own = passages.without_quoted_lines(message.body)
  said = words.split(own)
  var named = List<Int>(), terms = Map<Text, Term>()
  for place, word in said {
    // Someone called Will is only meant by "will: look", and not by "it will work".
    could_be_name = not words.is_common(word) or (place == 0 and is_set_off(own))
    if could_be_name and people.called.get(words.as_call_name(word)) is some(called) {
      for other in called {
        if other != person { named.push_unique(other) }
      }
    } else if terms.size < most_terms and words.stem(word) is some(stem) {
      terms[stem] = Term { stem, word, rarity: 0.0 }
    }
  }

  Traits {
    at: message.at,
    person,
    named,
    terms: terms.values(),
    is_question: asking.is_question(message.body),
    addresses_room: said.first_items(4).any(word => room_words.has(word)),
  }
}

fn is_set_off(text: Str) -> Bool {
  first = text.cut(' ').0
  first.starts_with("@") or first.ends_with(":")
}

// This is 0 for a word that's in one message of 12, and 1 for a word that's in one of 150.
fn rarity(uses: Int, message_count: Int) -> F64 {
  one_in = F64(max(message_count, shortest_log)) / F64(uses)
  ((one_in.ln() - 2.5) / 2.5).clamp(0.0, 1.0)
}
