// What to look for among the earlier messages, to find the one that a passage quotes.
import ../log/message { minute, person_named }
import ../log/speech { Speech, read_speech }
import ../log/stamps
import ./names { Name }
import ./passages { Passage, is_pasted }
import ./words

// Quotation marks also go round titles and error messages. So a word or two in them is no
// quotation, and a short phrase is one only if it was said lately.
const fewest_marked_words = 3
const fewest_timeless_words = 6

// A ">" also goes before a command, and those are often a word or two.
const fewest_timeless_line_words = 3

// The most words that a quoted line can have, if the reply follows it with nothing in between.
const longest_unparted = 40

// Where the words have to be in the message.
pub type Place = anywhere | at_end | alone

pub type Speaker = anyone | named(Name) | stamped(person: Text, minute_of_day: Int)

// How old the message can be. With `own_words`, it can be over a day old unless it has the words
// only inside a quotation of its own.
pub type Reach = one_day | own_words | any_time

pub data Search {
  words: List<Text>,
  place: Place = :anywhere,
  speaker: Speaker = :anyone,
  reach: Reach,
}

// The likeliest comes first. `members` is from `names.keys_of_members`.
pub fn of_message(body: Str, members: Set<Text>) -> List<Search> {
  claim every search in result {
    any passage in passages.quoted_in(body) {
      is_taken_from(search, passage) and keeps_within_reach(search, passage)
    }
  }

  claim every passage in passages.quoted_in(body) {
    if is_explicit(passage) { result.has(plain_search(passage)) }
  }

  var all = List<Search>()
  for passage in passages.quoted_in(body) { all.append(of_passage(passage, members)) }
  all
}

// A quoted line, or six words in quotation marks, is a quotation whoever said it.
pub spec fn is_explicit(passage: Passage) -> Bool {
  quoted_words(passage.text).size >= if passage.is_line { 1 } else { 6 }
}

// The search for all of an explicit quotation's words, from anyone.
pub spec fn plain_search(passage: Passage) -> Search {
  quoted = quoted_words(passage.text)
  if passage.is_line and is_pasted(passage.text) {
    return Search { words: quoted, reach: :any_time }
  }

  Search { words: quoted, reach: if quoted.size < 3 { :one_day } else { :own_words } }
}

// Nothing is searched for but the words that were quoted.
pub spec fn is_taken_from(search: Search, passage: Passage) -> Bool {
  opens(search, quoted_words(passage.text))
    or (passage.is_line
      and search.speaker != :anyone
      and speech_in(passage.text) is some(said)
      and opens(search, quoted_words(said.body)))
}

// Only a line with its speaker's name reaches further than its words alone would.
spec fn keeps_within_reach(search: Search, passage: Passage) -> Bool {
  (passage.is_line and (search.speaker != :anyone or is_pasted(passage.text)))
    or search.reach == :one_day
    or (search.reach == :own_words and search.words.size >= 3)
}

// It has all of the words, or at least the first three if they have to end a message.
spec fn opens(search: Search, quoted: [Text]) -> Bool {
  search.words.size > 0
    and (search.words == quoted
      or (search.place == :at_end and search.words.size >= 3 and search.words.is_prefix_of(quoted)))
}

pub fn of_passage(passage: Passage, members: Set<Text>) -> List<Search> {
  claim every search in result { is_taken_from(search, passage) }
  claim if is_explicit(passage) { result.has(plain_search(passage)) }
  claim every search in result { keeps_within_reach(search, passage) }

  // Fewer words in quotation marks reach back a day, and one or two have to be a whole message.
  spec marked = quoted_words(passage.text)
  claim if not passage.is_line and 1 <= marked.size < 6 {
    result == [
      Search {
        words: marked,
        place: if marked.size < 3 { :alone } else { :anywhere },
        reach: :one_day,
      },
    ]
  }

  if not passage.is_line { return of_marked_words(passage.text) }

  quoted = quoted_words(passage.text)
  reach: Reach = if is_pasted(passage.text) {
    :any_time
  } else if quoted.size < fewest_timeless_line_words {
    :one_day
  } else {
    :own_words
  }

  by_name(passage.text, members) + of_line(quoted, :anyone, reach)
}

// Words in quotation marks have no speaker's name, so it doesn't matter who the members are.
pub fn of_marked_words(text: Str) -> List<Search> {
  quoted = quoted_words(text)
  if quoted.is_empty() { return [] }

  [
    Search {
      place: if quoted.size < fewest_marked_words { :alone } else { :anywhere },
      reach: if quoted.size < fewest_timeless_words { :one_day } else { :own_words },
      words: quoted,
    },
  ]
}

// A quoted line may say whose it was, and when, as "[21:15] <ana> hola" does.
fn by_name(line: Str, members: Set<Text>) -> List<Search> {
  said = speech_in(line) else return []
  quoted = quoted_words(said.body)
  var named = List<Search>()
  for name in names.of_speaker(said.author, is_pasted(line), members) {
    named.append(of_line(quoted, :named(name), :any_time))
  }

  when = stamps.read_pasted_stamp(line) else return named
  of_line(quoted, :stamped(person_named(said.author), when.time_of_day / minute), :any_time) + named
}

pub fn speech_in(line: Str) -> Speech? {
  (stamps.read_pasted_stamp(line) else return read_speech(line, :either)).speech()
}

// Nothing may mark where the quotation stops and the reply begins. So if nobody said all of these
// words, look for a message that ends with the first of them.
fn of_line(quoted: [Text], speaker: Speaker, reach: Reach) -> List<Search> {
  claim every search in result {
    opens(search, quoted) and search.speaker == speaker and search.reach == reach
  }

  claim if quoted.size > 0 { result.first() == Search { words: quoted, speaker, reach } }

  if quoted.is_empty() { return [] }

  var searches: List<Search> = [Search { words: quoted, speaker, reach }]
  for count in reverse fewest_marked_words..min(quoted.size, longest_unparted) {
    searches.push(Search { words: quoted[..count], place: :at_end, speaker, reach })
  }

  searches
}

// A quotation that trails off may have been cut in the middle of its last word.
pub fn quoted_words(text: Str) -> List<Text> {
  spec written = words.split(text)
  claim result.is_prefix_of(written)
  claim result.size
    >= written.size - Int(written.size > 3 and (text.ends_with("...") or text.ends_with("…")))

  var quoted = words.split(text)
  if quoted.size > fewest_marked_words and (text.ends_with("...") or text.ends_with("…")) {
    quoted.pop()
  }

  quoted
}
