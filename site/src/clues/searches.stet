// What to look for among the earlier messages, to find the one that a passage quotes.
import ../log/message { minute }
import ../log/speech { read_speech }
import ../log/stamps
import ./passages { Passage }
import ./words

// Quotation marks also go round titles and error messages. So a word or two in them is no
// quotation, and a short phrase is one only if it was said lately.
const fewest_marked_words = 3
const fewest_timeless_words = 6

// The most words that a quoted line can have, if the reply follows it with nothing in between.
const longest_unparted = 40

// Where the words have to be in the message.
pub type Place = anywhere | at_end | alone

pub type Speaker = anyone | called(name: Text) | stamped(author: Text, minute_of_day: Int)

pub data Search {
  words: List<Text>,
  place: Place = :anywhere,
  speaker: Speaker = :anyone,
  is_recent: Bool = false,
}

// The likeliest comes first.
pub fn of_message(body: Str) -> List<Search> {
  claim every search in result {
    any passage in passages.quoted_in(body) { is_taken_from(search, passage) }
  }

  claim every passage in passages.quoted_in(body) {
    if is_explicit(passage) { result.has(Search { words: quoted_words(passage.text) }) }
  }

  var all = List<Search>()
  for passage in passages.quoted_in(body) { all.append(of_passage(passage)) }
  all
}

// A quoted line, or six words in quotation marks, is a quotation whoever said it, and whenever.
pub spec fn is_explicit(passage: Passage) -> Bool {
  quoted_words(passage.text).size >= if passage.is_line { 1 } else { 6 }
}

// Nothing is searched for but the words that were quoted.
pub spec fn is_taken_from(search: Search, passage: Passage) -> Bool {
  opens(search, quoted_words(passage.text))
    or (passage.is_line
      and search.speaker != :anyone
      and read_speech(stamps.read_stamp(passage.text)?.rest else passage.text) is some(said)
      and opens(search, quoted_words(said.body)))
}

// It has all of the words, or at least the first three if they have to end a message.
spec fn opens(search: Search, quoted: [Text]) -> Bool {
  search.words.size > 0
    and (search.words == quoted
      or (search.place == :at_end and search.words.size >= 3 and search.words.is_prefix_of(quoted)))
}

pub fn of_passage(passage: Passage) -> List<Search> {
  claim every search in result { is_taken_from(search, passage) }
  claim if is_explicit(passage) { result.has(Search { words: quoted_words(passage.text) }) }

  // Fewer words in quotation marks reach back a day, and one or two have to be a whole message.
  spec marked = quoted_words(passage.text)
  claim if not passage.is_line and 1 <= marked.size < 6 {
    result == [
      Search {
        words: marked,
        place: if marked.size < 3 { :alone } else { :anywhere },
        is_recent: true,
      },
    ]
  }

  quoted = quoted_words(passage.text)
  if passage.is_line { return by_name(passage.text) + of_line(quoted, :anyone) }
  if quoted.is_empty() { return [] }

  [
    Search {
      place: if quoted.size < fewest_marked_words { :alone } else { :anywhere },
      is_recent: quoted.size < fewest_timeless_words,
      words: quoted,
    },
  ]
}

// A quoted line may say whose it was, and when, as "[21:15] <ana> hola" does.
fn by_name(line: Str) -> List<Search> {
  stamp = stamps.read_stamp(line)
  said = read_speech(stamp?.rest else line) else return []
  quoted = quoted_words(said.body)
  named = of_line(quoted, :called(words.call_name(said.author)))
  when = stamp else return named
  of_line(quoted, :stamped(said.author, when.time_of_day / minute)) + named
}

// Nothing may mark where the quotation stops and the reply begins. So if nobody said all of these
// words, look for a message that ends with the first of them.
fn of_line(quoted: [Text], speaker: Speaker) -> List<Search> {
  claim every search in result { opens(search, quoted) and search.speaker == speaker }
  claim if quoted.size > 0 { result.first() == Search { words: quoted, speaker } }

  if quoted.is_empty() { return [] }

  var searches: List<Search> = [Search { words: quoted, speaker }]
  for count in reverse fewest_marked_words..min(quoted.size, longest_unparted) {
    searches.push(Search { words: quoted[..count], place: :at_end, speaker })
  }

  searches
}

// A quotation that trails off may have been cut in the middle of its last word.
pub fn quoted_words(text: Str) -> List<Text> {
  spec written = words.split(text)
  claim result.is_prefix_of(written)
  claim result.size
    >= written.size - Int(written.size > 3 and (text.ends_with("...") or text.ends_with("…")))

  var quoted = words.split(text)
  if quoted.size > fewest_marked_words and (text.ends_with("...") or text.ends_with("…")) {
    quoted.pop()
  }

  quoted
}
