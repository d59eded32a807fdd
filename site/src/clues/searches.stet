// What to look for among the earlier messages, to find the one that a passage quotes.
import ../log/message { minute }
import ../log/reader
import ../log/stamps
import ./passages { Passage }
import ./words

// Quotation marks also go round titles and error messages. So a word or two in them is no
// quotation, and a short phrase is one only if it was said lately.
const fewest_marked_words = 3
const fewest_timeless_words = 6

// The most words that a quoted line can have, if the reply follows it with nothing in between.
const longest_unparted = 40

// Where the words have to be in the message.
pub type Place = anywhere | at_end | alone

pub type Speaker = anyone | called(name: Text) | stamped(author: Text, minute_of_day: Int)

pub data Search {
  words: List<Text>,
  place: Place = :anywhere,
  speaker: Speaker = :anyone,
  is_recent: Bool = false,
}

// The likeliest comes first.
pub fn of_message(body: Str) -> List<Search> { passages.quoted_in(body).flat_map(of_passage) }

pub fn of_passage(passage: Passage) -> List<Search> {
  quoted = quoted_words(passage.text)
  if passage.is_line { return by_name(passage.text) + of_line(quoted, :anyone) }
  if quoted.is_empty() { return [] }

  [
    Search {
      place: if quoted.size < fewest_marked_words { :alone } else { :anywhere },
      is_recent: quoted.size < fewest_timeless_words,
      words: quoted,
    },
  ]
}

// A quoted line may say whose it was, and when, as "[21:15] <ana> hola" does.
fn by_name(line: Str) -> List<Search> {
  stamp = stamps.read_stamp(line)
  speech = reader.read_speech(stamp?.rest else line) else return []
  quoted = quoted_words(speech.body)
  named = of_line(quoted, :called(words.call_name(speech.author)))
  when = stamp else return named
  of_line(quoted, :stamped(speech.author, when.time_of_day / minute)) + named
}

// Nothing may mark where the quotation stops and the reply begins. So if nobody said all of these
// words, look for a message that ends with the first of them.
fn of_line(quoted: [Text], speaker: Speaker) -> List<Search> {
  if quoted.is_empty() { return [] }

  var searches: List<Search> = [Search { words: quoted, speaker }]
  for count in reverse fewest_marked_words..min(quoted.size, longest_unparted) {
    searches.push(Search { words: quoted[..count], place: :at_end, speaker })
  }

  searches
}

// A quotation that trails off may have been cut in the middle of its last word.
fn quoted_words(text: Str) -> List<Text> {
  var quoted = words.split(text)
  if quoted.size > fewest_marked_words and (text.ends_with("...") or text.ends_with("…")) {
    quoted.pop()
  }

  quoted
}
