// Finds the earlier message that a message quotes.
import ../log/message { Message, day, minute }
import ./passages
import ./searches { Place, Search }
import ./words

// A message's words, with a space on each side of each. `own` leaves out what it quotes.
data Said { all: Text, own: Text }

// What has been said so far.
type Memory { said: List<Said> = [], messages_with: Map<Text, List<Int>> = Map() }

// For each message, the latest earlier one that has the words it quotes.
pub fn find_all(messages: [Message]) -> List<Int?> {
  var memory = Memory {}, found = List<Int?>()
  for message in messages {
    found.push(memory.first_found(searches.of_message(message.body), messages))
    memory.remember(memory.words_of(message.body, messages))
  }

  found
}

fn spaced(said: [Text]) -> Text { " {said.join(" ")} " }

fn Memory.words_of(self, body: Str, messages: [Message]) -> Said {
  all = spaced(words.split(body))
  quoted = passages.quoted_in(body)
  if quoted.is_empty() { return Said { all, own: all } }

  var own = spaced(words.split(passages.without_quoted_lines(body)))
  for passage in quoted {
    if not passage.is_line and @first_found(searches.of_passage(passage), messages) is not none {
      own = own.replace(spaced(words.split(passage.text)), " | ")
    }
  }

  Said { all, own }
}

fn Memory.remember(edit self, take said: Said) {
  for word in said.all.split(' ') {
    edit holders = @messages_with.get_or_insert(word, [])
    if holders.last() != @said.size { holders.push(@said.size) }
  }

  @said.push(said)
}

fn Memory.first_found(self, wanted: [Search], messages: [Message]) -> Int? {
  for search in wanted {
    if @latest(search, messages) is some(source) { return source }
  }

  none
}

// Whoever quotes some words means their author, and not someone who quoted them since. A message
// that has them only with a quotation of its own is meant if nobody else said them.
fn Memory.latest(self, search: Search, messages: [Message]) -> Int? {
  rarest = try search.words.min_by(word => @messages_with.get(word)?.size else 0)
  holders = try @messages_with.get(rarest)
  phrase = spaced(search.words)
  var quoter: Int? = none
  for _, earlier in reverse holders {
    said = @said[earlier]
    if not said.all.contains(phrase) { continue }
    is_own = is_placed(phrase, search.place, said.own)
    if not is_own and (quoter is not none or not is_placed(phrase, search.place, said.all)) {
      continue
    }

    if not could_be_meant(messages[earlier], search, messages[@said.size]) { continue }
    if is_own { return earlier }
    quoter = earlier
  }

  quoter
}

fn is_placed(phrase: Str, place: Place, said: Str) -> Bool {
  match place {
    :anywhere => said.contains(phrase)
    :at_end => said.ends_with(phrase)
    :alone => said == phrase
  }
}

fn could_be_meant(earlier: Message, search: Search, quoting: Message) -> Bool {
  if search.is_recent and quoting.at - earlier.at > day { return false }
  match search.speaker {
    :anyone => true
    :called(name) => words.call_name(earlier.author) == name
    :stamped(author, minute_of_day) =>
      earlier.author == author and earlier.at % day / minute == minute_of_day
  }
}
