// Finds the earlier message that a message quotes.
import ../log/message { Message, day, minute }
import ./passages
import ./searches { Place, Search }
import ./words

// What has been said so far. `said` has each message's own words, with a space on each side of
// each.
type Memory { said: List<Text> = [], messages_with: Map<Text, List<Int>> = Map() }

// For each message, the latest earlier one that has the words it quotes.
pub fn find_all(messages: [Message]) -> List<Int?> {
  var memory = Memory {}, found = List<Int?>()
  for message in messages {
    var quoted: Int? = none
    var said = spaced(words.split(passages.without_quoted_lines(message.body)))
    for passage in passages.quoted_in(message.body) {
      source = memory.first_found(searches.of_passage(passage), messages) else continue
      if quoted is none { quoted = source }

      // Whoever quotes these words next means their author, and not this message.
      if not passage.is_line {
        said = said.replace(spaced(words.split(passage.text)), " | ")
      }
    }

    memory.remember(said)
    found.push(quoted)
  }

  found
}

fn spaced(said: [Text]) -> Text { " {said.join(" ")} " }

fn Memory.remember(edit self, take said: Text) {
  for word in said.words() {
    edit holders = @messages_with.get_or_insert(word, [])
    if holders.last() != @said.size { holders.push(@said.size) }
  }

  @said.push(said)
}

fn Memory.first_found(self, wanted: [Search], messages: [Message]) -> Int? {
  for search in wanted {
    if @latest(search, messages) is some(source) { return source }
  }

  none
}

fn Memory.latest(self, search: Search, messages: [Message]) -> Int? {
  rarest = try search.words.min_by(word => @messages_with.get(word)?.size else 0)
  phrase = spaced(search.words)
  (try @messages_with.get(rarest)).last_where(earlier => {
    is_placed(phrase, search.place, @said[earlier])
      and could_be_meant(messages[earlier], search, messages[@said.size])
  })
}

fn is_placed(phrase: Str, place: Place, said: Str) -> Bool {
  match place {
    :anywhere => said.contains(phrase)
    :at_end => said.ends_with(phrase)
    :alone => said == phrase
  }
}

fn could_be_meant(earlier: Message, search: Search, quoting: Message) -> Bool {
  if search.is_recent and quoting.at - earlier.at > day { return false }
  match search.speaker {
    :anyone => true
    :called(name) => words.call_name(earlier.author) == name
    :stamped(author, minute_of_day) =>
      earlier.author == author and earlier.at % day / minute == minute_of_day
  }
}
