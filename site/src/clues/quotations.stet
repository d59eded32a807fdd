// Finds the earlier message that a message quotes.
import ../log/message { Message, day, minute }
import ../log/reader
import ../log/stamps
import ./passages { Passage }
import ./words

// Quotation marks also go round titles and error messages. So a word or two in them is no
// quotation, and a short phrase is one only if it was said lately.
const fewest_marked_words = 3
const fewest_timeless_words = 6

// The most words that a quoted line can have, if the reply follows it with nothing in between.
const longest_unparted = 40

// What has been said so far. `said` has each message's own words, with a space on each side of
// each.
type Memory { said: List<Text> = [], messages_with: Map<Text, List<Int>> = Map() }

// For each message, the latest earlier one that has the words it quotes.
pub fn find_all(messages: [Message]) -> List<Int?> {
  var memory = Memory {}, found = List<Int?>()
  for message in messages {
    var quoted: Int? = none
    var said = spaced(words.split(passages.without_quoted_lines(message.body)))
    for passage in passages.quoted_in(message.body) {
      source = memory.source_of(passage, messages) else continue
      if quoted is none { quoted = source }

      // Whoever quotes these words next means their author, and not this message.
      if not passage.is_line {
        said = said.replace(spaced(words.split(passage.text)), " | ")
      }
    }

    memory.remember(said)
    found.push(quoted)
  }

  found
}

fn spaced(said: [Text]) -> Text { " {said.join(" ")} " }

fn Memory.remember(edit self, take said: Text) {
  for word in said.words() {
    edit holders = @messages_with.get_or_insert(word, [])
    if holders.last() != @said.size { holders.push(@said.size) }
  }

  @said.push(said)
}

fn Memory.source_of(self, passage: Passage, messages: [Message]) -> Int? {
  if passage.is_line { return @source_of_line(passage.text, messages) }

  quoted = quoted_words(passage.text)
  if quoted.size >= fewest_timeless_words { return @latest_with(quoted, _ => true) }

  now = messages[@said.size].at
  @latest_with(quoted, earlier => {
    is_whole = @said[earlier] == spaced(quoted)
    (quoted.size >= fewest_marked_words or is_whole) and now - messages[earlier].at <= day
  })
}

fn Memory.source_of_line(self, line: Str, messages: [Message]) -> Int? {
  if @source_by_name(line, messages) is some(source) { return source }
  @source_of_words(quoted_words(line), _ => true)
}

// A quoted line may say whose it was, and when, as "[21:15] <ana> hola" does.
fn Memory.source_by_name(self, line: Str, messages: [Message]) -> Int? {
  stamp = stamps.read_stamp(line)
  speech = try reader.read_speech(stamp?.rest else line)
  quoted = quoted_words(speech.body)
  name = words.call_name(speech.author)
  if stamp is some(when) {
    exact = @source_of_words(quoted, earlier => {
      messages[earlier].author == speech.author
        and messages[earlier].at % day / minute == when.time_of_day / minute
    })

    if exact is not none { return exact }
  }

  @source_of_words(quoted, earlier => words.call_name(messages[earlier].author) == name)
}

// Nothing may mark where the quotation stops and the reply begins. So if nobody said all of these
// words, look for a message that ends with the first of them.
fn Memory.source_of_words(self, quoted: [Text], fits: fn(Int) -> Bool) -> Int? {
  if @latest_with(quoted, fits) is some(source) { return source }
  for count in reverse fewest_marked_words..min(quoted.size, longest_unparted) {
    ending = spaced(quoted[..count])
    found =
      @latest_with(quoted[..count], earlier => @said[earlier].ends_with(ending) and fits(earlier))
    if found is not none { return found }
  }

  none
}

// A quotation that trails off may have been cut in the middle of its last word.
fn quoted_words(text: Str) -> List<Text> {
  var quoted = words.split(text)
  if quoted.size > fewest_marked_words and (text.ends_with("...") or text.ends_with("…")) {
    quoted.pop()
  }

  quoted
}

fn Memory.latest_with(self, quoted: [Text], fits: fn(Int) -> Bool) -> Int? {
  rarest = try quoted.min_by(word => @messages_with.get(word)?.size else 0)
  phrase = spaced(quoted)
  (try @messages_with.get(rarest)).last_where(
    earlier => @said[earlier].contains(phrase) and fits(earlier)
  )
}
