// Remembers the words of each message, and searches them. quotations.stet says what has to be
// found.
import ../log/message { Message, day, minute }
import ./passages { Passage }
import ./quotations {
  all_words, finds_nothing, has_in_place, is_allowed, is_in_reach, is_outcome, is_reached,
  is_source, phrase_of, places,
}
import ./run_ons
import ./searches { Place, Search, Speaker }
import ./words { spaced }

// A message's words, with a space on each side of each. `own` leaves out what it quotes from
// others, and `quotations` has just what it puts in one, whether or not anyone had said it.
pub data Said { all: Text, own: Text, quotations: Text? = none, run_ons: List<RunOn> = [] }

// A quoted line that goes on with a reply. `quotations` leaves that reply out.
pub data RunOn { all: Text, quotations: Text }

// What has been said so far.
pub type Memory { said: List<Said> = [], messages_with: Map<Text, List<Int>> = Map() }
  claim is_index(@messages_with, @said.size)
  // No message is missing from under any of its words.
  claim every message, it in @said {
    every word in it.all.bytes.parts(' ') { is_listed(@messages_with, word, message) }
  }

pub fn Memory.new() -> Memory { Memory {} }

pub fn Memory.words_of(self, body: Str, source: Int?, messages: [Message]) -> Said {
  proved require @said.size < messages.size and @is_true_to(messages)
  claim result.all == " " + words.split(body).join(" ") + " "
  claim result.own == result.all or passages.quoted_in(body).size > 0
  claim result.has_quotations_of(body)
  claim source is not none or result.run_ons.is_empty()

  all = spaced(words.split(body))
  quoted = passages.quoted_in(body)
  if quoted.is_empty() { return Said { all, own: all } }

  replies = @replies_in(quoted, source, messages)
  own = spaced(replies.flat_map(it => it.words) + words.split(passages.without_quoted_lines(body)))
  Said {
    all,
    own: if source is none { own } else { @without_borrowed_words(own, quoted, messages) },
    quotations: quotations_of(body),
    run_ons: replies.map(RunOn.of),
  }
}

// The words that run on from a quoted line.
data Reply { line: Text, words: List<Text> }

fn Memory.replies_in(self, quoted: [Passage], source: Int?, messages: [Message]) -> List<Reply> {
  proved require @said.size < messages.size and @is_true_to(messages)
  claim source is not none or result.is_empty()

  whole = @said[source else return []].all
  var replies = List<Reply>()
  for line in quoted {
    // Nothing runs on from a line that the source has whole.
    if not line.is_line or whole.contains(spaced(words.split(line.text))) { continue }
    reply = run_ons.reply_in(line, search => @latest(search, messages) is not none)
    if not reply.is_empty() { replies.push(Reply { line: line.text, words: reply }) }
  }

  replies
}

// For a message that has a source. Words in quotation marks that nobody said before stay its own.
fn Memory.without_borrowed_words(self, said: Str, quoted: [Passage], messages: [Message]) -> Text {
  proved require @said.size < messages.size and @is_true_to(messages)

  var own = Text(said)
  for passage in quoted {
    if passage.is_line { continue }
    if quoted.size == 1
        or @first_found(searches.of_marked_words(passage.text), messages) is not none {
      own = own.replace(spaced(words.split(passage.text)), " | ")
    }
  }

  own
}

pub fn quotations_of(body: Str) -> Text {
  passages.quotations_in(body).map(text => spaced(words.split(text))).join("|")
}

fn RunOn.of(reply: Reply) -> RunOn {
  all = words.split(reply.line)
  marked = passages.marked_in(reply.line).map(text => spaced(words.split(text)))
  quotations = [spaced(all[..all.size - reply.words.size])].list()
    + marked.filter(phrase => spaced(reply.words).contains(phrase))
  RunOn { all: spaced(all), quotations: quotations.join("|") }
}

// Whether the words are anywhere in `all` but wholly inside a quotation.
fn is_outside(phrase: Str, all: Str, quotations: Str) -> Bool {
  proved require phrase.size > 0
  claim result == (places(all, phrase) > places(quotations, phrase))

  times_in(all, phrase) > times_in(quotations, phrase)
}

// Two can overlap, if only by the space between them.
fn times_in(said: Str, phrase: Str) -> Int {
  proved require phrase.size > 0
  claim result == places(said, phrase)

  var count = 0, from = 0
  while said.bytes[from..].find_bytes(phrase) is some(at) {
    invariant 0 <= from <= said.size
    invariant count == range_list(0, from).count(place => appears_at(said, phrase, place))

    count += 1
    from += at + 1
  }

  count
}

pub fn Memory.remember(edit self, take said: Said) {
  claim @said == old @said + [old said]

  list_under_words(edit @messages_with, said.all, @said.size)
  @said.push(said)
}

fn list_under_words(edit messages_with: Map<Text, List<Int>>, all: Str, message: Size) {
  proved require is_index(messages_with, message)
  claim is_index(messages_with, message + 1)
  claim every word in all.bytes.parts(' ') { is_listed(messages_with, word, message) }
  claim every word, holders in old messages_with {
    messages_with.get(word) is some(now) and every earlier in holders { now.has(earlier) }
  }

  for word in all.split(' ') {
    edit holders = messages_with.get_or_insert(word, [])
    if holders.last() != message { holders.push(message) }
  }
}

pub fn Memory.first_found(self, wanted: [Search], messages: [Message]) -> Int? {
  proved require @said.size < messages.size and @is_true_to(messages)
  claim is_outcome(result, wanted, messages, @said.size)
  claim if result is some(source) and not @runs_on(source) {
    is_reached(source, wanted, messages, @said.size)
  }

  for search in wanted {
    if @latest(search, messages) is some(source) { return source }
  }

  none
}

// Whoever quotes some words means their author, and not someone who quoted them since. A message
// that has them only with a quotation of its own is meant if nobody else said them.
fn Memory.latest(self, search: Search, messages: [Message]) -> Int? {
  proved require @said.size < messages.size and @is_true_to(messages)
  claim result is not none or finds_nothing(search, messages, @said.size)
  claim if result is some(source) { is_source(source, search, messages, @said.size) }
  claim if result is some(source) { @can_reach(source, search, messages) }

  // It's the latest who said them, or if nobody did, the latest who has them.
  claim every earlier in 0..@said.size {
    if @is_author(earlier, search, messages) {
      result is some(source) and earlier <= source and @is_author(source, search, messages)
    }
  }

  claim if result is some(source) and not @is_author(source, search, messages) {
    every later in source + 1..@said.size { not @has_words(later, search, messages) }
  }

  joined = search.words.join(" ")
  phrase = " {joined} "
  holders = @candidates(joined)
  var quoter: Int? = none
  for at, earlier in reverse holders {
    invariant every i in at..holders.size { not @is_author(holders[i], search, messages) }
    invariant if quoter is some(kept) {
      @has_words(kept, search, messages) and every i in 0..at { holders[i] < kept }
    }

    invariant every i in at..holders.size {
      if @has_words(holders[i], search, messages) { quoter is some(kept) and holders[i] <= kept }
    }

    match @part_in(earlier, search, phrase, messages) {
      :author => return earlier
      :quoter => if quoter is none { quoter = earlier }
      :nothing => {}
    }
  }

  quoter
}

// What a message has to do with the words that are searched for.
type Part = author | quoter | nothing

fn Memory.part_in(self, earlier: Int, search: Search, phrase: Str, messages: [Message]) -> Part {
  proved require 0 <= earlier < @said.size < messages.size and @is_true_to(messages)
  proved require phrase == phrase_of(search)
  claim (result == :author) == @is_author(earlier, search, messages)
  claim result == :author or (result == :quoter) == @has_words(earlier, search, messages)

  // This runs for years of messages, so the cheapest tests come first.
  is_old = messages[@said.size].at - messages[earlier].at > day
  if is_old and search.reach == :one_day { return :nothing }
  said = @said[earlier]
  if is_old and search.reach == :own_words and not said.has_unquoted(phrase) { return :nothing }
  if search.place == :anywhere and not said.all.contains(phrase) { return :nothing }
  is_own = is_placed(phrase, search.place, said.own)
  if not (is_own or is_placed(phrase, search.place, said.all)) { return :nothing }
  if not (said.all.contains(phrase) and is_by(messages[earlier], search.speaker)) {
    return :nothing
  }

  if is_own { :author } else { :quoter }
}

fn Said.has_unquoted(self, phrase: Str) -> Bool {
  proved require phrase.size > 0

  quotations = @quotations else return true
  is_outside(phrase, @all, quotations)
    or @run_ons.any(it => is_outside(phrase, it.all, it.quotations))
}

// The messages with the rarest of these words, which include all those with the whole phrase.
fn Memory.candidates(self, joined: Str) -> [Int] {
  claim every i, message in result {
    0 <= message < @said.size and every j in 0..i { result[j] < message }
  }

  claim every message, it in @said {
    if it.all.bytes.contains(" " + joined + " ") { result.has(message) }
  }

  parts = joined.split(' ').list()
  rarest = parts.min_by(word => @messages_with.get(word)?.size else 0)
    else panic("a split has at least one part")
  prove every it in @said {
    if it.all.bytes.contains(" " + joined + " ") { it.all.bytes.parts(' ').has(rarest) }
  } by {
    has_each_word(it.all, joined)
  }

  @messages_with.get(rarest) else []
}

fn is_placed(phrase: Str, place: Place, said: Str) -> Bool {
  match place {
    :anywhere => said.contains(phrase)
    :at_end => said.ends_with(phrase)
    :alone => said == phrase
  }
}

fn is_by(message: Message, speaker: Speaker) -> Bool {
  match speaker {
    :anyone => true
    :named(name) => name.fits(message.author)
    :stamped(person, minute_of_day) =>
      message.at % day / minute == minute_of_day and message.person() == person
  }
}

spec fn is_index(messages_with: Map<Text, List<Int>>, end: Int) -> Bool {
  every _, holders in messages_with {
    every i, message in holders {
      0 <= message < end and every j in 0..i { holders[j] < message }
    }
  }
}

spec fn is_listed(messages_with: Map<Text, List<Int>>, word: [u8], message: Int) -> Bool {
  any known, holders in messages_with { known == word and holders.has(message) }
}

pub spec fn Memory.size(self) -> Int { @said.size }

pub spec fn Memory.is_true_to(self, messages: [Message]) -> Bool {
  @said.size <= messages.size and every message, it in @said { it.is_of(messages[message]) }
}

spec fn Memory.is_author(self, earlier: Int, search: Search, messages: [Message]) -> Bool {
  0 <= earlier < @said.size < messages.size
    and @said[earlier].all.bytes.contains(phrase_of(search))
    and has_in_place(@said[earlier].own, search)
    and is_allowed(messages[earlier], search, messages[@said.size])
    and @can_reach(earlier, search, messages)
}

spec fn Memory.has_words(self, earlier: Int, search: Search, messages: [Message]) -> Bool {
  0 <= earlier < @said.size < messages.size
    and has_in_place(@said[earlier].all, search)
    and is_allowed(messages[earlier], search, messages[@said.size])
    and @can_reach(earlier, search, messages)
}

spec fn Memory.can_reach(self, earlier: Int, search: Search, messages: [Message]) -> Bool {
  0 <= earlier < @said.size < messages.size
    and (is_in_reach(messages[earlier], search, messages[@said.size])
      or any it in @said[earlier].run_ons {
        places(it.all, phrase_of(search)) > places(it.quotations, phrase_of(search))
      })
}

pub spec fn Memory.runs_on(self, message: Int) -> Bool {
  @said.get(message) is some(it) and it.run_ons.size > 0
}

spec fn Said.has_quotations_of(self, body: Str) -> Bool {
  if passages.quoted_in(body).size == 0 {
    @quotations is none
  } else {
    @quotations == quotations_of(body)
  }
}

spec fn Said.is_of(self, message: Message) -> Bool {
  @all == all_words(message)
    and (@own == @all or passages.quoted_in(message.body).size > 0)
    and @has_quotations_of(message.body)
}

// The spaces on each side of a phrase part its words from the rest of the message.
proof fn has_each_word(said: [u8], joined: [u8]) {
  claim if said.contains(" " + joined + " ") {
    every word in joined.parts(' ') { said.parts(' ').has(word) }
  }

  if range_list(0, said.size + 1).first_where(at => appears_at(said, " " + joined + " ", at))
      is some(at) {
    (before, after) = (said[..at], said[at + joined.size + 2..])
    prove said == before + [' '] + (joined + [' '] + after)
  }
}
