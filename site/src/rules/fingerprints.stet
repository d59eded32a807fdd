// Names each message in a way that holds in another copy of the log. Members' browsers and files
// have these names in them, so a change to how they're spelled would lose their corrections.
import fnv
import ../log/message { Message, Seconds, day }
import ../log/stamps
import ./archive { Chat }
import ./spellings { Fingerprint, Parts, Spellings }

// A log, with its messages' fingerprints. The last two maps each give a message's time in this log.
pub type Fingerprints {
  pub readonly chat: Frozen<Chat>,
  pub readonly of_message: List<Fingerprint>,
  pub readonly message_with: Map<Fingerprint, Int>,
  by_time_alone: Map<(Int, Int), Seconds>,   // By its time in a file opened alone, and its hash.
  by_time_of_day: Map<(Int, Int), Seconds>,  // By its time of day, and its hash.
}
  claim @of_message.size == @chat.messages.size
  // Each leads back to its own message, and nothing else leads to any.
  claim every message, fingerprint in @of_message { @message_with.get(fingerprint) == message }
  claim every fingerprint, message in @message_with { @of_message.get(message) == fingerprint }

pub fn Fingerprints.new(chat: Frozen<Chat>) -> Fingerprints {
  claim identical(result.chat, chat)
  claim every number, fingerprint in result.of_message {
    fingerprint == spelled(chat.messages, number)
  }

  // No two messages share one, even if they're the same line or their hashes collide.
  claim every later in 0..chat.messages.size {
    every earlier in 0..later { result.of_message[earlier] != result.of_message[later] }
  }

  messages = chat.messages
  var repeats = Map<Text, Int>(), of_message = List<Text>(), message_with = Map<Text, Int>()
  for number, message in messages {
    invariant every line: Text {
      (repeats.get(line) else 0) == copies(line, messages[..number])
    }

    invariant of_message.size == number
    invariant every earlier, given in of_message { given == spelled(messages, earlier) }
    invariant every earlier, given in of_message { message_with.get(given) == earlier }
    invariant every given, earlier in message_with { of_message.get(earlier) == given }

    line = "{message.at}-{fnv.hash_32(message.source.trim())}"
    repeats.get_or_insert(line, 0) += 1
    fingerprint = "{line}-{repeats[line]}"
    prove every earlier in 0..number { of_message[earlier] != fingerprint } by {
      never_alike(messages, earlier, number)
    }

    message_with[fingerprint] = number
    of_message.push(fingerprint)
  }

  by_time_of_day = Map.of(messages, message => {
    ((message.at % day, Int(fnv.hash_32(message.source.trim()))), message.at)
  })

  var by_time_alone = Map<(Int, Int), Seconds>()
  for message in messages {
    for at in message.times_alone {
      by_time_alone[(at, fnv.hash_32(message.source.trim()))] = message.at
    }
  }

  Fingerprints { chat, of_message, message_with, by_time_alone, by_time_of_day }
}

// A message, in this copy's spelling alone.
pub fn Fingerprints.line(self, message: Int) -> Spellings { Spellings(@of_message[message]) }

// Finds a message only in this copy's spelling alone, so respell it first.
pub fn Fingerprints.message_of(self, line: Spellings) -> Int? { @message_with.get(Str(line)) }

pub fn Fingerprints.has(self, line: Spellings) -> Bool { @message_with.has(Str(line)) }

// The line in this copy's spelling alone, or unchanged if it isn't one of these messages.
pub fn Fingerprints.respell(self, line: Spellings) -> Spellings {
  claim result == line or (@has(result) and not @has(line))

  if @has(line) { return line }
  written = line.fingerprints()
  candidates = written + written.filter_map(it => @on_another_day(it))
  Spellings(candidates.first_where(it => @message_with.has(it)) else return line)
}

// This copy's fingerprint for a message that another copy put on a different day.
fn Fingerprints.on_another_day(self, fingerprint: Str) -> Fingerprint? {
  parts = try Parts.of(fingerprint)
  if @moved_by_other_files(parts) is some(here) { return here }
  @with_date_reread(parts)
}

// A file's messages can take their dates from the files that it's opened with.
fn Fingerprints.moved_by_other_files(self, alone: Parts) -> Fingerprint? {
  here = alone.at_time(try @by_time_alone.get((alone.at, alone.hash)))
  if @message_with.has(here) { here } else { none }
}

// A copy that stops on 3/12/19 reads 3/4/19 as April, and one that goes on to 3/25/19 reads it as
// March.
fn Fingerprints.with_date_reread(self, there: Parts) -> Fingerprint? {
  here = there.at_time(try @by_time_of_day.get((there.at % day, there.hash)))
  message = @chat.messages[try @message_with.get(here)]

  // Unless the date is part of the text that was hashed, it's the same words on another day.
  if stamps.read_stamp(message.source)?.date is none { none } else { here }
}

// Adds to this copy's spelling those that its message has in each open file alone, or in any of
// `known`. A note that's saved under these holds in all of those copies.
pub fn Fingerprints.in_every_spelling(self, line: Spellings, known: [Spellings]) -> Spellings {
  claim not @has(line) or @respell(result) == line

  message = @message_of(line) else return line
  here = @of_message[message]
  var all: List<Fingerprint> = [here]
  for other in known.flat_map(it => it.fingerprints()) { all.push_unique(other) }

  // A file's own spelling is left out if it's also an identical line's, on another day.
  for alone in @chat.messages[message].times_alone.filter_map(at => Parts.of(here)?.at_time(at)) {
    if @respell(Spellings(alone)) == line { all.push_unique(alone) }
  }

  found = spellings.joined(all)
  if @respell(found) != line { panic("the first spelling is this copy's") }
  found
}

// A message's time and a hash of its text. The same line can be sent twice in a minute, so repeats
// are numbered, and nothing else in the log comes into it.
spec fn spelled(messages: [Message], number: Int) -> [u8] {
  message = messages.get(number) else return []
  line = line_of(message)
  line + "-" + decimal(copies(line, messages[..number]) + 1)
}

spec fn line_of(message: Message) -> [u8] {
  decimal(message.at) + "-" + decimal(fnv.hash_32(message.source.trim()))
}

spec fn copies(line: [u8], messages: [Message]) -> Int {
  messages.count(message => line_of(message) == line)
}

proof fn never_alike(messages: [Message], earlier: Int, later: Int) {
  require 0 <= earlier < later < messages.size
  claim spelled(messages, earlier) != spelled(messages, later)

  (first, second) = (line_of(messages[earlier]), line_of(messages[later]))
  splits_one_way(
    first,
    copies(first, messages[..earlier]) + 1,
    second,
    copies(second, messages[..later]) + 1,
  )
}

// A number has no dash in it, so the last dash shows where it starts.
proof fn splits_one_way(line: [u8], repeat: Int, other_line: [u8], other_repeat: Int) {
  require repeat >= 0 and other_repeat >= 0
  claim if line + "-" + decimal(repeat) == other_line + "-" + decimal(other_repeat) {
    line == other_line and repeat == other_repeat
  }
}

// A message has the same fingerprint in a copy that starts sooner or ends later, unless the added
// start has a repeat of it with the same time.
pub proof fn survives_in_a_longer_copy(
  before: [Message],
  shared_part: [Message],
  after: [Message],
  number: Int,
) {
  require 0 <= number < shared_part.size
  require every message in before { message.at != shared_part[number].at }
  claim spelled(before + shared_part + after, before.size + number) == spelled(shared_part, number)

  prove (before + shared_part + after)[..before.size + number] == before + shared_part[..number]
  prove every message in before { line_of(message) != line_of(shared_part[number]) } by {
    splits_one_way(
      decimal(message.at),
      fnv.hash_32(message.source.trim()),
      decimal(shared_part[number].at),
      fnv.hash_32(shared_part[number].source.trim()),
    )
    decimal_back(message.at)
    decimal_back(shared_part[number].at)
  }
}
