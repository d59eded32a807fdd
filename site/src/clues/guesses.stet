// Guesses what each message replies to, from names, shared rare words and timing. Nothing here is
// trusted: links.stet decides whether a guess is used.
import ../log/message { Message, day, hour, minute }
import ../rules/links { Guess }
import ./traits { Term, Traits }

// The candidates are the last few messages, and the last few with each name or rare word.
const nearby_count = 30
const recalled_count = 3
const longest_gap = 2 * day

// What each clue adds to a candidate's score when it's fresh.
const timing_weight = 1.3
const name_weight = 3.0
const named_back_weight = 1.4
const word_weight = 1.3
const most_for_words = 3.0
const spoken_to_weight = 1.4
const involved_weight = 1.0
const open_question_weight = 0.5

// The score that the best candidate needs. Below it, the message starts a conversation.
const bar_for_remark = 1.0
const bar_for_question = 1.7
const bar_for_room = 3.6

// The room as it stood before the message that's being placed.
type Room {
  said: List<Traits>,
  root: List<Int> = [],        // For each message, the one that began its conversation.
  spoken_to: List<Int?> = [],  // For each message, the person whom it replies to.
  has_reply: List<Bool> = [],
  spoke_in: Set<(Int, Int)> = Set(),  // Each person, with each root that they've spoken under.
  by_person: Map<Int, List<Int>> = Map(),
  by_stem: Map<Text, List<Int>> = Map(),
}

// It's told of quotations but not of corrections, so that correcting one link moves no other.
pub fn guess_all(messages: [Message], quoted: [Int?]) -> List<Guess?> {
  var room = Room { said: traits.of_all(messages) }, guesses = List<Guess?>()
  for message in 0..messages.size {
    guess = room.guess(message)
    room.hear(message, if quoted[message] is none { guess?.parent } else { quoted[message] })
    guesses.push(guess)
  }

  guesses
}

fn Room.hear(edit self, message: Int, replies_to: Int?) {
  @root.push(if replies_to is some(parent) { @root[parent] } else { message })
  @spoken_to.push(replies_to.map(parent => @said[parent].person))
  @has_reply.push(false)
  if replies_to is some(parent) { @has_reply[parent] = true }

  person = @said[message].person
  @spoke_in.add((person, @root[message]))
  @by_person.get_or_insert(person, []).push(message)
  for term in @said[message].terms { @by_stem.get_or_insert(term.stem, []).push(message) }
}

fn Room.guess(self, message: Int) -> Guess? {
  reply = @said[message]
  var best: Int? = none, best_score = bar_for(reply)
  for candidate in @candidates(message) {
    score = @score(candidate, message)
    if score > best_score { (best, best_score) = (candidate, score) }
  }

  parent = try best
  Guess {
    parent,
    has_name: reply.named.has(@said[parent].person) or @said[parent].named.has(reply.person),
    shared_words: reply.terms.filter(term => uses(@said[parent], term)).map(term => term.word),
  }
}

fn bar_for(reply: Traits) -> F64 {
  if reply.addresses_room and reply.named.is_empty() { return bar_for_room }
  if reply.is_question { bar_for_question } else { bar_for_remark }
}

fn Room.candidates(self, message: Int) -> List<Int> {
  reply = @said[message]
  var found = List.filled_by(min(message, nearby_count), back => message - 1 - back)
  for person in reply.named {
    if @by_person.get(person) is some(theirs) { found.extend(theirs.last_items(recalled_count)) }
  }

  for term in reply.terms {
    if @by_stem.get(term.stem) is some(earlier) { found.extend(earlier.last_items(recalled_count)) }
  }

  found.filter(candidate => (reply.at - @said[candidate].at).abs() <= longest_gap)
}

fn Room.score(self, candidate: Int, message: Int) -> F64 {
  (earlier, reply) = (@said[candidate], @said[message])
  gap = (reply.at - earlier.at).abs()
  timing = timing_weight * fade(gap, 3 * minute) * fade(message - candidate - 1, 6)
  score = timing
    + @name_score(candidate, reply) * fade(gap, 12 * hour)
    + word_score(earlier, reply) * fade(gap, 3 * hour)
    + @turn_score(candidate, reply) * fade(gap, 20 * minute)

  // Someone who calls a person by name is seldom answering anyone else.
  if reply.named.is_empty() or reply.named.has(earlier.person) { score } else { score / 2.0 }
}

// This is 1 at no distance, and a half at `half`.
fn fade(distance: Int, half: Int) -> F64 { F64(half) / F64(half + distance) }

fn Room.name_score(self, candidate: Int, reply: Traits) -> F64 {
  earlier = @said[candidate]
  if reply.named.has(earlier.person) {
    return if @latest_by(earlier.person) == candidate { name_weight } else { 0.85 * name_weight }
  }

  is_owed = earlier.named.has(reply.person) and @latest_by(reply.person) < candidate
  if is_owed { named_back_weight } else { 0.0 }
}

fn Room.latest_by(self, person: Int) -> Int {
  (@by_person.get(person) else return -1).last() else -1
}

fn word_score(earlier: Traits, reply: Traits) -> F64 {
  shared = reply.terms.sum(term => if uses(earlier, term) { term.rarity } else { 0.0 })
  min(word_weight * shared, most_for_words)
}

fn uses(said: Traits, term: Term) -> Bool { said.terms.any(own => own.stem == term.stem) }

// People tend to go on with a conversation that they're in, and to answer a question that's open.
fn Room.turn_score(self, candidate: Int, reply: Traits) -> F64 {
  earlier = @said[candidate]
  is_involved = @spoke_in.has((reply.person, @root[candidate]))
  if @has_reply[candidate] {
    return if is_involved { involved_weight / 2.0 } else { 0.0 }
  }

  if @spoken_to[candidate] == reply.person { return spoken_to_weight }
  if is_involved { return involved_weight }
  if earlier.is_question and not reply.is_question { open_question_weight } else { 0.0 }
}
