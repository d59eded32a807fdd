// Merges copies of a chat that may overlap, have gaps, or disagree about the order.
import ./clock
import ./message { Message, Seconds, day }

// After a blackout, a new file can begin in the year 2000.
const longest_gap = 3653 * day

// What makes two messages the same. As in a fingerprint, spaces at the very end don't count.
pub data Line { at: Seconds, text: Text }

pub fn line_of(message: Message) -> Line { Line { at: message.at, text: message.source.trim() } }

// Copies are numbered in the order that they start.
type Merger {
  copies: [List<Message>],
  holders: Map<Line, List<Holder>>,
  next: List<Int>,                        // For each copy, how many messages it has passed.
  passed: Map<(Int, Line), Int> = Map(),  // How often each copy has passed each line.
  kept: Map<Line, Int> = Map(),
  merged: List<Message> = [],
}
  claim @next.size == @copies.size and are_true(@holders, @copies)
  claim every which, messages in @copies {
    0 <= @next[which] <= messages.size and every line: Line {
      (@passed.get((which, line)) else 0) == times_in(messages[..@next[which]], line)
        and times_in(messages[..@next[which]], line) <= times_in(@merged, line)
    }
  }
  claim every line: Line { (@kept.get(line) else 0) == times_in(@merged, line) }
  claim adds_nothing(@merged, @copies)

// A copy that has a line, and how often.
data Holder { number: Int, count: Int }

pub fn merge(given: [List<Message>]) -> List<Message> {
  claim loses_nothing(result, given)
  claim adds_nothing(result, given)

  copies = given.list().sorted_by(messages => times_of(messages).first() else 0)
  end_to_end(copies) else interleave(copies)
}

// It's none if the copies overlap in time. A file for each month is spared the slower way.
fn end_to_end(copies: [List<Message>]) -> List<Message>? {
  claim if result is some(joined) {
    loses_nothing(joined, copies) and adds_nothing(joined, copies)
  }

  var joined = List<Message>(), end = -1
  for messages in copies {
    invariant every message in joined { message.at <= end }

    if messages.any(it => it.at <= end) { return none }
    for message in messages { end = max(end, message.at) }
    joined.extend(messages)
  }

  joined
}

fn interleave(copies: [List<Message>]) -> List<Message> {
  claim loses_nothing(result, copies)
  claim adds_nothing(result, copies)

  var merger = Merger { copies, holders: holders_in(copies), next: List.filled(copies.size, 0) }
  turns = turns_of(copies)
  for done, (_, which, place) in turns {
    invariant every turn in turns[..done] { merger.next[turn.1] > turn.2 }

    while merger.next[which] <= place { merger.take_from(merger.first_ready(which)) }
  }

  merger.merged
}

// Each message's time, its copy and its place there, in that order.
fn turns_of(copies: [List<Message>]) -> List<(Seconds, Int, Int)> {
  claim every turn in result { 0 <= turn.1 < copies.size }
  claim every which, messages in copies {
    messages.is_empty() or any turn in result { turn.1 == which and turn.2 == messages.size - 1 }
  }

  var turns = List<(Seconds, Int, Int)>()
  for which, messages in copies {
    for place, at in times_of(messages) { turns.push((at, which, place)) }
  }

  turns.sorted()
}

// A stray date mustn't move its message, or hold up the rest of its copy. At either end of a copy,
// only the size of the leap from its middle gives one away.
fn times_of(messages: [Message]) -> List<Seconds> {
  claim result.size == messages.size

  var times = clock.steady(messages.map(it => it.at))
  middle = times.size / 2
  for i in reverse 0..middle {
    if times[i + 1] - times[i] > longest_gap { times[i] = times[i + 1] }
  }

  for i in middle + 1..times.size {
    if times[i] - times[i - 1] > longest_gap { times[i] = times[i - 1] }
  }

  times
}

fn holders_in(copies: [List<Message>]) -> Map<Line, List<Holder>> {
  claim are_true(result, copies)

  var holders = Map<Line, List<Holder>>()
  for which, messages in copies {
    invariant every line, known in holders {
      every it in known { it.is_true_to(copies, line) and it.number < which }
    }

    for place, message in messages {
      invariant every line, known in holders {
        every it in known {
          if it.number == which {
            it.count <= times_in(messages[..place], line)
          } else {
            it.is_true_to(copies, line) and it.number < which
          }
        }
      }

      prove every line: Line {
        times_in(messages[..place + 1], line)
          == times_in(messages[..place], line) + Int(line_of(message) == line)
      }

      edit known = holders.get_or_insert(line_of(message), [])
      if edit known.last() is some(last) and last.number == which {
        last.count += 1
      } else {
        known.push(Holder { number: which, count: 1 })
      }
    }
  }

  holders
}

// Keeps a copy's next message, unless it's a repeat, and moves on every copy that has it next.
fn Merger.take_from(edit self, which: Int) {
  claim @has_gone_on_from(old self)

  message = @copies[which][@next[which]]
  line = line_of(message)
  holders = @holders[line]
  kept = @kept.get(line) else 0
  if not (0 < @left(which, line, holders) <= most_of(holders) - kept) { return @pass(which, line) }

  @merged.push(message)
  @kept[line] = kept + 1
  for holder in copy holders { @pass(holder.number, line) }
}

// Moves a copy past this line, if it's next there and has been kept.
fn Merger.pass(edit self, which: Int, line: Line) {
  claim @has_gone_on_from(old self)

  if @next_line(which) != line { return }
  edit passed = @passed.get_or_insert((which, line), 0)
  if passed < (@kept.get(line) else 0) {
    passed += 1
    @next[which] += 1
  }
}

fn Merger.next_line(self, which: Int) -> Line? { line_of(try @copies[which].get(@next[which])) }

fn most_of(holders: [Holder]) -> Int { holders.map(it => it.count).max() else 0 }

// How many more times a copy has a line.
fn Merger.left(self, which: Int, line: Line, holders: [Holder]) -> Int {
  (holders.first_where(it => it.number == which)?.count else 0)
    - (@passed.get((which, line)) else 0)
}

// The copy to take from. It's the wanted one, unless another has something above that one's next
// line, which may have to wait in its turn.
fn Merger.first_ready(self, wanted: Int) -> Int {
  var waiting: List<Int> = [wanted], overruled = List<(Int, Int)>()
  loop {
    which = waiting[waiting.size - 1]
    line = @next_line(which) else panic("a copy is only waited for if it has more")
    holders = @holders[line]
    if holders.size == 1 { return which }

    // A copy that has the line fewer times than it's still owed can take a later one for its own.
    owed = most_of(holders) - (@kept.get(line) else 0)
    if @left(which, line, holders) > owed { return which }
    blocker = holders.first_where(it => {
      @left(it.number, line, holders) - Int(@next_line(it.number) == line) >= owed
        and not overruled.has((which, it.number))
    })

    awaited = blocker?.number else return which
    circle_start = waiting.find(awaited)
    waiting.push(awaited)

    // Copies that wait for each other disagree, and the one that starts last gives way.
    if circle_start is some(from) {
      loser = waiting[from..].max() else awaited
      at = waiting.find_last_where(it => it == loser) else panic("it's in the circle")
      overruled.push((waiting[at - 1], loser))
      waiting.truncate(at)
    }
  }
}

spec fn times_in(messages: [Message], line: Line) -> Int {
  messages.count(message => line_of(message) == line)
}

// Each line is there as often as any copy has it.
spec fn loses_nothing(merged: [Message], copies: [List<Message>]) -> Bool {
  every messages in copies {
    every line: Line { times_in(messages, line) <= times_in(merged, line) }
  }
}

// Each message is just as some copy has it, and no line is there more often than in one copy.
spec fn adds_nothing(merged: [Message], copies: [List<Message>]) -> Bool {
  (every message in merged {
    any messages in copies { messages.has(message) }
  })
    and every line: Line {
      times_in(merged, line) == 0
        or any messages in copies { times_in(merged, line) <= times_in(messages, line) }
    }
}

spec fn are_true(holders: Map<Line, List<Holder>>, copies: [List<Message>]) -> Bool {
  every line, known in holders {
    every it in known { it.is_true_to(copies, line) }
  }
}

spec fn Holder.is_true_to(self, copies: [List<Message>], line: Line) -> Bool {
  0 <= @number < copies.size and @count <= times_in(copies[@number], line)
}

spec fn Merger.has_gone_on_from(self, before: Merger) -> Bool {
  @copies == before.copies
    and every which, place in before.next { place <= (@next.get(which) else -1) }
}
