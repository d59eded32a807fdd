// Merges copies of a chat that may overlap, have gaps, or disagree about the order.
import ./clock
import ./message { Message, Seconds }

// What makes two messages the same. As in a fingerprint, spaces at the very end don't count.
pub data Line { at: Seconds, text: Text }

pub fn line_of(message: Message) -> Line { Line { at: message.at, text: message.source.trim() } }

// Copies are numbered in the order that they start.
type Merger {
  copies: [List<Message>],
  holders: Map<Line, List<Holder>>,
  next: List<Int>,                        // For each copy, how many messages it has passed.
  passed: Map<(Int, Line), Int> = Map(),  // How often each copy has passed each line.
  kept: Map<Line, Int> = Map(),
  merged: List<Message> = [],
}

// A copy that has a line, and how often.
data Holder { number: Int, count: Int }

pub fn merge(given: [List<Message>]) -> List<Message> {
  // No message is lost, no line is there more often than one copy has it, and none is reworded.
  claim every line: Line {
    every messages in given { times_in(messages, line) <= times_in(result, line) }
  }

  claim adds_nothing(result, given)

  copies = given.list().sorted_by(messages => times_of(messages).first() else 0)
  if are_apart(copies) { return copies.flat_map(messages => messages) }
  interleave(copies)
}

// A file for each month needs no merging, which is slow.
fn are_apart(copies: [List<Message>]) -> Bool {
  var end = -1
  for messages in copies {
    if messages.any(it => it.at <= end) { return false }
    end = messages.map(it => Int(it.at)).max() else end
  }

  true
}

fn interleave(copies: [List<Message>]) -> List<Message> {
  var turns = List<(Seconds, Int, Int)>()
  for which, messages in copies {
    for place, at in times_of(messages) { turns.push((at, which, place)) }
  }

  var merger = Merger { copies, holders: holders_in(copies), next: List.filled(copies.size, 0) }
  for (_, which, place) in turns.sorted() {
    while merger.next[which] <= place { merger.take_from(merger.first_ready(which)) }
  }

  merger.merged
}

// A stray date mustn't hold up the rest of its copy.
fn times_of(messages: [Message]) -> List<Seconds> { clock.steady(messages.map(it => it.at)) }

fn holders_in(copies: [List<Message>]) -> Map<Line, List<Holder>> {
  var holders = Map<Line, List<Holder>>()
  for which, messages in copies {
    for message in messages {
      edit known = holders.get_or_insert(line_of(message), [])
      if edit known.last() is some(last) and last.number == which {
        last.count += 1
      } else {
        known.push(Holder { number: which, count: 1 })
      }
    }
  }

  holders
}

// Keeps a copy's next message, unless it's a repeat, and moves on every copy that has it next.
fn Merger.take_from(edit self, which: Int) {
  message = @copies[which][@next[which]]
  line = line_of(message)
  holders = @holders[line]
  kept = @kept.get(line) else 0
  if not (0 < @left(which, line, holders) <= most_of(holders) - kept) { return @pass(which, line) }

  @merged.push(message)
  @kept[line] = kept + 1
  for holder in copy holders { @pass(holder.number, line) }
}

// Moves a copy past this line, if it's next there and has been kept.
fn Merger.pass(edit self, which: Int, line: Line) {
  if @next_line(which) != line { return }
  edit passed = @passed.get_or_insert((which, line), 0)
  if passed < (@kept.get(line) else 0) {
    passed += 1
    @next[which] += 1
  }
}

fn Merger.next_line(self, which: Int) -> Line? { @copies[which].get(@next[which]).map(line_of) }

fn most_of(holders: [Holder]) -> Int { holders.map(it => it.count).max() else 0 }

// How many more times a copy has a line.
fn Merger.left(self, which: Int, line: Line, holders: [Holder]) -> Int {
  (holders.first_where(it => it.number == which)?.count else 0)
    - (@passed.get((which, line)) else 0)
}

// The copy to take from. It's the wanted one, unless another has something above that one's next
// line, which may have to wait in its turn.
fn Merger.first_ready(self, wanted: Int) -> Int {
  var waiting: List<Int> = [wanted], overruled = List<(Int, Int)>()
  loop {
    which = waiting[waiting.size - 1]
    line = @next_line(which) else panic("a copy is only waited for if it has more")
    holders = @holders[line]
    if holders.size == 1 { return which }

    // A copy that has the line fewer times than it's still owed can take a later one for its own.
    owed = most_of(holders) - (@kept.get(line) else 0)
    if @left(which, line, holders) > owed { return which }
    blocker = holders.first_where(it => {
      @left(it.number, line, holders) - Int(@next_line(it.number) == line) >= owed
        and not overruled.has((which, it.number))
    })

    awaited = blocker?.number else return which
    circle_start = waiting.find(awaited)
    waiting.push(awaited)

    // Copies that wait for each other disagree, and the one that starts last gives way.
    if circle_start is some(from) {
      loser = waiting[from..].max() else awaited
      at = waiting.find_last_where(it => it == loser) else panic("it's in the circle")
      overruled.push((waiting[at - 1], loser))
      waiting.truncate(at)
    }
  }
}

spec fn times_in(messages: [Message], line: Line) -> Int {
  messages.count(message => line_of(message) == line)
}

spec fn adds_nothing(merged: [Message], copies: [List<Message>]) -> Bool {
  every message in merged {
    (any messages in copies { messages.has(message) }) and any messages in copies {
      times_in(merged, line_of(message)) <= times_in(messages, line_of(message))
    }
  }
}
