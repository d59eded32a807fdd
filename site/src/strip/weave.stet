// Braids the conversations. Each is a strand, and two strands cross where people talk across each
// other.
import ../rules/threads { Threads }
import ./layout { outer_lane }

pub const color_count = 8

// A conversation that's silent for this many messages gives up its lane, and returns as a new
// strand.
pub const longest_silence = 30

// Crossing more often than this would make a zigzag.
const places_between_crossings = 4
const smoothing_passes = 5

// `lanes` has the strand's lane at each place from `first` to `last`. Lane 0 is the middle.
pub data Strand { conversation: Int, first: Int, last: Int, color: Int = 0, lanes: List<F64> = [] }

// `strand_at` gives the strand that each place's message is on.
pub data Weave { strands: List<Strand> = [], strand_at: List<Int> = [] }

pub fn Weave.new(shown: [Int], threads: Threads) -> Weave {
  var weave = cut_into_strands(shown, threads)
  weave.choose_lanes()
  weave.choose_colors(threads)
  for edit strand in weave.strands { smooth(edit strand.lanes) }
  weave
}

// One conversation on its own runs straight. It keeps the color that it had in the braid.
pub fn Weave.of_one(count: Int, like: Strand) -> Weave {
  strand = Strand { ..like, first: 0, last: count - 1, lanes: List.filled(count, outer_lane / 2.0) }
  Weave { strands: [strand], strand_at: List.filled(count, 0) }
}

fn cut_into_strands(shown: [Int], threads: Threads) -> Weave {
  var weave = Weave {}, latest = Map<Int, Int>()
  for place, message in shown {
    conversation = threads.conversation_of[message]
    if latest.get(conversation) is some(strand)
        and place - weave.strands[strand].last <= longest_silence {
      weave.strands[strand].last = place
    } else {
      latest[conversation] = weave.strands.size
      weave.strands.push(Strand { conversation, first: place, last: place })
    }

    weave.strand_at.push(latest[conversation])
  }

  weave
}

fn Weave.choose_lanes(edit self) {
  var order = List<Int>(), last_crossing = 0  // The strands that are running, from left to right.
  for place in 0..@strand_at.size {
    order.retain(strand => @strands[strand].last >= place)
    speaker = @strand_at[place]
    if order.find(speaker) is some(from) {
      if place - last_crossing >= places_between_crossings
          and order.find(@strand_at[place - 1]) is some(to)
          and to != from {
        order.swap(from, if to > from { from + 1 } else { from - 1 })
        last_crossing = place
      }
    } else {
      order.insert(if speaker % 2 == 0 { 0 } else { order.size }, speaker)
    }

    outermost = F64(order.size - 1) / 2.0
    squeeze = outer_lane / max(outermost, outer_lane)
    for position, strand in order {
      @strands[strand].lanes.push((F64(position) - outermost) * squeeze)
    }
  }
}

// A conversation's color comes from its first message, so that a correction elsewhere leaves it be.
// It takes another only if a strand beside it has that one.
fn Weave.choose_colors(edit self, threads: Threads) {
  var busy_until = List.filled(color_count, -1), chosen = Map<Int, Int>()
  for edit strand in @strands {
    wanted = threads.members[strand.conversation][0] % color_count
    choices = List.filled_by(color_count, step => (wanted + step) % color_count)
    free = choices.first_where(color => busy_until[color] < strand.first) else wanted
    strand.color = chosen.get_or_insert(strand.conversation, free)
    busy_until[strand.color] = max(busy_until[strand.color], strand.last + places_between_crossings)
  }
}

fn smooth(edit lanes: [F64]) {
  for _ in 0..smoothing_passes {
    var before = lanes[0]
    for i in 1..lanes.size - 1 {
      here = lanes[i]
      lanes[i] = (before + 2.0 * here + lanes[i + 1]) / 4.0
      before = here
    }
  }
}

pub fn Weave.strand(self, place: Int) -> read Strand { @strands[@strand_at[place]] }

// The nearest place that has one of this strand's own messages.
pub fn Weave.bead_nearest(self, strand: Int, place: Int) -> Int {
  for distance in 0..=longest_silence {
    for other in [place - distance, place + distance] {
      if @strand_at.get(other) == strand { return other }
    }
  }

  panic("the strand doesn't run through this place")
}

// A place beyond either end has the lane of that end.
pub fn Strand.lane(self, place: Int) -> F64 { @lanes[place.clamp(@first, @last) - @first] }

// The strands that run through any place from `first` to `last`, in the order that they began.
pub fn Weave.strands_between(self, first: Int, last: Int) -> List<Int> {
  var found = @strand_at[max(first - longest_silence, 0)..last + 1].sorted()
  found.dedup()
  found.filter(strand => @strands[strand].last >= first)
}
