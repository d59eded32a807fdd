// Turns the weave into the shapes and labels that are in sight.
import ../log/message { minute }
import ../rules/archive { Archive }
import ./frame { Frame }
import ./layout { Layout }
import ./weave { Strand, Weave }

pub data Scene { archive: Frozen<Archive>, weave: Frozen<Weave>, frame: Frame, layout: Layout }

pub data Point { x: F64, y: F64 }

// `cord` and `beads` are SVG paths. Each bead is a line of no length, which a round cap makes a
// dot.
pub data Thread { key strand: Int, conversation: Int, color: Int, cord: Text, beads: Text }

// A label that has room under it shows the answer too.
pub data Label {
  key strand: Int,
  message: Int,
  color: Int,
  bead: Point,
  y: F64,
  has_room: Bool = true,
}

pub data Tick { key place: Int, y: F64, starts_day: Bool }

const label_height = 25.0
const longest_leader = 110.0
const pointing_reach = 24.0
const tick_height = 30.0

pub fn Scene.bead(self, place: Int) -> Point { @point(@weave.strand(place), place) }

fn Scene.point(self, strand: Strand, place: Int) -> Point {
  Point { x: @x(strand, place), y: @frame.y(place) }
}

// From further out the braid is narrower too, or its strands would lie almost flat.
fn Scene.x(self, strand: Strand, place: Int) -> F64 {
  spread = (0.3 + 2.0 * @frame.scale).clamp(0.0, 1.0)
  @layout.x(strand.lane(place) * spread, @frame.asideness())
}

fn Point.distance_to(self, other: Point) -> F64 { (@x - other.x).hypot(@y - other.y) }

pub fn Point.svg(self) -> Text { "{@x.round_to(1)} {@y.round_to(1)}" }

pub fn Scene.message(self, place: Int) -> Int { @frame.track.shown[place] }

// The message that a point on a strand stands for, which is the strand's nearest to it.
pub fn Scene.message_near(self, point: Point) -> Int? {
  above = @frame.place_above(point.y - pointing_reach)
  below = @frame.place_above(point.y + pointing_reach)
  var nearest: Int? = none, least = pointing_reach
  for number in @weave.strands_between(above, below) {
    strand = @weave.strands[number]
    for place in max(above, strand.first)..=min(below, strand.last) {
      distance = @point(strand, place).distance_to(point)
      if distance < least {
        (nearest, least) = (@weave.bead_nearest(number, place), distance)
      }
    }
  }

  @message(try nearest)
}

// Where the labels or the lines begin.
pub fn Scene.braid_right(self) -> F64 {
  if @frame.level() == :lines { @layout.rows_left() } else { @layout.labels_left() }
}

pub fn Scene.places(self) -> List<Int> {
  (first, last) = @frame.reach()
  List.filled_by(last + 1 - first, i => first + i)
}

pub fn Scene.threads(self) -> List<Thread> {
  (first, last) = @frame.reach()
  @weave.strands_between(first, last).map(number => {
    strand = @weave.strands[number]
    (from, to) = (max(strand.first, first), min(strand.last, last))
    var cord = "M{@point(strand, from).svg()}", beads = ""
    for place in from..=to {
      if place > from { cord.add(@curve_to(strand, place)) }
      if @weave.strand_at[place] == number { beads.add("M{@point(strand, place).svg()}h0") }
    }

    Thread { strand: number, conversation: strand.conversation, color: strand.color, cord, beads }
  })
}

// In place of a cord, a conversation on its own has a path from each reply to its parent. One that
// passes other messages bows out around them.
pub fn Scene.reply_paths(self) -> Text {
  (first, last) = @frame.reach()
  var paths = ""
  for place in first..@frame.track.shown.size {
    parent = @frame.track.place_of(@archive.parent(@message(place)) else continue)
    if parent > last { continue }
    (start, end) = (@bead(parent), @bead(place))
    bow = start.x - @layout.gutter_half_width * min(0.55 * F64(place - parent - 1).sqrt(), 1.6)
    paths.add("M{start.svg()}C{bow} {start.y} {bow} {end.y} {end.svg()}")
  }

  paths
}

// Each end leans toward the next point along, so that the cord has no corners.
fn Scene.curve_to(self, strand: Strand, place: Int) -> Text {
  (start, end) = (@point(strand, place - 1), @point(strand, place))
  third = (end.y - start.y) / 3.0
  leaving = Point { x: start.x + (end.x - @x(strand, place - 2)) / 6.0, y: start.y + third }
  arriving = Point { x: end.x - (@x(strand, place + 1) - start.x) / 6.0, y: end.y - third }
  "C{leaving.svg()} {arriving.svg()} {end.svg()}"
}

// A label goes beside its strand's first bead, or as soon below as there's room. From further out
// there's only room for the longer conversations.
pub fn Scene.labels(self) -> List<Label> {
  fewest_messages = (0.22 / @frame.scale).powi(2).ceil().to_int_clamped(1, 9)
  var labels = List<Label>(), free_from = F64.min_value()
  for place in @frame.place_above(-2.0 * longest_leader)..=@frame.reach().1 {
    strand = @weave.strand(place)
    if strand.first != place { continue }
    if @archive.threads.members[strand.conversation].size < fewest_messages { continue }

    bead = @bead(place)
    y = max(bead.y, free_from)
    if y > bead.y + longest_leader { continue }
    if edit labels.last() is some(above) and y - above.y < 2.0 * label_height {
      above.has_room = false
    }

    free_from = y + label_height
    if -label_height / 2.0 < y < @frame.height + label_height / 2.0 {
      labels.push(Label {
        strand: @weave.strand_at[place],
        message: @message(place),
        color: strand.color,
        bead,
        y,
      })
    }
  }

  labels
}

// Marks each new day, and each quarter of an hour that has room.
pub fn Scene.ticks(self) -> List<Tick> {
  times = @frame.track.times
  var ticks = List<Tick>()
  for place in @places() {
    tick = Tick { place, y: @frame.y(place), starts_day: @frame.track.starts_day(place) }
    if not tick.starts_day and times[place] / (15 * minute) == times[place - 1] / (15 * minute) {
      continue
    }

    if ticks.last() is some(before) and tick.y - before.y < tick_height {
      if before.starts_day or not tick.starts_day { continue }
      ticks.pop()
    }

    ticks.push(tick)
  }

  ticks
}
