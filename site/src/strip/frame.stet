// Where on the screen each place of a track is, at any zoom.
//
// From afar the strip is ruled by the clock, so that quiet months look quiet. Close up it's ruled
// by the rows, so that a busy minute can be read. In between, one ruler turns into the other.
import ./track { Track }

// Depth is the zoom in doublings, and is 0 at full size.
pub table Level | label: Str | depth: F64 {
  band          | "Band"     | -64.0
  braid         | "Braids"   | -1.6
  lines         | "Lines"    | 0.0
}

// The clock gives way to the rows between the first two depths. The braids move aside between the
// last two, to make room for the lines.
const clock_until = -4.7
const rows_from = -3.7
const wide_braids_until = -1.3
const lines_from = -0.5

pub const margin = 44.0

// It keeps `place`, which may be between two messages, `y` pixels from the top of the screen.
pub data Camera { place: F64 = 0.0, y: F64 = margin, depth: F64 = Level.braid.depth }

pub type Frame {
  pub readonly track: Frozen<Track>,
  pub readonly height: F64,
  pub readonly depth: F64,
  pub readonly least_depth: F64,  // Where the whole track is in sight, as a band.
  pub readonly scale: F64,        // Of the rows.
  pub readonly braidedness: F64,  // From 0, by the clock, to 1, by the rows.
  pub readonly pixels_a_second: F64,
  scrolled: F64,
}

// The track mustn't be empty. Whatever the camera says, the track stays on the screen.
pub fn Frame.new(track: Frozen<Track>, camera: Camera, height: F64) -> Frame {
  room = max(height - 2.0 * margin, 1.0)
  fit = room / track.length
  least_depth = min(fit.log2(), clock_until)
  depth = camera.depth.clamp(least_depth, 0.0)
  scale = max(depth.exp2(), min(fit, 1.0))
  end = track.times[track.times.size - 1]
  seconds = max(end - track.times[0], 1)
  var frame = Frame {
    track,
    height,
    depth,
    least_depth,
    scale,
    braidedness: ramp(depth, clock_until, rows_from),
    pixels_a_second: max(track.length * scale, room) / F64(seconds),
    scrolled: 0.0,
  }

  length = frame.blend(end, track.length)
  wanted = frame.y_between(camera.place) - camera.y
  frame.scrolled = wanted.clamp(-margin, max(length - room, 0.0) - margin)
  frame
}

// Rises smoothly from 0 to 1 as `value` goes from `start` to `end`.
pub fn ramp(value: F64, start: F64, end: F64) -> F64 {
  part = ((value - start) / (end - start)).clamp(0.0, 1.0)
  part * part * (3.0 - 2.0 * part)
}

pub fn mix(from: F64, to: F64, part: F64) -> F64 { from + (to - from) * part }

pub fn Frame.level(self) -> Level {
  if @braidedness < 0.5 { return :band }
  if @depth < lines_from { :braid } else { :lines }
}

// From 0, where the braids have the strip to themselves, to 1, where they're beside the lines.
pub fn Frame.asideness(self) -> F64 { ramp(@depth, wide_braids_until, lines_from) }

fn Frame.blend(self, at: Int, top: F64) -> F64 {
  mix(F64(at - @track.times[0]) * @pixels_a_second, top * @scale, @braidedness) - @scrolled
}

pub fn Frame.y(self, place: Int) -> F64 { @blend(@track.times[place], @track.tops[place]) }

pub fn Frame.y_at_time(self, at: Int) -> F64 {
  @blend(at, @track.tops.get(@track.place_from(at)) else @track.length)
}

pub fn Frame.y_between(self, place: F64) -> F64 {
  last = @track.shown.size - 1
  before = place.to_int_clamped(0, last)
  mix(@y(before), @y(min(before + 1, last)), (place - F64(before)).clamp(0.0, 1.0))
}

// The last place that's at or above `y`, or else the first of all.
pub fn Frame.place_above(self, y: F64) -> Int {
  var low = 0, high = @track.shown.size - 1
  while low < high {
    middle = (low + high + 1) / 2
    if @y(middle) <= y { low = middle } else { high = middle - 1 }
  }

  low
}

// The times of the first and last messages in sight. If none is, they're of the two on either side.
pub fn Frame.times_in_sight(self) -> (Int, Int) {
  above = @place_above(0.0)
  first = if @y(above) < 0.0 { min(above + 1, @track.shown.size - 1) } else { above }
  last = @place_above(@height)
  (@track.times[min(first, last)], @track.times[max(first, last)])
}

// The first and last places that are in sight, and one beyond at each end if there is one.
pub fn Frame.reach(self) -> (Int, Int) {
  (@place_above(0.0), min(@place_above(@height) + 1, @track.shown.size - 1))
}

// A camera for this same picture, which holds on to whatever is at `y`.
pub fn Frame.held_at(self, y: F64) -> Camera {
  before = @place_above(y)
  gap = @y(min(before + 1, @track.shown.size - 1)) - @y(before)
  place = F64(before) + if gap > 0.0 { ((y - @y(before)) / gap).clamp(0.0, 1.0) } else { 0.0 }
  Camera { place, y: @y_between(place), depth: @depth }
}

// What was at `y` moves down by `distance`, and everything grows about it by `factor`.
pub fn Frame.moved(self, y: F64, distance: F64, factor: F64) -> Camera {
  held = @held_at(y)
  depth = (@depth + factor.log2()).clamp(@least_depth, 0.0)
  Camera { place: held.place, y: held.y + distance, depth }
}
