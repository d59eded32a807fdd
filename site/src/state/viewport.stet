// What part of the log the strip is showing, and how closely.
import extra/gestures { Motion }
import ../strip/frame { Camera, Frame, Level, mix, ramp }
import ../strip/layout { Layout }
import ../strip/scene { Scene }
import ../strip/track { Track }
import ../strip/weave { Weave }
import ./library

const glide_ms = 650.0
const coast_ms = 325.0

var width = 900.0
var height = 600.0
var camera = Camera {}
var way_back = Camera {}  // Where the strip returns to when a selection ends.

// A selection is held by a message, since a correction can renumber the conversations.
pub var selected: Int? = none
pub var marked: Int? = none   // The message that the member came to see.
pub var pointed: Int? = none  // The message under the pointer.

pub live layout = Layout(@width)
live setting = @layout.setting()

// On the whole track, each message's place is its own number.
pub live whole_track =
  Frozen.of(Track(library.chat, List.filled_by(library.chat.messages.size, i => i), @setting))

pub live whole_weave = Frozen.of(Weave(@whole_track.shown, library.archive.threads))

pub live track = match @selected {
  some(message) => Frozen.of(Track(library.chat, library.archive.threads.around(message), @setting))
  none => @whole_track
}

live weave = match @selected {
  some(message) => Frozen.of(Weave.of_one(@track.shown.size, @whole_weave.strand(message)))
  none => @whole_weave
}

pub live frame = Frame(@track, @camera, @height)
pub live level = @frame.level()
pub live scene = Scene { archive: library.archive, weave: @weave, frame: @frame, layout: @layout }

pub live pointed_conversation =
  @pointed.map(message => library.archive.threads.conversation_of[message])

// A log opens at its busiest day, where there's most to untangle.
pub fn start_over() {
  (@selected, @marked, @pointed) = (none, none, none)
  look(Camera { place: F64(@whole_track.busiest_day()) })
}

pub fn resize(new_width: F64, new_height: F64) {
  @width = new_width
  @height = new_height
}

pub fn point_at(message: Int?) { @pointed = message }

// Hides every conversation but this message's, and brings the message into sight.
pub fn select(message: Int) {
  if not is_in_selection(message) { @way_back = view_of(message) }
  @selected = library.archive.root(message)
  (@marked, @pointed) = (message, none)
  look(Camera { place: F64(@track.place_of(message)), y: @height / 2.0, depth: Level.lines.depth })
}

pub fn show_all() {
  if @selected is none { return }
  (@selected, @marked, @pointed) = (none, none, none)
  look(@way_back)
}

fn is_in_selection(message: Int) -> Bool {
  @selected is some(chosen) and library.archive.root(chosen) == library.archive.root(message)
}

// A view of the whole track that has this message in it, which is the present one if that will do.
fn view_of(message: Int) -> Camera {
  if @selected is none and @level != :band and 0.0 <= @frame.y(message) <= @height {
    return @frame.held_at(@height / 2.0)
  }

  Camera { place: F64(message), y: @height / 3.0 }
}

// Shows the whole room at the message nearest to a time, as braids unless it's lines already.
pub fn go_to(at: Int) {
  depth = if @selected is none and @level != :band { @frame.depth } else { Level.braid.depth }
  show_all()
  look(Camera { place: F64(@track.place_nearest(at)), y: @height / 3.0, depth })
}

pub fn follow(motion: Motion) {
  look(@frame.moved(motion.y - motion.dy, motion.dy, motion.scale))
}

pub fn set_depth(depth: F64) { look(Camera { ..center_of_interest(), depth }) }

pub fn zoom_to(level: Level) {
  from = center_of_interest()
  glide(from, Camera { ..from, y: @height / 2.0, depth: level.depth })
}

pub fn zoom_in_at(y: F64, level: Level) {
  from = @frame.held_at(y)
  glide(from, Camera { ..from, depth: level.depth })
}

// With the whole log in sight, its middle means nothing. Zooming in returns to where the member
// was.
fn center_of_interest() -> Camera {
  if @frame.depth > @frame.least_depth { return @frame.held_at(@height / 2.0) }
  Camera { place: @camera.place, y: @frame.y_between(@camera.place), depth: @frame.depth }
}

pub fn scroll(distance: F64) { look(@frame.moved(@height / 2.0, distance, 1.0)) }

// Carries on after a flick, and slows to a stop. The speed is in pixels a millisecond.
pub action coast(speed: F64) {
  restart if running

  var last_frame = await Window.next_frame(), left = speed
  while left.abs() > 0.02 {
    now = await Window.next_frame()
    elapsed = min(now - last_frame, 50.0)
    @camera = @frame.moved(@height / 2.0, left * elapsed, 1.0)
    (last_frame, left) = (now, left * (-elapsed / coast_ms).exp())
  }
}

fn hold_still() {
  glide.stop()
  coast.stop()
}

fn look(camera: Camera) {
  hold_still()
  @camera = camera
}

action glide(from: Camera, to: Camera) {
  restart if running

  coast.stop()
  depth = max(to.depth, @frame.least_depth)
  started = await Window.next_frame()
  var done = if Window.matches_media("(prefers-reduced-motion: reduce)") { 1.0 } else { 0.0 }
  loop {
    @camera = Camera { ..from, y: mix(from.y, to.y, done), depth: mix(from.depth, depth, done) }
    if done >= 1.0 { return }
    done = ramp(await Window.next_frame(), started, started + glide_ms)
  }
}
