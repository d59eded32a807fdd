// What part of the log the strip is showing, and how closely.
import extra/gestures { Motion }
import ../strip/frame { Camera, Frame, Level, mix, ramp }
import ../strip/layout { Layout }
import ../strip/scene { Scene }
import ../strip/track { Track }
import ../strip/weave { Weave }
import ./library

const glide_ms = 650.0

var width = 900.0
var height = 600.0
var camera = Camera {}
var way_back = Camera {}  // Where the strip returns to when a selection ends.

// A selection is held by a message, since a correction can renumber the conversations.
pub var selected: Int? = none
pub var marked: Int? = none   // The message that the member came to see.
pub var pointed: Int? = none  // The message under the pointer.

pub live layout = Layout(@width)
live setting = @layout.setting()

// On the whole track, each message's place is its own number.
pub live whole_track =
  Frozen.of(Track(library.chat, List.filled_by(library.chat.messages.size, i => i), @setting))

pub live whole_weave = Frozen.of(Weave(@whole_track.shown, library.archive.threads))

pub live track = match @selected {
  some(message) => Frozen.of(Track(library.chat, library.archive.threads.around(message), @setting))
  none => @whole_track
}

live weave = match @selected {
  some(message) => Frozen.of(Weave.of_one(@track.shown.size, @whole_weave.strand(message)))
  none => @whole_weave
}

pub live frame = Frame(@track, @camera, @height)
pub live level = @frame.level()
pub live scene = Scene { archive: library.archive, weave: @weave, frame: @frame, layout: @layout }

pub live pointed_conversation =
  @pointed.map(message => library.archive.threads.conversation_of[message])

// A log opens at its busiest day, where there's most to untangle.
pub fn start_over() {
  (@selected, @marked, @pointed) = (none, none, none)
  look(Camera { place: F64(@whole_track.busiest_day()) })
}

pub fn resize(new_width: F64, new_height: F64) {
  @width = new_width
  @height = new_height
}

pub fn point_at(message: Int?) { @pointed = message }

// Hides every conversation but this message's, and brings the message into sight.
pub fn select(message: Int) {
  if not is_in_selection(message) { @way_back = view_of(message) }
  @selected = library.archive.root(message)
  (@marked, @pointed) = (message, none)
  look(Camera { place: F64(@track.place_of(message)), y: @height / 2.0, depth: Level.lines.depth })
}

pub fn show_all() {
  if @selected is none { return }
  (@selected, @marked, @pointed) = (none, none, none)
  look(@way_back)
}

fn is_in_selection(message: Int) -> Bool {
  @selected is some(chosen) and library.archive.root(chosen) == library.archive.root(message)
}

// A view of the whole track that has this message in it, which is the present one if that will do.
fn view_of(message: Int) -> Camera {
  if @selected is none and @level != :band and 0.0 <= @frame.y(message) <= @height {
    return @frame.held_at(@height / 2.0)
  }

  Camera { place: F64(message), y: @height / 3.0 }
}

// Shows the whole room at the message nearest to a time, as braids unless it's lines already.
pub fn go_to(at: Int) {
  depth = if @selected is none and @level != :band { @frame.depth } else { Level.braid.depth }
  show_all()
  look(Camera { place: F64(@track.place_nearest(at)), y: @height / 3.0, depth })
}

pub fn follow(motion: Motion) {
  look(@frame.moved(motion.y - motion.dy, motion.dy, motion.scale))
}

pub fn set_depth(depth: F64) { look(Camera { ..@frame.held_at(@height / 2.0), depth }) }

pub fn zoom_to(level: Level, y: F64) { glide(@frame.held_at(y), level.depth) }

fn look(camera: Camera) {
  glide.stop()
  @camera = camera
}

action glide(from: Camera, to_depth: F64) {
  restart if running

  depth = max(to_depth, @frame.least_depth)
  started = await Window.next_frame()
  var done = if Window.matches_media("(prefers-reduced-motion: reduce)") { 1.0 } else { 0.0 }
  loop {
    @camera = Camera { ..from, depth: mix(from.depth, depth, done) }
    if done >= 1.0 { return }
    done = ramp(await Window.next_frame(), started, started + glide_ms)
  }
}
