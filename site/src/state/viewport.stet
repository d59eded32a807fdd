// What part of the log the strip is showing, and how closely.
import extra/gestures { Motion }
import ../strip/frame { Camera, Frame, Level, mix, ramp }
import ../strip/layout { Layout }
import ../strip/track { Track }
import ../strip/scene { Scene }
import ../strip/weave { Weave }
import ./library

const glide_ms = 650.0

var width = 900.0
var height = 600.0
var camera = Camera {}

pub var pointed: Int? = none  // The message under the pointer.

pub live layout = Layout(@width)
live setting = @layout.setting()

pub live track =
  Frozen.of(Track(library.chat, List.filled_by(library.chat.messages.size, i => i), @setting))

pub live frame = Frame(@track, @camera, @height)
live weave = Frozen.of(Weave(@track.shown, library.archive.threads))
pub live scene = Scene { archive: library.archive, weave: @weave, frame: @frame, layout: @layout }

pub live pointed_conversation =
  @pointed.map(message => library.archive.threads.conversation_of[message])

pub live level = @frame.level()

pub fn resize(new_width: F64, new_height: F64) {
  @width = new_width
  @height = new_height
}

pub fn point_at(message: Int?) { @pointed = message }

pub fn follow(motion: Motion) {
  glide.stop()
  @camera = @frame.moved(motion.y - motion.dy, motion.dy, motion.scale)
}

pub fn set_depth(depth: F64) {
  glide.stop()
  @camera = Camera { ..@frame.held_at(@height / 2.0), depth }
}

pub fn zoom_to(level: Level, y: F64) { glide(@frame.held_at(y), level.depth) }

action glide(from: Camera, to_depth: F64) {
  restart if running

  depth = max(to_depth, @frame.least_depth)
  started = await Window.next_frame()
  var done = if Window.matches_media("(prefers-reduced-motion: reduce)") { 1.0 } else { 0.0 }
  loop {
    @camera = Camera { ..from, depth: mix(from.depth, depth, done) }
    if done >= 1.0 { return }
    done = ramp(await Window.next_frame(), started, started + glide_ms)
  }
}

// A log opens at its busiest day, where there is most to untangle.
pub fn start_over() {
  glide.stop()
  @pointed = none
  @camera = Camera { place: F64(@track.busiest_day()) }
}
