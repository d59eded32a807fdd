// The strip itself and its gestures.
import page
import extra/gestures
import ../state/viewport
import ../strip/scene { Point }
import ./band { BandBars, BandFigures }
import ./braids { Labels, Strands, Ticks }
import ./lines { Lines }

// No strip is longer than this many pixels.
const all_the_way = 1.0e12

pub view Strip() {
  var pointers = gestures.Pointers.new()
  var flick = gestures.Flick.new()

  task measure {
    await page.watch_rect("#strip", found => {
      if found is some(box) and box.height > 0.0 { viewport.resize(box.width, box.height) }
    })
  }

  fn press(event: PointerEvent) {
    if event.button != 0 { return }
    viewport.coast.stop()
    @flick = gestures.Flick.new()
    @pointers.press(event)
  }

  fn move(event: PointerEvent) {
    motion = @pointers.move(event) else return
    @flick.add(motion, event.time_stamp)
    viewport.follow(motion)
  }

  fn lift(event: PointerEvent) {
    if @pointers.lift(event) { return tap(event) }
    if event.touch
        and @pointers.count() == 0
        and @flick.speed(event.time_stamp) is some((_, down)) {
      viewport.coast(down)
    }
  }

  <div
    id="strip"
    class="strip at-{viewport.level.name}"
    class.on-strand={viewport.pointed is not none}
    role="group"
    aria-label="The strip. The arrow keys move along it, and plus and minus zoom."
    tabindex="0"
    on.pointerdown={press(event)}
    on.pointermove={move(event)}
    on.pointerup={lift(event)}
    on.pointercancel={@pointers.cancel(event)}
    on.pointerleave={viewport.point_at(none)}
    on.dblclick={if viewport.level == :braid { viewport.zoom_in_at(event.y, :lines) }}
    on.wheel.prevent={viewport.follow(gestures.wheel(event))}
    on.keydown={press_key(event)}
  >
    <svg aria-hidden="true" on.pointermove={viewport.point_at(message_at(event))}>
      if viewport.frame.braidedness < 1.0 { <BandBars/> }
      if viewport.frame.braidedness > 0.0 { <Strands/> }
    </svg>
    match viewport.level {
      :band => <BandFigures/>
      :braid => { <Ticks/><Labels/> }
      :lines => <Lines/>
    }
  </div>
}

fn message_at(event: PointerEvent) -> Int? {
  if viewport.level == :band or event.x >= viewport.scene.braid_right() { return none }
  viewport.scene.message_near(Point { x: event.x, y: event.y })
}

fn tap(event: PointerEvent) {
  if viewport.level == :band { return viewport.zoom_in_at(event.y, :braid) }
  if message_at(event) is some(message) { viewport.select(message) }
}

fn press_key(event: KeyEvent) {
  height = viewport.frame.height
  match event.key {
    "PageUp" => viewport.scroll(0.9 * height)
    "PageDown" => viewport.scroll(-0.9 * height)
    "Home" => viewport.scroll(all_the_way)
    "End" => viewport.scroll(-all_the_way)
    else => viewport.follow(gestures.key(event, viewport.layout.width, height) else return)
  }

  event.prevent_default()
}
