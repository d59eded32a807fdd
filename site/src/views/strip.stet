// The strip itself and its gestures.
import page
import extra/gestures
import ../state/viewport
import ../strip/scene { Point }
import ./braids { Labels, Strands, Ticks }
import ./lines { Lines }
import ./band { BandBars, BandFigures }

fn message_at(event: PointerEvent) -> Int? {
  if viewport.level == :band { return none }
  viewport.scene.message(try viewport.scene.bead_near(Point { x: event.x, y: event.y }))
}

pub view Strip() {
  var pointers = gestures.Pointers.new()

  task measure {
    await page.watch_rect("#strip", found => {
      if found is some(box) and box.height > 0.0 { viewport.resize(box.width, box.height) }
    })
  }

  fn press_key(event: KeyEvent) {
    motion = gestures.key(event, viewport.layout.width, viewport.frame.height) else return
    event.prevent_default()
    viewport.follow(motion)
  }

  fn tap(event: PointerEvent) {
    if viewport.level == :band { return viewport.zoom_to(:braid, event.y) }
    if event.x < viewport.scene.braid_right() and message_at(event) is some(message) {
      viewport.select(message)
    }
  }

  <div
    id="strip"
    class="strip at-{viewport.level.name}"
    role="group"
    aria-label="The strip"
    tabindex="0"
    on.pointerdown={if event.button == 0 { @pointers.press(event) }}
    on.pointermove={if @pointers.move(event) is some(motion) { viewport.follow(motion) }}
    on.pointerup={if @pointers.lift(event) { tap(event) }}
    on.dblclick={if viewport.level == :braid { viewport.zoom_to(:lines, event.y) }}
    on.pointerleave={viewport.point_at(none)}
    on.pointercancel={@pointers.cancel(event)}
    on.wheel.prevent={viewport.follow(gestures.wheel(event))}
    on.keydown={press_key(event)}
  >
    <svg aria-hidden="true" on.pointermove={viewport.point_at(message_at(event))}>
      if viewport.frame.braidedness < 1.0 { <BandBars/> }
      if viewport.frame.braidedness > 0.0 { <Strands/> }
    </svg>
    if viewport.level == :band { <BandFigures/> }
    if viewport.level == :braid { <Ticks/><Labels/> }
    if viewport.level == :lines { <Lines/> }
  </div>
}
