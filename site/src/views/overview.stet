// The whole log in one line, with the part that's on the strip marked. Pressing it goes there.
import ../state/library
import ../state/viewport
import ../strip/periods { Tally }

// The drawing is this many units wide and high, and is stretched to fit.
const across = 1000.0
const tall = 40.0

live first = library.chat.times[0]
live last = library.chat.times[library.chat.times.size - 1]
live span = F64(max(@last - @first, 1))
live pixels_a_second = viewport.layout.width / @span
live bar_period = periods.spanning(3.5, @pixels_a_second)
live name_period = periods.spanning(110.0, @pixels_a_second)

live tallies = periods.tally(library.archive, viewport.whole_track, @bar_period)
live busiest = F64(@tallies.map(tally => tally.messages).max() else 1)
live activity = @tallies.map(tally => bar(tally)).join("")
live named_times = @name_period.starts_between(@first, @last)

// From 0 at the first message to 1 at the last.
fn part_at(at: Int) -> F64 { (F64(at - @first) / @span).clamp(0.0, 1.0) }

fn bar(tally: Tally) -> Text {
  width = 0.8 * across * F64(tally.end - tally.start) / @span
  left = min(across * part_at(tally.start), across - width)
  "M{left.round_to(1)} {tall}v-{(tall * F64(tally.messages) / @busiest).round_to(1)}h{width.round_to(1)}V{tall}z"
}

pub view Overview() {
  var is_held = false
  (from, to) = viewport.frame.times_in_sight()

  fn go(event: PointerEvent) {
    viewport.go_to(@first + (@span * event.x / event.width).to_int_clamped())
  }

  <div class="overview">
    <div
      class="years"
      role="img"
      aria-label="Activity over the whole log"
      on.pointerdown={
        @is_held = event.button == 0
        if @is_held { go(event) }
      }
      on.pointermove={if @is_held { go(event) }}
      on.pointerup={@is_held = false}
      on.pointercancel={@is_held = false}
    >
      <svg viewBox="0 0 {across} {tall}" preserveAspectRatio="none">
        <path class="activity" d={@activity}/>
      </svg>
      for start in @named_times {
        <span style.left="{100.0 * part_at(start)}%">{@name_period.name_of_start(start)}</span>
      }
      <div
        class="window"
        style.left="{100.0 * part_at(from)}%"
        style.right="{100.0 * (1.0 - part_at(to))}%"
      ></div>
    </div>
  </div>
}
