// The strip from afar: a bar for each period, and a few figures for each longer one.
import ../state/library
import ../state/viewport
import ../strip/frame { Frame }
import ../strip/periods { Tally }
import ../wording

// A period shows as many whole lines of figures as it has room for. band.css has the same height.
const figures_line = 24.0

live bar_period = periods.spanning(3.0, viewport.frame.pixels_a_second)
live bars = periods.tally(library.archive, viewport.track, @bar_period)
live busiest = @bars.map(bar => bar.messages).max() else 1

live row_period = periods.spanning(30.0, viewport.frame.pixels_a_second)
live rows = periods.tally(library.archive, viewport.track, @row_period)

fn in_sight(tallies: [Tally], frame: Frame) -> [Tally] {
  first = tallies.partition_point(tally => frame.y_at_time(tally.end) < 0.0)
  tallies[first..tallies.partition_point(tally => frame.y_at_time(tally.start) < frame.height)]
}

pub view BandBars() {
  frame = viewport.frame
  middle = viewport.layout.middle
  each_message = 2.0 * viewport.layout.half_width / F64(@busiest)

  <g class="band" opacity={1.0 - frame.braidedness}>
    for bar in in_sight(@bars, frame) {
      top = max(frame.y_at_time(bar.start), 0.0)
      height = ((frame.y_at_time(bar.end) - top) * 0.78).clamp(1.0, 24.0)
      (whole, core) = (F64(bar.messages) * each_message, F64(bar.unanswered) * each_message)
      <rect class="activity" x={middle - whole / 2.0} y={top} width={whole} height={height} rx="2"/>
      if core > 0.0 {
        <rect class="unanswered" x={middle - core / 2.0} y={top} width={core} height={height}/>
      }
    }
  </g>
}

pub view BandFigures() {
  frame = viewport.frame

  for row in in_sight(@rows, frame) {
    top = max(frame.y_at_time(row.start), 0.0)
    <div
      class="period"
      style.top="{top}px"
      style.max-height="{((frame.y_at_time(row.end) - top) / figures_line).floor() * figures_line}px"
      style.padding-left="{viewport.layout.labels_left()}px"
    >
      <b>{@row_period.name(row.start)}</b>
      <span class="count">{row.messages.with_noun("message", "messages")}</span>
      <span class="wait">
        if row.median_wait is some(wait) { "median answer {wording.wait(wait)}" }
      </span>
      <span class="open">
        if row.unanswered > 0 { "{row.unanswered.with_commas()} unanswered" }
      </span>
    </div>
  }
}
