// The controls above the strip.
import icons { Icon }
import ../state/viewport
import ../strip/frame { Level }
import ../wording

live hint = match viewport.level {
  :band => "Click the band to zoom in, or pinch, or hold Ctrl and scroll."
  :braid => "Each strand is a conversation. Click one to read it."
  :lines if viewport.selected is none => "Click a line to hide the other conversations."
  :lines => "Click a link on the right to correct it."
}

pub view Toolbar() {
  (from, to) = viewport.frame.times_in_sight()

  <div class="toolbar">
    if viewport.selected is not none {
      <button on.click={viewport.show_all()}><Icon name={icons.arrow_left}/>"Show all"</button>
    }
    <ZoomControls/>
    <p class="hint">{@hint}</p>
    <p class="in-sight">{wording.dates(from, to)}</p>
  </div>
}

view ZoomControls() {
  // The slider counts from 0 to 100, however deep this log's zoom goes.
  least = viewport.frame.least_depth
  percent = (100.0 * (1.0 - viewport.frame.depth / least)).round()

  <div class="zoom">
    <div class="segmented" role="group" aria-label="Detail">
      for level in Level.all {
        <button aria-pressed={viewport.level == level} on.click={viewport.zoom_to(level)}>
          {level.label}
        </button>
      }
    </div>
    <input
      type="range"
      aria-label="Zoom"
      min="0"
      max="100"
      value={percent}
      on.input={viewport.set_depth(least * (1.0 - value / 100.0))}
    />
  </div>
}
