import icons { Icon }
import ../state/library
import ../state/opening
import ../wording
import ./corrections_dialog
import ./open_dialog

pub view Masthead() {
  times = library.chat.times
  changes = library.corrections.size + library.marks.is_question.size + library.marks.answers.size

  <header class="masthead">
    <svg class="mark" viewBox="0 0 32 32" aria-hidden="true">
      <path class="strand-0" d="M6 3C6 14 26 12 26 29"/>
      <path class="strand-1" d="M26 3C26 14 6 12 6 29"/>
      <path class="strand-2" d="M16 3C16 12 22 10 18 18S16 24 16 29"/>
    </svg>
    <div class="titles">
      <h1>"Untangle the Club Chat"</h1>
      <p class="source">
        if not times.is_empty() {
          <b>{library.name else "A made-up sample"}</b>
          <span class="wide-only">" · {wording.dates(times[0], times[times.size - 1])}"</span>
        }
      </p>
    </div>
    if library.name is not none {
      <button
        class="ghost"
        aria-label="Forget this log"
        data-tip="Forget this log"
        on.click={opening.forget()}
      >
        <Icon name={icons.x}/>
      </button>
    }
    <button aria-label="Corrections" on.click={corrections_dialog.begin()}>
      <Icon name={icons.pencil}/><span class="wide-only">"Corrections"</span>
      if changes > 0 {
        <span class="badge primary">{changes.with_commas()}</span>
      }
    </button>
    <button class="primary" aria-label="Open a log" on.click={open_dialog.begin()}>
      <Icon name={icons.clipboard_paste}/><span>"Open"<span class="wide-only">" a log"</span></span>
    </button>
  </header>
}
