// Asks what a message really replies to. Only earlier messages are on offer.
import widgets/dialog
import ../rules/grounds
import ../rules/links { Correction }
import ../state/correcting
import ../state/library
import ../state/viewport
import ../wording

var correcting_message: Int? = none

pub fn begin(message: Int) { @correcting_message = message }

pub view LinkDialog() {
  // A message's number means nothing in another log.
  task close_with_log {
    restart on library.logs_shown

    @correcting_message = none
  }

  if @correcting_message is some(message) and message < library.chat.messages.size {
    <Chooser key={message} message={message} on.close={@correcting_message = none}/>
  }
}

view Chooser(message: Int, on.close) {
  var typed = ""
  live earlier = library.index.find(@typed, message)
  said = library.archive.message(message)

  fn choose(correction: Correction?) {
    correcting.correct(message, correction)
    on.close()
  }

  <dialog.Dialog aria-label="Correct a link" class="link-dialog" on.close={on.close()}>
    <h2>"What does this reply to?"</h2>
    <blockquote class="strand-{viewport.whole_weave.strand(message).color}">
      <p><b>{said.author}</b>" {said.body.first_chars(300)}"</p>
      <small class="now">
        if library.archive.parent(message) is some(parent) {
          "Linked now to {library.archive.message(parent).author}: "
          "“{library.archive.message(parent).body.first_chars(120)}” "
        }
        "({grounds.explain(library.archive, message)})"
      </small>
    </blockquote>
    <input
      type="search"
      aria-label="Search earlier messages"
      placeholder="Search earlier messages"
      value={edit @typed}
    />
    <ul aria-label="Earlier messages, the latest first">
      for candidate in @earlier row_height 36 {
        <Candidate
          candidate={candidate}
          message={message}
          on.click={choose(some(:replies_to(candidate)))}
        />
      }
      if @earlier.is_empty() {
        <li class="muted nothing">
          if message == 0 {
            "Nothing comes before this message."
          } else {
            "No earlier message has those words."
          }
        </li>
      }
    </ul>
    <footer>
      <button on.click={choose(some(:starts_conversation))}>"It starts a conversation"</button>
      if library.corrections.has(message) {
        <button on.click={choose(none)}>"Let the page decide"</button>
      }
      <button class="ghost end" on.click={on.close()}>"Cancel"</button>
    </footer>
  </dialog.Dialog>
}

view Candidate(candidate: Int, message: Int, on.click) {
  archive = library.archive
  said = archive.message(candidate)
  is_same_day = wording.date(said.at) == wording.date(archive.message(message).at)

  <li>
    <button
      class="plain candidate strand-{viewport.whole_weave.strand(candidate).color}"
      on.click={on.click()}
    >
      <b>{said.author}</b>
      <span class="body">{said.body.first_chars(200)}</span>
      if archive.parent(message) == candidate { <span class="badge primary">"Linked now"</span> }
      <small>
        if is_same_day { {wording.clock(said.at)} } else { {wording.moment(said.at)} }
      </small>
    </button>
  </li>
}
