// Asks what a message really replies to. Only earlier messages are on offer.
import widgets/dialog
import ../rules/grounds
import ../rules/links { Correction }
import ../state/correcting
import ../state/library
import ./open_dialog
import ./picker { Picker, Subject }

var correcting_message: Int? = none

pub fn begin(message: Int) { @correcting_message = message }

pub view LinkDialog() {
  // A message's number means nothing in another log.
  task close_with_log {
    restart on library.logs_shown

    @correcting_message = none
  }

  if @correcting_message is some(message) and message < library.chat.messages.size {
    <Chooser key={message} message={message} on.close={@correcting_message = none}/>
  }
}

view Chooser(message: Int, on.close) {
  fn choose(correction: Correction?) {
    correcting.correct(message, correction)
    on.close()
  }

  <dialog.Dialog
    aria-label="Correct a link"
    class="message-dialog"
    on.close={on.close()}
    on.paste={open_dialog.hear(event)}
  >
    <h2>"What does this reply to?"</h2>
    <Subject message={message}>
      if library.archive.parent(message) is some(parent) {
        "Linked now to {library.archive.message(parent).author}: "
        "“{library.archive.message(parent).body.first_chars(120)}” "
      }
      "({grounds.explain(library.archive, message)})"
    </Subject>
    if message == 0 {
      <p class="muted">"Nothing comes before this message."</p>
    } else {
      <EarlierMessages message={message} on.pick={choose(some(:replies_to(value)))}/>
    }
    <footer>
      <button on.click={choose(some(:starts_conversation))}>"It starts a conversation"</button>
      if library.corrections.has(message) {
        <button on.click={choose(none)}>"Let the page decide"</button>
      }
      <button class="ghost end" on.click={on.close()}>"Cancel"</button>
    </footer>
  </dialog.Dialog>
}

view EarlierMessages(message: Int, on.pick: Int) {
  var typed = ""
  live earlier = library.index.find(@typed, message)

  <Picker
    message={message}
    side={:earlier}
    found={@earlier}
    typed={edit @typed}
    on.pick={on.pick(value)}
  >
    view badge(candidate) {
      if library.archive.parent(message) == candidate {
        <span class="badge primary">"Linked now"</span>
      }
    }
  </Picker>
}
