// Asks whether a message is a question, and which later message really answers it.
import widgets/dialog
import ../rules/grounds
import ../state/correcting
import ../state/library
import ./open_dialog
import ./picker { Picker, Subject }

var marking_message: Int? = none

pub fn begin(message: Int) { @marking_message = message }

pub view MarkDialog() {
  // A message's number means nothing in another log.
  task close_with_log {
    restart on library.logs_shown

    @marking_message = none
  }

  if @marking_message is some(message) and message < library.chat.messages.size {
    <Marker key={message} message={message} on.close={@marking_message = none}/>
  }
}

view Marker(message: Int, on.close) {
  archive = library.archive
  mark = archive.marked.is_question.get(message)

  // A question's answer may be chosen next, so the dialog stays open for that.
  fn mark_as(is_question: Bool?) {
    correcting.mark_question(message, is_question)
    if not library.archive.is_question[message] { on.close() }
  }

  <dialog.Dialog
    aria-label="Mark a message"
    class="message-dialog"
    on.close={on.close()}
    on.paste={open_dialog.hear(event)}
  >
    <h2>"Is this a question?"</h2>
    <Subject message={message}>{grounds.of_question(archive, message)}</Subject>
    <div class="row">
      <div class="segmented" role="group" aria-label="Is this a question?">
        <button aria-pressed={mark == true} on.click={mark_as(true)}>"A question"</button>
        <button aria-pressed={mark == false} on.click={mark_as(false)}>"Not a question"</button>
        <button aria-pressed={mark is none} on.click={mark_as(none)}>"Let the page decide"</button>
      </div>
    </div>
    if archive.is_question[message] {
      <hgroup>
        <h3>"Which message answers it?"</h3>
        <p class="muted">
          "If the one that you choose isn't under this question, its link is also corrected to reply "
          "to it, even against a quotation."
        </p>
      </hgroup>
      <LaterMessages
        question={message}
        on.pick={
          correcting.choose_answer(message, value)
          on.close()
        }
      />
    }
    <footer>
      if archive.is_question[message] {
        <button
          on.click={
            correcting.say_nobody_answered(message)
            on.close()
          }
        >
          "Nobody answered it"
        </button>
      }
      if archive.marked.answers.has(message) {
        <button on.click={correcting.remove_choice(message)}>"Remove the choice"</button>
      }
      <button class="ghost end" on.click={on.close()}>"Close"</button>
    </footer>
  </dialog.Dialog>
}

view LaterMessages(question: Int, on.pick: Int) {
  var typed = ""
  live later = library.index.find_answers(@typed, question, library.chat.messages)

  <Picker
    message={question}
    side={:later}
    found={@later}
    typed={edit @typed}
    on.pick={on.pick(value)}
  >
    view badge(candidate) {
      if library.archive.chosen_answer(question) == candidate {
        <span class="badge primary">"Chosen now"</span>
      } else if not library.archive.threads.is_under(candidate, question) {
        <span class="badge warning">"Changes its link"</span>
      }
    }
  </Picker>
}
