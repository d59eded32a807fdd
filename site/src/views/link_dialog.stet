// Asks what a message really replies to. Only earlier messages are on offer.
import widgets/combobox
import widgets/dialog
import ../rules/grounds
import ../rules/links { Correction }
import ../state/correcting
import ../state/library
import ../state/viewport
import ../wording

const most_listed = 100

var correcting_message: Int? = none

pub fn begin(message: Int) { @correcting_message = message }

pub view LinkDialog() {
  // A message's number means nothing in another log.
  task close_with_log {
    restart on library.logs_shown

    @correcting_message = none
  }

  if @correcting_message is some(message) and message < library.chat.messages.size {
    <Chooser key={message} message={message} on.close={@correcting_message = none}/>
  }
}

view Chooser(message: Int, on.close) {
  said = library.archive.message(message)

  fn choose(correction: Correction?) {
    correcting.correct(message, correction)
    on.close()
  }

  <dialog.Dialog aria-label="Correct a link" class="link-dialog" on.close={on.close()}>
    <h2>"What does this reply to?"</h2>
    <blockquote class="strand-{viewport.whole_weave.strand(message).color}">
      <p><b>{said.author}</b>" {said.body.first_chars(300)}"</p>
      <small class="now">
        if library.archive.parent(message) is some(parent) {
          "Linked now to {library.archive.message(parent).author}: "
          "“{library.archive.message(parent).body.first_chars(120)}” "
        }
        "({grounds.explain(library.archive, message)})"
      </small>
    </blockquote>
    if message == 0 {
      <p class="muted">"Nothing comes before this message."</p>
    } else {
      <EarlierMessages message={message} on.pick={choose(some(:replies_to(value)))}/>
    }
    <footer>
      <button on.click={choose(some(:starts_conversation))}>"It starts a conversation"</button>
      if library.corrections.has(message) {
        <button on.click={choose(none)}>"Let the page decide"</button>
      }
      <button class="ghost end" on.click={on.close()}>"Cancel"</button>
    </footer>
  </dialog.Dialog>
}

view EarlierMessages(message: Int, on.pick: Int) {
  var typed = ""
  live earlier = library.index.find(@typed, message)

  <div class="earlier">
    <combobox.Combobox
      aria-label="Search earlier messages"
      placeholder="Search earlier messages"
      mode={:always_open}
      text={@typed}
      options={@earlier.first_items(most_listed)}
      no_options="No earlier message has those words."
      on.input={@typed = value}
      on.pick={on.pick(value)}
    >
      view row(candidate) { <Candidate candidate={candidate} message={message}/> }
    </combobox.Combobox>
    if @earlier.size > most_listed {
      <small>
        "These are the latest {most_listed} of {@earlier.size.with_commas()}. Search to reach the rest."
      </small>
    }
  </div>
}

view Candidate(candidate: Int, message: Int) {
  archive = library.archive
  said = archive.message(candidate)
  is_same_day = wording.date(said.at) == wording.date(archive.message(message).at)

  <div class="candidate strand-{viewport.whole_weave.strand(candidate).color}">
    <b>{said.author}</b>
    <span class="body">{said.body.first_chars(200)}</span>
    if archive.parent(message) == candidate { <span class="badge primary">"Linked now"</span> }
    <small>
      if is_same_day { {wording.clock(said.at)} } else { {wording.moment(said.at)} }
    </small>
  </div>
}
