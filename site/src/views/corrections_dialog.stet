// Lists this log's corrections, and passes them to and from other members as a file.
import icons { Icon }
import uploads
import widgets/dialog
import ../rules/notebook { Notebook }
import ../state/correcting
import ../state/library
import ../state/viewport
import ../wording

var is_open = false
var report = ""

live corrected = library.corrections.keys().sorted()

pub fn begin() { (@is_open, @report) = (true, "") }

// Returns false, and does nothing, if the text isn't a file of corrections.
pub fn take_in(text: Str) -> Bool {
  as_written = notebook.from_file(text) else return false
  theirs = as_written.respelled(library.fingerprints, library.chat.messages)
    .without_rivals(library.notebook, library.fingerprints)
  @report = describe(theirs, library.notebook)
  @is_open = true
  library.take_in(theirs)
  true
}

fn describe(theirs: Notebook, ours: Notebook) -> Text {
  here = theirs.about(library.fingerprints).replies_to.keys()
  added = here.count(it => ours.entry(it) == :blank)
  disputed = here.count(it => ours.entry(it) != theirs.entry(it)) - added
  elsewhere = theirs.replies_to.size - here.size

  var said = "Added {added.with_noun("correction", "corrections")}."
  if disputed > 0 {
    said.add(" Kept your own for {disputed.with_noun("message", "messages")} where you differ.")
  }

  if elsewhere > 0 {
    said.add(" Set {elsewhere.with_commas()} aside for messages that aren't in this log.")
  }

  said
}

action read_file(file: File) {
  queue if running

  if not take_in(await Files.read_text(file) else "") {
    @report = "{Files.name(file)} isn't a file of corrections from this page."
  }
}

fn save_file() {
  text = library.notebook.file_about(library.fingerprints)
  Files.download(Files.from_bytes("corrections.json", "application/json", text))
}

fn show(message: Int) {
  @is_open = false
  viewport.select(message)
}

pub view CorrectionsDialog() {
  if @is_open {
    <dialog.Dialog aria-label="Corrections" class="corrections-dialog" on.close={@is_open = false}>
      <h2>"Corrections"</h2>
      <p class="muted">
        "They stay in this browser. Save them to the memory stick beside the log, and the next member "
        "can add them, even to a longer copy."
      </p>
      <ul class="list" tabindex="-1">
        for message in @corrected row_height 60 { <Row message={message}/> }
      </ul>
      if @corrected.is_empty() {
        <p class="empty">
          "None yet. Zoom in to the lines, and click the link beside one that's misplaced."
        </p>
      }
      <p role="status">{@report}</p>
      <footer>
        <button disabled={@corrected.is_empty()} on.click={save_file()}>
          <Icon name={icons.download}/>"Save to a file"
        </button>
        <uploads.FileButton multiple={false} on.files={for file in value { read_file(file) }}>
          <Icon name={icons.folder_open}/>"Add from a file"
        </uploads.FileButton>
        <button class="ghost end" on.click={@is_open = false}>"Close"</button>
      </footer>
    </dialog.Dialog>
  }
}

view Row(message: Int) {
  archive = library.archive
  said = archive.message(message)

  <li>
    <button class="plain corrected" on.click={show(message)}>
      <span><b>{said.author}</b>" {said.body.first_chars(200)}"</span>
      <small>
        "{wording.moment(said.at)} · "
        if archive.parent(message) is some(parent) {
          "replies to {archive.message(parent).author}: {archive.message(parent).body.first_chars(200)}"
        } else {
          "starts a conversation"
        }
      </small>
    </button>
    <button class="ghost small" on.click={correcting.correct(message, none)}>"Remove"</button>
  </li>
}
