// Lists this log's corrections and marks, and passes them to and from other members as a file.
import icons { Icon }
import uploads
import widgets/dialog
import ../rules/grounds
import ../rules/notebook { Notebook }
import ../rules/notes { Subject }
import ../rules/saving { Tally }
import ../state/correcting
import ../state/library
import ../state/viewport
import ../wording
import ./open_dialog

data Listed { message: Int, subject: Subject }

var is_open = false
var report = ""

live rows = library.notebook.topics()
  .filter_map(topic => {
    Listed { message: try library.fingerprints.message_of(topic.line), subject: topic.subject }
  })
  .sorted_by(row => row.message)

pub fn begin() { (@is_open, @report) = (true, "") }

// Adds a file of corrections, and opens the dialog to say what came of it.
pub fn add_and_report(file: Notebook) {
  (tally, upset) = library.add_file(file)
  (@is_open, @report) = (true, describe(tally, upset))
}

fn describe(tally: Tally, upset: Int) -> Text {
  var said = "Added {tally.links.with_noun("correction", "corrections")}"
  if tally.marks > 0 { said.add(" and {tally.marks.with_noun("mark", "marks")}") }
  said.add(".")
  if tally.disputed > 0 {
    said.add(
      " Kept your own for {tally.disputed.with_noun("message", "messages")} where you differ."
    )
  }

  if tally.elsewhere > 0 {
    said.add(" Set {tally.elsewhere.with_commas()} aside for messages that aren't in this log.")
  }

  if upset > 0 {
    said.add(" That sets aside {upset.with_commas()} of your choices, as the list shows.")
  }

  said
}

action read_file(file: File) {
  queue if running

  match notebook.from_file(await Files.read_text(file) else "") {
    some(theirs) => add_and_report(theirs)
    none => @report = "{Files.name(file)} isn't a file of corrections from this page."
  }
}

fn save_file() {
  text = library.notebook.file_about(library.fingerprints)
  Files.download(Files.from_bytes("corrections.json", "application/json", text))
}

fn show(message: Int) {
  @is_open = false
  viewport.select(message)
}

pub view CorrectionsDialog() {
  if @is_open {
    <dialog.Dialog
      aria-label="Corrections"
      class="corrections-dialog"
      on.close={@is_open = false}
      on.paste={open_dialog.hear(event)}
    >
      <h2>"Corrections"</h2>
      <p class="muted">
        "Corrections and marks stay in this browser. Save them to the memory stick beside the log, and "
        "the next member can add them, even to a longer copy."
      </p>
      <ul class="list" tabindex="-1">
        for row in @rows key "{row.message} {row.subject.name}" row_height 60 {
          <Row listed={row}/>
        }
      </ul>
      if @rows.is_empty() {
        <p class="empty">
          "None yet. Zoom in to the lines, and click the link beside one that's misplaced, or the flag "
          "beside a question."
        </p>
      }
      <p role="status">{@report}</p>
      <footer>
        <button disabled={@rows.is_empty()} on.click={save_file()}>
          <Icon name={icons.download}/>"Save to a file"
        </button>
        <uploads.FileButton multiple={false} on.files={for file in value { read_file(file) }}>
          <Icon name={icons.folder_open}/>"Add from a file"
        </uploads.FileButton>
        <button class="ghost end" on.click={@is_open = false}>"Close"</button>
      </footer>
    </dialog.Dialog>
  }
}

view Row(listed: Listed) {
  said = library.archive.message(listed.message)

  <li>
    <button class="plain corrected" on.click={show(listed.message)}>
      <span><b>{said.author}</b>" {said.body.first_chars(200)}"</span>
      <small>"{wording.moment(said.at)} · {summary(listed)}"</small>
    </button>
    if listed.subject == :answer and library.archive.is_set_aside(listed.message) {
      <span class="badge warning">"Set aside"</span>
    }
    <button class="ghost small" on.click={remove(listed)}>"Remove"</button>
  </li>
}

fn summary(listed: Listed) -> Text {
  (archive, message) = (library.archive, listed.message)
  match listed.subject {
    :link => "replies to {excerpt(archive.parent(message) else return "starts a conversation")}"
    :question => if archive.is_question[message] { "is a question" } else { "isn't a question" }
    :answer => {
      why = grounds.why_set_aside(archive, message).map(it => "{it} · ") else ""
      match archive.marked.answers.get(message) {
        some(:message(answer)) => "{why}answered by {excerpt(answer)}"
        some(:nobody) => "{why}nobody answered it"
        else => "{why}has a chosen answer"
      }
    }
  }
}

fn excerpt(message: Int) -> Text {
  said = library.archive.message(message)
  "{said.author}: {said.body.first_chars(200)}"
}

fn remove(listed: Listed) {
  match listed.subject {
    :link => correcting.correct(listed.message, none)
    :question => correcting.mark_question(listed.message, none)
    :answer => correcting.remove_choice(listed.message)
  }
}
