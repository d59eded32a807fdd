// Lists this log's corrections and marks, and passes them to and from other members as a file.
import icons { Icon }
import uploads
import widgets/dialog
import ../rules/grounds
import ../rules/notebook { Notebook }
import ../rules/notes { Note, Subject }
import ../state/correcting
import ../state/library
import ../state/viewport
import ../wording
import ./open_dialog

data Listed { message: Int, subject: Subject }

var is_open = false
var report = ""

live rows = library.notebook.topics()
  .filter_map(topic => {
    Listed {
      message: try library.fingerprints.message_with.get(topic.line),
      subject: topic.subject,
    }
  })
  .sorted_by(row => row.message)

pub fn begin() { (@is_open, @report) = (true, "") }

// Returns false, and does nothing, if the text isn't a file of corrections.
pub fn take_in(text: Str) -> Bool {
  as_written = notebook.from_file(text) else return false
  theirs = as_written.respelled(library.fingerprints)
  before = copy library.notebook
  holding = library.marks.answers.keys().filter(it => not library.archive.is_set_aside(it))
  library.take_in(theirs.without_rivals(before, library.fingerprints))
  @report = describe(theirs.topics().map(it => theirs.note(it)), before, library.notebook)
  @is_open = true

  upset = holding.count(question => library.archive.is_set_aside(question))
  if upset > 0 {
    @report.add(" That sets aside {upset.with_commas()} of your choices, as the list shows.")
  }

  true
}

fn describe(theirs: [Note], before: Notebook, now: Notebook) -> Text {
  here = theirs.filter(note => note.topic.is_in(library.fingerprints))
  added = here.filter(note => before.said(note.topic) == :blank and now.note(note.topic) == note)
  disputed = Set.of(here.filter(note => now.note(note.topic) != note).map(it => it.topic.line)).size
  elsewhere = theirs.size - here.size

  links = added.count(note => note.topic.subject == :link)
  var said = "Added {links.with_noun("correction", "corrections")}"
  if added.size > links {
    said.add(" and {(added.size - links).with_noun("mark", "marks")}")
  }

  said.add(".")
  if disputed > 0 {
    said.add(" Kept your own for {disputed.with_noun("message", "messages")} where you differ.")
  }

  if elsewhere > 0 {
    said.add(" Set {elsewhere.with_commas()} aside for messages that aren't in this log.")
  }

  said
}

action read_file(file: File) {
  queue if running

  if not take_in(await Files.read_text(file) else "") {
    @report = "{Files.name(file)} isn't a file of corrections from this page."
  }
}

fn save_file() {
  text = library.notebook.file_about(library.fingerprints)
  Files.download(Files.from_bytes("corrections.json", "application/json", text))
}

fn show(message: Int) {
  @is_open = false
  viewport.select(message)
}

pub view CorrectionsDialog() {
  if @is_open {
    <dialog.Dialog
      aria-label="Corrections"
      class="corrections-dialog"
      on.close={@is_open = false}
      on.paste={open_dialog.hear(event)}
    >
      <h2>"Corrections"</h2>
      <p class="muted">
        "Corrections and marks stay in this browser. Save them to the memory stick beside the log, and "
        "the next member can add them, even to a longer copy."
      </p>
      <ul class="list" tabindex="-1">
        for row in @rows key "{row.message} {row.subject.name}" row_height 60 {
          <Row listed={row}/>
        }
      </ul>
      if @rows.is_empty() {
        <p class="empty">
          "None yet. Zoom in to the lines, and click the link beside one that's misplaced, or the flag "
          "beside a question."
        </p>
      }
      <p role="status">{@report}</p>
      <footer>
        <button disabled={@rows.is_empty()} on.click={save_file()}>
          <Icon name={icons.download}/>"Save to a file"
        </button>
        <uploads.FileButton multiple={false} on.files={for file in value { read_file(file) }}>
          <Icon name={icons.folder_open}/>"Add from a file"
        </uploads.FileButton>
        <button class="ghost end" on.click={@is_open = false}>"Close"</button>
      </footer>
    </dialog.Dialog>
  }
}

view Row(listed: Listed) {
  said = library.archive.message(listed.message)

  <li>
    <button class="plain corrected" on.click={show(listed.message)}>
      <span><b>{said.author}</b>" {said.body.first_chars(200)}"</span>
      <small>"{wording.moment(said.at)} · {summary(listed)}"</small>
    </button>
    if listed.subject == :answer and library.archive.is_set_aside(listed.message) {
      <span class="badge warning">"Set aside"</span>
    }
    <button class="ghost small" on.click={remove(listed)}>"Remove"</button>
  </li>
}

fn summary(listed: Listed) -> Text {
  (archive, message) = (library.archive, listed.message)
  match listed.subject {
    :link => "replies to {excerpt(archive.parent(message) else return "starts a conversation")}"
    :question => if archive.is_question[message] { "is a question" } else { "isn't a question" }
    :answer => {
      why = grounds.why_set_aside(archive, message).map(it => "{it} · ") else ""
      match archive.marked.answers.get(message) {
        some(:message(answer)) => "{why}answered by {excerpt(answer)}"
        some(:nobody) => "{why}nobody answered it"
        else => "{why}has a chosen answer"
      }
    }
  }
}

fn excerpt(message: Int) -> Text {
  said = library.archive.message(message)
  "{said.author}: {said.body.first_chars(200)}"
}

fn remove(listed: Listed) {
  match listed.subject {
    :link => correcting.correct(listed.message, none)
    :question => correcting.mark_question(listed.message, none)
    :answer => correcting.remove_choice(listed.message)
  }
}
