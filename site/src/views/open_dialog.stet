// Takes a log, and says what it makes of it before anything is replaced.
import icons { Icon }
import uploads
import widgets/dialog
import ../log/clock
import ../log/decoding
import ../log/files { Combined, LogFile }
import ../rules/notebook
import ../state/opening
import ../wording
import ./corrections_dialog

// A text field crawls with years of chat in it, so a file or a long paste is held apart.
// `set_apart` has the names of any files of corrections that came with it.
data Attachment { name: Text, log: List<Text>, set_apart: List<Text> = [] }

const longest_typed = 50_000
const pasted_name = "Pasted log"

const example = """
  [2019-03-04 21:15] <Yoandri> ¿alguien tiene un cable IDE?
  [2019-03-04 21:17] <Dayana> Yoandri: yo, pasa mañana
  """

var is_open = false
var typed = ""
var attached: Attachment? = none
var problem = ""

live log: List<Text> = @attached?.log else [@typed]
live reading = files.read(@log)

pub fn begin() { @is_open = true }

pub fn paste(pasted: Str) {
  text = decoding.with_line_feeds(pasted)
  @is_open = true
  @problem = ""
  @attached = if text.size > longest_typed {
    Attachment { name: pasted_name, log: [text] }
  } else {
    none
  }

  if @attached is none { @typed = text }
}

pub action attach(chosen: List<File>) {
  restart if running

  if chosen.is_empty() { return }
  @is_open = true
  @problem = ""
  var parts = List<LogFile>()
  for file in chosen {
    bytes = await Files.read_bytes(file) else {
      @problem = "{Files.name(file)} couldn't be read. Is the memory stick still in?"
      return
    }

    parts.push(LogFile { name: Files.name(file), text: decoding.decode(bytes) })
  }

  if parts.size == 1 and corrections_dialog.take_in(parts[0].text) { return close() }
  name = if parts.size == 1 { parts[0].name } else { "{parts.size} files" }
  @attached = Attachment {
    name,
    log: files.texts(parts.filter(part => not is_corrections(part))),
    set_apart: parts.filter(is_corrections).map(part => part.name),
  }
}

fn is_corrections(file: LogFile) -> Bool { notebook.from_file(file.text) is not none }

fn close() {
  attach.stop()
  @is_open = false
}

fn finish() {
  opening.open(@log, @attached?.name else pasted_name)
  (@typed, @attached, @problem) = ("", none, "")
  close()
}

pub view OpenDialog() {
  if @is_open {
    <dialog.Dialog aria-label="Open a log" class="open-dialog" on.close={close()}>
      <form on.submit={finish()}>
        <h2>"Open a log"</h2>
        <p class="muted">
          "IRC logs, WhatsApp exports, or any lines that begin with a time and a name. "
          "The log never leaves this computer."
        </p>
        <uploads.DropZone on.files={attach(value)}><Source/></uploads.DropZone>
        <p role="status" class="verdict">
          if not @problem.is_empty() {
            <span class="danger">{@problem}</span>
          } else if not @log.all(text => text.is_blank()) {
            {verdict(@reading)}
          }
          if @attached is some(attachment) and not attachment.set_apart.is_empty() {
            " Add the corrections in {attachment.set_apart.join(" and ")} once the log is open."
          }
        </p>
        <footer>
          <uploads.FileButton on.files={attach(value)}>
            <Icon name={icons.folder_open}/>"Choose files"
          </uploads.FileButton>
          <button type="button" class="ghost end" on.click={close()}>"Cancel"</button>
          <button class="primary" disabled={@reading.messages.is_empty()}>"Untangle"</button>
        </footer>
      </form>
    </dialog.Dialog>
  }
}

view Source() {
  if @attached is some(attachment) {
    <div class="attachment">
      <Icon name={icons.file_text}/>
      <b>{attachment.name}</b>
      <button type="button" class="ghost small end" on.click={@attached = none}>"Remove"</button>
    </div>
  } else {
    <textarea
      aria-label="The log"
      autofocus
      wrap="off"
      spellcheck="false"
      placeholder={example}
      value={edit @typed}
      on.input={@problem = ""}
      on.paste={
        if event.text.size > longest_typed {
          event.prevent_default()
          paste(event.text)
        }
      }
    ></textarea>
  }
}

fn verdict(reading: Combined) -> Text {
  if reading.messages.is_empty() {
    return "No messages found. Each one needs a time and a name, as in “[21:15] <Dayana> hola”."
  }

  written = reading.messages.map(message => message.at)
  times = clock.steady(written)
  people = Set.of(reading.messages.map(message => message.person())).size
  var said =
    "{times.size.with_noun("message", "messages")} from {people.with_noun("person", "people")}, "
  said.add("{wording.dates(times[0], times[times.size - 1])}.")
  if reading.repeats > 0 {
    said.add(
      " Left out: {reading.repeats.with_noun("repeat", "repeats")} of what another file has."
    )
  }

  if reading.skipped_lines > 0 {
    said.add(
      " Left out: {reading.skipped_lines.with_noun("line", "lines")} that nobody said, such as notices."
    )
  }

  strays = List.filled_by(times.size, i => times[i] != written[i]).count(it => it)
  if strays > 0 {
    said.add(" Dated out of order, but kept in place: {strays.with_noun("message", "messages")}.")
  }

  said
}
