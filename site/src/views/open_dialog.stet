// Takes a log, and says what it makes of it before anything is replaced.
import icons { Icon }
import uploads
import widgets/dialog
import ../log/clock
import ../log/decoding
import ../log/draft { Attachment, Draft, longest_typed }
import ../log/files { Combined, LogFile }
import ../rules/notebook
import ../state/opening
import ../wording
import ./corrections_dialog

const example = """
  [2019-03-04 21:15] <Yoandri> ¿alguien tiene un cable IDE?
  [2019-03-04 21:17] <Dayana> Yoandri: yo, pasa mañana
  """

var is_open = false
var draft = Draft()

live log = @draft.log()
live name = @draft.attached?.name else "Pasted log"
live reading = files.read(@log)

pub fn begin() { @is_open = true }

// Takes a paste that isn't into a field. The page hears none from a dialog, so each calls this too.
pub fn hear(event: TextEvent) {
  if event.in_text_field or event.text.is_blank() { return }
  event.prevent_default()
  paste(event.text)
}

fn paste(part: Str) {
  if @is_open { @draft.paste(part) } else { @draft.paste_afresh(part) }
  @is_open = true
}

pub action attach(chosen: List<File>) {
  restart if running

  if chosen.is_empty() { return }
  @is_open = true
  @draft.forget_notices()
  var parts = List<LogFile>()
  for file in chosen {
    bytes = await Files.read_bytes(file) else {
      @draft.unreadable = Files.name(file)
      return
    }

    parts.push(LogFile { name: Files.name(file), text: decoding.decode(bytes) })
  }

  if parts is [only] and notebook.from_file(only.text) is some(theirs) {
    corrections_dialog.add_and_report(theirs)
    return close()
  }

  @draft.attached = Attachment {
    name: if parts.size == 1 { parts[0].name } else { "{parts.size} files" },
    log: files.texts(parts.filter(part => not is_corrections(part))),
    set_apart: parts.filter(is_corrections).map(part => part.name),
  }
}

fn is_corrections(file: LogFile) -> Bool { notebook.from_file(file.text) is not none }

fn close() {
  attach.stop()
  @is_open = false
  @draft.put_away()
}

fn finish() {
  opening.open(@log, @name)
  @draft = Draft()
  close()
}

pub view OpenDialog() {
  if @is_open {
    <dialog.Dialog
      aria-label="Open a log"
      class="open-dialog"
      on.close={close()}
      on.paste={hear(event)}
    >
      <form on.submit={finish()}>
        <h2>"Open a log"</h2>
        <p class="muted">
          "IRC logs, WhatsApp exports, or any lines that begin with a time and a name. "
          "The log never leaves this computer."
        </p>
        <uploads.DropZone on.files={attach(value)}><Source/></uploads.DropZone>
        if @draft.warning() is some(warning) {
          <p role="alert" class="alert warning">{warning.text}</p>
        }
        <p role="status" class="verdict">
          if @draft.unreadable is some(file) {
            <span class="danger">"{file} couldn't be read. Is the memory stick still in?"</span>
          } else if not @log.all(text => text.is_blank()) {
            {verdict(@reading)}
          }
          if @draft.attached is some(attachment) and not attachment.set_apart.is_empty() {
            " Add the corrections in {attachment.set_apart.join(" and ")} once the log is open."
          }
        </p>
        <footer>
          <uploads.FileButton on.files={attach(value)}>
            <Icon name={icons.folder_open}/>"Choose files"
          </uploads.FileButton>
          <button type="button" class="ghost end" on.click={close()}>"Cancel"</button>
          <button class="primary" disabled={@reading.messages.is_empty()}>"Untangle"</button>
        </footer>
      </form>
    </dialog.Dialog>
  }
}

view Source() {
  if @draft.attached is not none or @draft.is_held_apart {
    // It takes the focus from the text box, since the next paste goes wherever that is.
    <div class="attachment" tabindex="-1" autofocus>
      <Icon name={icons.file_text}/>
      <b>{@name}</b>
      <button type="button" class="ghost small end" on.click={@draft.remove()}>"Remove"</button>
    </div>
  } else {
    <textarea
      aria-label="The log"
      autofocus
      wrap="off"
      spellcheck="false"
      placeholder={example}
      value={edit @draft.pasted}
      on.input={@draft.forget_notices()}
      on.paste={
        if event.text.size > longest_typed {
          event.prevent_default()
          paste(event.text)
        }
      }
    ></textarea>
  }
}

fn verdict(reading: Combined) -> Text {
  if reading.messages.is_empty() {
    return "No messages found. Each one needs a time and a name, as in “[21:15] <Dayana> hola”."
  }

  written = reading.messages.map(message => message.at)
  times = clock.steady(written)
  people = Set.of(reading.messages.map(message => message.person())).size
  var said =
    "{times.size.with_noun("message", "messages")} from {people.with_noun("person", "people")}, "
  said.add("{wording.dates(times[0], times[times.size - 1])}.")
  if reading.repeats > 0 {
    said.add(
      " Left out: {reading.repeats.with_noun("repeat", "repeats")} of what another file has."
    )
  }

  if reading.skipped_lines > 0 {
    said.add(
      " Left out: {reading.skipped_lines.with_noun("line", "lines")} that nobody said, such as notices."
    )
  }

  strays = List.filled_by(times.size, i => times[i] != written[i]).count(it => it)
  if strays > 0 {
    said.add(" Dated out of order, but kept in place: {strays.with_noun("message", "messages")}.")
  }

  said
}
