// Takes a log, and says what it makes of it before anything is replaced.
import icons { Icon }
import uploads
import widgets/dialog
import ../log/clock
import ../log/decoding
import ../log/files { Combined, LogFile }
import ../rules/notebook
import ../state/opening
import ../wording
import ./corrections_dialog

// The files that were chosen. `set_apart` has the names of any that are corrections.
data Attachment { name: Text, log: List<Text>, set_apart: List<Text> = [] }

// A text field crawls with years of chat in it, so a longer paste is held apart.
const longest_typed = 50_000
const pasted_name = "Pasted log"

const example = """
  [2019-03-04 21:15] <Yoandri> ¿alguien tiene un cable IDE?
  [2019-03-04 21:17] <Dayana> Yoandri: yo, pasa mañana
  """

var is_open = false
var pasted = ""  // All that's been pasted or typed.
var is_held_apart = false
var attached: Attachment? = none
var problem = ""
var warning = ""  // What became of the last paste, unless it was simply added.

live log: List<Text> = @attached?.log else [@pasted]
live reading = files.read(@log)

pub fn begin() { @is_open = true }

// Takes a paste that isn't into a field. The page hears none from a dialog, so each calls this too.
pub fn hear(event: TextEvent) {
  if event.in_text_field or event.text.is_blank() { return }
  event.prevent_default()
  paste(event.text)
}

fn paste(part: Str) {
  @warning = ""
  if not @is_open {
    if @attached is not none or not @pasted.is_blank() {
      @warning = "This paste replaces what was here before."
    }

    (@attached, @is_open) = (none, true)
    clear_pasted()
  }

  if @attached is not none {
    @warning = "That paste wasn't added to the files. Remove them first, and paste it again."
    return
  }

  if not (@pasted.is_empty() or @pasted.ends_with("\n")) { @pasted.add("\n") }
  @pasted.add(decoding.with_line_feeds(part))
  (@is_held_apart, @problem) = (@pasted.size > longest_typed, "")
}

fn clear_pasted() { (@pasted, @is_held_apart) = ("", false) }

fn remove() {
  if @attached is none { clear_pasted() }
  (@attached, @problem, @warning) = (none, "", "")
}

pub action attach(chosen: List<File>) {
  restart if running

  if chosen.is_empty() { return }
  (@is_open, @problem, @warning) = (true, "", "")
  var parts = List<LogFile>()
  for file in chosen {
    bytes = await Files.read_bytes(file) else {
      @problem = "{Files.name(file)} couldn't be read. Is the memory stick still in?"
      return
    }

    parts.push(LogFile { name: Files.name(file), text: decoding.decode(bytes) })
  }

  if parts is [only] and notebook.from_file(only.text) is some(theirs) {
    corrections_dialog.add_and_report(theirs)
    return close()
  }

  name = if parts.size == 1 { parts[0].name } else { "{parts.size} files" }
  @attached = Attachment {
    name,
    log: files.texts(parts.filter(part => not is_corrections(part))),
    set_apart: parts.filter(is_corrections).map(part => part.name),
  }
}

fn is_corrections(file: LogFile) -> Bool { notebook.from_file(file.text) is not none }

fn close() {
  attach.stop()
  (@is_open, @warning) = (false, "")
}

fn finish() {
  opening.open(@log, @attached?.name else pasted_name)
  (@attached, @problem) = (none, "")
  clear_pasted()
  close()
}

pub view OpenDialog() {
  if @is_open {
    <dialog.Dialog
      aria-label="Open a log"
      class="open-dialog"
      on.close={close()}
      on.paste={hear(event)}
    >
      <form on.submit={finish()}>
        <h2>"Open a log"</h2>
        <p class="muted">
          "IRC logs, WhatsApp exports, or any lines that begin with a time and a name. "
          "The log never leaves this computer."
        </p>
        <uploads.DropZone on.files={attach(value)}><Source/></uploads.DropZone>
        if not @warning.is_empty() {
          <p role="alert" class="alert warning">{@warning}</p>
        } else if @attached is not none and not @pasted.is_blank() {
          <p role="alert" class="alert warning">
            "What you pasted won't be opened with the files. Remove them to get it back."
          </p>
        }
        <p role="status" class="verdict">
          if not @problem.is_empty() {
            <span class="danger">{@problem}</span>
          } else if not @log.all(text => text.is_blank()) {
            {verdict(@reading)}
          }
          if @attached is some(attachment) and not attachment.set_apart.is_empty() {
            " Add the corrections in {attachment.set_apart.join(" and ")} once the log is open."
          }
        </p>
        <footer>
          <uploads.FileButton on.files={attach(value)}>
            <Icon name={icons.folder_open}/>"Choose files"
          </uploads.FileButton>
          <button type="button" class="ghost end" on.click={close()}>"Cancel"</button>
          <button class="primary" disabled={@reading.messages.is_empty()}>"Untangle"</button>
        </footer>
      </form>
    </dialog.Dialog>
  }
}

view Source() {
  if @attached is not none or @is_held_apart {
    // It takes the focus from the text box, since the next paste goes wherever that is.
    <div class="attachment" tabindex="-1" autofocus>
      <Icon name={icons.file_text}/>
      <b>{@attached?.name else pasted_name}</b>
      <button type="button" class="ghost small end" on.click={remove()}>"Remove"</button>
    </div>
  } else {
    <textarea
      aria-label="The log"
      autofocus
      wrap="off"
      spellcheck="false"
      placeholder={example}
      value={edit @pasted}
      on.input={(@problem, @warning) = ("", "")}
      on.paste={
        if event.text.size > longest_typed {
          event.prevent_default()
          paste(event.text)
        }
      }
    ></textarea>
  }
}

fn verdict(reading: Combined) -> Text {
  if reading.messages.is_empty() {
    return "No messages found. Each one needs a time and a name, as in “[21:15] <Dayana> hola”."
  }

  written = reading.messages.map(message => message.at)
  times = clock.steady(written)
  people = Set.of(reading.messages.map(message => message.person())).size
  var said =
    "{times.size.with_noun("message", "messages")} from {people.with_noun("person", "people")}, "
  said.add("{wording.dates(times[0], times[times.size - 1])}.")
  if reading.repeats > 0 {
    said.add(
      " Left out: {reading.repeats.with_noun("repeat", "repeats")} of what another file has."
    )
  }

  if reading.skipped_lines > 0 {
    said.add(
      " Left out: {reading.skipped_lines.with_noun("line", "lines")} that nobody said, such as notices."
    )
  }

  strays = List.filled_by(times.size, i => times[i] != written[i]).count(it => it)
  if strays > 0 {
    said.add(" Dated out of order, but kept in place: {strays.with_noun("message", "messages")}.")
  }

  said
}
