// Opens a log, and keeps it in this browser for the next visit.
import json
import widgets/dialog
import widgets/toasts
import ../rules/archive { Chat }
import ../sample/sample
import ./library
import ./viewport

const storage_key = "untangle.log"

pub var is_busy = true

task restore {
  match await Storage.get_file(storage_key) {
    :found(file) => {
      kept = await Files.read_text(file) else ""
      if await show(from_kept(kept), Files.name(file)) { return }
      toasts.show("The log from your last visit couldn't be read.", kind: :warning)
    }
    :missing | :failed(_) => {}
  }

  _ = await show([sample.log()], none)
}

// A single text is kept as it is, and several as a JSON list, which no log can be mistaken for.
fn to_kept(log: List<Text>) -> Text {
  if log is [text] { text } else { json.encode(log) }
}

fn from_kept(kept: Str) -> List<Text> { json.try_decode<List<Text>>(kept) else [Text(kept)] }

pub action open(log: List<Text>, name: Text) {
  queue if running

  if not await show(log, name) { return }
  if not await Storage.set_file(storage_key, Files.from_bytes(name, "text/plain", to_kept(log))) {
    // Otherwise the next visit would bring back the log before this one.
    _ = await Storage.set_file(storage_key, none)
    toasts.show("This browser wouldn't keep the log, so open it again next time.", kind: :warning)
  }
}

pub action forget() {
  skip if running

  detail = "The page goes back to the sample. Your corrections return if you open the log again."
  if not await dialog.confirm("Forget this log?", detail: detail, accept: "Forget it") { return }
  if await Storage.set_file(storage_key, none) {
    _ = await show([sample.log()], none)
  } else {
    toasts.show("This browser wouldn't remove its copy of the log.", kind: :error)
  }
}

// Returns false, and changes nothing, if the log has no messages.
fn show(log: [Text], name: Text?) -> Bool {
  // A long log keeps the page busy, so let it say so first.
  @is_busy = true
  await sleep(30ms)

  chat = Chat.read(log)
  @is_busy = false
  if chat.messages.is_empty() { return false }
  library.show(chat, name)
  viewport.start_over()
  true
}
