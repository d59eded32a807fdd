// Makes a member's correction, says what it did, and offers to undo it.
import widgets/toasts
import ../rules/links { Correction }
import ../rules/notebook { Entry }
import ./library

// A correction of none gives the message back to the page's own judgment.
pub action correct(message: Int, correction: Correction?) {
  overlap if running

  fingerprint = library.fingerprints.of_message[message]
  before = library.notebook.entry(fingerprint)
  after = Entry.of(correction, library.fingerprints)
  if after == before { return }

  old_root = library.archive.root(message)
  library.write(fingerprint, after)
  if not await toasts.show_with_button(report(message, old_root), "Undo") { return }

  if library.notebook.entry(fingerprint) == after {
    library.write(fingerprint, before)
  } else {
    toasts.show("That link has been changed again since, so it stays as it is.")
  }
}

fn report(message: Int, old_root: Int) -> Text {
  archive = library.archive
  author = archive.message(message).author
  parent = archive.parent(message) else return "{author}'s message starts a conversation."
  where_to = if archive.root(message) == old_root { "" } else { ", in another conversation" }
  "{author}'s message replies to {archive.message(parent).author}{where_to}."
}
