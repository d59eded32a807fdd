// Makes a member's correction or mark, says what it did, and offers to undo it.
import widgets/toasts
import ../rules/links { Correction }
import ../rules/notes
import ../rules/saving { Change }
import ./library

// A correction of none gives the message back to the page's own judgment.
pub action correct(message: Int, correction: Correction?) {
  overlap if running

  old_root = library.archive.root(message)
  made = library.make([notes.of_link(library.fingerprints, message, correction)]) else return
  await offer_undo(made, report(message, old_root), "link")
}

pub action mark_question(message: Int, is_question: Bool?) {
  overlap if running

  made = library.make([notes.of_question(library.fingerprints, message, is_question)]) else return
  verdict = if library.archive.is_question[message] { "is" } else { "isn't" }
  await offer_undo(made, "{author_of(message)}'s message {verdict} a question.", "mark")
}

pub action choose_answer(question: Int, answer: Int) {
  overlap if running

  wanted = notes.of_choice(library.archive, library.fingerprints, question, answer)
  made = library.make(wanted) else return
  relinked = if wanted.any(note => note.topic.subject == :link) {
    ", and now replies to it"
  } else {
    ""
  }

  done = "{author_of(answer)}'s message answers {author_of(question)}'s question{relinked}."
  await offer_undo(made, done, "choice")
}

pub action say_nobody_answered(question: Int) {
  overlap if running

  made = library.make([notes.of_answer(library.fingerprints, question, :no)]) else return
  await offer_undo(made, "Nobody answered {author_of(question)}'s question.", "choice")
}

pub action remove_choice(question: Int) {
  overlap if running

  made = library.make([notes.of_answer(library.fingerprints, question, :blank)]) else return
  await offer_undo(made, "The choice for {author_of(question)}'s message is removed.", "choice")
}

fn author_of(message: Int) -> Text { library.archive.message(message).author }

fn offer_undo(change: Change, done: Text, subject: Text) {
  if not await toasts.show_with_button(done, "Undo") { return }

  if not library.undo(change) {
    toasts.show("That {subject} has been changed again since, so it stays as it is.")
  }
}

fn report(message: Int, old_root: Int) -> Text {
  archive = library.archive
  author = author_of(message)
  parent = archive.parent(message) else return "{author}'s message starts a conversation."
  where_to = if archive.root(message) == old_root { "" } else { ", in another conversation" }
  "{author}'s message replies to {archive.message(parent).author}{where_to}."
}
