// Each question that has a chosen or a thanked answer, to search and to save.
import icons { Icon }
import ../rules/advice { Advice }
import ../state/library
import ../state/viewport
import ../wording

// These outlast the list, so that a member comes back from a conversation to the same entry.
var typed = ""
var last_opened: Int? = none

live entries = advice.all(library.archive)

live listed = if @typed.is_blank() {
  @entries
} else {
  advice.matching(@entries, @typed, library.index)
}

task start_over {
  restart on library.logs_shown

  (@typed, @last_opened) = ("", none)
}

fn open(question: Int) {
  @last_opened = question
  viewport.select(question)
}

fn save() {
  text = advice.file_of(@listed, library.archive)
  Files.download(Files.from_bytes("advice.txt", "text/plain", text))
}

pub view AdviceList() {
  task return_to_row {
    question = replace(edit @last_opened, none) else return
    await next_draw()
    Window.reveal_row("advice", "{question}")
  }

  if @entries.is_empty() {
    <p class="empty">
      "No answers have been chosen or thanked yet. Zoom in to the lines, click the flag beside a "
      "question, and choose the message that answers it."
    </p>
  } else {
    <input
      type="search"
      aria-label="Search the advice"
      placeholder="Search the advice"
      value={edit @typed}
    />
    <section>
      <header>
        <h3>{@listed.size.with_noun("answer", "answers")}</h3>
        <button class="small" disabled={@listed.is_empty()} on.click={save()}>
          <Icon name={icons.download}/>"Save as text"
        </button>
      </header>
      if @listed.is_empty() { <p class="muted">"Try fewer words, or part of one."</p> }
      <ul id="advice">
        for entry in @listed row_height 100 { <Entry entry={entry}/> }
      </ul>
    </section>
  }
}

view Entry(entry: Advice) {
  question = library.archive.message(entry.question)
  answer = library.archive.message(entry.answer)

  <li>
    <button class="plain advice" on.click={open(entry.question)}>
      <span class="question">{question.body.first_chars(300)}</span>
      <span class="answer">"↳ "<b>{answer.author}</b>" {answer.body.first_chars(300)}"</span>
      <span class="about">
        <small>"{question.author} · {wording.moment(question.at)}"</small>
        <span class="badge" class.primary={not entry.is_thanked}>
          if entry.is_thanked { "Thanked" } else { "Chosen" }
        </span>
      </span>
    </button>
  </li>
}
