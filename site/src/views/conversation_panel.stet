// Beside the strip while one conversation is selected: its waits, and the ways to keep it.
import icons { Icon }
import widgets/toasts
import ../clues/words
import ../rules/measures { Measures }
import ../rules/transcript
import ../state/library
import ../state/viewport
import ../wording

pub view ConversationPanel(chosen: Int) {
  live measured = measures.of_conversation(library.archive, chosen)
  opening = library.archive.message(@measured.root)

  <aside
    class="panel strand-{viewport.whole_weave.strand(chosen).color}"
    aria-label="This conversation"
  >
    <header>
      <h2>{opening.body.first_chars(300)}</h2>
      <p class="muted">"{wording.moment(opening.at)} · {@measured.people.join(", ")}"</p>
    </header>
    <div class="row">
      <button class="primary" on.click={save(chosen)}>
        <Icon name={icons.download}/>"Save as text"
      </button>
      <button on.click={copy_out(chosen)}><Icon name={icons.clipboard_copy}/>"Copy"</button>
    </div>
    <Figures measured={@measured}/>
    <Waits measured={@measured}/>
    if not @measured.unanswered.is_empty() {
      <section>
        <h3>"Nobody took up"</h3>
        for question in @measured.unanswered {
          <button class="plain left-open" on.click={viewport.select(question)}>
            {library.archive.message(question).body.first_chars(200)}
          </button>
        }
      </section>
    }
  </aside>
}

view Figures(measured: Measures) {
  archive = library.archive

  <dl class="figures">
    <div><dt>"Messages"</dt><dd>{measured.size.with_commas()}</dd></div>
    <div>
      <dt>"Time to an answer"</dt>
      if archive.is_unanswered(measured.root) {
        <dd class="open">"No answer"</dd>
      } else {
        <dd>{wording.wait_if_known(archive.time_to_answer(measured.root))}</dd>
      }
    </div>
    <div><dt>"Median wait"</dt><dd>{wording.wait_if_known(measured.median_wait)}</dd></div>
    <div><dt>"Longest wait"</dt><dd>{wording.wait_if_known(measured.longest_wait)}</dd></div>
  </dl>
}

view Waits(measured: Measures) {
  longest = F64(max(measured.longest_wait else 1, 1))

  <section class="waits">
    <h3>"Waits for replies"</h3>
    if measured.replies.is_empty() {
      <p class="muted">
        "Nobody else replied. If someone did, show all and correct that line's link."
      </p>
    }
    for reply in measured.replies row_height 26 {
      <button
        class="plain bar-row"
        aria-pressed={viewport.marked == reply.message}
        on.click={viewport.select(reply.message)}
      >
        <span>"{reply.author} → {reply.to}"</span>
        <span class="bar" style.width="{100.0 * F64(reply.wait else 0) / longest}%"></span>
        <span>{wording.wait_if_known(reply.wait)}</span>
      </button>
    }
  </section>
}

fn text_of(chosen: Int) -> Text {
  transcript.of_conversation(library.archive.chat.messages, library.archive.threads, chosen)
}

fn save(chosen: Int) {
  opening = library.archive.message(library.archive.root(chosen))
  subject = words.split(opening.body).filter(word => not words.is_common(word)).first_items(4)
  name = (words.split(wording.date(opening.at)) + subject).join("-").first_chars(80)
  Files.download(Files.from_bytes("{name}.txt", "text/plain", text_of(chosen)))
}

action copy_out(chosen: Int) {
  skip if running

  if await Clipboard.write(text_of(chosen)) {
    toasts.show("The conversation is copied.", kind: :success)
  } else {
    toasts.show("This browser wouldn't copy it. Save it as text instead.", kind: :error)
  }
}
