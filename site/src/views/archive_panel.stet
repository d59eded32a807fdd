// Beside the strip while nothing is selected: the log's figures, questions, search and advice.
import widgets/tabs
import ../rules/questions { Outcome }
import ../state/library
import ../state/viewport
import ../wording
import ./advice_list { AdviceList }

table Tab   | label: Str {
  questions | "Questions"
  advice    | "Advice"
}

// These outlast the panel, so that a member comes back from a conversation to the same list.
var shown = Tab.questions
var typed = ""
var chosen = Outcome.unanswered
var last_opened: Int? = none

live groups = questions.grouped(library.archive)
live median_wait = questions.median_wait(library.archive)
live is_searching = not @typed.is_blank()

live listed: List<Int> = if @is_searching {
  library.index.find(@typed, library.chat.messages.size)
} else {
  @groups[Int(@chosen)]
}

task start_over {
  restart on library.logs_shown

  (@shown, @typed, @chosen, @last_opened) = (:questions, "", :unanswered, none)
}

fn open(message: Int) {
  @last_opened = message
  viewport.select(message)
}

pub view ArchivePanel() {
  <aside class="panel" aria-label="The whole log">
    <tabs.Tabs
      id="lists"
      aria-label="Lists"
      items={Tab.all}
      selected={@shown}
      on.select={@shown = value}
    >
      view label(it) { {it.label} }
    </tabs.Tabs>
    <tabs.Panel id="lists">
      match @shown {
        :questions => <Questions/>
        :advice => <AdviceList/>
      }
    </tabs.Panel>
  </aside>
}

view Questions() {
  task return_to_row {
    message = replace(edit @last_opened, none) else return
    await next_draw()
    Window.reveal_row("found", "{message}")
  }

  <input
    type="search"
    aria-label="Search"
    placeholder="Search for words, or a name"
    value={edit @typed}
  />
  if not @is_searching { <Figures/><Outcomes/> }
  <section>
    <h3>
      if @is_searching {
        "{@listed.size.with_noun("message", "messages")} found"
      } else {
        {@chosen.heading}
      }
    </h3>
    if @listed.is_empty() {
      <p class="muted">
        if @is_searching { "Try fewer words, or part of one." } else { "There are none." }
      </p>
    }
    <ul id="found">
      for message in @listed row_height 66 { <Found message={message}/> }
    </ul>
  </section>
}

view Figures() {
  <dl class="figures">
    <div><dt>"Messages"</dt><dd>{library.chat.messages.size.with_commas()}</dd></div>
    <div><dt>"Conversations"</dt><dd>{library.archive.threads.members.size.with_commas()}</dd></div>
    <div><dt>"Median time to an answer"</dt><dd>{wording.wait_if_known(@median_wait)}</dd></div>
    <div>
      <dt>"Questions unanswered"</dt>
      <dd>
        <span class="open">{@groups[Int(Outcome.unanswered)].size.with_commas()}</span>
        <small>" of {@groups.sum(group => group.size).with_commas()}"</small>
      </dd>
    </div>
  </dl>
}

view Outcomes() {
  largest = F64(max(@groups.map(group => group.size).max() else 1, 1))

  <section class="outcomes">
    <h3>"How long questions waited"</h3>
    for outcome in Outcome.all {
      count = @groups[Int(outcome)].size
      if outcome == :misdated and count == 0 { continue }
      <button
        class="plain bar-row {outcome.name}"
        aria-pressed={@chosen == outcome}
        on.click={@chosen = outcome}
      >
        <span>{outcome.label}</span>
        <span class="bar" style.width="{100.0 * F64(count) / largest}%"></span>
        <span>{count.with_commas()}</span>
      </button>
    }
  </section>
}

view Found(message: Int) {
  archive = library.archive
  said = archive.message(message)

  <li>
    <button class="plain found" on.click={open(message)}>
      <span class="body">{said.body.first_chars(300)}</span>
      <small>
        <span>"{said.author} · {wording.moment(said.at)}"</span>
        if archive.is_unanswered(message) {
          <span class="open">"no answer"</span>
        } else if archive.time_to_answer(message) is some(wait) {
          <span>"answered in {wording.wait(wait)}"</span>
        }
      </small>
    </button>
  </li>
}
