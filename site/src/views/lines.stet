// The strip up close: each message in full, beside its bead.
import icons { Icon }
import ../rules/grounds { Grounds }
import ../state/library
import ../state/viewport
import ../wording
import ./link_dialog
import ./mark_dialog

pub view Lines() {
  scene = viewport.scene
  left = scene.layout.rows_left()

  <div
    class="lines"
    class.stacked={scene.layout.is_narrow}
    style.--columns={scene.layout.setting().columns}
  >
    for place in scene.places() key scene.message(place) {
      at = scene.frame.track.times[place]
      <div
        class="place strand-{scene.weave.strand(place).color}"
        style.top="{scene.frame.y(place)}px"
        style.left="{left}px"
        style.scale={scene.frame.scale}
      >
        if scene.frame.track.starts_day(place) { <h3>{wording.long_date(at)}</h3> }
        <Line message={scene.message(place)}/>
      </div>
    }
  </div>
}

// The keys go on working for the strip, as they do after a click on a label.
fn open(message: Int) {
  viewport.select(message)
  Window.focus("strip")
}

view Line(message: Int) {
  archive = library.archive
  said = archive.message(message)
  pointed = viewport.pointed
  is_lit = if viewport.selected is none {
    viewport.pointed_conversation == archive.threads.conversation_of[message]
  } else {
    (pointed else viewport.marked) == message
  }

  <div
    class="line"
    class.lit={is_lit}
    class.parent={pointed is some(reply) and archive.parent(reply) == message}
    class.open={archive.is_unanswered(message)}
    on.pointerenter={viewport.point_at(message)}
  >
    <time>{wording.clock(said.at)}</time>
    <b>{said.author}</b>
    <button class="plain words" on.click={open(message)}>{said.body}</button>
    <LinkChip message={message}/>
    <button
      class="plain flag"
      aria-label="Mark {said.author}'s message at {wording.clock(said.at)}"
      data-tip="Mark it as a question or not, and choose its answer"
      on.click={mark_dialog.begin(message)}
    >
      <Icon name={icons.flag}/>
    </button>
    <Tags message={message}/>
  </div>
}

// What members have marked, and which answers were thanked.
view Tags(message: Int) {
  mark = library.marks.is_question.get(message)
  choice = library.marks.answers.get(message)
  is_chosen = library.chosen_answers.has(message)
  is_thanked = library.thanked_answers.has(message)

  if mark is not none or choice is not none or is_chosen or is_thanked {
    <div class="tags">
      if is_chosen { <span class="answers">"chosen answer"</span> }
      if is_thanked { <span class="thanked">"thanked by the asker"</span> }
      if mark is some(is_question) {
        <span>
          if is_question { "a question" } else { "not a question" }
        </span>
      }
      if library.archive.is_set_aside(message) {
        <span>"choice set aside"</span>
      } else if choice is some(:message(answer)) {
        <span class="answered">"↓ see {library.archive.message(answer).author}'s reply"</span>
      } else if choice is some(:nobody) {
        <span>"nobody answered"</span>
      }
    </div>
  }
}

view LinkChip(message: Int) {
  archive = library.archive
  said = archive.message(message)
  why = grounds.of_link(archive, message)

  <button
    class="plain link-chip {why.name}"
    aria-label="Correct the link of {said.author}'s message at {wording.clock(said.at)}"
    data-tip={grounds.explain(archive, message)}
    on.click={link_dialog.begin(message)}
  >
    <GroundsIcon why={why}/>
    if archive.parent(message) is some(parent) {
      <span class="whom">{archive.message(parent).author}</span>
      if archive.wait_for(message) is some(wait) { <span class="after">{wording.wait(wait)}</span> }
    } else {
      <span class="whom">"starts"</span>
    }
  </button>
}

view GroundsIcon(why: Grounds) {
  match why {
    :corrected => <Icon name={icons.pencil}/>
    :quoted => <Icon name={icons.quote}/>
    :named => <Icon name={icons.at_sign}/>
    :worded => <Icon name={icons.whole_word}/>
    :timed => <Icon name={icons.clock}/>
    :unlinked => <Icon name={icons.sprout}/>
  }
}
