// The conversations as strands, with a bead for each message and a label for each conversation.
import ../rules/archive { Archive }
import ../state/viewport
import ../strip/frame { mix }
import ../strip/scene { Label, Point }
import ../wording

live labels = viewport.scene.labels()

pub view Strands() {
  scene = viewport.scene
  thickness = mix((scene.frame.scale * 18.0).clamp(1.6, 5.0), 2.5, scene.frame.asideness())
  bead_width = mix(thickness * 2.0, 9.0, scene.frame.asideness())
  threads = scene.threads()
  lit = viewport.pointed_conversation

  <g class="strands" class.has-lit={lit is not none} opacity={scene.frame.braidedness}>
    if viewport.level == :braid {
      for label in @labels {
        <path
          class="leader strand-{label.color}"
          class.lit={lit == scene.archive.threads.conversation_of[label.message]}
          d={leader(label, scene.layout.labels_left())}
        />
      }
    }
    for thread in threads {
      <g class="thread strand-{thread.color}" class.lit={lit == thread.conversation}>
        if viewport.selected is none {
          <path class="casing" d={thread.cord} stroke-width={thickness * 2.0}/>
          <path class="cord" d={thread.cord} stroke-width={thickness}/>
        } else {
          <path class="cord" d={scene.reply_paths()} stroke-width={thickness}/>
        }
      </g>
    }
    for thread in threads {
      <g class="thread strand-{thread.color}" class.lit={lit == thread.conversation}>
        <path class="beads" d={thread.beads} stroke-width={bead_width}/>
      </g>
    }
    for place in scene.places() if scene.archive.is_unanswered(scene.message(place)) {
      <Unanswered at={scene.bead(place)} radius={(scene.frame.scale * 26.0).clamp(3.0, 8.0)}/>
    }
  </g>
}

view Unanswered(at: Point, radius: F64) {
  <g class="unanswered" transform="translate({at.x} {at.y}) scale({radius / 8.0})">
    <circle r="8"/>
    if radius > 5.0 { <text y="4">"?"</text> }
  </g>
}

fn leader(label: Label, left: F64) -> Text {
  bend = left - 26.0
  "M{label.bead.svg()}H{max(bend, label.bead.x)}C{left - 10.0} {label.bead.y} {left - 16.0} {label.y} {left} {label.y}"
}

pub view Labels() {
  archive = viewport.scene.archive

  for label in @labels {
    members = archive.threads.around(label.message)
    opening = archive.message(members[0])
    <button
      class="plain label strand-{label.color}"
      class.lit={viewport.pointed_conversation == archive.threads.conversation_of[label.message]}
      class.roomy={label.has_room}
      style.top="{label.y}px"
      style.left="{viewport.layout.labels_left()}px"
      on.click={viewport.select(label.message)}
      on.pointerenter={viewport.point_at(label.message)}
    >
      <b>
        if members[0] == label.message { {opening.author} } else { "Back to" }
      </b>
      <span class="opening">{opening.body.first_chars(200)}</span>
      <Outcome archive={archive} root={members[0]}/>
      <span class="size" title="Messages">{members.size.with_commas()}</span>
    </button>
    if label.has_room
        and archive.is_question[label.message]
        and archive.answers[label.message] is some(answer) {
      <p class="answer" style.top="{label.y}px" style.left="{viewport.layout.labels_left()}px">
        "↳ "
        <b>{archive.message(answer).author}</b>
        " {archive.message(answer).body.first_chars(200)}"
      </p>
    }
  }
}

view Outcome(archive: Frozen<Archive>, root: Int) {
  if archive.is_unanswered(root) {
    <span class="outcome open">"no answer"</span>
  } else if archive.time_to_answer(root) is some(wait) {
    <span class="outcome">"answered in {wording.wait(wait)}"</span>
  }
}

pub view Ticks() {
  for tick in viewport.scene.ticks() {
    at = viewport.frame.track.times[tick.place]
    if tick.starts_day {
      <div class="day" style.top="{tick.y}px">{wording.long_date(at)}</div>
    }
    if viewport.frame.scale > 0.15 {
      <div class="time" style.top="{tick.y}px">{wording.clock(at)}</div>
    }
  }
}
