// What the dialogs about one message share: that message, and a list to pick another from.
import widgets/combobox
import ../state/library
import ../state/viewport
import ../wording

const most_listed = 100

pub table Side | nearest: Str {
  earlier      | "latest"
  later        | "first"
}

// Its children say how the message stands now.
pub view Subject(message: Int, children: view()) {
  said = library.archive.message(message)

  <blockquote class="strand-{viewport.whole_weave.strand(message).color}">
    <p><b>{said.author}</b>" {said.body.first_chars(300)}"</p>
    <small class="now">children()</small>
  </blockquote>
}

// `found` has the messages on one side of `message` that match what's typed, the nearest first.
pub view Picker(
  message: Int,
  side: Side,
  found: [Int],
  edit typed: Text,
  on.pick: Int,
  badge: view(Int),
) {
  <div class="picker">
    <combobox.Combobox
      aria-label="Search {side.name} messages"
      placeholder="Search {side.name} messages"
      mode={:always_open}
      text={@typed}
      options={found.first_items(most_listed)}
      no_options="No {side.name} message has those words."
      on.input={@typed = value}
      on.pick={on.pick(value)}
    >
      view row(candidate) {
        <Candidate candidate={candidate} message={message}>badge(candidate)</Candidate>
      }
    </combobox.Combobox>
    if found.size > most_listed {
      <small>
        "These are the {side.nearest} {most_listed} of {found.size.with_commas()}. Search to reach the rest."
      </small>
    }
  </div>
}

view Candidate(candidate: Int, message: Int, children: view()) {
  archive = library.archive
  said = archive.message(candidate)
  is_same_day = wording.date(said.at) == wording.date(archive.message(message).at)

  <div class="candidate strand-{viewport.whole_weave.strand(candidate).color}">
    <b>{said.author}</b>
    <span class="body">{said.body.first_chars(200)}</span>
    children()
    <small>
      if is_same_day { {wording.clock(said.at)} } else { {wording.moment(said.at)} }
    </small>
  </div>
}
