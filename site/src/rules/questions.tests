import ../helpers { archive_of, beeps }
import ../log/message { Message }
import ./archive { Chat }

fn outcome_after(seconds: Int) -> Outcome {
  chat = Chat([
    Message { at: 100, author: "ana", body: "why?", source: "" },
    Message { at: 100 + seconds, author: "bo", body: "> why", source: "" },
  ])

  outcome(Archive(Frozen.of(chat), Map()), 0)
}

test "a wait on a boundary goes in the longer group" {
  expect [-1, 0, 59, 60, 299, 300, 3599, 3600].map(outcome_after)
    == [:misdated, :at_once, :at_once, :soon, :soon, :in_an_hour, :in_an_hour, :late]
}

test "the median leaves out remarks, unanswered questions and answers that are dated too soon" {
  log = """
    2019-03-04 21:00 <ana> why one?
    2019-03-04 21:02 <bo> > why one
    2019-03-04 22:00 <ana> just a remark
    2019-03-04 23:00 <bo> > just a remark
    2019-03-05 21:00 <ana> why two?
    2000-01-01 00:00 <bo> > why two
    2019-03-06 21:00 <ana> why three?
    2019-03-06 21:10 <bo> > why three
    2019-04-01 21:00 <ana> why four?
    """
  archive = archive_of([log])
  expect median_wait(archive) == 360
  expect grouped(archive) == [[], [0], [6], [], [4], [8]]
}

// Whether the page takes this for a question, after Ana has said that the red cable is loose.
fn is_asked(body: Str) -> Bool {
  Chat.read(["[21:00] <ana> the red cable is loose\n[21:01] <bo> {body}"]).reads_as_question[1]
}

test "a question is known by its author's own question mark" {
  expect is_asked(`what does "?" mean?`)
  expect is_asked(`a 3.5" drive, who wants it? also a 17" screen`)
  expect is_asked("> the red cable is loose which end?")
  expect not is_asked("see http://club.cu/foro?12")
}

table Part      | text: Str                    | asks: Bool {
  remark        | "it works"                   | false
  question      | "why?"                       | true
  opened        | "¿por qué"                   | true
  paired        | "alguien sabe"               | true
  quoted_pair   | "«alguien sabe»"             | false
  quoted        | "«why?»"                     | false
  straight      | `"why?"`                     | false
  curled        | "“?”"                        | false
  inches        | `17" screen`                 | false
  address       | "http://club.cu/foro?12"     | false
  short_address | "club.cu/get?file=7"         | false
  about_address | "is it at www.club.cu/foro?" | true
}

table Opening | text: Str {
  bare        | ""
  line_above  | "> why is it loose?\n"
  parted      | "> why is it loose? <- "
  run_on      | "> why is it loose? "
  named       | "<ana> why is it loose? "
}

test "a message is a question if any part of it asks, whatever it quotes" (parts: List<Part>) {
  own = parts.map(part => Text(part.text)).join(" ")
  for opening in Opening.all {
    chat = Chat.read(["[21:00] <ana> why is it loose?\n[21:01] <bo> {opening.text}{own}"])
    expect chat.reads_as_question == [true, parts.any(part => part.asks)]
  }
}

test "a question from an hour when the clock said 2000 didn't wait nineteen years" {
  log = """
    2019-03-04 21:00 <ana> the power is going
    2019-03-04 21:01 <ana> there it goes
    2000-01-01 00:01 <bo> who has a modem?
    2019-03-04 21:30 <cy> > who has a modem <- me
    """
  archive = archive_of([log])
  expect outcome(archive, 2) == :misdated and archive.wait_for(3) is none
}

test "a question with no question mark is counted" {
  archive = archive_of(beeps)
  expect archive.threads.links.map(link => link.parent) == [none, 0, 0, 2, 3, none, none]
  expect all(archive) == [0, 3, 5] and with_outcome(archive, :unanswered) == [5]
  expect median_wait(archive) == 210
}
