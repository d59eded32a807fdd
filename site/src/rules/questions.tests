import ../helpers { archive_of, beeps }
import ../log/message { Message }
import ./archive { Chat }

fn outcome_after(seconds: Int) -> Outcome {
  chat = Chat([
    Message { at: 100, author: "ana", body: "why?", source: "" },
    Message { at: 100 + seconds, author: "bo", body: "> why", source: "" },
  ])

  outcome(Archive(Frozen.of(chat), Map()), 0)
}

test "a wait on a boundary goes in the longer group" {
  expect [-1, 0, 59, 60, 299, 300, 3599, 3600].map(outcome_after)
    == [:misdated, :at_once, :at_once, :soon, :soon, :in_an_hour, :in_an_hour, :late]
}

test "the median leaves out remarks, unanswered questions and answers that are dated too soon" {
  log = """
    2019-03-04 21:00 <ana> why one?
    2019-03-04 21:02 <bo> > why one
    2019-03-04 22:00 <ana> just a remark
    2019-03-04 23:00 <bo> > just a remark
    2019-03-05 21:00 <ana> why two?
    2000-01-01 00:00 <bo> > why two
    2019-03-06 21:00 <ana> why three?
    2019-03-06 21:10 <bo> > why three
    2019-04-01 21:00 <ana> why four?
    """
  archive = archive_of([log])
  expect median_wait(archive) == 360
  expect grouped(archive) == [[], [0], [6], [], [4], [8]]
}

test "a question from an hour when the clock said 2000 didn't wait nineteen years" {
  log = """
    2019-03-04 21:00 <ana> the power is going
    2019-03-04 21:01 <ana> there it goes
    2000-01-01 00:01 <bo> who has a modem?
    2019-03-04 21:30 <cy> > who has a modem <- me
    """
  archive = archive_of([log])
  expect outcome(archive, 2) == :misdated and archive.wait_for(3) is none
}

test "a question with no question mark is counted" {
  archive = archive_of(beeps)
  expect archive.threads.links.map(link => link.parent) == [none, 0, 0, 2, 3, none, none]
  expect all(archive) == [0, 3, 5] and with_outcome(archive, :unanswered) == [5]
  expect median_wait(archive) == 210
}
