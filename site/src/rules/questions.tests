import ../log/message { Message }
import ./archive { Chat }

fn outcome_after(seconds: Int) -> Outcome {
  chat = Chat([
    Message { at: 100, author: "ana", body: "why?", source: "" },
    Message { at: 100 + seconds, author: "bo", body: "> why", source: "" },
  ])

  outcome(Archive(Frozen.of(chat), Map()), 0)
}

test "a wait on a boundary goes in the longer group" {
  expect [-1, 0, 59, 60, 299, 300, 3599, 3600].map(outcome_after)
    == [:misdated, :at_once, :at_once, :soon, :soon, :in_an_hour, :in_an_hour, :late]
}
