import ../helpers { archive_of, beeps, misdated_answer }
import ./archive { Archive }
import ./measures
import ./questions

test "a chosen answer changes the question's wait, but no link and no wait for a reply" {
  archive = archive_of(beeps, answers: [(0, :message(4))])
  expect archive.threads.links == archive_of(beeps).threads.links
  expect archive.chosen_answer(0) == 4 and archive.time_to_answer(0) == 720
  expect questions.median_wait(archive) == 540
  expect questions.with_outcome(archive, :in_an_hour) == [3, 0]
  expect measures.of_conversation(archive, 0).longest_wait == 360
}

test "a choice of the asker's own message, or of one that isn't later, is set aside" {
  log = beeps.map(line => line.replace("20:06] <Pepe>", "20:06] <PEPE_>"))
  archive = archive_of(log, answers: [(0, :message(each(3, 0, -1, 7))), (3, :message(2))])
  expect archive.is_set_aside(0) and archive.answers[0] == 1
  expect archive.is_set_aside(3) and archive.answers[3] == 4
}

test "a choice is set aside while its answer is missing or isn't under the question" {
  for archive in [
    archive_of(beeps, corrections: [(3, :starts_conversation)], answers: [(0, :message(4))]),
    archive_of(beeps, answers: [(0, :missing)]),
  ] {
    expect archive.is_set_aside(0) and archive.chosen_answer(0) is none
    expect archive.time_to_answer(0) == 60
  }
}

test "a choice is set aside while its message isn't a question" {
  archive = archive_of(
    beeps,
    answers: [(0, :message(4)), (2, :message(3)), (3, :nobody)],
    is_question: [(0, false), (3, false)],
  )
  expect [0, 2, 3].all(it => archive.is_set_aside(it) and archive.chosen_answer(it) is none)
  expect questions.all(archive) == [5] and archive.time_to_answer(0) is none
}

// How many questions are unanswered, out of how many, and the median.
fn summary(archive: Archive) -> (Int, Int, Int?) {
  unanswered = questions.with_outcome(archive, :unanswered)
  (unanswered.size, questions.all(archive).size, questions.median_wait(archive))
}

test "the figures follow the marks" {
  expect summary(archive_of(beeps, answers: [(0, :nobody)])) == (2, 3, 360)
  expect summary(archive_of(beeps, answers: [(0, :nobody)], is_question: [(3, false)]))
    == (2, 2, none)

  archive = archive_of(beeps, answers: [(0, :nobody)], is_question: [(3, false), (2, true)])
  expect summary(archive) == (2, 3, 180) and archive.time_to_answer(2) == 180
  expect measures.of_conversation(archive, 0).unanswered == [0] and not archive.is_set_aside(0)
  expect archive.threads.links == archive_of(beeps).threads.links
}

test "a question that nobody answered stays so when it gains a reply" {
  expect archive_of(beeps, corrections: [(6, :replies_to(5))], answers: [(5, :nobody)])
    .is_unanswered(5)
}

test "a chosen answer that's dated before its question has no wait" {
  log = beeps + [misdated_answer]
  archive = archive_of(log, corrections: [(7, :replies_to(5))], answers: [(5, :message(7))])
  expect questions.outcome(archive, 5) == :misdated and questions.median_wait(archive) == 210
}
