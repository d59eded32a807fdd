import ../helpers { beeps }
import ./archive { Archive, Chat }
import ./links { Correction }
import ./measures
import ./questions

fn marked(
  answers: List<(Int, Choice)>,
  is_question: List<(Int, Bool)> = [],
  corrections: List<(Int, Correction)> = [],
  log: [Text] = beeps,
) -> Archive {
  marks = Marks { is_question: Map.of_pairs(is_question), answers: Map.of_pairs(answers) }
  Archive(Frozen.of(Chat.read([log.join("\n")])), Map.of_pairs(corrections), marked: marks)
}

test "a chosen answer changes the question's wait, but no link and no wait for a reply" {
  archive = marked([(0, :message(4))])
  expect archive.threads.links == marked([]).threads.links
  expect archive.chosen_answer(0) == 4 and archive.time_to_answer(0) == 720
  expect questions.median_wait(archive) == 540
  expect questions.with_outcome(archive, :in_an_hour) == [3, 0]
  expect measures.of_conversation(archive, 0).longest_wait == 360
}

test "a choice of the asker's own message, or of one that isn't later, is set aside" {
  log = beeps.map(line => line.replace("20:06] <Pepe>", "20:06] <PEPE_>"))
  archive = marked([(0, :message(each(3, 0, -1, 7))), (3, :message(2))], log: log)
  expect archive.is_set_aside(0) and archive.answers[0] == 1
  expect archive.is_set_aside(3) and archive.answers[3] == 4
}

test "a choice is set aside while its answer is missing or isn't under the question" {
  for archive in [
    marked([(0, :message(4))], corrections: [(3, :starts_conversation)]),
    marked([(0, :missing)]),
  ] {
    expect archive.is_set_aside(0) and archive.chosen_answer(0) is none
    expect archive.time_to_answer(0) == 60
  }
}

test "a choice is set aside while its message isn't a question" {
  archive = marked([(0, :message(4)), (2, :message(3)), (3, :nobody)], is_question: [
    (0, false), (3, false),
  ])
  expect [0, 2, 3].all(it => archive.is_set_aside(it) and archive.chosen_answer(it) is none)
  expect questions.all(archive) == [5] and archive.time_to_answer(0) is none
}

// How many questions are unanswered, out of how many, and the median.
fn figures(archive: Archive) -> (Int, Int, Int?) {
  unanswered = questions.with_outcome(archive, :unanswered)
  (unanswered.size, questions.all(archive).size, questions.median_wait(archive))
}

test "the figures follow the marks" {
  expect figures(marked([(0, :nobody)])) == (2, 3, 360)
  expect figures(marked([(0, :nobody)], is_question: [(3, false)])) == (2, 2, none)

  archive = marked([(0, :nobody)], is_question: [(3, false), (2, true)])
  expect figures(archive) == (2, 3, 180) and archive.time_to_answer(2) == 180
  expect measures.of_conversation(archive, 0).unanswered == [0] and not archive.is_set_aside(0)
  expect archive.threads.links == marked([]).threads.links
}

test "a question that nobody answered stays so when it gains a reply" {
  expect marked([(5, :nobody)], corrections: [(6, :replies_to(5))]).is_unanswered(5)
}

test "a chosen answer that's dated before its question has no wait" {
  log = beeps + ["[2019-03-04 09:00] <Roly> yo lo tengo"]
  archive = marked([(5, :message(7))], corrections: [(7, :replies_to(5))], log: log)
  expect questions.outcome(archive, 5) == :misdated and questions.median_wait(archive) == 210
}
