import ../helpers { archive_of, beeps, misdated_answer }

fn entry(date: Str, log: [Text], numbers: [Int]) -> Text {
  "== {date} ==\n" + numbers.map(it => "{log[it]}\n").join("")
}

test "advice is listed latest first, and saved in the log's order with just the replies that lead to it" {
  archive = archive_of(beeps, corrections: [(6, :replies_to(5))], answers: [
    (5, :message(6)), (0, :message(4)),
  ])
  expect all(archive) == [Advice { question: 5, answer: 6 }, Advice { question: 0, answer: 4 }]
  expect file_of(all(archive), archive)
    == "{entry("4 Mar 2019", beeps, [0, 2, 3, 4])}\n{entry("4 Mar 2019", beeps, [5, 6])}"
  expect transcript.of_conversation(archive.chat.messages, archive.threads, 0)
    == "{beeps[..5].join("\n")}\n"
}

test "a search needs every word in the question or the answer, and not in the replies between" {
  archive = archive_of(beeps, corrections: [(6, :replies_to(5))], answers: [
    (0, :message(4)), (5, :message(6)),
  ])
  index = Index(archive.chat.messages)
  found = ["PITIDOS goma", "límpiala", "el", " ", "pitidos ftp", "hago"].map(
    typed => matching(all(archive), typed, index).map(it => it.question)
  )
  expect found == [[0], [0], [5], [5, 0], [], []]
}

test "a choice that's set aside is no advice" {
  aside = archive_of(beeps, corrections: [(3, :starts_conversation)], answers: [(0, :message(4))])
  expect all(aside).is_empty()
}

test "an answer that's dated before its question is still saved after it" {
  log = beeps + [misdated_answer]
  archive = archive_of(log, corrections: [(7, :replies_to(5))], answers: [(5, :message(7))])
  expect file_of(all(archive), archive) == entry("4 Mar 2019", log, [5, 7])
}

test "entries that share messages each have them whole, even in a log with no dates" {
  log: List<Text> = [
    "[21:00] <ana> which  CABLE?",
    "[21:01] <bo> ana: for what?",
    "[21:02] <cy> bo: the módem,\n\n  so the red one ",
  ]

  archive = archive_of(log, answers: [(0, :message(2)), (1, :message(2))])
  expect file_of(all(archive), archive)
    == "{entry("Day 1", log, [0, 1, 2])}\n{entry("Day 1", log, [1, 2])}"
}
