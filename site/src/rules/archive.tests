import ../helpers { archive_of }
import ./transcript

const lines: List<Text> = [
  "[21:00] <ana> who has a spare  MODEM?",
  "[21:01] <bo> anyone know why the printer jams?",
  "[21:03] <cy> bo: «a spare modem» I do,\n\n  it's in the drawer ",
  "[21:04] <ana> cy: gracias, ñooo",
  "[21:09] <bo> the printer again?",
  "[21:08] <di> ana: mine is faster",
]

test "a quotation beats the name beside it" {
  archive = archive_of(lines)
  expect archive.chat.guessed[2]?.parent == 1
  expect archive.threads.members == [[0, 2, 3, 5], [1, 4]]
  expect archive.time_to_answer(0) == 180
  expect archive.is_unanswered(1) and archive.is_unanswered(4)
}

test "a correction takes the replies under it along, and changes who was answered" {
  archive = archive_of(lines, corrections: [(2, :replies_to(1))])
  expect archive.threads.members == [[0], [1, 2, 3, 4, 5]]
  expect archive.is_unanswered(0) and archive.time_to_answer(1) == 120
}

test "an answer that's dated before its question has no wait, but is an answer" {
  archive = archive_of(lines, corrections: [(5, :replies_to(4))])
  expect not archive.is_unanswered(4) and archive.time_to_answer(4) is none
}

test "a saved conversation is the log's own lines, in the log's order" {
  archive = archive_of(lines, corrections: [(5, :replies_to(4))])
  expect transcript.of_conversation(archive.chat.messages, archive.threads, 3)
    == "{lines[0]}\n{lines[2]}\n{lines[3]}\n"
  expect transcript.of_conversation(archive.chat.messages, archive.threads, 1)
    == "{lines[1]}\n{lines[4]}\n{lines[5]}\n"
}
