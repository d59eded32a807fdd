import ../helpers { archive_of, grateful }
import ./archive { Archive }
import ./marks { Choice }
import ./questions

fn reworded(words: Str, others: Str) -> List<Text> {
  grateful.map(line => line.replace(words, others))
}

fn parents(archive: Archive) -> List<Int?> { archive.threads.links.map(link => link.parent) }

// Each question that has a thanked answer, with that answer.
fn thanked(archive: Archive) -> List<(Int, Int)> {
  questions.all(archive).filter_map(question => (question, try archive.thanked_answer(question)))
}

test "the reply that the asker thanks is the answer, in place of the first" {
  archive = archive_of(grateful)
  expect parents(archive) == [none, 0, 0, 2, none, 4, 4]
  expect thanked(archive) == [(0, 2)] and archive.chosen_answer(0) is none
  expect archive.time_to_answer(0) == 180 and archive.time_to_answer(4) == 120
  expect questions.median_wait(archive) == 150
}

test "a thanks can be in capitals, in English or under another spelling of the asker's name" {
  for log in [
    reworded("arrancó, gracias", "GRACIAS"),
    reworded("arrancó, gracias", "thank you!"),
    reworded("20:30] <Pepe>", "20:30] <PEPE_>"),
  ] {
    expect archive_of(log).time_to_answer(0) == 180
  }
}

test "part of a word, a quotation or a question is no thanks" {
  words = each("que desgracias", `dijo "gracias a todos"`, "gracias, y si vuelve a pitar?")
  archive = archive_of(reworded("arrancó, gracias", words))
  expect archive.parent(3) == 2 and archive.time_to_answer(0) == 60 and thanked(archive).is_empty()
}

test "marks decide whether a thanks is a question, and whether there's a question to thank for" {
  asking = reworded("arrancó, gracias", "gracias, y si vuelve a pitar?")
  expect archive_of(asking, is_question: [(3, false)]).time_to_answer(0) == 180
  expect archive_of(grateful, is_question: [(3, true)]).time_to_answer(0) == 60
  expect archive_of(grateful, is_question: [(0, false)]).thanked_answer(0) is none

  remark = reworded(", que puede ser?", "")
  expect thanked(archive_of(remark)).is_empty()
  expect thanked(archive_of(remark, is_question: [(0, true)])) == [(0, 2)]
}

test "of several thanks, the last decides" {
  archive = archive_of(
    grateful + [
      "[2019-03-04 22:45] <Lisa> Roly: gracias igual",
      "[2019-03-04 22:46] <Lisa> Mayito: thanks",
    ]
  )

  expect parents(archive)[7..] == [5, 6] and thanked(archive) == [(0, 2), (4, 6)]
  expect archive.time_to_answer(4) == 1260 and questions.median_wait(archive) == 720
}

test "a thanks from someone who asked nothing in that conversation changes nothing" {
  log = grateful + ["[2019-03-04 22:45] <{each("Yas", "Pepe")}> Mayito: gracias"]
  archive = archive_of(log)
  expect archive.parent(7) == 6 and archive.time_to_answer(4) == 120
  expect thanked(archive) == [(0, 2)]
}

const followed_up: List<Text> = grateful + [
  "[2019-03-04 22:45] <Lisa> Mayito: en que carpeta?",
  "[2019-03-04 22:46] <Mayito> Lisa: en impresoras",
  "[2019-03-04 22:47] <Lisa> Mayito: gracias",
]

test "a thanks is about its author's latest question in its conversation" {
  archive = archive_of(followed_up)
  expect parents(archive)[7..] == [6, 7, 8]
  expect thanked(archive) == [(0, 2), (7, 8)] and archive.time_to_answer(4) == 120

  apart = archive_of(followed_up, corrections: [(7, :starts_conversation), (9, :replies_to(6))])
  expect thanked(apart) == [(0, 2), (4, 6)]
}

test "a choice that holds outranks a thanks, and one that's set aside doesn't" {
  chosen = archive_of(grateful, answers: [(0, :message(1))])
  expect chosen.time_to_answer(0) == 60 and thanked(chosen).is_empty()

  agreed = archive_of(grateful, answers: [(0, :message(2))])
  expect agreed.chosen_answer(0) == 2 and thanked(agreed).is_empty()

  nobody = archive_of(grateful, answers: [(0, :nobody)])
  expect nobody.is_unanswered(0) and thanked(nobody).is_empty()

  aside = archive_of(grateful, answers: [(0, each(Choice.missing, Choice.message(6)))])
  expect aside.is_set_aside(0) and thanked(aside) == [(0, 2)] and aside.time_to_answer(0) == 180
}

test "a thanks follows its link as corrected" {
  expect thanked(archive_of(grateful, corrections: [(3, :replies_to(1))])) == [(0, 1)]

  apart = archive_of(grateful, corrections: [(3, :starts_conversation)])
  expect thanked(apart).is_empty() and apart.time_to_answer(0) == 60
}

test "thanking one's own message doesn't answer a question, or undo an earlier thanks" {
  alone = archive_of([grateful[0], "[2019-03-04 20:01] <PEPE_> gracias de antemano"])
  expect alone.parent(1) == 0 and alone.is_unanswered(0)

  log = grateful + ["[2019-03-04 22:50] <PEPE_> gracias a todos"]
  expect thanked(archive_of(log, corrections: [(7, :replies_to(each(0, 3)))])) == [(0, 2)]
}

test "thanking a message that isn't under the latest question answers no question" {
  // Message 6 is above Lisa's second question, and 8 is made to hang beside it.
  above = archive_of(followed_up, corrections: [(9, :replies_to(6))])
  expect thanked(above) == [(0, 2)] and above.answers[7] == 8 and above.answers[4] == 5

  beside = archive_of(followed_up, corrections: [(8, :replies_to(6))])
  expect thanked(beside) == [(0, 2)] and beside.is_unanswered(7) and beside.answers[4] == 5
}

test "a thanked answer can be far down under its question, or dated before it" {
  log = grateful
    + ["[2019-03-04 09:00] <Roly> el ftp es ftp.club.cu", "[2019-03-04 22:46] <Lisa> gracias"]

  archive = archive_of(log, corrections: [(7, :replies_to(6)), (8, :replies_to(7))])
  expect archive.thanked_answer(4) == 7 and questions.outcome(archive, 4) == :misdated
}
