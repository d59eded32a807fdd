import ../helpers { archive_of }
import ../log/message { day }

test "the words with which a reply runs on can be quoted days later" {
  archive = archive_of([
    "[2019-03-04 21:15] <Ana> se me rompió la fuente",
    "[2019-03-04 21:26] <Cy> > se me rompió la fuente de cuántos watts era?",
    "[2019-03-09 21:26] <Ana> > de cuántos watts era?\n450",
  ])

  expect archive.chat.quoted == [none, 0, 1] and archive.time_to_answer(1) == 5 * day
}

// The three ways to find a run-on disagree on the rest of these, which keep each as it is.
test "a member with a similar name can hide a run-on from later quotations" {
  for (name, later_source) in [("Ana", 2), ("Chino", 0)] {
    chat = archive_of([
      "20:00 <{name}> limpia la ram ahora mismo",
      "20:01 <El Chino> limpia la ram",
      "20:02 <Bo> > El Chino: limpia la ram ahora mismo",
      "20:03 <Cy> > ahora mismo",
    ]).chat

    expect chat.quoted == [none, none, 1, later_source]
  }
}

test "a question mark is counted only in a message of one line, but a wording in any" {
  source = "limpia la ram"
  expect has_question_mark("> {source} con que?", source)
  expect not has_question_mark("> {source} con que?\nsaludos", source)
  line = passages.quoted_in("> {source} quien tiene goma\nsaludos")[0]
  expect own_words_in(line, source) == ["quien", "tiene", "goma"]
}

test "a question mark is missed if the source has as many elsewhere" {
  expect not has_question_mark("> limpia la ram con que?", "probaste la fuente? limpia la ram")
}
