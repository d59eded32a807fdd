// Where the three ways to find a run-on disagree, these keep each as it is.
import ../helpers { archive_of }

test "a member with a similar name can hide a run-on from later quotations" {
  for (name, later_source) in [("Ana", 2), ("Chino", 0)] {
    chat = archive_of([
      "20:00 <{name}> limpia la ram ahora mismo",
      "20:01 <El Chino> limpia la ram",
      "20:02 <Bo> > El Chino: limpia la ram ahora mismo",
      "20:03 <Cy> > ahora mismo",
    ]).chat

    expect chat.quoted == [none, none, 1, later_source]
  }
}

test "a question mark is counted only in a message of one line, but a wording in any" {
  source = "limpia la ram"
  expect has_question_mark("> {source} con que?", source)
  expect not has_question_mark("> {source} con que?\nsaludos", source)
  line = passages.quoted_in("> {source} quien tiene goma\nsaludos")[0]
  expect own_words_in(line, source) == ["quien", "tiene", "goma"]
}

test "a question mark is missed if the source has as many elsewhere" {
  expect not has_question_mark("> limpia la ram con que?", "probaste la fuente? limpia la ram")
}
