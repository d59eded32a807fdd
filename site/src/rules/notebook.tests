import ../log/reader

const lines: List<Text> = [
  "2019-03-04 21:00 <ana> why?",
  "2019-03-04 21:01 <bo> ok",
  "2019-03-04 21:01 <bo> ok",
  "2019-03-04 21:02 <cy> because",
]

fn prints_of(log: [Text]) -> Fingerprints { Fingerprints(reader.read_log(log.join("\n")).messages) }

fn notebook_with(message: Int, parent: Int) -> Notebook {
  prints = prints_of(lines)
  var notebook = Notebook { replies_to: Map() }
  notebook.write(prints.of_message[message], Entry.of(some(:replies_to(parent)), prints))
  notebook
}

test "a correction follows its message into a longer copy, and leaves a repeat of it alone" {
  longer = ["2019-03-01 09:00 <di> hola"] + lines
  expect notebook_with(2, 0).corrections(prints_of(longer))
    == Map.of([3], it => (it, Correction.replies_to(1)))
}

test "a reply whose parent is missing, or now comes after it, starts a conversation" {
  expect notebook_with(3, 0).corrections(prints_of(lines[1..])).get(2)
    == Correction.starts_conversation
  expect notebook_with(3, 0).corrections(prints_of(lines.reversed())).get(0)
    == Correction.starts_conversation
}

test "a correction does nothing to another log" {
  expect notebook_with(3, 0)
    .corrections(prints_of(lines.map(line => line.replace("2019", "2020"))))
    .is_empty()
}

type Few = Int where 0 <= it < 4

test "corrections passed on by file mean the same in a longer copy, however often its lines repeat" (
  said: List<(Few, Few?)>,
  added: Few,
) {
  log = said.map(((words, _)) => "2019-03-04 21:0{words % 2} <ana> ok {words}")
  prints = prints_of(log)
  var notebook = Notebook { replies_to: Map() }, expected = Map<Int, Correction>()
  for message, (_, chosen) in said {
    back = chosen else continue
    is_reply = 0 < back <= message
    correction: Correction = if is_reply {
      :replies_to(message - back)
    } else {
      :starts_conversation
    }

    notebook.write(prints.of_message[message], Entry.of(correction, prints))
    expected[added + message] = if is_reply {
      :replies_to(added + message - back)
    } else {
      :starts_conversation
    }
  }

  longer = List.filled(added, Text("2019-03-03 21:00 <ana> ok 0")) + log + log
  expect from_file(notebook.file_about(prints))?.corrections(prints_of(longer)) == expected
}
