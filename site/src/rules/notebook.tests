import ../log/reader

const lines: List<Text> = [
  "2019-03-04 21:00 <ana> why?",
  "2019-03-04 21:01 <bo> ok",
  "2019-03-04 21:01 <bo> ok",
  "2019-03-04 21:02 <cy> because",
]

fn prints_of(log: [Text]) -> Fingerprints { Fingerprints(reader.read_log(log.join("\n")).messages) }

fn notebook_with(message: Int, parent: Int) -> Notebook {
  prints = prints_of(lines)
  var notebook = Notebook { replies_to: Map() }
  notebook.write(prints.of_message[message], Entry.of(some(:replies_to(parent)), prints))
  notebook
}

test "a correction follows its message into a longer copy, and leaves a repeat of it alone" {
  longer = ["2019-03-01 09:00 <di> hola"] + lines
  expect notebook_with(2, 0).corrections(prints_of(longer))
    == Map.of([3], it => (it, Correction.replies_to(1)))
}

test "a reply whose parent is missing, or now comes after it, starts a conversation" {
  expect notebook_with(3, 0).corrections(prints_of(lines[1..])).get(2)
    == Correction.starts_conversation
  expect notebook_with(3, 0).corrections(prints_of(lines.reversed())).get(0)
    == Correction.starts_conversation
}

test "a correction does nothing to another log" {
  expect notebook_with(3, 0)
    .corrections(prints_of(lines.map(line => line.replace("2019", "2020"))))
    .is_empty()
}
