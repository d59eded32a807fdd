import ../helpers { archive_of }

// The scripts and the guesser have one author, so this catches a change for the worse, and doesn't
// say how well a real log would do.
test "the page's links mostly agree with how the sample was made" {
  set_time_limit(120s)
  truth = lines()
  archive = archive_of([log()])
  expect archive.chat.messages.map(it => it.body) == truth.map(it => it.body)

  var begun = Set<Int>(), right = 0
  for message, line in truth {
    is_right = match archive.parent(message) {
      some(parent) => truth[parent].conversation == line.conversation
      none => not begun.has(line.conversation)
    }

    if is_right { right += 1 }
    begun.add(line.conversation)
  }

  expect 100 * right >= 98 * truth.size
}
