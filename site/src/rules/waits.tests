// Each message is given as its author, and the message that it replies to.
fn answers_for(said: [(Str, Int?)]) -> List<Int?> {
  people = said.map(((person, _)) => Text(person))
  linked = said.map(((_, parent)) => Link { parent, reason: :guessed })
  first_answers(people, linked)
}

test "adding to one's own question doesn't answer it, but a reply to the addition does" {
  expect answers_for([("ana", none), ("ana", 0)]) == [none, none]
  expect answers_for([("ana", none), ("ana", 0), ("bo", 1), ("cy", 0)]) == [2, 2, none, none]
}

test "a reply to someone else, in the same conversation, isn't an answer" {
  expect answers_for([("ana", none), ("bo", 0), ("cy", 0)]) == [1, none, none]
}
