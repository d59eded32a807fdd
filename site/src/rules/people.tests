// However its members spell their names from line to line, a chat has to come out the same.
import ../helpers { archive_of }
import ../log/message { Message }
import ./archive { Archive, Chat }
import ./measures

table Person | name_as_usual: Str | in_capitals: Str | in_lower_case: Str {
  accented   | "Raúl"             | "RAÚL"           | "raúl"
  plain      | "Raul"             | "RAUL"           | "raul"
  chino      | "El Ñato"          | "EL ÑATO"        | "el ñato"
  marked     | "_Raul"            | "_RAUL"          | "_raul"
}

type Spelling = usual | capitals | lower_case
type Few = Int where 0 <= it <= 2
type Words = asks | remarks | names(Person) | pastes(Person, Few)
data Said { who: Person, spelling: Spelling, underscores: Few, words: Words }

fn as_spelled(said: Said) -> Text {
  name = match said.spelling {
    :usual => said.who.name_as_usual
    :capitals => said.who.in_capitals
    :lower_case => said.who.in_lower_case
  }

  name + "_".repeat(said.underscores)
}

fn spelled_by(chat: [Said], name_of: fn(Said) -> Text) -> Archive {
  messages = List.filled_by(chat.size, number => {
    body: Text = match chat[number].words {
      :asks => "who has a modem?"
      :remarks => "it works"
      :names(whom) => "{whom.in_lower_case}: try again"
      :pastes(whom, minute) => "[00:0{minute}] <{whom.name_as_usual}> who has a modem?\nI do"
    }

    Message { at: 60 * number, author: name_of(chat[number]), body, source: "" }
  })

  Archive(Frozen.of(Chat(messages)), Map())
}

test "spelling changes no link, answer, wait or count of people" (chat: List<Said>) {
  spelled = spelled_by(chat, as_spelled)
  usual = spelled_by(chat, said => said.who.name_as_usual)
  expect spelled.threads.links == usual.threads.links and spelled.answers == usual.answers

  for message, said in chat {
    if spelled.answers[message] is some(answer) { expect chat[answer].who != said.who }

    measured = measures.of_conversation(spelled, message)
    members = spelled.threads.around(message)
    expect measured.people.size == Set.of(members.map(member => chat[member].who)).size
    expect measured.replies.map(it => it.message) == members.filter(member => {
      spelled.parent(member) is some(parent) and chat[parent].who != chat[member].who
    })
  }
}

test "someone who reconnects under another spelling doesn't answer their own question" {
  asked: List<Text> = [
    "[2019-03-04 21:15] <Raúl> alguien tiene un cable IDE?",
    "[2019-03-04 21:16] <RAÚL_> > alguien tiene un cable IDE?\nlo necesito hoy",
  ]

  expect archive_of(asked).is_unanswered(0)
  expect archive_of(asked + ["[2019-03-04 21:25] <Bo> raúl: yo tengo"]).time_to_answer(0) == 600
  expect archive_of([asked[0], asked[1].replace("RAÚL_", "Raul")]).time_to_answer(0) == 60
}
