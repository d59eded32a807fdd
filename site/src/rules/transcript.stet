// A conversation as text, to save.
import ../log/message { Message }
import ./threads { Threads }

// The log's own lines for the conversation that `chosen` is in, and nothing else.
pub fn of_conversation(messages: [Message], threads: Threads, chosen: Int) -> Text {
  require messages.size == threads.links.size and 0 <= chosen < messages.size

  // Threads promises that these members are the whole conversation, in the log's order.
  claim result.bytes == threads.members[threads.conversation_of[chosen]].flat_map(member => {
    messages[member].source.bytes + ['\n']
  })

  of_messages(messages, threads.around(chosen))
}

pub fn of_messages(messages: [Message], members: [Int]) -> Text {
  proved require every member in members { 0 <= member < messages.size }
  claim result.bytes == members.flat_map(member => messages[member].source.bytes + ['\n'])

  var text = ""
  for member in members {
    text.add(messages[member].source)
    text.push('\n')
  }

  text
}
