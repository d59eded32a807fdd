// The figures for one conversation.
import ../log/message { Message, person_named }
import ./archive { Archive }
import ./waits

// `wait` is none if the log's clock was wrong for the reply, or for what it replies to.
pub data Reply { key message: Int, author: Text, to: Text, wait: Int? }

pub data Measures {
  root: Int,
  size: Int,
  people: List<Text>,    // In the order that they joined in, and as each was first spelled.
  replies: List<Reply>,  // Only those from one person to another.
  median_wait: Int?,
  longest_wait: Int?,
  unanswered: List<Int>,
}

spec fn is_to_another(archive: Archive, message: Int) -> Bool {
  0 <= message < archive.chat.messages.size
    and archive.threads.links[message].parent is some(parent)
    and archive.chat.messages[parent].person() != archive.chat.messages[message].person()
}

spec fn is_true_to_log(row: Reply, archive: Archive) -> Bool {
  0 <= row.message < archive.chat.messages.size
    and archive.threads.links[row.message].parent is some(parent)
    and row.author == archive.chat.messages[row.message].author
    and row.to == archive.chat.messages[parent].author
    and row.wait == archive.seconds_between(parent, row.message)
}

// Everyone who spoke is there once, under a name that they used.
spec fn names_each_once(people: [Text], messages: [Message], members: [Int]) -> Bool {
  (every member in members { 0 <= member < messages.size })
    and (every name in people {
      any member in members { messages[member].author == name }
    })
    and every person: Text {
      people.count(name => person_named(name) == person)
        == Int(any member in members { messages[member].person() == person })
    }
}

pub fn of_conversation(archive: Archive, message: Int) -> Measures {
  require 0 <= message < archive.chat.messages.size
  spec listed = archive.threads.members[archive.threads.conversation_of[message]]
  claim result.size == listed.size
  claim listed.has(result.root) and archive.threads.links[result.root].parent is none

  // Each reply from one person to another is there once, in the log's order, with its own wait.
  claim result.replies.map(it => it.message)
    == listed.filter(member => is_to_another(archive, member))
  claim every it in result.replies { is_true_to_log(it, archive) }

  // The two figures are of just those waits.
  claim waits.is_median(result.median_wait, result.replies.filter_map(it => it.wait))
  claim every it in result.replies {
    if it.wait is some(wait) { result.longest_wait is some(longest) and wait <= longest }
  }

  claim result.longest_wait is none or any it in result.replies { it.wait == result.longest_wait }

  claim result.unanswered
    == listed.filter(member => archive.is_question[member] and archive.answers[member] is none)
  claim names_each_once(result.people, archive.chat.messages, listed)

  members = archive.threads.around(message)
  replies = members.filter_map(member => reply(archive, member))
  measured = replies.filter_map(it => it.wait)
  Measures {
    root: members[0],
    size: members.size,
    people: people_in(archive.chat.messages, members),
    replies,
    median_wait: waits.median(measured),
    longest_wait: measured.max(),
    unanswered: members.filter(member => archive.is_unanswered(member)),
  }
}

fn people_in(messages: [Message], members: [Int]) -> List<Text> {
  proved require every member in members { 0 <= member < messages.size }
  claim names_each_once(result, messages, members)

  var seen = Set<Text>(), people = List<Text>()
  for done, member in members {
    invariant names_each_once(people, messages, members[..done])
    invariant every person: Text {
      seen.has(person) == people.any(name => person_named(name) == person)
    }

    if seen.add(messages[member].person()) { people.push(messages[member].author) }
  }

  people
}

// Following up one's own message keeps nobody waiting.
fn reply(archive: Archive, message: Int) -> Reply? {
  said = archive.message(message)
  to = archive.message(try archive.parent(message))
  if said.person() == to.person() {
    none
  } else {
    Reply { message, author: said.author, to: to.author, wait: archive.wait_for(message) }
  }
}
