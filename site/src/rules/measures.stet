// The figures for one conversation.
import ./archive { Archive }
import ./waits

// `wait` is none if the log dates the reply before what it replies to.
pub data Reply { key message: Int, author: Text, to: Text, wait: Int? }

pub data Measures {
  root: Int,
  size: Int,
  people: List<Text>,    // In the order that they joined in.
  replies: List<Reply>,  // Only those from one person to another.
  median_wait: Int?,
  longest_wait: Int?,
  unanswered: List<Int>,
}

pub fn of_conversation(archive: Archive, message: Int) -> Measures {
  members = archive.threads.around(message)
  replies = members.filter_map(member => reply(archive, member))
  measured = replies.filter_map(it => it.wait)
  var people = List<Text>()
  for member in members { people.push_unique(archive.message(member).author) }

  Measures {
    root: members[0],
    size: members.size,
    people,
    replies,
    median_wait: waits.median(measured),
    longest_wait: measured.max(),
    unanswered: members.filter(member => archive.is_unanswered(member)),
  }
}

// Following up one's own message keeps nobody waiting.
fn reply(archive: Archive, message: Int) -> Reply? {
  author = archive.message(message).author
  to = archive.message(try archive.parent(message)).author
  if author == to {
    none
  } else {
    Reply { message, author, to, wait: archive.wait_for(message) }
  }
}
