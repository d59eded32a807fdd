// Follows the links to divide a log into conversations.
import ./links { Evidence, Link, is_under }

// A message that's `length` replies further up a chain. One that replies to nothing has itself.
data Shortcut { to: Int, length: Int }

// Conversations are numbered in the order that they began. Other files can't write these fields,
// so the claims hold for every Threads in the program.
pub type Threads {
  pub readonly links: List<Link>,           // For each message.
  pub readonly conversation_of: List<Int>,  // For each message.
  pub readonly members: List<List<Int>>,    // For each conversation.
  shortcuts: List<Shortcut>,                // For each message.
}
  claim @conversation_of.size == @links.size and @shortcuts.size == @links.size
  // Every message belongs to exactly one conversation: it's listed in its own, and in no other.
  claim every message, own in @conversation_of {
    0 <= own < @members.size and @members[own].has(message)
  }
  claim every conversation, listed in @members {
    every message in listed {
      0 <= message < @links.size and @conversation_of[message] == conversation
    }
  }
  // A conversation is never empty, and lists its messages once each, in the log's order.
  claim every listed in @members {
    listed.size > 0 and every i in 1..listed.size { listed[i - 1] < listed[i] }
  }
  // A reply comes after what it replies to, and is never parted from it.
  claim every message, link in @links {
    if link.parent is some(parent) {
      0 <= parent < message and @conversation_of[parent] == @conversation_of[message]
    }
  }
  // Unrelated messages are never lumped together: one that replies to nothing opens its
  // conversation.
  claim every message, link in @links {
    if link.parent is none { @members[@conversation_of[message]][0] == message }
  }
  claim every message, it in @shortcuts {
    if @links[message].parent is none { it.to == message } else { is_under(message, it.to, @links) }
  }

// Takes the evidence about each message of a log.
pub fn Threads.new(evidence: [Evidence]) -> Threads {
  claim result.links.size == evidence.size
  claim every message, known in evidence { result.links[message] == links.choose(message, known) }

  var threads = Threads { links: [], conversation_of: [], members: [], shortcuts: [] }
  for message, known in evidence { threads.add(links.choose(message, known)) }
  threads
}

fn Threads.add(edit self, link: Link) {
  proved require if link.parent is some(parent) { 0 <= parent < @links.size }
  claim @links == old @links + [link]

  message = @links.size
  if link.parent is some(parent) {
    conversation = @conversation_of[parent]
    @members[conversation].push(message)
    @conversation_of.push(conversation)
    @shortcuts.push(shortcut_through(parent, @shortcuts))
  } else {
    @conversation_of.push(@members.size)
    @members.push([message])
    @shortcuts.push(Shortcut { to: message, length: 0 })
  }

  @links.push(link)

  spec above = link.parent else message
  proof links.chains_meet(above, @shortcuts[above].to, @shortcuts[message].to, @links)
}

// Two shortcuts of one length join up, so a few dozen steps climb any chain. Every thanks needs a
// climb, and in a busy room one chain can run for years.
fn shortcut_through(parent: Int, shortcuts: [Shortcut]) -> Shortcut {
  first = shortcuts[parent]
  second = shortcuts[first.to]
  if first.length == second.length {
    Shortcut { to: second.to, length: 1 + first.length + second.length }
  } else {
    Shortcut { to: parent, length: 1 }
  }
}

// The whole conversation that a message is in.
pub fn Threads.around(self, message: Int) -> [Int] { @members[@conversation_of[message]] }

pub fn Threads.is_under(self, reply: Int, message: Int) -> Bool {
  require 0 <= reply < @links.size and 0 <= message
  claim result == is_under(reply, message, @links)

  var reached = reply
  while reached > message {
    invariant is_under(reply, message, @links) == is_under(reached, message, @links)

    parent = @links[reached].parent else return false
    further = @shortcuts[reached].to
    proof links.chains_meet(reached, further, message, @links)
    reached = if further >= message { further } else { parent }
    if reached == message { return true }
  }

  false
}
