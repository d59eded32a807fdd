// Finds messages by their words or their author, ignoring case and accents.
import text_search
import ../log/message { Message }

pub type Index { folded: List<Text> }

pub fn Index.new(messages: [Message]) -> Index {
  Index { folded: messages.map(message => text_search.fold("{message.author} {message.body}")) }
}

// The messages before `end` that have every word that was typed, the latest first.
pub fn Index.find(self, typed: Str, end: Int) -> List<Int> {
  require 0 <= end <= @folded.size
  claim every message in result { 0 <= message < end }

  query = text_search.fold(typed)
  wanted = query.words().list()
  var found = List<Int>()
  for message in reverse 0..end {
    if wanted.all(word => @folded[message].contains(word)) { found.push(message) }
  }

  found
}
