// Finds messages by their words or their author, ignoring case and accents.
import text_search
import ../log/message { Message }

pub type Index { folded: List<Text> }

pub fn Index.new(messages: [Message]) -> Index {
  Index { folded: messages.map(message => text_search.fold("{message.author} {message.body}")) }
}

// The messages before `end` that have every word that was typed, the latest first.
pub fn Index.find(self, typed: Str, end: Int) -> List<Int> {
  require 0 <= end <= @folded.size
  claim every message in result { 0 <= message < end }

  wanted = words_of(typed)
  var found = List<Int>()
  for message in reverse 0..end {
    if wanted.all(word => @has(message, word)) { found.push(message) }
  }

  found
}

// The later messages by other people that have every word that was typed, the earliest first.
pub fn Index.find_answers(self, typed: Str, question: Int, messages: [Message]) -> List<Int> {
  require 0 <= question < messages.size == @folded.size
  claim every answer in result {
    question < answer < messages.size and messages[answer].person() != messages[question].person()
  }

  wanted = words_of(typed)
  asker = messages[question].person()
  var found = List<Int>()
  for message in question + 1..messages.size {
    if wanted.all(word => @has(message, word)) and messages[message].person() != asker {
      found.push(message)
    }
  }

  found
}

pub fn words_of(typed: Str) -> List<Text> {
  query = text_search.fold(typed)
  query.words().list().map(word => Text(word))
}

// Takes a word from `words_of`.
pub fn Index.has(self, message: Int, word: Str) -> Bool { @folded[message].contains(word) }
