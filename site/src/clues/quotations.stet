// Finds the earlier message that a message quotes.
import ../log/message { Message }
import ./memory { Memory }
import ./passages
import ./searches { Search }
import ./words

// For each message, the latest earlier one that has the words it quotes.
pub fn find_all(messages: [Message]) -> List<Int?> {
  claim result.size == messages.size
  claim every quoting, found in result {
    is_outcome(found, searches.of_message(messages[quoting].body), messages, quoting)
  }

  var memory = Memory(), found = List<Int?>()
  for number, message in messages {
    invariant found.size == number and memory.size() == number and memory.is_true_to(messages)
    invariant every quoting, source in found {
      is_outcome(source, searches.of_message(messages[quoting].body), messages, quoting)
    }

    quoted = memory.first_found(searches.of_message(message.body), messages)
    memory.remember(memory.words_of(message.body, quoted is not none, messages))
    found.push(quoted)
  }

  found
}

// A link comes from the first search that finds anything, and there's none only if they all fail.
pub spec fn is_outcome(found: Int?, wanted: [Search], messages: [Message], quoting: Int) -> Bool {
  match found {
    none => every search in wanted { finds_nothing(search, messages, quoting) }
    some(source) => any used, search in wanted {
      is_source(source, search, messages, quoting)
        and every sooner in 0..used { finds_nothing(wanted[sooner], messages, quoting) }
    }
  }
}

pub spec fn finds_nothing(search: Search, messages: [Message], quoting: Int) -> Bool {
  every earlier in 0..quoting { not fits(earlier, search, messages, quoting) }
}

// The source is earlier, and has the words. A later one is passed over only if it has a quotation
// in it, since the words may not be its own.
pub spec fn is_source(source: Int, search: Search, messages: [Message], quoting: Int) -> Bool {
  0 <= source < quoting < messages.size
    and all_words(messages[source]).contains(phrase_of(search))
    and is_allowed(messages[source], search, messages[quoting])
    and every later in source + 1..quoting {
      if fits(later, search, messages, quoting) {
        passages.quoted_in(messages[later].body).size > 0
      }
    }
}

pub spec fn fits(earlier: Int, search: Search, messages: [Message], quoting: Int) -> Bool {
  0 <= earlier < quoting < messages.size
    and has_in_place(all_words(messages[earlier]), search)
    and is_allowed(messages[earlier], search, messages[quoting])
}

pub spec fn all_words(message: Message) -> [u8] { " " + words.split(message.body).join(" ") + " " }

pub spec fn phrase_of(search: Search) -> [u8] { " " + search.words.join(" ") + " " }

pub spec fn has_in_place(said: [u8], search: Search) -> Bool {
  said.contains(phrase_of(search))
    and (search.place != :at_end or said.ends_with(phrase_of(search)))
    and (search.place != :alone or said == phrase_of(search))
}

pub spec fn is_allowed(earlier: Message, search: Search, quoting: Message) -> Bool {
  (not search.is_recent or quoting.at <= earlier.at + 24 * 60 * 60)
    and (if search.speaker is :called(name) { words.call_name(earlier.author) == name })
    and if search.speaker is :stamped(author, minute_of_day) {
      earlier.author == author and earlier.at / 60 % (24 * 60) == minute_of_day
    }
}

pub proof fn a_fit_is_found(
  found: Int?,
  wanted: [Search],
  search: Search,
  messages: [Message],
  earlier: Int,
  quoting: Int,
) {
  require is_outcome(found, wanted, messages, quoting)
  require wanted.has(search) and fits(earlier, search, messages, quoting)
  claim found is some(source) and 0 <= source < quoting
}
