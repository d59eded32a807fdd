// Finds the earlier message that a message quotes.
import ../log/message { Message }
import ./memory { Memory, quotations_of }
import ./names
import ./passages
import ./searches { Search }
import ./words

// For each message, the latest earlier one that has the words it quotes.
pub fn find_all(messages: [Message]) -> List<Int?> {
  spec known = names.keys_of_members(messages)
  claim result.size == messages.size
  claim every quoting, found in result {
    is_outcome(found, searches.of_message(messages[quoting].body, known), messages, quoting)
  }

  // The harm to rule out: a command or an error message is tied to someone who had only quoted it,
  // more than a day before. A source that has a source of its own may have run on from that.
  claim every quoting, found in result {
    if found is some(source) and result.get(source) is some(none) {
      is_reached(source, searches.of_message(messages[quoting].body, known), messages, quoting)
    }
  }

  members = names.keys_of_members(messages)
  prove identical(members, known)
  var memory = Memory(), found = List<Int?>()
  for number, message in messages {
    invariant found.size == number and memory.size() == number and memory.is_true_to(messages)
    invariant every quoting, source in found {
      is_outcome(source, searches.of_message(messages[quoting].body, members), messages, quoting)
    }

    invariant every quoting, it in found {
      if it is some(source) and found.get(source) is some(none) {
        is_reached(source, searches.of_message(messages[quoting].body, members), messages, quoting)
      }
    }

    invariant every earlier, source in found { source is not none or not memory.runs_on(earlier) }

    quoted = memory.first_found(searches.of_message(message.body, members), messages)
    memory.remember(memory.words_of(message.body, quoted, messages))
    found.push(quoted)
  }

  found
}

// A link comes from the first search that finds anything, and there's none only if they all fail.
pub spec fn is_outcome(found: Int?, wanted: [Search], messages: [Message], quoting: Int) -> Bool {
  match found {
    none => every search in wanted { finds_nothing(search, messages, quoting) }
    some(source) => any used, search in wanted {
      is_source(source, search, messages, quoting)
        and every sooner in 0..used { finds_nothing(wanted[sooner], messages, quoting) }
    }
  }
}

pub spec fn finds_nothing(search: Search, messages: [Message], quoting: Int) -> Bool {
  every earlier in 0..quoting { not fits(earlier, search, messages, quoting) }
}

// The source is earlier, and has the words. A later one is passed over only if it has a quotation
// in it, since the words may not be its own.
pub spec fn is_source(source: Int, search: Search, messages: [Message], quoting: Int) -> Bool {
  0 <= source < quoting < messages.size
    and all_words(messages[source]).contains(phrase_of(search))
    and is_allowed(messages[source], search, messages[quoting])
    and every later in source + 1..quoting {
      if fits(later, search, messages, quoting) {
        passages.quoted_in(messages[later].body).size > 0
      }
    }
}

pub spec fn fits(earlier: Int, search: Search, messages: [Message], quoting: Int) -> Bool {
  0 <= earlier < quoting < messages.size
    and has_in_place(all_words(messages[earlier]), search)
    and is_allowed(messages[earlier], search, messages[quoting])
    and is_in_reach(messages[earlier], search, messages[quoting])
}

pub spec fn is_reached(source: Int, wanted: [Search], messages: [Message], quoting: Int) -> Bool {
  0 <= source < quoting < messages.size and any search in wanted {
    all_words(messages[source]).contains(phrase_of(search))
      and is_allowed(messages[source], search, messages[quoting])
      and is_in_reach(messages[source], search, messages[quoting])
  }
}

// This leaves out the words with which a reply runs on, which can be reached too.
pub spec fn is_in_reach(earlier: Message, search: Search, quoting: Message) -> Bool {
  search.reach != :own_words
    or quoting.at <= earlier.at + 24 * 60 * 60
    or has_outside_quotations(earlier, phrase_of(search))
}

pub spec fn has_outside_quotations(message: Message, phrase: [u8]) -> Bool {
  passages.quoted_in(message.body).size == 0
    or places(all_words(message), phrase) > places(quotations_of(message.body), phrase)
}

pub spec fn places(said: [u8], phrase: [u8]) -> Int {
  range_list(0, said.size).count(at => appears_at(said, phrase, at))
}

pub spec fn all_words(message: Message) -> [u8] { " " + words.split(message.body).join(" ") + " " }

pub spec fn phrase_of(search: Search) -> [u8] { " " + search.words.join(" ") + " " }

pub spec fn has_in_place(said: [u8], search: Search) -> Bool {
  said.contains(phrase_of(search))
    and (search.place != :at_end or said.ends_with(phrase_of(search)))
    and (search.place != :alone or said == phrase_of(search))
}

pub spec fn is_allowed(earlier: Message, search: Search, quoting: Message) -> Bool {
  (search.reach != :one_day or quoting.at <= earlier.at + 24 * 60 * 60)
    and (if search.speaker is :named(name) { name.fits(earlier.author) })
    and if search.speaker is :stamped(person, minute_of_day) {
      earlier.person() == person and earlier.at / 60 % (24 * 60) == minute_of_day
    }
}

pub proof fn a_fit_is_found(
  found: Int?,
  wanted: [Search],
  search: Search,
  messages: [Message],
  earlier: Int,
  quoting: Int,
) {
  require is_outcome(found, wanted, messages, quoting)
  require wanted.has(search) and fits(earlier, search, messages, quoting)
  claim found is some(source) and 0 <= source < quoting
}
