// A log with all that's been worked out about it.
import ../clues/asking
import ../clues/guesses
import ../clues/names
import ../clues/passages { Passage }
import ../clues/quotations
import ../clues/searches
import ../log/clock
import ../log/files
import ../log/message { Message, Seconds, day }
import ./links { Correction, Evidence, Guess }
import ./marks { Choice, Marks, can_answer }
import ./thanks { Talk }
import ./threads { Threads }
import ./waits

// The part that's slow to work out, and that members don't change. Each list is by message.
pub type Chat {
  pub readonly messages: List<Message>,
  pub readonly people: List<Text>,
  pub readonly times: List<Seconds>,  // Where the strip puts each one. These never go back.
  pub readonly reads_as_question: List<Bool>,
  pub readonly says_thanks: List<Bool>,  // Even if it's a question, since a mark can change that.
  pub readonly quoted: List<Int?>,
  pub readonly guessed: List<Guess?>,
}
  claim @quoted.size == @messages.size and @guessed.size == @messages.size
  claim @times.size == @messages.size and @reads_as_question.size == @messages.size
  claim @says_thanks.size == @messages.size and @people.size == @messages.size
  claim every number, person in @people { person == @messages[number].person() }
  claim every later in 0..@times.size {
    every earlier in 0..later { @times[earlier] <= @times[later] }
  }

pub fn Chat.new(take messages: List<Message>) -> Chat {
  // No message is dropped, moved or reworded, and each keeps what was found out about it.
  claim result.messages == old messages
  claim result.quoted == quotations.find_all(old messages)
  claim every number in 0..result.messages.size {
    body = result.messages[number].body
    source = source_of(number, result.messages, result.quoted)
    result.reads_as_question[number] == asking.is_question(body, source: source)
      and result.says_thanks[number] == asking.says_thanks(body, source: source)
  }

  quoted = quotations.find_all(messages)
  Chat {
    people: messages.map(message => message.person()),
    times: clock.steady(messages.map(message => message.at)),
    reads_as_question: List.filled_by(messages.size, number => {
      asking.is_question(messages[number].body, source: source_of(number, messages, quoted))
    }),
    says_thanks: List.filled_by(messages.size, number => {
      asking.says_thanks(messages[number].body, source: source_of(number, messages, quoted))
    }),
    guessed: guesses.guess_all(messages, quoted),
    quoted,
    messages,
  }
}

// The words of the message that this one quotes.
fn source_of(number: Int, messages: [Message], quoted: [Int?]) -> Str? {
  messages[try quoted[number]].body
}

// A log is the text of each of its files. A paste is one file.
pub fn Chat.read(log: [Text]) -> Chat {
  claim result.messages == files.read(log).messages

  Chat(files.read(log).messages)
}

pub type Archive {
  pub readonly chat: Frozen<Chat>,
  pub readonly threads: Threads,
  pub readonly marked: Marks,
  pub readonly is_question: List<Bool>,  // For each message, as it's marked or else as it reads.
  pub readonly thanked: List<Int?>,      // For each question, even if a member says otherwise.
  pub readonly answers: List<Int?>,      // For each message: chosen, thanked or the first reply.
}
  claim @threads.links.size == @chat.messages.size and @answers.size == @chat.messages.size
  claim @is_question.size == @chat.messages.size and @thanked.size == @chat.messages.size
  // The harm to rule out: someone answers themselves, too soon or from another conversation.
  claim every question, found in @answers {
    if found is some(answer) { can_answer(answer, question, @chat.people, @threads.links) }
  }

pub fn Archive.new(
  chat: Frozen<Chat>,
  corrections: Map<Int, Correction>,
  marked: Marks = Marks {},
) -> Archive {
  claim identical(result.chat, chat) and identical(result.marked, marked)

  // A mark outranks the page's reading.
  claim every message, is_question in result.is_question {
    is_question == (marked.is_question.get(message) else chat.reads_as_question[message])
  }

  // Thanks go by the questions as marked, and by the links as corrected.
  claim every question, answer in result.thanked {
    Talk {
      people: chat.people,
      threads: result.threads,
      is_question: result.is_question,
      says_thanks: chat.says_thanks,
    }.is_thanked(answer, question)
  }

  // A choice decides if it fits. Otherwise a thanks does, or else the first reply.
  claim every message, answer in result.answers {
    answer == match marked.answers.get(message) {
      some(:nobody) if result.is_question[message] => none
      some(:message(chosen))
        if result.is_question[message]
          and can_answer(chosen, message, chat.people, result.threads.links) => some(chosen)
      _ if result.thanked[message] is some(thanked) => some(thanked)
      else => waits.first_answers(chat.people, result.threads.links)[message]
    }
  }

  // Each message is linked by its own correction, quotation and guess, whatever is marked.
  claim every message, link in result.threads.links {
    link == links.choose(message, Evidence {
      correction: corrections.get(message),
      quoted: chat.quoted[message],
      guess: chat.guessed[message],
    })
  }

  evidence = List.filled_by(chat.messages.size, message => Evidence {
    correction: corrections.get(message),
    quoted: chat.quoted[message],
    guess: chat.guessed[message],
  })

  threads = Threads(evidence)
  is_question = List.filled_by(chat.messages.size, message => {
    marked.is_question.get(message) else chat.reads_as_question[message]
  })

  talk = Talk { people: chat.people, threads, is_question, says_thanks: chat.says_thanks }
  thanked = thanks.answers(talk)
  first = waits.first_answers(chat.people, threads.links)
  answers = List.filled_by(chat.messages.size, message => {
    choice = if is_question[message] { marked.answers.get(message) } else { none }
    found = if thanked[message] is none { first[message] } else { thanked[message] }
    marks.answer_to(message, choice, found, chat.people, threads)
  })

  Archive { chat, threads, marked, is_question, thanked, answers }
}

// The harm to rule out: a member quotes words that were said, and the page goes by a guess.
pub proof fn a_quotation_is_never_left_to_a_guess(
  chat: Frozen<Chat>,
  corrections: Map<Int, Correction>,
  quoting: Int,
  passage: Passage,
  earlier: Int,
) {
  require chat.quoted == quotations.find_all(chat.messages)
  require 0 <= earlier < quoting < chat.messages.size and not corrections.has(quoting)
  require passages.quoted_in(chat.messages[quoting].body).has(passage)
    and searches.is_explicit(passage)
  require quotations.all_words(chat.messages[earlier])
    .contains(" " + searches.quoted_words(passage.text).join(" ") + " ")

  // It was said within a day, or the line has a name, or three words or more weren't just quoted.
  require chat.messages[quoting].at <= chat.messages[earlier].at + day
    or (passage.is_line and passages.is_pasted(passage.text))
    or (searches.quoted_words(passage.text).size >= 3
      and quotations.has_outside_quotations(
        chat.messages[earlier],
        " " + searches.quoted_words(passage.text).join(" ") + " ",
      ))

  // It doesn't run out of memory.
  require searches.of_message(
    chat.messages[quoting].body,
    names.keys_of_members(chat.messages),
  ) returns _
  claim Archive(chat, corrections).threads.links[quoting].reason == :quoted

  wanted = searches.of_message(chat.messages[quoting].body, names.keys_of_members(chat.messages))
  plain = searches.plain_search(passage)
  quotations.a_fit_is_found(chat.quoted[quoting], wanted, plain, chat.messages, earlier, quoting)
}

// The harm to rule out: a thanks overrules a member, or is shown as a member's choice.
pub proof fn a_mark_outranks_any_thanks(
  chat: Frozen<Chat>,
  corrections: Map<Int, Correction>,
  marked: Marks,
  question: Int,
) {
  require 0 <= question < chat.messages.size

  spec shown = Archive(chat, corrections, marked: marked)
  spec is_outranked = marked.is_question.get(question) == false
    or marked.answers.get(question) is some(:nobody)
    or (marked.answers.get(question) is some(:message(chosen))
      and can_answer(chosen, question, chat.people, shown.threads.links))

  claim shown.thanked_answer(question) == if is_outranked { none } else { shown.thanked[question] }
  claim if shown.thanked_answer(question) is some(answer) {
    shown.answers[question] == answer and shown.chosen_answer(question) is none
  }
}

pub fn Archive.message(self, message: Int) -> read Message { @chat.messages[message] }

pub fn Archive.parent(self, message: Int) -> Int? { @threads.links[message].parent }

// The message that began this one's conversation.
pub fn Archive.root(self, message: Int) -> Int { @threads.around(message)[0] }

pub fn Archive.is_unanswered(self, message: Int) -> Bool {
  @is_question[message] and @answers[message] is none
}

// The answer that a member chose for a question, unless that's set aside.
pub fn Archive.chosen_answer(self, message: Int) -> Int? {
  require 0 <= message < @chat.messages.size
  claim if result is some(answer) {
    @is_question[message]
      and @marked.answers.get(message) == Choice.message(answer)
      and can_answer(answer, message, @chat.people, @threads.links)
  }

  some(:message(chosen)) = @marked.answers.get(message) else return none
  if @is_question[message] and @answers[message] == chosen { chosen } else { none }
}

// The answer that a question's asker thanked, unless a member's choice outranks it.
pub fn Archive.thanked_answer(self, message: Int) -> Int? {
  require 0 <= message < @chat.messages.size

  answer = try @thanked[message]
  if @answers[message] == answer and @chosen_answer(message) is none { answer } else { none }
}

// Whether a member has said who answered this, or that nobody did, and that doesn't fit for now.
pub fn Archive.is_set_aside(self, message: Int) -> Bool {
  match @marked.answers.get(message) {
    none => false
    some(:nobody) => not @is_question[message]
    some(_) => @chosen_answer(message) is none
  }
}

// How long a question waited for its answer.
pub fn Archive.time_to_answer(self, message: Int) -> Int? {
  require 0 <= message < @chat.messages.size
  claim result
    == if @is_question[message] { @seconds_between(message, @answers[message]) } else { none }
  claim @is_within_log(result)

  if not @is_question[message] { return none }
  @wait_between(message, try @answers[message])
}

// How long after its parent a reply came.
pub fn Archive.wait_for(self, reply: Int) -> Int? {
  require 0 <= reply < @chat.messages.size
  claim result == @seconds_between(@threads.links[reply].parent, reply)
  claim @is_within_log(result)

  @wait_between(try @parent(reply), reply)
}

// The strip goes by the dates that can be believed. If the stamps are much further apart than it
// has them, one is a stray.
fn Archive.wait_between(self, first: Int, second: Int) -> Int? {
  wait = try waits.wait_between(@message(first), @message(second))
  if wait > @chat.times[second] - @chat.times[first] + day { none } else { wait }
}

// By the log's own stamps, and not by where the strip puts them. It's none if either message is
// missing, if they're dated the wrong way round, or if a stray date adds more than a day.
pub spec fn Archive.seconds_between(self, first: Int?, second: Int?) -> Int? {
  seconds = (try @chat.messages.get(try second)).at - (try @chat.messages.get(try first)).at
  on_strip = (try @chat.times.get(try second)) - (try @chat.times.get(try first))
  if 0 <= seconds <= on_strip + 24 * 60 * 60 { seconds } else { none }
}

// The harm to rule out: a stray date makes someone seem to have waited longer than the log lasts.
spec fn Archive.is_within_log(self, wait: Int?) -> Bool {
  if wait is some(seconds)
      and @chat.times.first() is some(first)
      and @chat.times.last() is some(last) {
    seconds <= last - first + day
  } else {
    true
  }
}
