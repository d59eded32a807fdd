// Members act at random on a drawn chat. What the page then shows is compared with a plain model,
// which is written from the rules alone.
import ../helpers { archive_with, make_change, passed_on }
import ../log/message { Message }
import ./archive { Chat }
import ./notebook { Notebook }
import ./saving

const size = 7

type Number = Int where 0 <= it < size
type Person = ana | bo | cy
data Line { who: Person, is_shouted: Bool, asks: Bool, thanks: Bool, quotes: Number? }

type Step =
  | correct(Number, parent: Number)
  | remove_correction(Number)
  | mark(Number, Bool?)
  | choose(Number, Number)
  | nobody(Number)
  | remove_choice(Number)

// A parent of none starts a conversation, and an answer of none is nobody.
data Model {
  parents: Map<Int, Int?> = Map(),
  questions: Map<Int, Bool> = Map(),
  answers: Map<Int, Int?> = Map(),
}

// The lines are three days apart, so the page has only their quotations to go by.
fn log_of(lines: [Line]) -> Frozen<Fingerprints> {
  messages = List.filled_by(size, n => {
    line = lines[n]
    author = if line.is_shouted { line.who.name.upper_ascii() + "_" } else { Text(line.who.name) }
    quotation = line.quotes.map(other => "> this is line {other}\n") else ""
    thanks = if line.thanks { ", gracias" } else { "" }
    body = "{quotation}this is line {n}{thanks}{if line.asks { "?" } else { "" }}"
    Message { at: n * 3 * 86_400, author, body, source: body }
  })

  Frozen.of(Fingerprints(Frozen.of(Chat(messages))))
}

fn Model.parent(self, chat: Chat, message: Int) -> Int? {
  if @parents.has(message) { @parents[message] } else { chat.quoted[message] }
}

// Every message above this one in its chain of replies.
fn Model.above(self, chat: Chat, message: Int) -> List<Int> {
  parent = @parent(chat, message) else return []
  @above(chat, parent) + [parent]
}

fn Model.is_question(self, lines: [Line], message: Int) -> Bool {
  @questions.get(message) else lines[message].asks
}

fn Model.root(self, chat: Chat, message: Int) -> Int { @above(chat, message).first() else message }

// The question that a message is a thanks for.
fn Model.thanked_for(self, chat: Chat, lines: [Line], message: Int) -> Int? {
  if not lines[message].thanks or @is_question(lines, message) { return none }
  List.filled_by(message, n => n).last_where(earlier => {
    @is_question(lines, earlier)
      and lines[earlier].who == lines[message].who
      and @root(chat, earlier) == @root(chat, message)
  })
}

fn Model.thanked(self, chat: Chat, lines: [Line], question: Int) -> Int? {
  List
    .filled_by(size, n => n)
    .filter(message => @thanked_for(chat, lines, message) == question)
    .filter_map(message => @parent(chat, message))
    .last_where(it => lines[it].who != lines[question].who and @above(chat, it).has(question))
}

fn Model.answer(self, chat: Chat, lines: [Line], question: Int) -> Int? {
  if @answers.has(question) {
    chosen = try @answers[question]
    if @above(chat, chosen).has(question) { return chosen }
  }

  if @thanked(chat, lines, question) is some(thanked) { return thanked }

  asker = lines[question].who
  List.filled_by(size, n => n).first_where(reply => {
    above = @above(chat, reply)
    lines[reply].who != asker
      and above.has(question)
      and above.all(it => it < question or lines[it].who == asker)
  })
}

type Member { book: Notebook = Notebook(), model: Model = Model {} }

// Takes the step in the model, and returns the notes that the page would write for it.
fn Member.notes_for(
  edit self,
  step: Step,
  prints: Frozen<Fingerprints>,
  lines: [Line],
) -> List<Note> {
  match step {
    :correct(message, parent) => {
      @model.parents[message] = if parent < message { parent } else { none }
      correction: Correction = if parent < message {
        :replies_to(parent)
      } else {
        :starts_conversation
      }

      [of_link(prints, message, correction)]
    }
    :remove_correction(message) => {
      @model.parents.swap_remove(message)
      [of_link(prints, message, none)]
    }
    :mark(message, mark) => {
      @model.questions.swap_remove(message)
      if mark is some(is_question) { @model.questions[message] = is_question }
      [of_question(prints, message, mark)]
    }
    :choose(one, other) => {
      (question, answer) = (min(one, other), max(one, other))
      if lines[question].who == lines[answer].who { return [] }
      if not @model.above(prints.chat, answer).has(question) { @model.parents[answer] = question }
      @model.answers[question] = answer
      of_choice(archive_with(@book, prints), prints, question, answer)
    }
    :nobody(question) => {
      @model.answers[question] = none
      [of_answer(prints, question, :no)]
    }
    :remove_choice(question) => {
      @model.answers.swap_remove(question)
      [of_answer(prints, question, :blank)]
    }
  }
}

fn Member.expect_as_modeled(self, prints: Frozen<Fingerprints>, lines: [Line]) {
  (archive, chat) = (archive_with(@book, prints), prints.chat)
  for message in 0..size {
    is_question = @model.is_question(lines, message)
    answer = @model.answer(chat, lines, message)
    expect archive.parent(message) == @model.parent(chat, message)
    expect archive.is_question[message] == is_question
    if is_question { expect archive.answers[message] == answer }

    has_choice = @model.answers.has(message)
    holds = has_choice and is_question and @model.answers[message] == answer
    expect archive.thanked_answer(message)
      == if holds { none } else { @model.thanked(chat, lines, message) }
    expect archive.is_set_aside(message) == (has_choice and not holds)
    expect archive.chosen_answer(message) == if holds { answer } else { none }
  }
}

fn member_after(steps: [Step], prints: Frozen<Fingerprints>, lines: [Line]) -> Member {
  var member = Member {}
  for step in steps {
    notes = member.notes_for(step, prints, lines)
    before = copy member.book
    made = make_change(notes, edit member.book, prints)
    member.expect_as_modeled(prints, lines)

    var undone = copy member.book
    if made is some(change) { saving.undo(change, edit undone) }
    expect undone == before
  }

  member
}

test "marks, corrections, Undo and another member's file agree with a plain model" (
  lines: [Line; size],
  own_steps: List<Step>,
  their_steps: List<Step>,
) {
  prints = log_of(lines)
  var own = member_after(own_steps, prints, lines)
  theirs = member_after(their_steps, prints, lines)

  _ = saving.add_file(passed_on(theirs.book, prints), edit own.book, prints)
  for message, it in theirs.model.parents { _ = own.model.parents.get_or_insert(message, it) }
  for message, it in theirs.model.questions { _ = own.model.questions.get_or_insert(message, it) }
  for message, it in theirs.model.answers { _ = own.model.answers.get_or_insert(message, it) }
  own.expect_as_modeled(prints, lines)
}

// Few drawn chats have a thanks that fits, so here every other line is the asker's, and all thank.
type Back = Int where 1 <= it <= 2

test "a conversation that's full of thanks agrees with the model" (
  backs: [Back; size],
  people: [Person; size],
  steps: List<Step>,
) {
  for second_question in 0..size {
    lines = List.filled_by(size, n => Line {
      who: if n % 2 == 0 { people[0] } else { people[n] },
      is_shouted: n == 4,
      asks: n == 0 or n == second_question,
      thanks: true,
      quotes: Number.of(n - backs[n]),
    })

    prints = log_of(lines)
    Member {}.expect_as_modeled(prints, lines)
    _ = member_after(steps.first_items(4), prints, lines)
  }
}
