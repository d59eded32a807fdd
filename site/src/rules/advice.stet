// The questions whose answers were chosen by a member or thanked by the asker, to list and to save.
import ../wording
import ./archive { Archive }
import ./search { Index }
import ./threads { Threads }
import ./transcript

pub data Advice { key question: Int, answer: Int, is_thanked: Bool = false }

// The latest question comes first.
pub fn all(archive: Archive) -> List<Advice> {
  claim every it in result {
    if it.is_thanked {
      archive.thanked_answer(it.question) == it.answer
    } else {
      archive.chosen_answer(it.question) == it.answer
    }
  }

  claim every question in 0..archive.chat.messages.size {
    if archive.chosen_answer(question) is some(answer) { result.has(Advice { question, answer }) }
  }

  claim every question in 0..archive.chat.messages.size {
    if archive.thanked_answer(question) is some(answer) {
      result.has(Advice { question, answer, is_thanked: true })
    }
  }

  claim every i in 1..result.size { result[i - 1].question > result[i].question }

  var found = List<Advice>()
  for question in reverse 0..archive.chat.messages.size {
    if archive.chosen_answer(question) is some(answer) {
      found.push(Advice { question, answer })
    } else if archive.thanked_answer(question) is some(answer) {
      found.push(Advice { question, answer, is_thanked: true })
    }
  }

  found
}

// Those that have every word that was typed, in the question or the answer.
pub fn matching(entries: [Advice], typed: Str, index: Index) -> List<Advice> {
  wanted = search.words_of(typed)
  entries.filter(
    it => wanted.all(word => index.has(it.question, word) or index.has(it.answer, word))
  )
}

// The question, the replies that lead from it to the answer, and the answer.
fn Advice.chain(self, threads: Threads) -> List<Int> {
  require 0 <= @question < @answer < threads.links.size
  claim result.first() == @question and result.last() == @answer
  claim every message in result { 0 <= message < threads.links.size }
  claim every i in 1..result.size { threads.links[result[i]].parent == result[i - 1] }

  // The harm to rule out: advice is passed on with its lines out of order, or one of them twice.
  claim every i in 1..result.size { result[i - 1] < result[i] }

  var upward: List<Int> = [@answer], reached = @answer
  while reached != @question {
    invariant upward.first() == @answer and upward.last() == reached
    invariant every i in 1..upward.size { threads.links[upward[i - 1]].parent == upward[i] }

    reached = threads.links[reached].parent else panic("an answer is under its question")
    upward.push(reached)
  }

  upward.reversed()
}

fn Advice.text(self, archive: Archive) -> Text {
  require 0 <= @question < @answer < archive.chat.messages.size
  spec messages = archive.chat.messages
  claim result.bytes
    == "== "
      + wording.date(messages[@question].at)
      + " ==\n"
      + @chain(archive.threads).flat_map(it => messages[it].source.bytes + ['\n'])

  heading = "== {wording.date(archive.message(@question).at)} ==\n"
  heading + transcript.of_messages(archive.chat.messages, @chain(archive.threads))
}

// In the log's order of their questions, with a blank line between them.
pub fn file_of(entries: [Advice], archive: Archive) -> Text {
  entries.sorted_by(it => it.question).map(it => it.text(archive)).join("\n")
}
