import ../rules/archive { Archive, Chat }
import ../rules/grounds { Grounds }

fn archive_of(lines: [Text]) -> Archive { Archive(Frozen.of(Chat.read([lines.join("\n")])), Map()) }

// What the last line replies to, why, and after how many seconds.
fn last_link(lines: [Text]) -> (Int?, Grounds, Int?) {
  (archive, last) = (archive_of(lines), lines.size - 1)
  (archive.parent(last), grounds.of_link(archive, last), archive.wait_for(last))
}

fn after_two_yoans(words: Str) -> (Int?, Grounds, Int?) {
  last_link([
    "[2019-03-04 20:00] <Yoan_88> tengo una fuente de 500w",
    "[2019-03-04 20:02] <Yoan_95> yo tambien tengo una fuente de 500w",
    "[2019-03-04 20:03] <Chino> {words}",
  ])
}

test "a line that's pasted from Yoan_88 isn't linked to Yoan_95" {
  expect after_two_yoans("<Yoan_88> tengo una fuente de 500w <- cuanto pides?") == (0, :quoted, 180)
}

test "a nick with its number is one person's, and without it is a clue to both" {
  expect after_two_yoans("Yoan_88: cuanto pides?") == (0, :named, 180)
  expect after_two_yoans("Yoan: cuanto pides?") == (1, :named, 60)
}

fn after_two_joses(words: Str) -> Archive {
  archive_of([
    "4/3/19, 20:00 - José Luis: alguien tiene un cable?",
    "4/3/19, 20:01 - José Ramón: quien vende una fuente?",
    "4/3/19, 20:02 - Chino: {words}",
  ])
}

test "an answer to José Luis leaves José Ramón unanswered" {
  archive = after_two_joses(each("José Luis: yo tengo uno", "José Luis yo tengo uno"))
  expect archive.parent(2) == 0 and archive.time_to_answer(0) == 120 and archive.is_unanswered(1)
  expect after_two_joses("José: yo tengo uno").parent(2) == 1
}
