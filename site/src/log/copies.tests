// Opens drawn copies of a chat together. There are few minutes and words, so that lines repeat.
import ./files { LogFile }

type Minute = Int where 0 <= it < 4

table Word | written: Str {
  ok       | "ok"
  capital  | "Ok"
  hola     | "hola"
}

data Said { minute: Minute, word: Word }
type Copy = List<Said> where 1 <= it.size <= 8
type Copies = List<Copy> where it.size <= 4

fn line_of(said: Said) -> Text { "[2019-03-04 21:0{said.minute}] <Bo> {said.word.written}" }

// The lines that the page reads from these files, which are named in this order.
fn opened(copies: [List<Text>]) -> List<Text> {
  given = List.filled_by(copies.size, n => LogFile { name: "{n}", text: copies[n].join("\n") })
  files.read(files.texts(given)).messages.map(it => it.source)
}

fn is_in_order(part: [Text], whole: [Text]) -> Bool {
  var found = 0
  for line in whole {
    if part.get(found) == line { found += 1 }
  }

  found == part.size
}

test "each line is kept as often as any one copy has it, whatever their order" (drawn: Copies) {
  copies = drawn.map(it => it.map(line_of))
  merged = opened(copies)
  for line in merged + copies.flat_map(it => it) {
    expect merged.count(it => it == line)
      == copies.map(lines => lines.count(it => it == line)).max()
  }
}

test "copies with gaps fill each other's in, by time, and each keeps its order" (
  drawn: List<(Minute, u8)>,
) {
  // Each line is in the copies that its bits pick.
  chat = drawn.sorted_by(it => it.0)
  var copies = List.filled(4, List<Text>())
  for number, (minute, bits) in chat {
    for which, edit lines in copies {
      if (bits >> which) & 1 == 1 { lines.push("[2019-03-04 21:0{minute}] <Bo> {number}") }
    }
  }

  merged = opened(copies)
  expect merged.sorted() == Set.of(copies.flat_map(it => it)).keys().sorted()
  expect merged == merged.sorted_by(line => line.first_bytes(18))
  for lines in copies { expect is_in_order(lines, merged) }
}

test "a copy that has everything keeps its order, wherever another begins and ends" (
  drawn: Copy,
  from: u8,
  size: u8,
) {
  whole = drawn.sorted_by(it => it.minute).map(line_of)
  part = whole[from % whole.size..].first_items(size).list()
  expect opened([whole, part]) == whole and opened([part, whole]) == whole
}

test "the copy that starts soonest keeps its order, whatever the others say" (
  soonest: Copy,
  others: Copies,
) {
  lines = [Text("[2019-03-04 20:00] <Ana> buenas")].list() + soonest.map(line_of)
  expect is_in_order(lines, opened(others.map(it => it.map(line_of)) + [lines]))
}

fn read(texts: [Str]) -> List<Text> {
  files.read(texts.map(text => Text(text))).messages.map(it => {
    "{Moment.from_ms(it.at * 1000)}".first_bytes(16) + " {it.body}"
  })
}

test "one file can show that the month comes first in another" {
  expect read(["3/4/19, 21:00 - Ana: a", "3/25/19, 21:00 - Ana: b"])
    == ["2019-03-04T21:00 a", "2019-03-25T21:00 b"]
}

test "until its first date, a file goes on from the one before" {
  first = "--- 2019-03-04 ---\n[21:00] <ana> a"
  second = "[22:00] <bo> b\n--- 2019-03-05 ---\n[09:00] <cy> c"
  expect read([second, first]) == ["2019-03-04T21:00 a", "2019-03-04T22:00 b", "2019-03-05T09:00 c"]
}
