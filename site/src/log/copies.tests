// Opens drawn copies of a chat together. There are few minutes and words, so that lines repeat.
import ./files { LogFile }

type Minute = Int where 0 <= it < 4

table Word | written: Str {
  ok       | "ok"
  capital  | "Ok"
  hola     | "hola"
}

data Said { minute: Minute, word: Word }
type Copy = List<Said> where 1 <= it.size <= 8
type Copies = List<Copy> where it.size <= 4

fn line_of(said: Said) -> Text { "[2019-03-04 21:0{said.minute}] <Bo> {said.word.written}" }

// The lines that the page reads from these files, which are named in this order.
fn opened(copies: [List<Text>]) -> List<Text> {
  given = List.filled_by(copies.size, n => LogFile { name: "{n}", text: copies[n].join("\n") })
  files.read(files.texts(given)).messages.map(it => it.source)
}

fn is_in_order(part: [Text], whole: [Text]) -> Bool {
  var found = 0
  for line in whole {
    if part.get(found) == line { found += 1 }
  }

  found == part.size
}

test "each line is kept as often as any one copy has it, whatever their order" (drawn: Copies) {
  copies = drawn.map(it => it.map(line_of))
  merged = opened(copies)
  for line in merged + copies.flat_map(it => it) {
    expect merged.count(it => it == line)
      == copies.map(lines => lines.count(it => it == line)).max()
  }
}

test "copies with gaps fill each other's in, by time, and each keeps its order" (
  drawn: List<(Minute, u8)>,
) {
  // Each line is in the copies that its bits pick.
  chat = drawn.sorted_by(it => it.0)
  var copies = List.filled(4, List<Text>())
  for number, (minute, bits) in chat {
    for which, edit lines in copies {
      if (bits >> which) & 1 == 1 { lines.push("[2019-03-04 21:0{minute}] <Bo> {number}") }
    }
  }

  merged = opened(copies)
  expect merged.sorted() == Set.of(copies.flat_map(it => it)).keys().sorted()
  expect merged == merged.sorted_by(line => line.first_bytes(18))
  for lines in copies { expect is_in_order(lines, merged) }
}

test "a copy that has everything keeps its order, wherever another begins and ends" (
  drawn: Copy,
  from: u8,
  size: u8,
) {
  whole = drawn.sorted_by(it => it.minute).map(line_of)
  part = whole[from % whole.size..].first_items(size).list()
  expect opened([whole, part]) == whole and opened([part, whole]) == whole
}

test "the copy that starts soonest keeps its order, whatever the others say" (
  soonest: Copy,
  others: Copies,
) {
  lines = [Text("[2019-03-04 20:00] <Ana> buenas")].list() + soonest.map(line_of)
  expect is_in_order(lines, opened(others.map(it => it.map(line_of)) + [lines]))
}

fn read(texts: [Str]) -> List<Text> {
  files.read(texts.map(text => Text(text))).messages.map(it => {
    "{Moment.from_ms(it.at * 1000)}".first_bytes(16) + " {it.body}"
  })
}

test "one file can show that the month comes first in another" {
  expect read(["3/4/19, 21:00 - Ana: a", "3/25/19, 21:00 - Ana: b"])
    == ["2019-03-04T21:00 a", "2019-03-25T21:00 b"]
}

test "until its first date, a file goes on from the one before" {
  first = "--- 2019-03-04 ---\n[21:00] <ana> a"
  second = "[22:00] <bo> b\n--- 2019-03-05 ---\n[09:00] <cy> c"
  expect read([second, first]) == ["2019-03-04T21:00 a", "2019-03-04T22:00 b", "2019-03-05T09:00 c"]
}

// Each letter is a message at 21:00.
fn merged(copies: [Str]) -> Text {
  lines = copies.map(it => it.char_list().map(letter => "[2019-03-04 21:00] <Bo> {letter}"))
  opened(lines).map(line => Text(line.last_bytes(1))).join("")
}

test "a line that one file has twice and another three times is kept three times" {
  expect merged(["aa", "aaa"]) == "aaa" and merged(["aaa", "aa"]) == "aaa"
}

test "within a minute, a third copy can settle the order of two others" {
  expect merged(["a", "b", "ba"]) == "ba"
}

test "a copy that gives way on one line still places the others" {
  expect merged(["xy", "yx", "nx"]) == "nxy" and merged(["ab", "bc", "ca"]) == "abc"
}

test "a stray date stays in its place, and doesn't hold up its copy" {
  strayed = "2019-03-04 21:00 <ana> a\n2099-01-01 00:00 <bo> b\n2019-03-04 21:02 <cy> c\n"
    + "2019-03-04 21:03 <cy> d"
  expect read([strayed, "2019-03-04 21:04 <di> e"]).map(it => it.last_bytes(1))
    == ["a", "b", "c", "d", "e"]
}

test "files with no dates aren't merged, nor are two copies in one paste" {
  expect read(["[21:00] <ana> a", "[21:00] <ana> a"]).size == 2
  expect read(["\u{feff}2019-03-04 21:00 <ana> a\n".repeat(2)]).size == 2
}

test "a file with no dates follows the one before it, and the others are still merged" {
  (first, second) = ("2019-03-04 21:00 <ana> a", "2019-03-05 21:00 <cy> c")
  expect read([first, "[22:00] <bo> b", "{first}\n{second}"])
    == ["2019-03-04T21:00 a", "2019-03-04T22:00 b", "2019-03-05T21:00 c"]
}

test "the same words on another day, or in another form, aren't a repeat" {
  expect read(["--- 2019-03-04 ---\n[21:00] <ana> a", "--- 2019-03-05 ---\n[21:00] <ana> a"]).size
    == 2
  expect read(["2019-03-04 21:00 <ana> a", "4/3/19, 21:00 - ana: a"]).size == 2
}

test "the sooner copy keeps its order though the other has one of its lines twice" {
  expect merged(["abc", "bacb"]) == "babc"
}

test "a stray date at either end of a file doesn't move its message" {
  january = "2019-01-04 21:00 <ana> a\n2019-01-05 21:00 <ana> b\n2099-01-01 00:00 <ana> c"
  april = "2000-01-01 00:00 <bo> d\n2019-04-04 21:00 <bo> e\n2019-04-05 21:00 <bo> f"
  expect read([april, january]).map(it => Text(it.last_bytes(1))).join("") == "abcdef"
}

test "a copy fills a gap of years in another" {
  outer = "2012-01-04 21:00 <ana> a\n2021-01-04 21:00 <ana> c\n2021-01-05 21:00 <ana> d"
  expect read(["2016-01-04 21:00 <bo> b", outer]).map(it => Text(it.last_bytes(1))).join("")
    == "abcd"
}
