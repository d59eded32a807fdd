// views/pasting.tests tries these steps on the page, where a file can't be made unreadable.
fn with_unreadable_file() -> Draft {
  Draft { attached: Attachment { name: "a.log", log: ["files"] }, unreadable: "b.log" }
}

test "a refused paste is warned of until the dialog closes, and an unreadable file for longer" {
  var held = with_unreadable_file()
  held.paste("part")
  expect held.warning() == :refused and held.unreadable == "b.log" and held.log() == ["files"]
  held.put_away()
  expect held.warning() is none and held.unreadable == "b.log"
  held.remove()
  expect held == Draft()
}

test "a fresh paste replaces the files, and what was said about them" {
  var held = with_unreadable_file()
  held.paste_afresh("one")
  expect held.warning() == :replaced and held.unreadable is none and held.log() == ["one"]
  held.paste("two")
  expect held.warning() is none and held.log() == ["one\ntwo"]
}
