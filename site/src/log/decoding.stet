// A log that has been through many computers may be UTF-8, UTF-16 or Windows-1252, or may change
// from one to another partway through.

// Where Windows-1252 differs from Latin-1, which is from 128 to 159.
const windows_extras: List<Char> = "€?‚ƒ„…†‡ˆ‰Š‹Œ?Ž??‘’“”•–—˜™š›œ?žŸ".char_list()

pub fn decode(bytes: [u8]) -> Text { with_line_feeds(decode_characters(bytes)) }

// Old Macs end a line with a bare CR. In a log that mostly has LFs, a stray one is left as it is.
pub fn with_line_feeds(take text: Text) -> Text {
  if text.count("\r") - text.count("\r\n") <= text.count("\n") { return text }
  text.replace("\r\n", "\n").replace("\r", "\n")
}

fn decode_characters(bytes: [u8]) -> Text {
  if bytes.starts_with([0xff, 0xfe]) {
    return Text.from_utf16(bytes[2..].chunks(2).filter_map(pair => pair.le16(0)))
  }

  if bytes.utf8() is some(text) { return text.trim_prefix("\u{feff}") }
  bytes.split('\n').list().map(decode_line).join("\n")
}

fn decode_line(bytes: [u8]) -> Text {
  if bytes.utf8() is some(text) { return text }

  var text = ""
  for byte in bytes {
    text.push_char(if 128 <= byte < 160 { windows_extras[byte - 128] } else { Char(byte) })
  }

  text
}

expect decode("\u{feff}año".bytes) == "año"
expect decode([0xff, 0xfe, 'a', 0, 0xf1, 0, 'o', 0]) == "año"
expect decode(concat(["año\n", [0x93, 0xbf, 'q', 'u', 0xe9, '?', 0x94]])) == "año\n“¿qué?”"
