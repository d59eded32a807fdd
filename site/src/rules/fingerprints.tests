import ../helpers { prints_of }

// These were worked out apart from the program. Corrections that members have saved depend on them.
test "fingerprints are spelled as they always were, whatever the line ends" {
  lines: List<Text> = [
    "2019-03-04 21:00 <ana> ¿por qué?",
    "  dime ",
    "2019-03-04 21:01 <bo> ok",
    "2019-03-04 21:01 <bo> ok",
  ]
  log = lines.join(each("\n", "\r\n"))
  expect prints_of([log]).of_message
    == ["1551733200-4242885309-1", "1551733260-3106044701-1", "1551733260-3106044701-2"]
}
