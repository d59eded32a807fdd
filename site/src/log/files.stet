// Joins several files, such as one for each month, into one log.

pub data LogFile { name: Text, text: Text }

pub fn join(files: [LogFile]) -> Text {
  files.sorted_by(file => file.name).map(file => file.text).join("\n")
}
