import unicode

pub const minute = 60
pub const hour = 3600
pub const day = 86_400

// Seconds since 1970 on the room's own clock. A log with no dates begins on the first day of 1970.
pub type Seconds = Int where 0 <= it <= 1 << 40

pub data Message {
  at: Seconds,
  author: Text,  // As it's written. To tell people apart, use `person`.
  body: Text,    // What the author wrote.
  source: Text,  // The log's own lines, with the stamp and the name.

  // Any other times that it has in its dated files, when each is opened alone.
  times_alone: List<Seconds> = [],
}

const underscore = ascii_set("_")

pub fn Message.person(self) -> Text { person_named(@author) }

// Names that differ only in capitals, or in underscores at the end, are one person's.
pub fn person_named(name: Str) -> Text { unicode.fold_simple(name.trim_end_chars(underscore)) }

expect person_named("Raúl") == person_named("RAÚL__")
expect ["Raul", "_Raúl", "Ra_úl", "Raúl2"].all(name => person_named(name) != person_named("Raúl"))
