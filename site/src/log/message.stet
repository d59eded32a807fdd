pub const minute = 60
pub const hour = 3600
pub const day = 86_400

// Seconds since 1970 on the room's own clock. A log with no dates begins on the first day of 1970.
pub type Seconds = Int where 0 <= it <= 1 << 40

pub data Message {
  at: Seconds,
  author: Text,
  body: Text,    // What the author wrote.
  source: Text,  // The log's own lines, with the stamp and the name.

  // Any other times that it has in its dated files, when each is opened alone.
  times_alone: List<Seconds> = [],
}
