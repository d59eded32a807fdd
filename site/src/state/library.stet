// The log that's open.
import ../rules/archive { Archive, Chat }

// It's empty only until the first log has been read.
pub var chat: Frozen<Chat> = Frozen.of(Chat([]))

// It's none for the sample.
pub var name: Text? = none

pub live archive = Frozen.of(Archive(@chat, Map()))

pub fn show(take chat: Chat, name: Text?) {
  @chat = Frozen.of(chat)
  @name = name
}
