// The log that's open.
import ../rules/archive { Archive, Chat }
import ../rules/search { Index }

// It's empty only until the first log has been read.
pub var chat: Frozen<Chat> = Frozen.of(Chat([]))

// It's none for the sample.
pub var name: Text? = none

pub var logs_shown = 0

pub live archive = Frozen.of(Archive(@chat, Map()))
pub live index = Frozen.of(Index(@chat.messages))

pub fn show(take chat: Chat, name: Text?) {
  @chat = Frozen.of(chat)
  @name = name
  @logs_shown += 1
}
