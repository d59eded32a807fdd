// The log that's open.
import ../rules/archive { Archive, Chat }
import ../sample/sample

pub var chat: Frozen<Chat> = Frozen.of(Chat.read(sample.log()))
pub var name = "Sample club"

pub live archive = Frozen.of(Archive(@chat, Map()))
