// What the "Open a log" dialog holds until it's opened, and what the dialog has to say about that.
import ./decoding

// A text field crawls with years of chat in it, so a longer paste is held apart.
pub const longest_typed = 50_000

// The files that were chosen. `set_apart` has the names of any that are corrections.
pub data Attachment { name: Text, log: List<Text>, set_apart: List<Text> = [] }

pub table Warning | text: Str {
  replaced        | "This paste replaces what was here before."
  refused         | "That paste wasn't added to the files. Remove them first, and paste it again."
  set_aside       | "What you pasted won't be opened with the files. Remove them to get it back."
}

pub type Draft {
  pub pasted: Text = "",  // All that's been pasted or typed.
  pub readonly is_held_apart: Bool = false,
  pub attached: Attachment? = none,
  pub unreadable: Text? = none,  // The name of a file that was chosen, and couldn't be read.
  last_paste: Warning? = none,   // What became of it, unless it was simply added.
}

pub fn Draft.new() -> Draft { Draft {} }

// The text of each file. A paste is one file.
pub fn Draft.log(self) -> List<Text> { @attached?.log else [@pasted] }

pub fn Draft.warning(self) -> Warning? {
  if @last_paste is not none { return @last_paste }
  if @attached is not none and not @pasted.is_blank() { :set_aside } else { none }
}

// Adds a part to the end, on a new line, unless files are chosen.
pub fn Draft.paste(edit self, part: Str) {
  if @attached is not none {
    @last_paste = :refused
    return
  }

  @forget_notices()
  joint = if @pasted.is_empty() or @pasted.ends_with("\n") { "" } else { "\n" }
  @pasted = "{@pasted}{joint}{decoding.with_line_feeds(part)}"
  @is_held_apart = @pasted.size > longest_typed
}

// Starts again, with just this part.
pub fn Draft.paste_afresh(edit self, part: Str) {
  had_anything = @attached is not none or not @pasted.is_blank()
  self = Draft {}
  @paste(part)
  if had_anything { @last_paste = :replaced }
}

// Takes away the files, or else what was pasted.
pub fn Draft.remove(edit self) {
  self = if @attached is none {
    Draft {}
  } else {
    Draft { pasted: @pasted, is_held_apart: @is_held_apart }
  }
}

// What the dialog said of the last step is out of date once there's another.
pub fn Draft.forget_notices(edit self) { (@unreadable, @last_paste) = (none, none) }

// All else is still there when the dialog is opened again.
pub fn Draft.put_away(edit self) { @last_paste = none }
