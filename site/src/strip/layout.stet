// How the strip's width is shared out, in pixels from its left edge.
import ./frame { mix }
import ./track { Setting, character_width }

// The braids keep within this many lanes of their middle.
pub const outer_lane = 3.0

pub data Layout {
  width: F64,
  is_narrow: Bool,
  middle: F64,  // Of the band and the braids.
  half_width: F64,
  gutter_middle: F64,  // Of the braids, once they're beside the lines.
  gutter_half_width: F64,
}

// What a row needs beside its words, for the name, the link and the flag. lines.css has the sizes.
const beside_words = 286.0

pub fn Layout.new(width: F64) -> Layout {
  is_narrow = width < 720.0
  half_width = if is_narrow { width * 0.15 } else { min(width * 0.18, 220.0) }
  Layout {
    width,
    is_narrow,
    middle: half_width + if is_narrow { 48.0 } else { 76.0 },
    half_width,
    gutter_middle: if is_narrow { 30.0 } else { 104.0 },
    gutter_half_width: if is_narrow { 24.0 } else { 44.0 },
  }
}

pub fn Layout.labels_left(self) -> F64 {
  @middle + @half_width + if @is_narrow { 10.0 } else { 28.0 }
}

pub fn Layout.rows_left(self) -> F64 { @gutter_middle + @gutter_half_width + 6.0 }

pub fn Layout.setting(self) -> Setting {
  room = @width - @rows_left() - if @is_narrow { 20.0 } else { beside_words }
  Setting { columns: (room / character_width).to_int_clamped(10, 110), has_name_above: @is_narrow }
}

pub fn Layout.x(self, lane: F64, asideness: F64) -> F64 {
  mix(@middle, @gutter_middle, asideness)
    + lane / outer_lane * mix(@half_width, @gutter_half_width, asideness)
}
