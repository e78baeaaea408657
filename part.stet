// What a translated range is made of.

import ./piece { Piece }
import ./range { Range }

// A gap is a stretch that isn't mapped.
pub type Part = mapped(Piece) | gap(Range)

pub Part is Shown {
  fn text(self) -> Text {
    match self {
      :mapped(piece) => "{piece}"
      :gap(range) => "{range} unmapped"
    }
  }
}

// Returns the stretch of the translated range that this part accounts for.
pub fn Part.from(self) -> Range {
  match self {
    :mapped(piece) => piece.from
    :gap(range) => range
  }
}
