// What a translated range is made of.

import ./piece { Piece }
import ./range { Range }

// A gap is a stretch that isn't mapped.
pub type Part = mapped(Piece) | gap(Range)

pub Part is Shown {
  fn text(self) -> Text {
    match self {
      :mapped(piece) => "{piece}"
      :gap(range) => "{range} unmapped"
    }
  }
}

// Returns the stretch of the translated range that this part accounts for.
pub fn Part.from(self) -> Range {
  match self {
    :mapped(piece) => piece.from
    :gap(range) => range
  }
}

// Whether the parts run from start to end, each starting where the one before it ends, with none
// empty. This is only for claims.
pub spec fn tiles(parts: [Part], start: Int, end: Int) -> Bool {
  boundary(parts, start, parts.size) == end and every at, part in parts {
    part.from().start == boundary(parts, start, at) and part.from().start < part.from().end
  }
}

// Where the first few parts end.
pub spec fn boundary(parts: [Part], start: Int, count: Int) -> Int {
  if 0 < count <= parts.size { parts[count - 1].from().end } else { start }
}

pub spec fn total_length(parts: [Part]) -> Int {
  parts.sum(part => part.from().end - part.from().start)
}
