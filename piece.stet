// A pair of equally long ranges, whose positions are matched one to one.

import ./range { Range }

// In a reversed piece, the first position of one range goes with the last of the other.
pub type Direction = forward | reversed

// A piece is never empty. A single position gives the same answer in both directions, so it's
// always called forward, and two pieces are then equal exactly when they map the same positions
// to the same places.
pub data Piece { from: Range, to: Range, direction: Direction }
  where from.start < from.end
    and from.end - from.start == to.end - to.start
    and (from.end - from.start > 1 or direction is :forward)

pub Piece is Shown {
  fn text(self) -> Text {
    match @direction {
      :forward => "{@from} -> {@to}"
      :reversed => "{@from} -> {@to} reversed"
    }
  }
}

internal fn Piece.new(from: Range, to: Range, direction: Direction) -> Piece {
  require from.start < from.end and from.end - from.start == to.end - to.start

  Piece { from, to, direction: if from.length() == 1 { :forward } else { direction } }
}

// Returns where a position goes, or none if it's outside the piece.
pub fn Piece.translate(self, position: Int) -> Int? {
  claim every image: Int { (result == image) == @maps(position, image) }

  if @from.has(position) { @image(position) } else { none }
}

// Returns the piece that undoes this one.
pub fn Piece.inverse(self) -> Piece {
  claim every position: Int {
    every image: Int { result.maps(image, position) == @maps(position, image) }
  }

  Piece { from: @to, to: @from, direction: @direction }
}

// Returns what's left of the piece if it only maps positions in the range, or none if nothing is.
internal fn Piece.clip(self, range: Range) -> Piece? {
  claim every position: Int {
    every image: Int {
      (result is some(inside) and inside.maps(position, image))
        == (range.has(position) and @maps(position, image))
    }
  }

  from = try @from.overlap(range)
  Piece(from, @image_of_range(from), @direction)
}

// Returns the piece that goes through this one and then through next, for the positions that get
// through both. Returns none if there aren't any.
internal fn Piece.then(self, next: Piece) -> Piece? {
  claim every position: Int {
    every image: Int {
      (result is some(both) and both.maps(position, image))
        == (@from.has(position) and next.maps(@exact_image(position), image))
    }
  }

  middle = try @to.overlap(next.from)
  direction: Direction = if @direction == next.direction { :forward } else { :reversed }
  Piece(@inverse().image_of_range(middle), next.image_of_range(middle), direction)
}

// Returns one piece that does the work of both, if next starts where this one ends and continues
// it.
internal fn Piece.join(self, next: Piece) -> Piece? {
  claim if result is some(both) {
    every position: Int {
      every image: Int {
        both.maps(position, image) == (@maps(position, image) or next.maps(position, image))
      }
    }
  }

  claim (result is not none) == next.continues(self)
  claim if result is some(both) {
    both.from.start == @from.start and both.from.end == next.from.end
  }

  // Joining two pieces doesn't make any third one joinable.
  claim if result is some(both) {
    every other: Piece {
      (if both.continues(other) { @continues(other) })
        and (if other.continues(both) { other.continues(next) })
    }
  }

  if @from.end != next.from.start { return none }

  from = Range(@from.start, next.from.end)
  match try @direction_in_line(next, 0) {
    :forward => Piece(from, Range(@to.start, next.to.end), :forward)
    :reversed => Piece(from, Range(next.to.start, @to.end), :reversed)
  }
}

// Returns the piece that would fill the gap between this one and next, if there is one and they're
// in line across it.
internal fn Piece.bridge_to(self, next: Piece) -> Piece? {
  if @from.end >= next.from.start { return none }

  gap = Range(@from.end, next.from.start)
  match try @direction_in_line(next, gap.length()) {
    :forward => Piece(gap, Range(@to.end, next.to.start), :forward)
    :reversed => Piece(gap, Range(next.to.end, @to.start), :reversed)
  }
}

// Returns the direction in which this piece and next are in line across a gap of the given length,
// or none if they aren't. Both have to run that way, with just that length between their images.
fn Piece.direction_in_line(self, next: Piece, gap: u64) -> Direction? {
  if @can_run(:forward) and next.can_run(:forward) and i128(@to.end) + gap == next.to.start {
    return :forward
  }

  if @can_run(:reversed) and next.can_run(:reversed) and i128(next.to.end) + gap == @to.start {
    return :reversed
  }

  none
}

// Whether the piece takes each of its positions to itself.
internal fn Piece.is_still(self) -> Bool { @from == @to and @direction is :forward }

fn Piece.can_run(self, direction: Direction) -> Bool {
  @direction == direction or @from.length() == 1
}

fn Piece.image(self, position: Int) -> Int {
  require @from.start <= position < @from.end

  // The offset can be too large for an Int, though the answer never is.
  offset = i128(position) - @from.start
  match @direction {
    :forward => Int(@to.start + offset)
    :reversed => Int(@to.end - offset - 1)
  }
}

fn Piece.image_of_range(self, range: Range) -> Range {
  require @from.start <= range.start < range.end <= @from.end

  first = @image(range.start)
  last = @image(range.end - 1)
  Range(min(first, last), max(first, last) + 1)
}

// The claims are written in terms of these definitions, which are never compiled.

pub spec fn Piece.maps(self, position: Int, image: Int) -> Bool {
  @from.start <= position < @from.end and image == @exact_image(position)
}

pub spec fn Piece.exact_image(self, position: Int) -> Int {
  match @direction {
    :forward => @to.start + (position - @from.start)
    :reversed => @to.start + (@from.end - 1 - position)
  }
}

// Whether this piece starts where the previous one ends, and takes its next step: on to the
// neighboring image, without turning back over either piece.
pub spec fn Piece.continues(self, previous: Piece) -> Bool {
  step = @exact_image(@from.start) - previous.exact_image(previous.from.end - 1)
  previous.from.end == @from.start
    and (step == 1 or step == -1)
    and (previous.to.end <= @to.start or @to.end <= previous.to.start)
}

// Whether one of the pieces takes the position to the image.
internal spec fn any_maps(pieces: [Piece], position: Int, image: Int) -> Bool {
  any piece in pieces { piece.maps(position, image) }
}

// Whether one of the pieces maps the position at all.
internal spec fn is_covered(pieces: [Piece], position: Int) -> Bool {
  any piece in pieces { piece.from.start <= position < piece.from.end }
}
