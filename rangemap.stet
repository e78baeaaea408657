// A one-to-one map between stretches of two number lines, which are called the source and the
// target.

pub module

must only panic explicitly

part batch, bridging, composing, editing

// The lemmas mustn't be in proofs/. A program that trusts the package isn't given that folder, and
// would lose the claims that cite it.
part lemmas/batches, lemmas/bridges, lemmas/composition, lemmas/lifting, lemmas/stretches

import ./edit_kinds { carry_all, is_pushed_off_at }
import ./index {
  Index, is_free_if_unmapped, has_fewest_parts, have_same_pieces, mirror_is_one_to_one,
}
import ./part as parts { boundary, tiles, total_length }
import ./piece { any_maps, is_covered }
import ./range { are_disjoint, whole_line }

// The calls that add pieces allow this one panic, which `Index.add` only reaches if a map is full.
claim never uses index.too_many_pieces except [Index.add]

pub type Range = range.Range
pub type Direction = piece.Direction
pub type Piece = piece.Piece
pub type Part = parts.Part
pub type Edit = edit_kinds.Edit
pub type EditError = edit_kinds.EditError
pub type EditListError = edit_kinds.EditListError

// Both indexes hold every piece, each from its own side, so the two directions are equally fast.
pub type RangeMap { by_source: Index, by_target: Index }
  claim every source: Int {
    every target: Int {
      @by_source.maps(source, target) == @by_target.maps(target, source)
    }
  }

// Joined pieces are the same however a map was built, so maps that give the same answers are equal.
pub RangeMap is Equal {
  fn equals(self, other: RangeMap) -> Bool {
    claim never panics
    claim terminates

    spec answer_alike = every position: Int { @to_target(position) == other.to_target(position) }
    claim if result { answer_alike }
    claim if answer_alike { result } by {
      mirror_is_one_to_one(@by_source, @by_target)
      mirror_is_one_to_one(other.by_source, other.by_target)
      have_same_pieces(@by_source, other.by_source)
    }

    @pieces() == other.pieces()
  }
}

pub RangeMap is Shown {
  fn text(self) -> Text { "{@pieces()}" }
}

// A taken range is the first stretch of the new one that a piece already covers.
pub type InsertError = unequal_lengths | source_taken(Range) | target_taken(Range)

pub InsertError is Shown {
  fn text(self) -> Text {
    match self {
      :unequal_lengths => "the source and target ranges differ in length"
      :source_taken(taken) => "source positions {taken} are already mapped"
      :target_taken(taken) => "target positions {taken} are already mapped"
    }
  }
}

// Returns a map in which nothing is mapped.
pub fn RangeMap.new() -> RangeMap {
  claim every position: Int { result.to_target(position) is none }

  RangeMap { by_source: Index(), by_target: Index() }
}

// Maps the positions of source to those of target. If it fails, the map is unchanged.
pub fn RangeMap.insert(edit self, source: Range, target: Range, direction: Direction = :forward)
    fails InsertError {
  claim never panics except [index.too_many_pieces]
  claim terminates
  claim succeeds
    == (source.length() == target.length()
      and (every position in source.start..source.end { (old self).to_target(position) is none })
      and (every position in target.start..target.end { (old self).to_source(position) is none }))

  claim if succeeds {
    every position in source.start..source.end {
      offset = position - source.start
      @to_target(position) is some(image)
        and image
          == if direction is :forward { target.start + offset } else { target.end - 1 - offset }
    }
  }

  claim every position: Int {
    source.start <= position < source.end or @to_target(position) == (old self).to_target(position)
  }

  claim every position: Int {
    target.start <= position < target.end or @to_source(position) == (old self).to_source(position)
  }

  claim if fails { identical(self, old self) }

  // Of several faults, the lengths are reported first, then the source, then the target.
  claim (fails :unequal_lengths) == (source.length() != target.length())
  claim if fails :source_taken(taken) { @by_source.is_first_taken(source, taken) }
  claim if fails :target_taken(taken) {
    @by_source.is_free(source) and @by_target.is_first_taken(target, taken)
  }

  if source.length() != target.length() { fail :unequal_lengths }
  if @by_source.first_taken(source) is some(taken) { fail :source_taken(taken) }
  if @by_target.first_taken(target) is some(taken) { fail :target_taken(taken) }
  if source.is_empty() { return }

  @add(Piece(source, target, direction))
}

// Adds a piece that's free on both sides.
fn RangeMap.add(edit self, added: Piece) {
  proved require @by_source.is_free(added.from) and @by_target.is_free(added.to)

  // The two claims say the same, as lookups for `insert` and as pairs for the loops that add
  // pieces. Without either, a caller's proof takes a long search, which each importer would have to
  // repeat.
  claim every position: Int {
    @to_target(position) == (added.translate(position) else (old self).to_target(position))
  } by {
    prove if added.translate(position) is some(image) { @by_source.maps(position, image) }
  }

  claim every source: Int {
    every target: Int {
      @maps(source, target) == ((old self).maps(source, target) or added.maps(source, target))
    }
  }

  @by_source.add(added)
  @by_target.add(added.inverse())
}

// Returns where a source position goes, or none if it isn't mapped.
pub fn RangeMap.to_target(self, position: Int) -> Int? {
  claim never panics
  claim terminates

  @by_source.translate(position)
}

// Returns where a target position came from, or none if it isn't mapped.
pub fn RangeMap.to_source(self, position: Int) -> Int? {
  claim never panics
  claim terminates

  @by_target.translate(position)
}

// Whether any position of a target range is mapped.
fn RangeMap.has_target_in(self, range: Range) -> Bool {
  claim result == any target: Int { range.has(target) and @to_source(target) is not none }

  @by_target.first_taken(range) is not none
}

// Splits a source range into mapped pieces and gaps, in source order.
pub fn RangeMap.range_to_target(self, range: Range) -> List<Part> {
  claim never panics
  claim terminates
  claim tiles(result, range.start, range.end) and total_length(result) == range.length()
  claim every part in result {
    every position in part.from().start..part.from().end {
      @to_target(position)
        == if part is :mapped(mapped) { mapped.translate(position) } else { none }
    }
  }

  claim @by_source.is_shortest_split(range, result) by {
    has_fewest_parts(@by_source, range, result)
  }

  @by_source.translate_range(range)
}

// Splits a target range into mapped pieces and gaps, in target order. Each piece's `from` is on the
// target line, and its `to` is on the source line.
pub fn RangeMap.range_to_source(self, range: Range) -> List<Part> {
  claim never panics
  claim terminates
  claim tiles(result, range.start, range.end) and total_length(result) == range.length()
  claim every part in result {
    every position in part.from().start..part.from().end {
      @to_source(position)
        == if part is :mapped(mapped) { mapped.translate(position) } else { none }
    }
  }

  claim @by_target.is_shortest_split(range, result) by {
    has_fewest_parts(@by_target, range, result)
  }

  @by_target.translate_range(range)
}

// Returns the pieces from source to target, in source order. No piece continues the one before it.
pub fn RangeMap.pieces(self) -> List<Piece> {
  claim never panics
  claim terminates
  claim every position: Int {
    every image: Int {
      (@to_target(position) == image) == any piece in result { piece.maps(position, image) }
    }
  }

  claim every at in 1..result.size { result[at - 1].from.end <= result[at].from.start }

  @by_source.pieces()
}

// Returns a separate map from target to source. It takes constant time, unless the caller goes on
// using this map, which then has to be copied.
pub fn RangeMap.inverse(take self) -> RangeMap {
  claim never panics
  claim terminates
  claim every position: Int {
    result.to_target(position) == (old self).to_source(position)
      and result.to_source(position) == (old self).to_target(position)
  }

  RangeMap { by_source: @by_target, by_target: @by_source }
}

// Whether the map takes the source to the target. This is only for claims.
spec fn RangeMap.maps(self, source: Int, target: Int) -> Bool { @by_source.maps(source, target) }
