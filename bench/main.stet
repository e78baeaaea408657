// Times each call on maps of a million pieces, which are inserted in a random order.

import random
import rangemap { Direction, Edit, Range, RangeMap, compose }

const piece_count = 1_000_000

// Cuts a line into blocks of ten positions, shuffles them, and reverses about half.
fn shuffled_blocks(edit rng: random.Rng) -> RangeMap {
  var sources = List.filled_by(piece_count, block => block * 10)
  var targets = copy sources
  rng.shuffle(edit sources)
  rng.shuffle(edit targets)

  var map = RangeMap()
  for at, source in sources {
    direction: Direction = if rng.below(2) == 0 { :forward } else { :reversed }
    map.insert(Range(source, source + 10), Range(targets[at], targets[at] + 10), direction)
  }

  map
}

// Returns a chain of maps, each of which drops one position from what the ones before it left.
fn cuts(edit rng: random.Rng) -> List<RangeMap> {
  var chain = List<RangeMap>()
  for done in 0..piece_count {
    length = piece_count * 1000 - done
    at = rng.below(length)
    var cut = RangeMap()
    cut.insert(Range(0, at), Range(0, at))
    cut.insert(Range(at + 1, length), Range(at, length - 1))
    chain.push(cut)
  }

  chain
}

// Returns short edits of every kind, all over a line of the given length.
fn small_edits(edit rng: random.Rng, length: Int) -> List<Edit> {
  List.filled_by(piece_count, _ => {
    start = rng.below(length)
    range = Range(start, start + 3)
    match rng.below(5) {
      0 => :clear(range)
      1 => :cut(range)
      2 => :open(range)
      3 => :move(range, start + 20)
      else => :reverse(range)
    }
  })
}

// Returns moves whose ends and destinations are anywhere on a line of the given length.
fn wide_moves(edit rng: random.Rng, length: Int) -> List<Edit> {
  List.filled_by(piece_count, _ => {
    spots = List.filled_by(3, _ => rng.below(length)).sorted()
    :move(Range(spots[0], spots[1]), spots[2])
  })
}

// Returns a line that breaks at every tenth position.
fn dashes() -> RangeMap {
  var map = RangeMap()
  for start in 0..piece_count * 10 by 10 {
    dash = Range(start, start + 9)
    map.insert(dash, dash)
  }

  map
}

fn timed<T: Owned, E>(label: Str, work: fn() -> T fails E) -> T fails E {
  start = Clock.monotonic()
  outcome = work()
  Console.print("{label}: {(Clock.monotonic() - start).ms()} ms")
  outcome
}

fn main() {
  var rng = random.new(1)
  line = Range(0, piece_count * 10)
  map = timed("a million inserts", () => shuffled_blocks(edit rng))
  other = shuffled_blocks(edit rng)

  positions = List.filled_by(piece_count, _ => rng.below(line.end))
  mapped = timed("a million positions", () => positions.count(at => map.to_target(at) is not none))
  parts = timed("the whole line", () => map.range_to_source(line))
  composed = timed("composing two maps", () => map.then(other))
  undone = timed("composing with the inverse", () => map.then(map.inverse()))
  chain = cuts(edit rng)
  history = timed("composing a million cuts", () => compose(chain))

  var edited = copy map
  changes = small_edits(edit rng, line.end)
  own = timed("the map of a million edits", () => RangeMap.of_edits(changes))
  timed("a list of a million edits", () => edited.apply_all(changes))
  edited = copy map
  timed("a cut that shifts every piece", () => edited.apply(:cut(Range(0, 1))))
  timed("a million short reversals", () => {
    for at in positions { edited.apply(:reverse(Range(at, at + 3))) }
  })

  moves = wide_moves(edit rng, line.end)
  moved = timed("the map of a million wide moves", () => RangeMap.of_edits(moves))

  var dashed = dashes()
  bridged = timed("bridging a million gaps", () => dashed.bridge_gaps(1))

  Console.print("{mapped} positions mapped, {parts.size} parts, {composed.pieces().size} composed")
  Console.print("there and back: {undone}")
  Console.print("{history.pieces().size} pieces are left after the cuts")
  Console.print("{own.pieces().size} in the map of the edits, {edited.pieces().size} reversed")
  Console.print("{moved.pieces().size} in the map of the wide moves")
  Console.print("{bridged} gaps bridged: {dashed}")
}
