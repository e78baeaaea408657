// A program that uses the package. A recording is edited twice, and a caption that was timed
// against the original tape has to be found in the final cut. Positions are frame numbers.

import rangemap { Range, RangeMap, compose }

// Drops a cough at frames 300 to 360, and plays the last scene backward.
fn rough_cut() -> RangeMap {
  var cut = RangeMap()
  cut.insert(Range(0, 300), Range(0, 300))
  cut.insert(Range(360, 600), Range(300, 540))
  cut.insert(Range(600, 900), Range(540, 840), :reversed)
  cut
}

// Makes room for 50 frames of titles, and then opens with the last scene.
fn final_cut() -> RangeMap {
  var cut = RangeMap()
  cut.insert(Range(540, 840), Range(50, 350))
  cut.insert(Range(0, 540), Range(350, 890))
  cut
}

fn main() {
  var film = compose([rough_cut(), final_cut()])

  caption = Range(280, 620)
  Console.print("A caption on frames {caption} of the tape:")
  for part in film.range_to_target(caption) {
    match part {
      :mapped(piece) => {
        how = if piece.direction is :reversed { "plays backward" } else { "plays" }
        Console.print("  {piece.from} {how} at {piece.to}")
      }
      :gap(gap) => Console.print("  {gap} was cut")
    }
  }

  for frame in [10, 50, 700] {
    match film.to_source(frame) {
      some(original) => Console.print("Frame {frame} of the film is frame {original} of the tape.")
      none => Console.print("Frame {frame} of the film isn't from the tape.")
    }
  }

  film.insert(Range(300, 360), Range(0, 60)) catch e {
    Console.print("The cough can't go under the titles: {e}.")
  }
}
