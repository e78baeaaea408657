import system { FakeLog, FakeStdout }

test "the caption is followed through both edits" {
  var stdout = FakeStdout.new()
  code = with Console = edit stdout, Log = FakeLog.new() { main() }
  expect code == 0
  expect stdout.out.utf8_lossy().lines() == [
    "A caption on frames 280..620 of the tape:",
    "  280..300 plays at 630..650",
    "  300..360 was cut",
    "  360..600 plays at 650..890",
    "  600..620 plays backward at 330..350",
    "Frame 10 of the film isn't from the tape.",
    "Frame 50 of the film is frame 899 of the tape.",
    "Frame 700 of the film is frame 410 of the tape.",
    "The cough can't go under the titles: target positions 50..60 are already mapped.",
  ]
}
