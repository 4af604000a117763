import ./tests/helpers/samples { anchor_runs }

// A book of 9,000 words, read at 400 ms a word, in a recording of two hours.
fn with_clips(starts: [(Size, Millis)]) -> Anchors {
  anchor_runs(9000, 7_200_000, starts, size: 30)
}

test "the guesses start at the time, and step outward on both sides" {
  expect tries_for_time(with_clips([]), 100_000, 15_000).guesses
    == [100_000, 115_000, 85_000, 160_000, 40_000, 340_000, 1_060_000, 3_940_000]
}

test "in an introduction, the next guess counts back from the anchors to the first word" {
  expect tries_for_time(with_clips([(1000, 2_800_000)]), 600_000, 15_000).guesses[1] == 2_400_000
}

test "the halves tried so far stay the same as the anchor comes nearer" {
  side = Side { is_later: true, has_anchor: true, length_ms: 230_000, clear_ms: 0 }
  expect side.halves(15_000) == [150_000, 195_000, 217_500, 228_750]
  expect Side { ..side, length_ms: 190_000 }.halves(15_000) == [150_000, 172_500, 183_750]
}
