import ./tests/helpers/samples { anchor_runs }

// A book of 10,000 words and 4,000 s. Each clip anchors 30 words, at 400 ms a word.
fn with_clips(starts: [(Size, Millis)]) -> Anchors {
  anchor_runs(10_000, 4_000_000, starts, size: 30)
}

test "with no anchors, the guess is in proportion" {
  expect guesses(with_clips([]), 2500) == [1_000_000]
}

test "an anchor is its own guess" { expect guesses(with_clips([(100, 90_000)]), 101) == [90_400] }

test "between anchors at a steady pace, the first guess is interpolated" {
  anchors = with_clips([(971, 388_400), (2000, 840_000)])
  expect guesses(anchors, 1250) == [510_000, 500_000, 540_000]
}

test "after a long introduction, the first guess counts back from the anchor" {
  expect guesses(with_clips([(100, 600_000)]), 50) == [580_000, 300_000]
}

test "where text was skipped, no guess passes an anchor" {
  expect guesses(with_clips([(971, 388_400), (2000, 402_000)]), 1500) == [401_000]
}

test "with no anchors, a time's word is in proportion, and the end has the last word" {
  expect [0, 399, 400, 1_000_000, 4_000_000].map(time_ms => word_at(with_clips([]), time_ms))
    == [0, 0, 1, 2500, 9999]
}

test "between anchors at a steady pace, a time's word is interpolated" {
  expect word_at(with_clips([(971, 388_400), (2000, 840_000)]), 510_000) == 1250
}

test "an introduction has the first word, and an afterword the last" {
  anchors = with_clips([(100, 600_000), (9900, 3_000_000)])
  expect [300_000, 560_399, 560_400, 580_000].map(time_ms => word_at(anchors, time_ms))
    == [0, 0, 1, 50]
  expect [3_020_000, 3_500_000].map(time_ms => word_at(anchors, time_ms)) == [9950, 9999]
}

test "around an interlude, a time's word is counted from the nearer anchor, up to halfway" {
  anchors = with_clips([(971, 388_400), (1100, 1_000_000)])
  expect [404_000, 600_000, 800_000, 996_000].map(time_ms => word_at(anchors, time_ms))
    == [1010, 1050, 1050, 1090]
}

test "where text was skipped, a time's word is counted from the nearer anchor" {
  anchors = with_clips([(971, 388_400), (2000, 440_000)])
  expect [404_000, 436_000].map(time_ms => word_at(anchors, time_ms)) == [1010, 1990]
}
