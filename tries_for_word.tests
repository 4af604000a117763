import ./tests/helpers/samples { an_hour_with }

test "the last clips to try close in from the anchors on each side, to narrow the range" {
  anchors = an_hour_with([(1000, 400_000), (2000, 800_000)])
  expect tries_for_word(anchors, Clips.new(), 1500, 16_000).last_resorts.last_items(8)
    == [600_000, 404_000, 400_000, 416_000, 600_000, 796_000, 800_000, 784_000]
}

test "an edge is looked for halfway to the nearest miss, until that's within a clip" {
  anchors = an_hour_with([(1000, 400_000), (2000, 800_000)])
  expect toward_edges(anchors, 1500, [700_000, 500_000, 784_000], 16_000)
    == [450_000, 404_000, 400_000, 416_000, 796_000, 800_000, 784_000]
}

test "with only a few words between two distant anchors, just the guesses are tried" {
  anchors = an_hour_with([(1000, 400_000), (1008, 800_000)])
  guesses = pace.guesses(anchors, 1004)
  expect tries_for_word(anchors, Clips.new(), 1004, 16_000) == Tries { guesses, last_resorts: [] }
}

test "a word that's missed beside a pause gets a second chance, from a clip that starts elsewhere" {
  anchors = an_hour_with([(1000, 400_000), (1002, 406_000)])
  guess_ms = pace.guesses(anchors, 1001)[0]
  expect tries_for_word(anchors, Clips.new(), 1001, 15_000).last_resorts
    == [guess_ms - 6000, guess_ms + 6000]
}
