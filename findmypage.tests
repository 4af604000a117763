test "a finder needs words and audio" {
  expect Finder.new(" * * * ", 1000) fails :no_words
  expect Finder.new("Hello", 0) fails :no_audio
}

test "a position outside the book is refused" {
  finder = Finder.new("one two three four", 2000)
  expect finder.word_from(8) == 2
  expect finder.word_from(19) fails :outside_book
  expect finder.recall(4) fails :outside_book
}

test "before any audio, a position is an estimate that could be anywhere" {
  finder = Finder.new("one two three four", 2000)
  expect finder.recall(1) == :estimate(Timing { time_ms: 500, earliest_ms: 0, latest_ms: 2000 })
}
