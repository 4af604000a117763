// A book of 9,000 words and an hour.
fn an_hour_with(places: [(Size, Millis)]) -> Anchors {
  var anchors = Anchors.new(9000, 3_600_000)
  for (word, time_ms) in places { expect anchors.add(Anchor { word, time_ms }) }
  anchors
}

test "the last clips to try close in from the anchors on each side, to narrow the range" {
  anchors = an_hour_with([(1000, 400_000), (2000, 800_000)])
  (_, last_resorts) = Search.new().times_for(anchors, 1500, 16_000)
  expect last_resorts.last_items(8)
    == [600_000, 404_000, 400_000, 416_000, 600_000, 796_000, 800_000, 784_000]
}

test "an edge is looked for halfway to the nearest miss, until that's within a clip" {
  anchors = an_hour_with([(1000, 400_000), (2000, 800_000)])
  expect times_toward_edges(anchors, 1500, [700_000, 500_000, 784_000], 16_000)
    == [450_000, 404_000, 400_000, 416_000, 796_000, 800_000, 784_000]
}

test "with only a few words between two distant anchors, just the guesses are tried" {
  anchors = an_hour_with([(1000, 400_000), (1008, 800_000)])
  guesses = pace.guesses(anchors, 1004)
  expect Search.new().times_for(anchors, 1004, 16_000) == (guesses, guesses)
}

test "a word that's missed beside a pause gets a second chance, from a clip that starts elsewhere" {
  anchors = an_hour_with([(1000, 400_000), (1002, 406_000)])
  guess_ms = pace.guesses(anchors, 1001)[0]
  expect times_to_try(anchors, 1001, 15_000).last_items(2) == [guess_ms - 6000, guess_ms + 6000]
}

test "a match that an anchor contradicts is dropped, and no witness is paid for" {
  book = Book.new(List.filled_by(9000, at => "w{at}").join(" "))
  words = List.filled_by(30, at => HeardWord { text: "w{3000 + at}", offset_ms: 400 * at })
  clip = Clip { start_ms: 20_000, length_ms: 15_000 }
  is_contradicted = each(false, true)
  var anchors = an_hour_with([(if is_contradicted { 2000 } else { 4000 }, 1_600_000)])
  var search = Search.new()
  search.hear(edit anchors, book, 10, clip, words)
  expect anchors.all.size == 1
  expect search.doubtful.is_empty() == is_contradicted
}
