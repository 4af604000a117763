test "a finder needs words and audio" {
  expect Finder.new(" * * * ", 1000) fails :no_words
  expect Finder.new("Hello", 0) fails :no_audio
}

test "a position outside the book is refused" {
  finder = Finder.new("one two three four", 2000)
  expect finder.word_from(8) == 2
  expect finder.word_from(19) fails :outside_book
  expect finder.recall(4) fails :outside_book
}

test "a word's offset is in the text that the finder was made or restored with" {
  finder = Finder.new("Élan, said the ferry-man.", 2000)
  expect List.filled_by(5, word => finder.offset_of(word)) == [0, 7, 12, 16, 22]
  expect finder.offset_of(5) fails :outside_book

  restored = Finder.restore("Elan said the ferry man", 2000, finder.save())
  expect List.filled_by(5, word => restored.offset_of(word)) == [0, 5, 10, 14, 20]
}

test "a word's offset leads back to that word, in any text" (more: Text) {
  finder = Finder.new("{more} 'Tis 渡し\u{3099}舟, \u{301}e\u{ad}lan-{more}", 2000)
  for word in 0..finder.word_count() { expect finder.word_from(finder.offset_of(word)) == word }
}

test "before any audio, a position is an estimate that could be anywhere" {
  finder = Finder.new("one two three four", 2000)
  expect finder.recall(1) == :estimate(Timing { time_ms: 500, earliest_ms: 0, latest_ms: 2000 })
}

fn restore_with(text: Str, anchors: [Anchor]) -> Finder {
  Finder.restore(text, 9000, Saved { ..Finder.new(text, 9000).save(), anchors })
}

test "a restored finder knows what was saved" {
  saved = [Anchor { word: 0, time_ms: 3000 }, Anchor { word: 2, time_ms: 4000 }]
  finder = restore_with("one two three four", saved)
  expect finder.trusted_anchors() == saved
  expect finder.recall(1)
    == :confirmed(Timing { time_ms: 3500, earliest_ms: 2000, latest_ms: 5000 })
  expect finder.recall(3) is :estimate(_)
}

test "an anchor's own word gets its time, and a word between two gets a time in proportion" {
  saved = [Anchor { word: 1, time_ms: 3000 }, Anchor { word: 5, time_ms: 7000 }]
  finder = restore_with("zero one two three four five six", saved)
  expect finder.recall(5)
    == :confirmed(Timing { time_ms: 7000, earliest_ms: 6000, latest_ms: 8000 })
  expect finder.recall(2)
    == :confirmed(Timing { time_ms: 4000, earliest_ms: 2000, latest_ms: 8000 })
}

test "saved anchors that can't be right are refused" {
  (word, time_ms) = each((1, 4000), (2, 3000), (2, 2000), (0, 1000), (4, 4000), (2, 9000))
  saved = [Anchor { word: 1, time_ms: 3000 }, Anchor { word, time_ms }]
  expect restore_with("one two three four", saved) fails :bad_anchor(1)
}

const ten_words = "a b c d e f g h i j"

fn saved_with_an_anchor() -> Saved {
  Saved { ..Finder.new(ten_words, 90_000).save(), anchors: [Anchor { word: 5, time_ms: 50_000 }] }
}

test "saved clips that are out of order, or couldn't have been requested, are refused" {
  var saved = saved_with_an_anchor()
  saved.heard = [Clip { start_ms: 1000, length_ms: 6000 }, Clip { start_ms: 1000, length_ms: 7000 }]
  expect Finder.restore(ten_words, 90_000, saved).save() == saved

  (start_ms, length_ms) = each(
    (999, 7000),
    (1000, 6000),
    (1000, 5000),
    (2000, 4999),
    (2000, 60_001),
    (85_001, 5000),
    (Int.max_value(), 5000),
  )
  saved.heard[1] = Clip { start_ms, length_ms }
  expect Finder.restore(ten_words, 90_000, saved) fails :bad_clip(1)
}

test "saved matches that are out of order, or outside the book or the recording, are refused" {
  var saved = saved_with_an_anchor()
  anchors = List.filled_by(3, at => Anchor { word: 7 + at, time_ms: 60_000 + 400 * at })
  saved.doubtful = List.filled(2, WaitingMatch { found: Match { anchors }, sought_word: 9 })
  expect Finder.restore(ten_words, 90_000, saved).save() == saved

  // The last two are on the wrong side of the trusted anchor.
  (at, word, time_ms) = each(
    (1, 7, 60_400),
    (1, 8, 60_000),
    (2, 10, 60_800),
    (2, 9, 90_000),
    (0, 4, 60_000),
    (0, 7, 48_999),
  )
  var damaged = copy saved
  damaged.doubtful[1].found.anchors[at] = Anchor { word, time_ms }
  expect Finder.restore(ten_words, 90_000, damaged) fails :bad_match(1)

  saved.doubtful[0].sought_word = 10
  expect Finder.restore(ten_words, 90_000, saved) fails :bad_match(0)
}

test "a new finder takes in matches as a restart does, even ones that a search would have trusted" {
  var saved = saved_with_an_anchor()
  anchors = List.filled_by(3, at => Anchor { word: 6 + at, time_ms: 50_400 + 400 * at })
  saved.doubtful = List.filled(2, WaitingMatch { found: Match { anchors }, sought_word: 9 })
  var finder = Finder.new(ten_words, 90_000)
  for _ in 0..2 {
    finder.take_in(saved)
    expect finder.save() == saved
  }
}

fn waiting_for_witness(places: [(Size, Millis)]) -> WaitingMatch {
  anchors = places.map(((word, time_ms)) => Anchor { word, time_ms })
  WaitingMatch { found: Match { anchors }, sought_word: 0 }
}

test "a match that was trusted doesn't wait again, though its ends gave way to other anchors" {
  text = List.filled_by(9000, at => "w{at}").join(" ")
  blank = Finder.new(text, 3_600_000).save()

  // The last is after an interlude, so no anchor is the match's witness.
  anchors = [
    Anchor { word: 101, time_ms: 39_900 },
    Anchor { word: 129, time_ms: 52_100 },
    Anchor { word: 140, time_ms: 200_000 },
  ]
  witness = waiting_for_witness([(600, 240_000), (601, 240_400), (602, 240_800)])
  found = waiting_for_witness([(100, 40_000), (115, 46_000), (130, 52_000)])
  other = Saved { ..blank, doubtful: [found] }

  var finder = Finder.restore(text, 3_600_000, Saved { ..blank, anchors, doubtful: [witness] })
  finder.take_in(other)
  saved = finder.save()
  expect saved.anchors.map(anchor => anchor.word) == [101, 115, 129, 140, 600, 601, 602]
  finder.take_in(other)
  expect finder.save() == saved
}
