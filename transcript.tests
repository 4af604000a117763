fn times_of(words: [(Str, Int)]) -> List<Millis?> {
  heard = words.map(((text, offset_ms)) => HeardWord { text, offset_ms })
  Transcript.new(Book.new("a b c"), Clip { start_ms: 7000, length_ms: 1000 }, heard).times
}

test "times count from the start of the recording" {
  expect times_of([("a", 0), ("b-c", 300), ("...", 500), ("d", 999)]) == [7000, 7300, none, 7999]
}

test "a time outside the clip or out of order isn't believed" {
  expect times_of([("a", -1), ("b", 50), ("c", 1000)]) == [none, 7050, none]
  expect times_of([("a", 1), ("b", 900), ("c", 3), ("d", 60)]) == [7001, none, none, 7060]
  expect times_of([("a", 5), ("b", 5)]) == [none, none]
}

test "two words that are too close to have been said get no time" {
  expect times_of([("a", 0), ("b", 300), ("c", 349), ("d", 600)]) == [7000, none, none, 7600]
  expect times_of([("a", 0), ("b", 50)]) == [7000, 7050]
}

test "a space or a comma that has a time of its own doesn't spoil a word's" {
  expect times_of([("a", 0), (",", 300), ("b", 300), (" ", 580), ("c", 600)]) == [7000, 7300, 7600]
}

type Offset = Int where -100 <= it <= 1100
type Piece = word(Offset) | punctuation(Offset)

test "only a transcript's words count, whatever comes between them" (pieces: [Piece; 8]) {
  var all = List<(Str, Int)>(), words = List<(Str, Int)>()
  for piece in pieces {
    match piece {
      :word(offset_ms) => {
        all.push(("a", offset_ms))
        words.push(("a", offset_ms))
      }
      :punctuation(offset_ms) => all.push((", ", offset_ms))
    }
  }

  expect times_of(all) == times_of(words)
}

test "more words than anyone could say are no transcript at all" {
  expect times_of([("a ".repeat(20), 0)]).size == 20
  expect times_of([("a ".repeat(21), 0)]).is_empty()
}
