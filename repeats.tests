// Each letter is a word of the book. `heard` has each word's position and its time in tenths of a
// second.
fn unsure_in(book: Str, heard: [(Int, Int)]) -> List<Size> {
  anchors = heard.map(((word, tenths)) => Anchor { word, time_ms: 100 * tenths })
  unsure_words(anchors, book.bytes.map(letter => Int(letter))).keys().sorted()
}

test "a phrase is unsure if the hole beside it has room for the other copy" {
  book = "xyzABCDABCDuvw"
  start: List<(Int, Int)> = [(0, 0), (1, 3), (2, 6)]
  expect unsure_in(book, start + [(3, 21), (4, 24), (5, 27), (6, 30)]) == [3, 4, 5, 6]
  expect unsure_in(book, start + [(3, 9), (4, 12), (5, 15), (6, 18)]).is_empty()
}

test "a pause casts no doubt on a phrase if both copies were heard" {
  heard = List.filled_by(14, word => (word, 3 * word + if word < 3 { 0 } else { 50 }))
  expect unsure_in("xyzABCDABCDuvw", heard).is_empty()
}

test "a word that's paired by chance doesn't hide a copy" {
  // "qxyzABCD" was heard, and then nothing until "uvw".
  heard: List<(Int, Int)> = [(0, 0), (1, 3), (2, 6), (8, 9), (10, 12), (11, 15), (12, 18), (13, 21)]
  expect unsure_in("qxyzABCDztABCDuvw", heard + [(14, 42), (15, 45), (16, 48)]) == [10, 11, 12, 13]
}

test "two words are enough to be unsure" {
  heard = [(0, 0), (1, 3), (2, 6), (7, 9), (8, 12), (9, 27), (10, 30), (11, 33)]
  expect unsure_in("xyzABstABuvw", heard) == [7, 8]
}
