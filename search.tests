import ./tests/helpers/samples { an_hour_with, numbered_book }

test "a match that an anchor contradicts is dropped, and no witness is paid for" {
  book = numbered_book(9000)
  words = List.filled_by(30, at => HeardWord { text: "w{3000 + at}", offset_ms: 400 * at })
  clip = Clip { start_ms: 20_000, length_ms: 15_000 }
  is_contradicted = each(false, true)
  var anchors = an_hour_with([(if is_contradicted { 2000 } else { 4000 }, 1_600_000)])
  var search = Search.new()
  search.hear(edit anchors, book, 10, clip, words)
  expect anchors.all.size == 1
  expect search.waiting.is_empty() == is_contradicted
}
