import ./tests/helpers/samples { anchor_runs }

fn anchors_at(places: [(Size, Millis)]) -> Anchors { anchor_runs(100, 60_000, places) }

test "an anchor is refused unless both its word and its time are in order" {
  var anchors = anchors_at([(20, 9000), (10, 5000)])
  (word, time_ms) = each((15, 5000), (15, 9000), (10, 6000), (20, 8000), (5, 7000), (30, 7000))
  expect not anchors.add(Anchor { word, time_ms })
  expect anchors.all.map(anchor => anchor.word) == [10, 20]
}

test "an anchor is refused outside the book or the recording" {
  var anchors = anchors_at([])
  expect not anchors.add(Anchor { word: 100, time_ms: 0 })
  expect not anchors.add(Anchor { word: 0, time_ms: 60_000 })
  expect anchors.add(Anchor { word: 99, time_ms: 59_999 })
}

test "a range runs between the nearest anchors, with a margin" {
  anchors = anchors_at([(10, 5000), (20, 9000), (99, 59_500)])
  expect anchors.range_of(3) == Span { from_ms: 0, to_ms: 6000 }
  expect anchors.range_of(10) == Span { from_ms: 4000, to_ms: 6000 }
  expect anchors.range_of(15) == Span { from_ms: 4000, to_ms: 10_000 }
  expect anchors.range_of(99) == Span { from_ms: 58_500, to_ms: 60_000 }
  expect anchors_at([]).range_of(50) == Span { from_ms: 0, to_ms: 60_000 }
}

test "only anchors that are close in both words and time confirm a word between them" {
  anchors = anchors_at([(10, 5000), (18, 10_000), (27, 11_000), (29, 16_001)])
  expect [10, 14, 18, 27, 29].all(word => anchors.confirms(word))
  expect not [9, 19, 28, 30].any(word => anchors.confirms(word))
}

test "another finder's anchors are gained, apart from those that are out of order with these" {
  var anchors = anchors_at([(10, 5000), (20, 9000), (40, 20_000)])
  anchors.take_in(anchors_at([
    (5, 2000),
    (10, 5050),
    (15, 7000),
    (19, 9000),
    (41, 19_000),
    (50, 30_000),
  ]))
  expect anchors.all
    == anchors_at([(5, 2000), (10, 5000), (15, 7000), (20, 9000), (40, 20_000), (50, 30_000)]).all
}

type Small = Int where 0 <= it < 30

fn anchors_among(places: [(Small, Small)]) -> Anchors {
  var anchors = Anchors.new(30, 30)
  for (word, time_ms) in places { _ = anchors.add(Anchor { word, time_ms }) }
  anchors
}

test "taking in anchors is the same as adding them one at a time" (
  own: List<(Small, Small)>,
  others: List<(Small, Small)>,
) {
  var at_once = anchors_among(own), one_by_one = copy at_once
  other = anchors_among(others)
  at_once.take_in(other)
  for anchor in other.all { _ = one_by_one.add(anchor) }
  expect at_once.all == one_by_one.all
}
