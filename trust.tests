import ./tests/helpers/samples { numbered_book }
import ./transcript { Transcript }

// A clip of 30 words at 400 ms each, from a book of 9,000 different words.
fn match_at(word: Size, time_ms: Millis) -> Match {
  ids = List.filled_by(30, at => word + at)
  var times = List<Millis?>()
  for at in 0..30 { times.push(time_ms + 400 * at) }
  Match.find(Transcript { ids, times }, numbered_book(9000)) else panic("it's unique")
}

fn an_hour_with(known: [Match]) -> Anchors {
  var anchors = Anchors.new(9000, 3_600_000)
  for anchor in known.flat_map(found => found.anchors) { expect anchors.add(anchor) }
  anchors
}

test "a match that the narrator could have reached is trusted" {
  expect judge(an_hour_with([]), match_at(each(3000, 5000), 1_600_000), []) is :trusted
}

test "text is taken to be skipped past twice the pace and ten words more, on either side" {
  anchors = an_hour_with([])
  expect judge(anchors, match_at(3010, 600_000), []) is :trusted
  expect judge(anchors, match_at(3011, 600_000), []) is :waiting

  // These end ten minutes before the recording does.
  expect judge(anchors, match_at(5961, 2_988_400), []) is :trusted
  expect judge(anchors, match_at(5960, 2_988_400), []) is :waiting
}

test "a match waits if just one side takes twice its time and three minutes more" {
  anchors = an_hour_with([])
  expect judge(anchors, match_at(500, 580_000), []) is :trusted
  expect judge(anchors, match_at(500, 580_001), []) is :waiting

  // These end 500 words before the book does.
  expect judge(anchors, match_at(8471, 3_008_400), []) is :trusted
  expect judge(anchors, match_at(8471, 3_008_399), []) is :waiting
}

test "a match in the first or last tenth waits, unless there's an anchor further out" {
  anchors = an_hour_with([])
  expect judge(anchors, match_at(900, 360_000), []) is :trusted
  expect judge(anchors, match_at(900, 359_999), []) is :waiting
  expect judge(anchors, match_at(8071, 3_228_400), []) is :trusted
  expect judge(anchors, match_at(8071, 3_228_401), []) is :waiting

  ends = an_hour_with([match_at(0, 0), match_at(8970, 3_588_000)])
  expect judge(ends, match_at(900, 359_999), []) is :trusted
  expect judge(ends, match_at(8071, 3_228_401), []) is :trusted
}

test "a match between two interludes needs no witness, since it squeezes nothing" {
  anchors = an_hour_with([match_at(4000, 1_000_000), match_at(4100, 2_000_000)])
  expect judge(anchors, match_at(4050, 1_500_000), []) is :trusted
}

test "a match on the wrong side of an anchor is contradicted" {
  anchors = an_hour_with([match_at(4000, 1_600_000)])
  expect judge(anchors, match_at(3900, 1_700_000), []) is :contradicted
  expect judge(anchors, match_at(4000, 1_602_000), []) is :contradicted
  expect judge(anchors, match_at(4000, 1_600_300), []) is :trusted
}

test "a match that needs text to be skipped waits for a witness that's far off and in step" {
  anchors = an_hour_with([])
  early = match_at(3000, 20_000)
  expect judge(anchors, early, [early]) is :waiting
  expect judge(anchors, early, [match_at(3100, 60_000)]) is :waiting
  expect judge(anchors, early, [match_at(300, 220_000)]) is :waiting
  expect judge(anchors, early, [match_at(3500, 220_000)]) is :trusted
  expect judge(an_hour_with([match_at(3100, 60_000)]), early, []) is :trusted
  expect judge(an_hour_with([match_at(8000, 2_020_000)]), early, []) is :waiting
}

fn bears_out(words_later: Size, ms_later: Millis) -> Bool {
  witness = match_at(3000 + words_later, 20_000 + ms_later)
  judge(an_hour_with([]), match_at(3000, 20_000), [witness]) is :trusted
}

test "a witness is three to five minutes away" {
  expect bears_out(450, 180_000) and not bears_out(450, 179_999)
  expect bears_out(750, 300_000) and not bears_out(750, 300_001)
}

test "in a text that takes under twelve minutes, a witness is a quarter of that away" {
  anchors = Anchors.new(600, 3_600_000)
  found = match_at(100, 40_000)
  expect judge(anchors, found, [match_at(250, 100_000)]) is :trusted
  expect judge(anchors, found, [match_at(250, 99_999)]) is :waiting
}

test "a witness is reached at a third of the pace to half as fast again, give or take a pause" {
  expect bears_out(165, 200_000) and not bears_out(164, 200_000)
  expect bears_out(761, 200_000) and not bears_out(762, 200_000)
}

test "a match that an anchor contradicts is no witness" {
  early = match_at(3000, 20_000)
  witness = match_at(3500, 220_000)
  expect judge(an_hour_with([match_at(3600, 1_400_000)]), early, [witness]) is :trusted
  anchors = an_hour_with([match_at(3400, 1_400_000)])
  expect judge(anchors, witness, []) is :contradicted
  expect judge(anchors, early, [witness]) is :waiting
}

test "a witness may be on the far side of an interlude, but not of a long introduction" {
  early = match_at(3000, 20_000)
  expect judge(an_hour_with([]), early, [match_at(3250, 220_000)]) is :trusted
  expect judge(an_hour_with([]), early, [match_at(3100, 220_000)]) is :waiting
}

test "a witness is looked for away from the skipped text first" {
  anchors = an_hour_with([])
  expect witness_times(anchors, match_at(8000, 400_000), 15_000) == [595_000, 205_000]
  expect witness_times(anchors, match_at(100, 3_000_000), 15_000) == [2_805_000, 3_195_000]
}
