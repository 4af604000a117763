fn is_like_heard(heard: Clip, start_ms: Millis, length_ms: Millis, guess_ms: Millis = 0) -> Bool {
  var clips = Clips.new()
  clips.add(heard)
  clips.has_one_like(Clip { start_ms, length_ms }, guess_ms, 3_600_000)
}

test "a clip is like a heard one that's as long, and starts within a quarter of its length" {
  heard = Clip { start_ms: 100_000, length_ms: 60_000 }
  expect is_like_heard(heard, each(85_000, 100_000, 115_000), each(5000, 60_000))
  expect not is_like_heard(heard, each(84_999, 115_001), 60_000)
}

test "a clip isn't like a shorter one, even at an end of the recording" {
  (short_start_ms, start_ms) = each((0, 0), (100_000, 100_000), (3_595_000, 3_585_000))
  expect not is_like_heard(Clip { start_ms: short_start_ms, length_ms: 5000 }, start_ms, 15_000)
}

test "a long clip at the end has heard what a short one there would" {
  expect is_like_heard(Clip { start_ms: 3_540_000, length_ms: 60_000 }, 3_595_000, 5000)
}

test "a heard clip that just misses the guess isn't like one that has it" {
  heard = Clip { start_ms: 100_000, length_ms: 15_000 }
  expect is_like_heard(heard, 98_000, 15_000, guess_ms: each(97_999, 100_000))
  expect not is_like_heard(heard, 98_000, 15_000, guess_ms: each(98_000, 99_999))
}

test "the middles between two times are those of clips that are long enough" {
  var clips = Clips.new()
  for start_ms in [0, 20_000, 50_000, 80_000] { clips.add(Clip { start_ms, length_ms: 20_000 }) }
  clips.add(Clip { start_ms: 0, length_ms: 60_000 })
  clips.add(Clip { start_ms: 40_000, length_ms: 19_999 })
  expect clips.middles_between(10_000, 90_000, 20_000) == [30_000, 30_000, 60_000]
}
