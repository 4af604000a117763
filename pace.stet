// Guesses when a word is read, or which is read at a time, from the anchors and the reading pace.

import ./anchors { Anchor, Anchors, Millis }

// The pace is measured over stretches of this many anchors, up to `nearby` anchors to each side.
const stretch = 12
const nearby = 48

// Returns the milliseconds per word from one anchor to a later one.
pub fn between(first: Anchor, last: Anchor) -> F64 {
  F64(last.time_ms - first.time_ms) / F64(last.word - first.word)
}

// Returns the milliseconds per word near a word. It's a median, so an interlude or a skipped
// footnote doesn't sway it.
pub fn measure(anchors: Anchors, word: Size) -> F64 {
  at = anchors.index_from(word)
  near = anchors.all[max(at - nearby, 0)..min(at + nearby, anchors.all.size)]
  if near.size < 2 { return F64(anchors.duration_ms) / F64(anchors.word_count) }

  step = min(stretch, near.size - 1)
  paces = List.filled_by(near.size - step, i => between(near[i], near[i + step]))
  paces.sorted_by(pace => pace)[paces.size / 2]
}

// A pace within this factor of the measured one suggests that there's nothing but the book's text.
const steady_factor = 1.3

fn is_steady(average: F64, pace: F64) -> Bool {
  pace / steady_factor <= average <= pace * steady_factor
}

// Returns up to three guesses, with the likeliest first. Each lies between the nearest anchors.
pub fn guesses(anchors: Anchors, word: Size) -> List<Millis> {
  require word < anchors.word_count
  claim result.size > 0
  claim every time_ms in result {
    anchors.limits_of(word).0.time_ms <= time_ms <= anchors.limits_of(word).1.time_ms
  }

  (lower, upper) = anchors.limits_of(word)
  if lower.word == upper.word { return [upper.time_ms] }

  // Counting on from an anchor is still right if something was added or skipped beyond the word.
  pace = measure(anchors, word)
  bracket = anchors.around(word)
  var sides = [bracket.lower, bracket.upper].filter_map(side => side)
  sides.sort_by(side => (side.word - word).abs())
  var times = sides.map(side => F64(side.time_ms) + F64(word - side.word) * pace)
  times.retain(time => F64(lower.time_ms) <= time <= F64(upper.time_ms))

  average = between(lower, upper)
  interpolated = F64(lower.time_ms) + F64(word - lower.word) * average
  times.insert(if is_steady(average, pace) { 0 } else { times.size }, interpolated)

  // The clamp is for rounding, which could put a guess just past an anchor.
  times.map(time => time.round().to_int_clamped(lower.time_ms, upper.time_ms))
}

// Returns the word that's likeliest to be being read at a time. It counts in whole numbers, so that
// no rounding can give a later time an earlier word.
pub fn word_at(anchors: Anchors, time_ms: Millis) -> Size {
  require time_ms <= anchors.duration_ms, anchors.duration_ms > 0

  bracket = anchors.around_time(time_ms)
  (lower, upper) = anchors.limits(bracket)
  if upper.word == 0 { return 0 }

  (words, taken_ms) = (upper.word - lower.word, upper.time_ms - lower.time_ms)
  into_ms = time_ms - lower.time_ms
  pace = measure(anchors, upper.word)
  word_ms = pace.round().to_int_clamped(1)
  from_lower = into_ms / word_ms
  from_upper = words - (taken_ms - into_ms).ceil_div(word_ms)

  // As for a word's time, counting from an anchor is still right if something was added or skipped
  // further away.
  count = if anchors.all.is_empty() or is_steady(between(lower, upper), pace) {
    words.mul_div(into_ms, taken_ms, :floor) else never
  } else if bracket.upper is none {
    from_lower
  } else if bracket.lower is none {
    from_upper
  } else if into_ms <= taken_ms / 2 {
    min(from_lower, words / 2)
  } else {
    max(from_upper, words / 2)
  }

  // An introduction or an interlude has time for more words than there are.
  lower.word + count.clamp(0, words - 1)
}
