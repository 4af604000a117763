// Guesses when a word is read, from the anchors around it and the narrator's pace.

import ./anchors { Anchor, Anchors, Millis }

// The pace is measured over stretches of this many anchors, up to `nearby` anchors to each side.
const stretch = 12
const nearby = 48

// Returns the milliseconds per word from one anchor to a later one.
pub fn between(first: Anchor, last: Anchor) -> F64 {
  F64(last.time_ms - first.time_ms) / F64(last.word - first.word)
}

// Returns the milliseconds per word near a word. It's a median, so an interlude or a skipped
// footnote doesn't sway it.
fn measure(anchors: Anchors, word: Size) -> F64 {
  at = anchors.index_from(word)
  near = anchors.all[max(at - nearby, 0)..min(at + nearby, anchors.all.size)]
  if near.size < 2 { return F64(anchors.duration_ms) / F64(anchors.word_count) }

  step = min(stretch, near.size - 1)
  paces = List.filled_by(near.size - step, i => between(near[i], near[i + step]))
  paces.sorted_by(pace => pace)[paces.size / 2]
}

// A pace within this factor of the measured one suggests that there's nothing but the book's text.
const steady_factor = 1.3

// Returns up to three guesses, with the likeliest first. Each lies between the nearest anchors.
pub fn guesses(anchors: Anchors, word: Size) -> List<Millis> {
  require word < anchors.word_count
  claim result.size > 0
  claim every time_ms in result {
    anchors.limits_of(word).0.time_ms <= time_ms <= anchors.limits_of(word).1.time_ms
  }

  (lower, upper) = anchors.limits_of(word)
  if lower.word == upper.word { return [upper.time_ms] }

  // Counting on from an anchor is still right if something was added or skipped beyond the word.
  pace = measure(anchors, word)
  bracket = anchors.around(word)
  var sides = [bracket.lower, bracket.upper].filter_map(side => side)
  sides.sort_by(side => (side.word - word).abs())
  var times = sides.map(side => F64(side.time_ms) + F64(word - side.word) * pace)
  times.retain(time => F64(lower.time_ms) <= time <= F64(upper.time_ms))

  average = between(lower, upper)
  is_steady = pace / steady_factor <= average <= pace * steady_factor
  interpolated = F64(lower.time_ms) + F64(word - lower.word) * average
  times.insert(if is_steady { 0 } else { times.size }, interpolated)

  // The clamp is for rounding, which could put a guess just past an anchor.
  times.map(time => time.round().to_int_clamped(lower.time_ms, upper.time_ms))
}
