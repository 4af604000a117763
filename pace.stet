// Guesses when a word is read, or which is read at a time, from the anchors and the reading pace.

import ./anchors { Anchor, Anchors, Bracket, Millis }

// The pace is measured over stretches of this many anchors, up to `nearby` anchors to each side.
const stretch = 12
const nearby = 48

// Returns the milliseconds per word from one anchor to a later one.
pub fn between(first: Anchor, last: Anchor) -> F64 {
  F64(last.time_ms - first.time_ms) / F64(last.word - first.word)
}

// Returns the milliseconds per word near a word. It's a median, so an interlude or a skipped
// footnote doesn't sway it.
pub fn measure(anchors: Anchors, word: Size) -> F64 {
  at = anchors.index_from(word)
  near = anchors.all[max(at - nearby, 0)..min(at + nearby, anchors.all.size)]
  if near.size < 2 { return F64(anchors.duration_ms) / F64(anchors.word_count) }

  step = min(stretch, near.size - 1)
  paces = List.filled_by(near.size - step, i => between(near[i], near[i + step]))
  paces.sorted_by(pace => pace)[paces.size / 2]
}

// A pace within this factor of the measured one suggests that there's nothing but the book's text.
const steady_factor = 1.3

fn is_steady(average: F64, pace: F64) -> Bool {
  pace / steady_factor <= average <= pace * steady_factor
}

// Returns up to three guesses, with the likeliest first. Each lies between the nearest anchors.
pub fn guesses(anchors: Anchors, word: Size) -> List<Millis> {
  require word < anchors.word_count
  claim result.size > 0
  claim every time_ms in result {
    anchors.limits_of(word).0.time_ms <= time_ms <= anchors.limits_of(word).1.time_ms
  }

  (lower, upper) = anchors.limits_of(word)
  if lower.word == upper.word { return [upper.time_ms] }

  // Counting on from an anchor is still right if something was added or skipped beyond the word.
  pace = measure(anchors, word)
  bracket = anchors.around(word)
  var sides = [bracket.lower, bracket.upper].filter_map(side => side)
  sides.sort_by(side => (side.word - word).abs())
  var times = sides.map(side => F64(side.time_ms) + F64(word - side.word) * pace)
  times.retain(time => F64(lower.time_ms) <= time <= F64(upper.time_ms))

  average = between(lower, upper)
  interpolated = F64(lower.time_ms) + F64(word - lower.word) * average
  times.insert(if is_steady(average, pace) { 0 } else { times.size }, interpolated)

  // The clamp is for rounding, which could put a guess just past an anchor.
  times.map(time => time.round().to_int_clamped(lower.time_ms, upper.time_ms))
}

// How the words between two anchors are shared out over the time between them.
type Count = in_proportion | from_lower | from_upper | from_nearer

// It has only whole numbers, so that no rounding can give a later time an earlier word.
data Gap { words: Size, length_ms: Millis, word_ms: Millis, count: Count }
  where words > 0 and length_ms > 0 and word_ms > 0

// Returns the word that's likeliest to be being read at a time.
pub fn word_at(anchors: Anchors, time_ms: Millis) -> Size {
  require time_ms <= anchors.duration_ms
  claim result < anchors.word_count

  bracket = anchors.around_time(time_ms)
  (lower, upper) = anchors.limits(bracket)
  if upper.word == 0 { return 0 }
  lower.word + Gap.of(anchors, bracket).words_after(time_ms - lower.time_ms)
}

fn Gap.of(anchors: Anchors, bracket: Bracket) -> Gap {
  require anchors.limits(bracket).0.precedes(anchors.limits(bracket).1)

  (lower, upper) = anchors.limits(bracket)
  pace = measure(anchors, upper.word)

  // As for a word's time, counting from an anchor is still right if something was added or skipped
  // further away.
  count: Count = match (bracket.lower, bracket.upper) {
    _ if is_steady(between(lower, upper), pace) => :in_proportion
    (none, none) => :in_proportion
    (some(_), none) => :from_lower
    (none, some(_)) => :from_upper
    (some(_), some(_)) => :from_nearer
  }

  Gap {
    words: upper.word - lower.word,
    length_ms: upper.time_ms - lower.time_ms,
    word_ms: pace.round().to_int_clamped(1),
    count,
  }
}

// Returns how many words past the gap's first the narrator is, at a time since that one.
fn Gap.words_after(self, into_ms: Millis) -> Size {
  require into_ms <= @length_ms

  from_lower = into_ms / @word_ms
  from_upper = @words - (@length_ms - into_ms).ceil_div(@word_ms)
  words = match @count {
    :in_proportion => @words.mul_div(into_ms, @length_ms, :floor) else never
    :from_lower => from_lower
    :from_upper => from_upper
    :from_nearer if into_ms <= @length_ms / 2 => min(from_lower, @words / 2)
    :from_nearer => max(from_upper, @words / 2)
  }

  // An introduction or an interlude has time for more words than there are.
  words.clamp(0, @words - 1)
}

proof fn a_gap_never_goes_back(gap: Gap, earlier_ms: Millis, later_ms: Millis) {
  require earlier_ms <= later_ms <= gap.length_ms
  claim gap.words_after(earlier_ms) <= gap.words_after(later_ms)
}

pub proof fn word_at_never_goes_back(anchors: Anchors, earlier_ms: Millis, later_ms: Millis) {
  require earlier_ms <= later_ms <= anchors.duration_ms
  claim word_at(anchors, earlier_ms) <= word_at(anchors, later_ms)

  bracket = anchors.around_time(earlier_ms)
  (lower, upper) = anchors.limits(bracket)
  if upper.word > 0 and bracket == anchors.around_time(later_ms) {
    a_gap_never_goes_back(
      Gap.of(anchors, bracket),
      earlier_ms - lower.time_ms,
      later_ms - lower.time_ms,
    )
  }
}
