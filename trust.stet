// Decides whether a match is the book being read in order, or only a quotation from it.
//
// An introduction may quote a later chapter, and that clip fits just one passage. As an anchor it
// would squeeze every earlier page into the introduction, for good, and a title that's announced on
// every disc does as much harm. But a match that's out of place may also follow a preface that
// wasn't read, or an interlude. The difference is that the real reading carries on, so such a match
// *waits* for a *witness*: another one, minutes away and in step.

import ./anchors { Anchor, Anchors, Millis }
import ./matching { Match }
import ./pace
import ./transcript { longest_clip_ms }

pub type Verdict = trusted | waiting | contradicted

// Quotations are taken to be shorter than this.
const longest_quotation_ms = 180_000

// Over a longer time than this, even a quotation could seem to be in step with an anchor.
const farthest_witness_ms = 300_000.0

// How far the pace to a witness may differ from the match's own. It may be a good deal slower,
// since there may be music between them. Over just a few words, one pause matters more than the
// pace.
const faster_factor = 1.5
const slower_factor = 3.0
const pause_ms = 3000.0

// Whether the recording between two places has too little time for the book's text, or too much.
type Stretch = rushed | steady | padded

// It's steady unless the narrator would have had to read this many times faster or slower. The
// spare words and time keep a hurried phrase or an announcement from counting.
const unsteady_factor = 2.0
const spare_words = 10
const spare_ms = 180_000.0

// `others` are the search's matches that haven't been trusted yet.
pub fn judge(anchors: Anchors, found: Match, others: [Match]) -> Verdict {
  claim (result is :contradicted) == contradicts(found, anchors)

  // **Witnesses.** A match that may be a quotation is only trusted on the word of something else.
  claim if result is :trusted and may_be_quoted(anchors, found) {
    is_borne_out(found, anchors, others)
  }

  claim if result is :waiting {
    may_be_quoted(anchors, found)
      and every other in others { not is_witness(other, found, anchors) }
  }

  if not agrees(anchors, found) { return :contradicted }
  if not may_be_quoted(anchors, found) { return :trusted }

  neighbors = [anchors.around(found.first().word).lower, anchors.around(found.last().word).upper]
  if neighbors.any(side => side is some(anchor) and is_in_step(found, anchor)) { return :trusted }

  has_witness = others.any(other => {
    (other.first().time_ms - found.first().time_ms).abs() >= witness_distance_ms(anchors, found)
      and is_in_step(found, other.first())
      and agrees(anchors, other)
  })

  if has_witness { :trusted } else { :waiting }
}

// The match puts a word past the end of the recording, or over a second to the wrong side of an
// anchor.
pub spec fn contradicts(found: Match, anchors: Anchors) -> Bool {
  (any heard in found.anchors { heard.time_ms > anchors.duration_ms })
    or is_at_odds(found, anchors.all)
}

pub spec fn is_at_odds(found: Match, anchors: [Anchor]) -> Bool {
  any heard in found.anchors {
    any known in anchors {
      (known.word <= heard.word and heard.time_ms < known.time_ms - 1000)
        or (known.word >= heard.word and heard.time_ms > known.time_ms + 1000)
    }
  }
}

spec fn is_borne_out(found: Match, anchors: Anchors, others: [Match]) -> Bool {
  (any anchor in anchors.all { is_in_step(found, anchor) })
    or any other in others { is_witness(other, found, anchors) }
}

spec fn is_witness(other: Match, found: Match, anchors: Anchors) -> Bool {
  apart_ms = (other.first().time_ms - found.first().time_ms).abs()
  apart_ms >= min(180_000, min(anchors.duration_ms, reading_ms(anchors, found)) / 4)
    and is_in_step(found, other.first())
    and not contradicts(other, anchors)
}

// Returns where to listen for a waiting match's witness, with the likelier side first.
pub fn witness_times(anchors: Anchors, found: Match, length_ms: Millis) -> List<Millis> {
  require length_ms <= longest_clip_ms

  (lower, _) = anchors.limits_of(found.first().word)
  (_, upper) = anchors.limits_of(found.last().word)
  step_ms = witness_distance_ms(anchors, found) + length_ms
  from_ms = found.first().time_ms

  var times = List<Millis>()
  if step_ms < upper.time_ms - from_ms { times.push(from_ms + step_ms) }
  if step_ms < from_ms - lower.time_ms { times.push(from_ms - step_ms) }
  (before, after) = stretches_around(anchors, found)
  if before is :rushed or after is :steady { times } else { times.reversed() }
}

// A short recording has no room for a witness that's minutes away, and nor has a short story in a
// long one.
fn witness_distance_ms(anchors: Anchors, found: Match) -> Millis {
  min(longest_quotation_ms, min(anchors.duration_ms, reading_ms(anchors, found)) / 4)
}

// Returns how long the whole text would take, at a match's pace.
fn reading_ms(anchors: Anchors, found: Match) -> Millis {
  (F64(anchors.word_count) * own_pace(found)).to_int_clamped(0)
}

pub fn agrees(anchors: Anchors, found: Match) -> Bool {
  claim result == not contradicts(found, anchors)

  found.anchors.all(anchor => anchors.range_of(anchor.word).has(anchor.time_ms))
}

// Padding on just one side means that the text on the other may be squeezed to make room for it.
fn may_be_quoted(anchors: Anchors, found: Match) -> Bool {
  may_be_outside_reading(anchors, found)
    or stretches_around(anchors, found) is not (:steady, :steady) | (:padded, :padded)
}

// An introduction or an afterword is taken to last up to a tenth of the recording, and this at
// most.
const longest_introduction_ms = 1_800_000

// An introduction may quote the first pages just when they could have been reached. So near either
// end, it takes an anchor further out to show that this is the reading.
fn may_be_outside_reading(anchors: Anchors, found: Match) -> Bool {
  introduction_ms = min(anchors.duration_ms / 10, longest_introduction_ms)

  // A witness couldn't tell so short an introduction from the reading.
  if introduction_ms < longest_quotation_ms { return false }

  (first, last) = (found.first(), found.last())
  (first.time_ms < introduction_ms and anchors.around(first.word).lower is none)
    or (anchors.duration_ms - last.time_ms < introduction_ms
      and anchors.around(last.word).upper is none)
}

fn stretches_around(anchors: Anchors, found: Match) -> (Stretch, Stretch) {
  (lower, _) = anchors.limits_of(found.first().word)
  (_, upper) = anchors.limits_of(found.last().word)
  word_ms = own_pace(found)
  (stretch_between(lower, found.first(), word_ms), stretch_between(found.last(), upper, word_ms))
}

fn stretch_between(from: Anchor, to: Anchor, word_ms: F64) -> Stretch {
  words = to.word - from.word
  taken_ms = F64(to.time_ms - from.time_ms)
  if F64(words - spare_words) * word_ms > unsteady_factor * taken_ms { return :rushed }
  if taken_ms - spare_ms > unsteady_factor * F64(words) * word_ms { :padded } else { :steady }
}

fn is_in_step(found: Match, witness: Anchor) -> Bool {
  (from, to) = if witness.word < found.first().word {
    (witness, found.first())
  } else {
    (found.first(), witness)
  }

  taken_ms = F64(to.time_ms - from.time_ms)
  expected_ms = F64(to.word - from.word) * own_pace(found)
  taken_ms <= farthest_witness_ms
    and expected_ms / faster_factor - pause_ms <= taken_ms <= expected_ms * slower_factor + pause_ms
}

fn own_pace(found: Match) -> F64 { pace.between(found.first(), found.last()) }
