// Says where to listen for a word: where the pace puts it, then around there, and then at the edges
// of the reading, in case the word isn't read at all.

import ./anchors { Anchor, Anchors, Millis }
import ./clips { Clips }
import ./pace
import ./transcript { longest_clip_ms }
import ./tries { Offset, Tries, as_times, second_chance_ms, steps_both_ways }

// With this few words between the anchors, there's nothing to match away from the guesses.
const too_few_words = 8

// That's enough for the guesses, and for steps that get clear of most breaks.
const many_misses = 16

// A *miss* is a heard clip between the word's nearest anchors, so it gave none of its own there.
pub fn tries_for_word(anchors: Anchors, heard: Clips, word: Size, clip_ms: Millis) -> Tries {
  require 0 < clip_ms <= longest_clip_ms, word < anchors.word_count

  (lower, upper) = anchors.limits_of(word)
  misses = heard.middles_between(lower.time_ms, upper.time_ms, clip_ms)
  guesses = pace.guesses(anchors, word)
  around = around_guess(anchors, word, guesses[0], clip_ms)
  inward = toward_edges(anchors, word, misses, clip_ms)
  if misses.size < many_misses { return Tries { guesses, last_resorts: around + inward } }

  // The word may not be read at all. Each new anchor moves the guesses and the steps around them,
  // so all but the likeliest wait until the anchors have reached the edges.
  Tries { guesses: copy guesses[..1], last_resorts: inward + guesses[1..] + around }
}

fn around_guess(anchors: Anchors, word: Size, guess_ms: Millis, clip_ms: Millis) -> List<Millis> {
  require 0 < clip_ms <= longest_clip_ms
  require anchors.limits_of(word).0.time_ms <= guess_ms <= anchors.limits_of(word).1.time_ms

  // With an anchor this close, the word was probably misheard.
  bracket = anchors.around(word)
  is_near_anchor = [bracket.lower, bracket.upper].any(side => {
    side is some(anchor) and (anchor.time_ms - guess_ms).abs() < clip_ms / 2
  })

  var offsets = List<Offset>()
  if is_near_anchor {
    offsets.extend([-second_chance_ms(clip_ms), second_chance_ms(clip_ms)])
  }

  (lower, upper) = anchors.limits_of(word)
  if upper.word - lower.word > too_few_words {
    offsets += steps_both_ways(clip_ms, guess_ms - lower.time_ms, upper.time_ms - guess_ms)
  }

  as_times(offsets, anchors, guess_ms)
}

// Returns the times that close in on the edge beyond each of a word's nearest anchors.
fn toward_edges(anchors: Anchors, word: Size, misses: [Millis], clip_ms: Millis) -> List<Millis> {
  (lower, upper) = anchors.limits_of(word)
  if upper.word - lower.word <= too_few_words { return [] }

  bracket = anchors.around(word)
  var times = List<Millis>()
  if bracket.lower is not none { times += closing_in(lower, upper, misses, clip_ms) }
  if bracket.upper is not none { times += closing_in(upper, lower, misses, clip_ms) }
  times
}

fn closing_in(from: Anchor, to: Anchor, misses: [Millis], clip_ms: Millis) -> List<Millis> {
  // The last few words are too few to match, without some that are already anchored. And a miss may
  // just have been misheard, so the last try is beyond it.
  var distances: List<Millis> = [clip_ms / 4, 0, clip_ms]

  // A clip that's halfway to the nearest miss gives an anchor or a nearer miss, so this is a binary
  // search.
  span_ms = to.time_ms - from.time_ms
  open_ms = misses.map(miss_ms => (miss_ms - from.time_ms).abs()).min() else span_ms.abs()
  if open_ms > clip_ms { distances.insert(0, open_ms / 2) }
  distances.map(distance_ms => from.time_ms + span_ms.clamp(-distance_ms, distance_ms))
}
