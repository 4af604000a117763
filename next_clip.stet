// Chooses where a search listens next. It decides, and its caller does the asking.
//
// Both kinds of search try places in the order that `next_clip` gives. Their guesses and last
// resorts differ, and are in tries_for_word.stet and tries_for_time.stet.

import ./anchors { Anchors, Millis }
import ./clips { Clips }
import ./goal { Goal }
import ./search { WaitingMatch, Search }
import ./transcript { Clip, longest_clip_ms }
import ./tries_for_time { tries_for_time }
import ./tries_for_word { tries_for_word }
import ./trust

// Returns the most promising clip that hasn't been heard, or none if no more audio would help.
pub fn next_clip(search: Search, anchors: Anchors, goal: Goal, length_ms: Millis) -> Clip? {
  require 0 < length_ms <= min(anchors.duration_ms, longest_clip_ms), goal.is_inside(anchors)
  claim if result is some(clip) {
    clip.length_ms == length_ms and clip.start_ms + length_ms <= anchors.duration_ms
  }

  claim if result is some(clip) { not search.heard.all.has(clip) }
  claim if search.heard.all.is_empty() { result is not none }

  tries = match goal {
    :word(word) => tries_for_word(anchors, search.heard, word, length_ms)
    :time(time_ms) => tries_for_time(anchors, time_ms, length_ms)
  }

  // Another request's match that's some way off only gets a witness if the guesses fail.
  word = goal.sought_word(anchors)
  followed = to_follow_up(search.waiting, anchors, goal)
  close = followed.filter(waiting => {
    waiting.sought_word == word or goal.distance_to(waiting.found) == 0
  })

  times = witness_times(anchors, close, length_ms)
    + tries.guesses
    + witness_times(anchors, followed, length_ms)
    + tries.last_resorts
    + sweep(anchors, search.heard, length_ms)
  for at, time_ms in times {
    invariant at == 0 or not search.heard.all.is_empty()

    start_ms = (time_ms - length_ms / 2).clamp(0, anchors.duration_ms - length_ms)
    clip = Clip { start_ms, length_ms }
    if not search.heard.has_one_like(clip, tries.guesses[0], anchors.duration_ms) { return clip }
  }

  none
}

// A clip that's heard for a witness may have to wait itself. In an abridged recording they all do,
// and following up more than the first few would lead through the whole of it.
const most_followed_up = 8

// Returns the matches to find witnesses for. Only one between the goal's nearest anchors could
// narrow the search. Those of other words come last, since they may have been given up on long ago.
fn to_follow_up(matches: [WaitingMatch], anchors: Anchors, goal: Goal) -> List<WaitingMatch> {
  require goal.is_inside(anchors)

  word = goal.sought_word(anchors)
  (lower, upper) = goal.limits(anchors)
  useful = matches.filter(waiting => {
    lower.word < waiting.found.last().word and waiting.found.first().word < upper.word
  })

  own = useful.filter(waiting => waiting.sought_word == word)
  others = useful
    .filter(waiting => waiting.sought_word != word)
    .sorted_by(waiting => goal.distance_to(waiting.found))
  copy (own.last_items(most_followed_up) + others).first_items(most_followed_up)
}

fn witness_times(anchors: Anchors, matches: [WaitingMatch], length_ms: Millis) -> List<Millis> {
  require length_ms <= longest_clip_ms

  matches.flat_map(waiting => trust.witness_times(anchors, waiting.found, length_ms))
}

// Any tenth of a recording has the whole of one twentieth in it.
const sweep_parts = 20

// The text may be one story of a collection, which steps from a guess can pass over. So until
// there's an anchor, this returns the middle of each part of the recording that has no heard clip.
fn sweep(anchors: Anchors, heard: Clips, length_ms: Millis) -> List<Millis> {
  require 0 < length_ms <= anchors.duration_ms

  if not anchors.all.is_empty() { return [] }

  parts = min(sweep_parts, anchors.duration_ms / length_ms)
  part_ms = anchors.duration_ms / parts
  var times = List<Millis>()
  for part in 0..parts {
    (from_ms, to_ms) = (part * part_ms, (part + 1) * part_ms)
    inside = heard.middles_between(from_ms + length_ms / 2, to_ms - length_ms / 2, length_ms)
    if inside.is_empty() { times.push(from_ms + part_ms / 2) }
  }

  times
}
