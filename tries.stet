// What the tries for a word and the tries for a time have in common.
//
// A guess may land in an introduction, an interlude or a refrain, where a clip gives no anchor. So
// both searches step outward until they meet the reading, and then halve their way to its *edge*,
// which is where the reading stops or starts. Anchors at the edges give the narrowest range.

import ./anchors { Anchors, Millis }
import ./transcript { longest_clip_ms }

// The times to put a clip's middle at, in order. The `last_resorts` are for when the `guesses` have
// failed, and the first guess is where the goal is likeliest to be.
pub data Tries { guesses: List<Millis>, last_resorts: List<Millis> } where not guesses.is_empty()

// How far from a time to listen, which is negative for an earlier place.
pub type Offset = Int where it >= -Int.max_value()

// A place that's past an end of the recording is moved to that end, as its clip would be.
pub fn as_times(offsets: [Offset], anchors: Anchors, time_ms: Millis) -> List<Millis> {
  offsets.map(offset => time_ms + offset.clamp(-time_ms, anchors.duration_ms - time_ms))
}

// Misheard words may come out right in a clip that starts this much earlier or later.
pub fn second_chance_ms(clip_ms: Millis) -> Millis {
  require clip_ms <= longest_clip_ms

  clip_ms * 2 / 5
}

// Returns distances short of `room_ms` that grow fourfold, to get clear of a long break quickly.
pub fn steps(first_ms: Millis, room_ms: Millis) -> List<Millis> {
  require first_ms > 0

  var distances = List<Millis>(), step_ms = first_ms
  while step_ms < room_ms {
    decreases room_ms - step_ms

    distances.push(step_ms)
    step_ms = step_ms.checked_mul(4) else break
  }

  distances
}

// Returns the steps to either side, with the later side first. Then come the steps in between,
// since a short stretch of reading may lie between two breaks.
pub fn steps_both_ways(clip_ms: Millis, earlier_ms: Millis, later_ms: Millis) -> List<Offset> {
  require 0 < clip_ms <= longest_clip_ms

  var offsets = List<Offset>()
  for first_ms in [clip_ms, 2 * clip_ms] {
    for step_ms in steps(first_ms, max(earlier_ms, later_ms)) {
      if step_ms < later_ms { offsets.push(step_ms) }
      if step_ms < earlier_ms { offsets.push(-step_ms) }
    }
  }

  offsets
}
