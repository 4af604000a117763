// Says where to listen for a time: there, and then for the reading on either side, in case it falls
// in music, talk or a refrain.
//
// Most of the places are at set distances from that time. A clip there that gives no anchor stays
// heard, and one that does brings that side's anchor nearer. So a search that always takes the
// first unheard place steps outward, and then halves its way to each edge.

import ./anchors { Anchors, Millis, timing_margin_ms }
import ./pace
import ./transcript { longest_clip_ms }
import ./tries { Offset, Tries, as_times, second_chance_ms, steps, steps_both_ways }

pub fn tries_for_time(anchors: Anchors, time_ms: Millis, clip_ms: Millis) -> Tries {
  require 0 < clip_ms <= longest_clip_ms, time_ms <= anchors.duration_ms

  sides = sides_of(anchors, time_ms)
  Tries {
    guesses: as_times(guesses(sides, clip_ms), anchors, time_ms),
    last_resorts: as_times(last_resorts(sides, clip_ms), anchors, time_ms),
  }
}

// The stretch from a time to the anchor that sets one end of its range, or else to that end of the
// recording. If all of the range's words are read next to that anchor, they run out `clear_ms`
// short of the time.
data Side { is_later: Bool, has_anchor: Bool, length_ms: Millis, clear_ms: Millis }

fn Side.at(self, distance_ms: Offset) -> Offset {
  if @is_later { distance_ms } else { -distance_ms }
}

// Returns the later side, and then the earlier one.
fn sides_of(anchors: Anchors, time_ms: Millis) -> [Side; 2] {
  require time_ms <= anchors.duration_ms

  bracket = anchors.around_time(time_ms, timing_margin_ms)
  (lower, upper) = anchors.limits(bracket)
  word_ms = pace.measure(anchors, upper.word)
  reading_ms = (F64(upper.word - lower.word) * word_ms).to_int_clamped(0)
  [
    Side.new(true, bracket.upper is not none, upper.time_ms - time_ms, reading_ms),
    Side.new(false, bracket.lower is not none, time_ms - lower.time_ms, reading_ms),
  ]
}

fn Side.new(is_later: Bool, has_anchor: Bool, length_ms: Millis, reading_ms: Millis) -> Side {
  clear_ms = if has_anchor { max(length_ms - reading_ms, 0) } else { 0 }
  Side { is_later, has_anchor, length_ms, clear_ms }
}

// Returns where to listen if there's just one break in the reading, from the time itself on.
fn guesses(sides: [Side; 2], clip_ms: Millis) -> List<Offset> {
  require 0 < clip_ms <= longest_clip_ms
  claim not result.is_empty()

  anchored = sides.filter(side => side.has_anchor)

  // The words run out at an edge if the other is known, or if there's nothing but an introduction
  // or an afterword beyond it.
  run_outs = anchored.filter(side => side.clear_ms > 0).map(side => side.at(side.clear_ms))
  var offsets: List<Offset> = [0]
  if anchored.size == 1 { offsets += run_outs }
  offsets += sides
    .flat_map(side => side.within_reach(steps(clip_ms, side.length_ms), clip_ms))
    .sorted_by(offset => offset.abs())
  for side in anchored {
    offsets += side.within_reach(side.halves(clip_ms), clip_ms)

    // The last few words are too few to match, without some that are already anchored.
    offsets.push(side.at(side.length_ms - clip_ms / 3))
    offsets += run_outs
  }

  offsets
}

fn last_resorts(sides: [Side; 2], clip_ms: Millis) -> List<Offset> {
  require 0 < clip_ms <= longest_clip_ms

  // The words beside an anchor may have been misheard.
  anchored = sides.filter(side => side.has_anchor)
  var offsets = anchored.map(side => side.at(side.length_ms))
  if anchored.any(side => side.length_ms < clip_ms) {
    offsets += sides.map(side => side.at(second_chance_ms(clip_ms)))
  }

  // A clip with reading from both sides of a break may fit both about as well, and so match
  // neither.
  offsets += anchored.map(side => side.at(side.length_ms.saturating_add(clip_ms / 5)))

  // A short stretch of reading may lie beyond where the words seem to run out, or the last step.
  [later, earlier] = sides
  offsets += steps_both_ways(clip_ms, earlier.length_ms, later.length_ms)
  for side in sides {
    if not side.has_anchor { offsets += side.halves(clip_ms).map(half => side.at(half)) }
  }

  offsets
}

// Returns the distances that a binary search for the side's end would try short of that end,
// between the last step and the next.
fn Side.halves(self, clip_ms: Millis) -> List<Millis> {
  require clip_ms > 0

  var near_ms = steps(clip_ms, @length_ms).last() else return []
  var stride_ms = near_ms.mul_div(3, 2, :floor) else return []
  var distances = List<Millis>()
  while stride_ms > clip_ms / 2 {
    if near_ms < @length_ms - stride_ms {
      near_ms += stride_ms
      distances.push(near_ms)
    }

    stride_ms /= 2
  }

  distances
}

// Leaves out the clips that lie wholly beyond where the words run out.
fn Side.within_reach(self, distances: [Millis], clip_ms: Millis) -> List<Offset> {
  distances.filter(distance => distance >= @clear_ms - clip_ms / 2).map(distance => @at(distance))
}
