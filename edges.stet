// Says where to listen for the reading on either side of a time that may fall in music, talk or a
// refrain.
//
// Most of the places are at set distances from that time. A clip there that gives no anchor stays
// heard, and one that does brings that side's anchor nearer. So a search that always takes the
// first unheard place steps outward until it meets the reading, and then halves its way to the
// *edge*, where the reading stops or starts.

import ./anchors { Anchors, Millis, timing_margin_ms }
import ./pace
import ./transcript { longest_clip_ms }

// The stretch from a time to the anchor that sets one end of its range, or else to that end of the
// recording. If all of the range's words are read next to that anchor, they run out `clear_ms`
// short of the time.
data Side { is_later: Bool, has_anchor: Bool, length_ms: Millis, clear_ms: Millis }

// How far from the time to listen, which is negative for an earlier place.
type Offset = Int where it >= -Int.max_value()

fn Side.at(self, distance_ms: Offset) -> Offset {
  if @is_later { distance_ms } else { -distance_ms }
}

fn sides_of(anchors: Anchors, time_ms: Millis) -> [Side; 2] {
  require time_ms <= anchors.duration_ms

  bracket = anchors.around_time(time_ms, timing_margin_ms)
  (lower, upper) = anchors.limits(bracket)
  word_ms = pace.measure(anchors, upper.word)
  reading_ms = (F64(upper.word - lower.word) * word_ms).to_int_clamped(0)
  [
    Side.new(true, bracket.upper is not none, upper.time_ms - time_ms, reading_ms),
    Side.new(false, bracket.lower is not none, time_ms - lower.time_ms, reading_ms),
  ]
}

fn Side.new(is_later: Bool, has_anchor: Bool, length_ms: Millis, reading_ms: Millis) -> Side {
  clear_ms = if has_anchor { max(length_ms - reading_ms, 0) } else { 0 }
  Side { is_later, has_anchor, length_ms, clear_ms }
}

// Returns the times to listen at if there's just one break in the reading, from the time itself on.
pub fn guesses(anchors: Anchors, time_ms: Millis, clip_ms: Millis) -> List<Millis> {
  require 0 < clip_ms <= longest_clip_ms, time_ms <= anchors.duration_ms
  claim not result.is_empty()

  sides = sides_of(anchors, time_ms)
  anchored = sides.filter(side => side.has_anchor)

  // The words run out at an edge if the other is known, or if there's nothing but an introduction
  // or an afterword beyond it.
  run_outs = anchored.filter(side => side.clear_ms > 0).map(side => side.at(side.clear_ms))
  var offsets: List<Offset> = [0]
  if anchored.size == 1 { offsets += run_outs }
  offsets += outward(sides.flat_map(side => side.within_reach(side.steps(clip_ms), clip_ms)))
  for side in anchored {
    offsets += side.within_reach(side.halves(clip_ms), clip_ms)

    // The last few words are too few to match, without some that are already anchored.
    offsets.push(side.at(side.length_ms - clip_ms / 3))
    offsets += run_outs
  }

  as_times(offsets, anchors, time_ms)
}

// Returns the times to listen at when the guesses have failed.
pub fn last_resorts(anchors: Anchors, time_ms: Millis, clip_ms: Millis) -> List<Millis> {
  require 0 < clip_ms <= longest_clip_ms, time_ms <= anchors.duration_ms

  // Misheard words may come out right in a clip that starts elsewhere.
  sides = sides_of(anchors, time_ms)
  anchored = sides.filter(side => side.has_anchor)
  var offsets = anchored.map(side => side.at(side.length_ms))
  if anchored.any(side => side.length_ms < clip_ms) {
    offsets += sides.map(side => side.at(clip_ms * 2 / 5))
  }

  // A clip with reading from both sides of a break may fit both about as well, and so match
  // neither.
  offsets += anchored.map(side => side.at(side.length_ms.saturating_add(clip_ms / 5)))

  // A short stretch of reading may lie between two breaks, or beyond the last step.
  for first_ms in [clip_ms, 2 * clip_ms] {
    offsets += outward(sides.flat_map(side => side.steps(first_ms).map(step => side.at(step))))
  }

  for side in sides {
    if not side.has_anchor { offsets += side.halves(clip_ms).map(half => side.at(half)) }
  }

  as_times(offsets, anchors, time_ms)
}

// Returns distances that grow fourfold, to get clear of a long break quickly.
fn Side.steps(self, first_ms: Millis) -> List<Millis> {
  require first_ms > 0

  var distances = List<Millis>(), step_ms = first_ms
  while step_ms < @length_ms {
    decreases @length_ms - step_ms

    distances.push(step_ms)
    step_ms = step_ms.checked_mul(4) else break
  }

  distances
}

// Returns the distances that a binary search for the side's end would try short of that end,
// between the last step and the next.
fn Side.halves(self, clip_ms: Millis) -> List<Millis> {
  require clip_ms > 0

  var near_ms = @steps(clip_ms).last() else return []
  var stride_ms = near_ms.mul_div(3, 2, :floor) else return []
  var distances = List<Millis>()
  while stride_ms > clip_ms / 2 {
    if near_ms < @length_ms - stride_ms {
      near_ms += stride_ms
      distances.push(near_ms)
    }

    stride_ms /= 2
  }

  distances
}

// Leaves out the clips that lie wholly beyond where the words run out.
fn Side.within_reach(self, distances: [Millis], clip_ms: Millis) -> List<Offset> {
  distances.filter(distance => distance >= @clear_ms - clip_ms / 2).map(distance => @at(distance))
}

fn outward(offsets: [Offset]) -> List<Offset> { offsets.sorted_by(offset => offset.abs()) }

// A place that's past an end of the recording is moved to that end, as its clip would be.
fn as_times(offsets: [Offset], anchors: Anchors, time_ms: Millis) -> List<Millis> {
  offsets.map(offset => time_ms + offset.clamp(-time_ms, anchors.duration_ms - time_ms))
}
