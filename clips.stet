// Keeps the clips whose transcripts have come, so that none is paid for again.

import ./anchors { Millis }
import ./transcript { Clip, longest_clip_ms }

pub type Clips { pub readonly all: List<Clip> = [] }
  claim every i in 0..@all.size {
    every j in 0..i { @all[j].precedes(@all[i]) }
  }
  claim every clip in @all { clip.length_ms <= longest_clip_ms }

pub fn Clips.new() -> Clips { Clips {} }

pub fn Clips.has(self, clip: Clip) -> Bool {
  claim result == @all.has(clip)

  @all.get(@all.partition_point(other => other.precedes(clip))) == clip
}

pub fn Clips.add(edit self, clip: Clip) {
  require clip.length_ms <= longest_clip_ms
  claim if every other in old @all { other.precedes(clip) } { @all == old @all + [clip] }
  claim every other: Clip { @all.has(other) == ((old @all).has(other) or other == clip) }

  at = @all.partition_point(other => other.precedes(clip))
  if @all.get(at) != clip { @all.insert(at, clip) }
}

// Returns the middles that lie between two times, of the clips that are at least `length_ms` long.
pub fn Clips.middles_between(
  self,
  from_ms: Millis,
  to_ms: Millis,
  length_ms: Millis,
) -> List<Millis> {
  claim every middle_ms in result { from_ms < middle_ms < to_ms }

  first = @all.partition_point(clip => clip.start_ms < from_ms - longest_clip_ms)
  var middles = List<Millis>()
  for clip in @all[first..] {
    if clip.start_ms >= to_ms { break }

    half_ms = clip.length_ms / 2
    is_between = from_ms - clip.start_ms < half_ms < to_ms - clip.start_ms
    if is_between and clip.length_ms >= length_ms { middles.push(clip.start_ms + half_ms) }
  }

  middles
}

// Returns whether a clip would add little to one that has been heard, in a search for what's read
// at about `guess_ms`.
pub fn Clips.has_one_like(self, clip: Clip, guess_ms: Millis, duration_ms: Millis) -> Bool {
  claim if @all.has(clip) and clip.start_ms + clip.length_ms <= duration_ms { result }
  claim if @all.is_empty() { not result }

  from = @all.partition_point(other => other.start_ms < clip.start_ms - longest_clip_ms)
  to = @all.partition_point(other => other.start_ms - longest_clip_ms <= clip.start_ms)
  @all[from..to].any(earlier => {
    is_much_the_same(earlier, clip, duration_ms)
      and (earlier.has(guess_ms) or not clip.has(guess_ms))
  })
}

// Clips may overlap a good deal, since a word at the end of one is often heard better in the
// middle of another. Only a clip at the very start or end of the recording can hear what's there.
fn is_much_the_same(earlier: Clip, clip: Clip, duration_ms: Millis) -> Bool {
  // A shorter clip may have had too few words to match.
  if earlier.length_ms < clip.length_ms { return false }

  if clip.start_ms == 0 { return earlier.start_ms == 0 }
  if clip.start_ms == duration_ms - clip.length_ms {
    return earlier.start_ms == duration_ms - earlier.length_ms
  }

  (earlier.start_ms - clip.start_ms).abs() <= earlier.length_ms / 4
}
