// Turns what a transcriber says of a clip into words that can be matched, and times that make
// sense.

import ./anchors { Millis }
import ./book { Book, WordId }

// A part of the recording.
pub data Clip { start_ms: Millis, length_ms: Millis }

pub fn Clip.has(self, time_ms: Millis) -> Bool { 0 <= time_ms - @start_ms < @length_ms }

pub fn Clip.precedes(self, other: Clip) -> Bool {
  @start_ms < other.start_ms or (@start_ms == other.start_ms and @length_ms < other.length_ms)
}

pub const longest_clip_ms = 60_000

// A word of a transcript. `offset_ms` is when it starts, counted from the start of its clip.
pub data HeardWord { text: Text, offset_ms: Int }

// A word's time is in the whole recording, and is none if it's unknown or can't be believed.
pub data Transcript { ids: List<WordId> = [], times: List<Millis?> = [] }
  where ids.size == times.size

// Nobody speaks faster than this, but a transcriber that's stuck in a loop may say so.
const shortest_word_ms = 50

pub fn Transcript.new(book: Book, clip: Clip, heard: [HeardWord]) -> Transcript {
  // No word is left out, since it might be the one that shows a tie.
  spec all_ids = heard.flat_map(word => book.ids_of(word.text))
  claim result.ids == if 50 * all_ids.size <= clip.length_ms { all_ids } else { [] }
  claim every at in 0..result.ids.size {
    if result.times[at] is some(time_ms) { was_said(result.ids[at], time_ms, book, clip, heard) }
  }

  var ids = List<WordId>(), times = List<Millis?>()
  for at, word in heard {
    invariant ids == heard[..at].flat_map(earlier => book.ids_of(earlier.text))
    invariant ids.size == times.size
    invariant every i in 0..ids.size {
      if times[i] is some(time_ms) { was_said(ids[i], time_ms, book, clip, heard) }
    }

    // Text such as "ferry-man" is several words of the book, and only the first has a time.
    for part, id in book.ids_of(word.text) {
      is_timed = part == 0 and is_well_timed(heard, at, book, clip)
      ids.push(id)
      times.push(if is_timed { clip.start_ms.checked_add(word.offset_ms) } else { none })
    }
  }

  if ids.size > clip.length_ms / shortest_word_ms { return Transcript {} }
  Transcript { ids, times }
}

// The transcriber gave this word at this time in the recording, which is inside the clip.
pub spec fn was_said(id: WordId, time_ms: Int, book: Book, clip: Clip, heard: [HeardWord]) -> Bool {
  any word in heard {
    book.ids_of(word.text).first() == id
      and time_ms == clip.start_ms + word.offset_ms
      and 0 <= word.offset_ms < clip.length_ms
  }
}

// Of two words that are too close for both to have been said, either may be the made-up one. Some
// transcribers also list spaces and punctuation, which take no time to say.
fn is_well_timed(heard: [HeardWord], at: Size, book: Book, clip: Clip) -> Bool {
  require at < heard.size

  offset_ms = heard[at].offset_ms
  if not (0 <= offset_ms < clip.length_ms) { return false }

  earlier = heard[..at].last_where(word => not book.ids_of(word.text).is_empty())
  later = heard[at + 1..].first_where(word => not book.ids_of(word.text).is_empty())
  if earlier is some(word) and word.offset_ms > offset_ms - shortest_word_ms { return false }
  if later is some(word) and word.offset_ms.saturating_sub(shortest_word_ms) < offset_ms {
    return false
  }

  true
}

// Returns a time from one word to the next that's long enough to be a pause for this speaker.
pub fn Transcript.pause_ms(self) -> Int? {
  times = @times.filter_map(time => time)
  if times.size < 2 { return none }

  gaps = List.filled_by(times.size - 1, at => times[at + 1] - times[at]).sorted()
  gaps[gaps.size / 2].mul_div(5, 2, :floor)
}
