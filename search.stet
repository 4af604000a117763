// Narrows down where one word is read, a clip at a time. It decides, and its caller does the
// asking.

import ./anchors { Anchors, Millis }
import ./book { Book }
import ./matching { Match }
import ./pace
import ./transcript { Clip, HeardWord, Transcript }

pub type Search { word: Size, heard: List<Clip> = [] }

pub fn Search.new(word: Size) -> Search { Search { word } }

// Returns the most promising clip that hasn't been heard, or none if no more audio would help.
pub fn Search.next_clip(self, anchors: Anchors, length_ms: Millis) -> Clip? {
  require length_ms <= anchors.duration_ms
  claim if result is some(clip) {
    clip.length_ms == length_ms and clip.start_ms + length_ms <= anchors.duration_ms
  }

  for time_ms in pace.guesses(anchors, @word) {
    start_ms = (time_ms - length_ms / 2).clamp(0, anchors.duration_ms - length_ms)
    clip = Clip { start_ms, length_ms }
    if not @heard.any(earlier => is_much_the_same(earlier, clip)) { return clip }
  }

  none
}

// Clips may overlap a good deal, since a word at the edge of one is often heard better in the
// middle of another.
fn is_much_the_same(earlier: Clip, clip: Clip) -> Bool {
  (earlier.start_ms - clip.start_ms).abs() <= earlier.length_ms / 3
}

// Adds whatever anchors a clip's transcript can be trusted for.
pub fn Search.hear(edit self, edit anchors: Anchors, book: Book, clip: Clip, words: [HeardWord]) {
  @heard.push(clip)
  found = Match.find(Transcript.new(book, clip, words), book.ids) else return
  if not agrees(anchors, found) { return }

  // Where clips overlap, the word keeps the time that it was first given.
  for anchor in found.anchors { _ = anchors.add(anchor) }
}

fn agrees(anchors: Anchors, found: Match) -> Bool {
  found.anchors.all(anchor => anchors.range_of(anchor.word).has(anchor.time_ms))
}
