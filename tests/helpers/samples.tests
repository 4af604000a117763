// Builds anchors and books directly, for the tests of a single module.

import ../../anchors { Anchor, Anchors, Millis }
import ../../book { Book }

// Returns a run of `size` anchors from each start, at 400 ms a word.
pub fn anchor_runs(
  word_count: Size,
  duration_ms: Millis,
  starts: [(Size, Millis)],
  size: Size = 1,
) -> Anchors {
  var anchors = Anchors.new(word_count, duration_ms)
  for (word, time_ms) in starts {
    for at in 0..size {
      expect anchors.add(Anchor { word: word + at, time_ms: time_ms + 400 * at })
    }
  }

  anchors
}

// A book of 9,000 words and an hour.
pub fn an_hour_with(places: [(Size, Millis)]) -> Anchors { anchor_runs(9000, 3_600_000, places) }

// A book of different words, in which each word's id is its position.
pub fn numbered_book(size: Size) -> Book { Book.new(List.filled_by(size, at => "w{at}").join(" ")) }
