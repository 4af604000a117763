// Reads and checks what a finder answers.

import ../../findmypage { Answer, Finder, Passage, Place, Position, Timing }
import ./studio { Studio }

pub fn timing_of(position: Position) -> Timing {
  match position {
    :confirmed(timing) | :estimate(timing) => timing
  }
}

pub fn passage_of(place: Place) -> Passage {
  match place {
    :confirmed(passage) | :estimate(passage) => passage
  }
}

pub fn passage(first_word: Size, word: Size, last_word: Size) -> Passage {
  Passage { word, first_word, last_word }
}

pub fn confirmed_ms(answer: Answer) -> Int? {
  :confirmed(timing) = answer.position else return none
  timing.time_ms
}

pub fn has_time(position: Position, time_ms: Int) -> Bool {
  timing = timing_of(position)
  timing.earliest_ms <= time_ms <= timing.latest_ms
}

pub fn has_word(place: Place, word: Size) -> Bool {
  found = passage_of(place)
  found.first_word <= word <= found.last_word
}

// Every anchor is a word that's read, and is right within a second.
pub fn expect_right_anchors(studio: Studio, finder: Finder) {
  for anchor in finder.trusted_anchors() {
    expect studio.true_ms.get(anchor.word) is some(true_ms)
      and (anchor.time_ms - true_ms).abs() <= 1000
  }
}
