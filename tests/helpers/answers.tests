// Reads and checks what a finder answers.

import ../../findmypage { Answer, Passage, Place, Position, TimeAnswer, Timing }

pub fn timing_of(position: Position) -> Timing {
  match position {
    :confirmed(timing) | :estimate(timing) => timing
  }
}

pub fn passage_of(place: Place) -> Passage {
  match place {
    :confirmed(passage) | :estimate(passage) => passage
  }
}

pub fn passage(first_word: Size, word: Size, last_word: Size) -> Passage {
  Passage { word, first_word, last_word }
}

pub fn confirmed_ms(answer: Answer) -> Int? {
  :confirmed(timing) = answer.position else return none
  timing.time_ms
}

pub fn has_time(answer: Answer, time_ms: Size) -> Bool {
  match answer.position {
    :confirmed(timing) | :estimate(timing) => timing.earliest_ms <= time_ms <= timing.latest_ms
  }
}

pub fn has_word(answer: TimeAnswer, word: Size) -> Bool {
  passage_of(answer.place).first_word <= word <= passage_of(answer.place).last_word
}
