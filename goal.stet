// Says what a request is for, so that one search can serve both kinds.

import ./anchors { Anchor, Anchors, Millis }
import ./matching { Match }
import ./pace

// When a word is read, or what's read at a time.
pub type Goal = word(Size) | time(Millis)

pub fn Goal.is_inside(self, anchors: Anchors) -> Bool {
  match self {
    :word(word) => word < anchors.word_count
    :time(time_ms) => time_ms <= anchors.duration_ms
  }
}

pub fn Goal.is_confirmed(self, anchors: Anchors) -> Bool {
  match self {
    :word(word) => anchors.confirms(word)
    :time(time_ms) => anchors.confirms_time(time_ms)
  }
}

// Returns the word that marks a request's waiting matches as its own. A time's may change when
// anchors are added, but until then it's the same for each request, even after a restart.
pub fn Goal.sought_word(self, anchors: Anchors) -> Size {
  require @is_inside(anchors)
  claim result < anchors.word_count

  match self {
    :word(word) => word
    :time(time_ms) => pace.word_at(anchors, time_ms)
  }
}

// Returns the anchors that set a goal's range.
pub fn Goal.limits(self, anchors: Anchors) -> (Anchor, Anchor) {
  match self {
    :word(word) => anchors.limits_of(word)
    :time(time_ms) => anchors.limits_at(time_ms)
  }
}

// Returns how far away a match is, in words or in milliseconds. It's 0 if the match spans the goal.
pub fn Goal.distance_to(self, found: Match) -> Int {
  (before, after) = match self {
    :word(word) => (found.first().word - word, word - found.last().word)
    :time(time_ms) => (found.first().time_ms - time_ms, time_ms - found.last().time_ms)
  }

  max(max(before, after), 0)
}
