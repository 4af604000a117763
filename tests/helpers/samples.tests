// Builds anchors and transcripts directly, for the tests of a single module.

import ../../anchors { Anchor, Anchors, Millis }
import ../../book { WordId }
import ../../transcript { Transcript }
import ../../words { weight }

// A book of 9,000 words and an hour.
pub fn an_hour_with(places: [(Size, Millis)]) -> Anchors {
  var anchors = Anchors.new(9000, 3_600_000)
  for (word, time_ms) in places { expect anchors.add(Anchor { word, time_ms }) }
  anchors
}

// A transcript of words from a script that has spaces.
pub fn transcript_of(take ids: List<WordId>, take times: List<Millis?>) -> Transcript {
  Transcript { weights: List.filled(ids.size, weight("word")), ids, times }
}
