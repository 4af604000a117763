// What the anchors alone say of a time.

import ../anchors { Anchor, Millis }
import ../findmypage { Allowance, Finder, Saved, Transcriber }
import ./helpers/answers { passage, passage_of }
import ./helpers/tape { long_reading }

fn finder_with(word_count: Size, duration_ms: Millis, anchors: [Anchor]) -> Finder {
  text = List.filled(word_count, "word").join(" ")
  Finder.restore(text, duration_ms, Saved { ..Finder.new(text, duration_ms).save(), anchors })
}

test "before any audio, a time is an estimate that could be anywhere, even in a short book" {
  expect long_reading().finder().recall_time(18_000_100) == :estimate(passage(0, 45_000, 89_999))
  expect finder_with(4, 2000, []).recall_time(500) == :estimate(passage(0, 1, 3))
}

test "a time is accepted up to the recording's length, and no further" {
  finder = finder_with(4, 2000, [])
  expect finder.recall_time(each(0, 2000)) succeeds
  expect finder.recall_time(each(2001, Int.max_value())) fails :outside_recording
}

test "the anchors from a search for a word confirm the times around it" {
  var finder = long_reading().finder()
  _ = with Transcriber = long_reading() { finder.locate(45_000, Allowance { total_ms: 180_000 }) }
  expect finder.recall_time(17_999_999) == :confirmed(passage(44_997, 44_999, 45_002))
  expect finder.recall_time(18_000_000) == :confirmed(passage(44_997, 45_000, 45_002))
  expect finder.recall_time(18_000_200) == :confirmed(passage(44_998, 45_000, 45_003))
}

test "a range of 20 words is confirmed, and one of 21 isn't" {
  anchors = [(20, 10_000), (40, 20_000), (61, 30_000), (79, 40_000)]
  finder = finder_with(100, 50_000, anchors.map(((word, time_ms)) => Anchor { word, time_ms }))
  expect finder.recall_time(5000) == :confirmed(passage(0, 10, 19))
  expect finder.recall_time(15_000) == :confirmed(passage(20, 30, 39))
  expect finder.recall_time(25_000) == :estimate(passage(40, 50, 60))
  expect finder.recall_time(45_000) == :estimate(passage(79, 89, 99))
}

test "before the reading begins, the range is just the first word" {
  finder = finder_with(100, 50_000, [Anchor { word: 0, time_ms: 10_000 }])
  expect finder.recall_time(8999) == :confirmed(passage(0, 0, 0))
  expect finder.recall_time(9000) == :estimate(passage(0, 0, 99))
}

// The anchors and the end of the book are this far apart, so some stretches are rushed or padded.
type Words = Int where 1 <= it <= 30
type Tenths = Int where 1 <= it <= 120

test "each time's place is what a plain reading of the anchors gives, and never goes backward" (
  steps: [(Words, Tenths); 5],
) {
  var anchors = List<Anchor>(), word = -1, time_ms = -100
  for (words, tenths) in steps {
    (word, time_ms) = (word + words, time_ms + 100 * tenths)
    anchors.push(Anchor { word, time_ms })
  }

  end = anchors.pop() else panic("there are five")
  finder = finder_with(end.word, end.time_ms, anchors)
  var previous = 0
  for at_ms in 0..=end.time_ms by 100 {
    lower = anchors.last_where(anchor => anchor.time_ms <= at_ms - 1000)
    upper = anchors.first_where(anchor => anchor.time_ms > at_ms + 1000)
    (first, last) = (lower?.word else 0, max((upper?.word else end.word) - 1, 0))
    place = finder.recall_time(at_ms)
    found = passage_of(place)
    expect (found.first_word, found.last_word) == (first, last)
    expect (place is :confirmed(_)) == (last - first + 1 <= 20 and (lower else upper) is not none)
    expect anchors.all(anchor => anchor.time_ms != at_ms or anchor.word == found.word)
    expect found.word >= previous
    previous = found.word
  }
}
