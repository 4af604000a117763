// Finding out that a word isn't read mustn't buy the reading or the music beside it piece by piece.

import ../findmypage { Answer, Transcriber }
import ./helpers/inputs { Percent, Seed }
import ./helpers/requests { no_limit }
import ./helpers/studio { Studio, story }
import ./helpers/tape { Tape, long_book, music }

test "an unread word's range is the music in its place, for 50 clips at most" {
  set_time_limit(120s)
  (from, to, minutes, word, range) = each(
    (80_000, 90_000, 10, 85_000, (31_998_600, 32_600_000)),
    (80_000, 90_000, 30, 87_000, (31_998_600, 33_800_000)),
    (80_000, 90_000, 60, 84_000, (31_998_600, 35_600_000)),
    (0, 2000, 20, 250, (0, 1_201_000)),
    (40_000, 40_500, 10, 40_250, (15_998_600, 16_601_000)),
  )
  book = long_book()
  tape = Tape { book, beats: book[..from] + music(60 * minutes) + book[to..] }
  var finder = tape.finder()
  with Transcriber = tape {
    answer = finder.locate(word, no_limit)
    expect answer.ending is :no_clear_match
    expect answer.position is :estimate(timing) and (timing.earliest_ms, timing.latest_ms) == range
    expect answer.requested_ms <= 50 * 15_000
    expect finder.locate(word, no_limit) == Answer { ..answer, requested_ms: 0 }
  }
}

type Where = start | middle | end
type Unread = Int where 100 <= it <= 3000
type Minutes = Int where 1 <= it <= 60

test "each edge of the reading takes a few dozen clips at most, at any pace and with mistakes" (
  seed: Seed,
  place: Where,
  unread: Unread,
  minutes: Minutes,
  is_talk: Bool,
  percent: Percent,
) {
  set_time_limit(120s)
  from = match place {
    :start => 0
    :middle => 3000
    :end => 6000
  }

  var studio = Studio.new(story(seed, 6000 + unread), seed)
  studio.has_lucky_mistakes = false
  studio.read(0, from)
  from_ms = studio.duration_ms
  if is_talk { studio.talk(150 * minutes) } else { studio.play_music(60_000 * minutes) }
  to_ms = studio.duration_ms
  studio.read(from + unread, 6000 + unread)

  // A few unread words at an edge may be taken for misheard ones.
  word = from + 10 + (unread - 20) * percent / 100
  var finder = studio.finder()
  answer = with Transcriber = edit studio { finder.locate(word, no_limit) }
  expect answer.requested_ms / 15_000 <= if place is :middle { 70 } else { 50 }

  // Wherever the search met the reading, the range ends within a clip of the break. Its steps may
  // all pass over the reading on one side.
  :estimate(timing) = answer.position else panic("what isn't read can't be confirmed")
  anchors = finder.trusted_anchors()
  expect not anchors.is_empty()
  expect timing.earliest_ms <= from_ms and to_ms <= timing.latest_ms
  if anchors.any(anchor => anchor.word < word) { expect from_ms - timing.earliest_ms <= 15_000 }
  if anchors.any(anchor => anchor.word > word) { expect timing.latest_ms - to_ms <= 15_000 }
}

test "a clip that's misheard near the edge doesn't hide the reading beyond it" {
  var studio = Studio.new(story(5, 6255), 5)
  studio.has_lucky_mistakes = false
  studio.play_music(720_000)
  studio.read(255, 6255)
  var finder = studio.finder()
  answer = with Transcriber = edit studio { finder.locate(10, no_limit) }
  expect answer.position is :estimate(timing) and timing.latest_ms <= 725_000
}
