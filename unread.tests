// Finding out that a word isn't read mustn't buy the reading or the music beside it piece by piece.

import ./findmypage { Answer, Transcriber }
import ./locate_time { Tape, music }
import ./memory { no_limit }
import ./studio { long_book }

test "an unread word's range is the music in its place, for 50 clips at most" {
  set_time_limit(120s)
  (from, to, minutes, word, range) = each(
    (80_000, 90_000, 10, 85_000, (31_998_600, 32_600_000)),
    (80_000, 90_000, 30, 87_000, (31_998_600, 33_800_000)),
    (80_000, 90_000, 60, 84_000, (31_998_600, 35_600_000)),
    (0, 2000, 20, 250, (0, 1_201_000)),
    (40_000, 40_500, 10, 40_250, (15_998_600, 16_601_000)),
  )
  book = long_book()
  tape = Tape { beats: book[..from] + music(60 * minutes) + book[to..] }
  var finder = tape.finder(book)
  with Transcriber = tape {
    answer = finder.locate(word, no_limit)
    expect answer.ending is :no_clear_match
    expect answer.position is :estimate(timing) and (timing.earliest_ms, timing.latest_ms) == range
    expect answer.requested_ms <= 50 * 15_000
    expect finder.locate(word, no_limit) == Answer { ..answer, requested_ms: 0 }
  }
}
