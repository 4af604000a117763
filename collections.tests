// A text may be just one story in the recording of a collection.

import ./findmypage { Allowance, Answer, ClipLength, Transcriber }
import ./locate_time { Tape }
import ./memory { confirmed_ms, no_limit }
import ./recordings { Percent }
import ./studio { long_book }

fn talk(hours: Size) -> List<Text> { List.filled(9000 * hours, "talk") }

test "a story is found in any hour of ten" {
  hour = each(0..10)
  text = long_book()[..9000]
  tape = Tape { beats: talk(hour) + text + talk(9 - hour) }
  var finder = tape.finder(text)
  answer = with Transcriber = tape { finder.locate(7657, no_limit) }
  expect confirmed_ms(answer) == 3_600_000 * hour + 3_062_800
}

test "a story that isn't read at all costs 50 clips at most, and nothing the next time" {
  tape = Tape { beats: talk(10) }
  var finder = tape.finder(long_book()[..9000]), by_time = copy finder
  with Transcriber = tape {
    answer = finder.locate(7657, no_limit)
    expect answer.ending is :no_clear_match and answer.requested_ms <= 50 * 15_000
    expect finder.locate(7657, no_limit) == Answer { ..answer, requested_ms: 0 }

    time_ms = each(0, 7_000_000, 18_000_000)
    expect by_time.locate_time(time_ms, no_limit).requested_ms <= 50 * 15_000
    expect by_time.locate_time(time_ms, no_limit).requested_ms == 0
  }
}

type Words = Int where 0 <= it <= 3000
type Thousandths = Int where 0 <= it <= 1000

test "a reading that fills any tenth of a recording is found, from a word or a time" (
  more_words: Words,
  start: Thousandths,
  percent: Percent,
  clip_ms: ClipLength,
) {
  // A shorter reading may have no room for a witness.
  size = (2 * clip_ms + 15_000) / 400 + more_words
  text = List.filled_by(size, at => "w{at}")
  before = 9 * size * start / 1000
  tape = Tape { beats: List.filled(before, "talk") + text + List.filled(9 * size - before, "talk") }
  var by_word = tape.finder(text), by_time = copy by_word
  allowance = Allowance { ..no_limit, clip_ms }
  word = 10 + (size - 20) * percent / 100
  with Transcriber = tape {
    expect confirmed_ms(by_word.locate(word, allowance)) == 400 * (before + word)
    expect by_time.locate_time(40 * size * percent, allowance).ending is :found
  }
}

test "a reading of half a minute is found, though the first clip to match is in the middle of it" {
  text = long_book()[..72]
  tape = Tape { beats: List.filled(7, "talk") + text + List.filled(641, "talk") }
  var finder = tape.finder(text)
  answer = with Transcriber = tape { finder.locate(15, Allowance { ..no_limit, clip_ms: 5000 }) }
  expect confirmed_ms(answer) == 8800
}
