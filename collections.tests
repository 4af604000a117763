// A text may be just one story in the recording of a collection.

import ./findmypage { Answer, Transcriber }
import ./locate_time { Tape }
import ./memory { confirmed_ms, no_limit }
import ./studio { long_book }

fn talk(hours: Size) -> List<Text> { List.filled(9000 * hours, "talk") }

test "a story is found in any hour of ten" {
  hour = each(0..10)
  text = long_book()[..9000]
  tape = Tape { beats: talk(hour) + text + talk(9 - hour) }
  var finder = tape.finder(text)
  answer = with Transcriber = tape { finder.locate(7657, no_limit) }
  expect confirmed_ms(answer) == 3_600_000 * hour + 3_062_800
}

test "a story that isn't read at all costs 50 clips at most, and nothing the next time" {
  tape = Tape { beats: talk(10) }
  var finder = tape.finder(long_book()[..9000])
  with Transcriber = tape {
    answer = finder.locate(7657, no_limit)
    expect answer.ending is :no_clear_match and answer.requested_ms <= 50 * 15_000
    expect finder.locate(7657, no_limit) == Answer { ..answer, requested_ms: 0 }
  }
}
