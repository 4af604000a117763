// A text may be just one story in the recording of a collection.

import ../findmypage { Allowance, Answer, ClipLength, Finder, Transcriber }
import ./helpers/answers { confirmed_ms, passage }
import ./helpers/inputs { Percent }
import ./helpers/requests { clips_after, no_limit }
import ./helpers/tape { Tape, long_book, talk }

// Ten hours of talk, but for one in which a story of 9,000 words is read, if `hour` says which.
fn collection(hour: Size?) -> Tape {
  book = long_book()[..9000]
  before = hour else return Tape { book, beats: talk(600) }
  Tape { book, beats: talk(60 * before) + book + talk(60 * (9 - before)) }
}

test "a story is found in any hour of ten" {
  hour = each(0..10)
  tape = collection(hour)
  var finder = tape.finder()
  answer = with Transcriber = tape { finder.locate(7657, no_limit) }
  expect confirmed_ms(answer) == 3_600_000 * hour + 3_062_800
}

test "small allowances and restarts find a story by the clips of one request" {
  tape = collection(hour: 3)
  var at_once = tape.finder(), finder = copy at_once
  with Transcriber = tape {
    expect confirmed_ms(at_once.locate(7657, no_limit)) == 13_862_800
    clips = clips_after(0)
    expect clips.size == 30

    answers = List.filled_by(9, _ => {
      finder = Finder.restore(tape.text(), 36_000_000, finder.save())
      finder.locate(7657, Allowance { total_ms: 60_000 })
    })

    expect clips_after(30) == clips
    expect answers[..7].all(answer => answer.position is :estimate(_))
    expect answers[7..].all(answer => confirmed_ms(answer) == 13_862_800)
    expect answers[7..].map(answer => answer.requested_ms) == [30_000, 0]
  }
}

test "a time that's hours before a story has its first word, and one that's hours after, its last" {
  (time_ms, word, clip_count) = each((1_000_000, 0, 33), (30_000_000, 8999, 40))
  tape = collection(hour: 3)
  var finder = tape.finder()
  answer = with Transcriber = tape { finder.locate_time(time_ms, no_limit) }
  expect answer.place == :confirmed(passage(word, word, word))
  expect clips_after(0).size == clip_count
}

test "a story that isn't read at all costs 50 clips at most, and nothing the next time" {
  tape = collection(hour: none)
  var finder = tape.finder(), by_time = copy finder
  with Transcriber = tape {
    answer = finder.locate(7657, no_limit)
    expect answer.ending is :no_clear_match and answer.requested_ms <= 50 * 15_000
    expect finder.locate(7657, no_limit) == Answer { ..answer, requested_ms: 0 }

    time_ms = each(0, 7_000_000, 18_000_000)
    expect by_time.locate_time(time_ms, no_limit).requested_ms <= 50 * 15_000
    expect by_time.locate_time(time_ms, no_limit).requested_ms == 0
  }
}

test "a story that isn't read at all costs nothing for a finder that takes in another's search" {
  tape = collection(hour: none)
  var finder = tape.finder(), other = copy finder
  with Transcriber = tape {
    answer = finder.locate(7657, no_limit)
    expect answer.ending is :no_clear_match and clips_after(0).size == 33
    other.take_in(finder.save())
    expect other.locate(7657, no_limit) == Answer { ..answer, requested_ms: 0 }
  }
}

type Words = Int where 0 <= it <= 3000
type Thousandths = Int where 0 <= it <= 1000

test "a reading that fills any tenth of a recording is found, from a word or a time" (
  more_words: Words,
  start: Thousandths,
  percent: Percent,
  clip_ms: ClipLength,
) {
  // A shorter reading may have no room for a witness.
  size = (2 * clip_ms + 15_000) / 400 + more_words
  book = List.filled_by(size, at => "w{at}")
  before = 9 * size * start / 1000
  beats: List<Text> = List.filled(before, "talk") + book + List.filled(9 * size - before, "talk")
  tape = Tape { book, beats }
  var by_word = tape.finder(), by_time = copy by_word
  allowance = Allowance { ..no_limit, clip_ms }
  word = 10 + (size - 20) * percent / 100
  with Transcriber = tape {
    expect confirmed_ms(by_word.locate(word, allowance)) == 400 * (before + word)
    expect by_time.locate_time(40 * size * percent, allowance).ending is :found
  }
}

test "a reading of half a minute is found, though the first clip to match is in the middle of it" {
  book = long_book()[..72]
  beats: List<Text> = List.filled(7, "talk") + book + List.filled(641, "talk")
  tape = Tape { book, beats }
  var finder = tape.finder()
  answer = with Transcriber = tape { finder.locate(15, Allowance { ..no_limit, clip_ms: 5000 }) }
  expect confirmed_ms(answer) == 8800
}
