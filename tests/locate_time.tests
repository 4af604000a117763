// Requests for a time, each in a steady reading that's made for one example.

import ../findmypage { Allowance, TimeAnswer, Transcriber }
import ./helpers/answers { confirmed_ms, has_word, passage }
import ./helpers/requests { clips_after, no_limit, one_clip, restarted, three_minutes }
import ./helpers/tape { Tape, long_book, long_reading, music, with_refrain }

with Transcriber = long_reading()

test "a time is confirmed by one clip, which also serves its word" {
  var finder = long_reading().finder()
  answer = finder.locate_time(18_000_100, three_minutes)
  expect answer == TimeAnswer {
    place: :confirmed(passage(44_997, 45_000, 45_002)),
    ending: :found,
    requested_ms: 15_000,
  }

  expect finder.locate_time(18_000_100, three_minutes) == TimeAnswer { ..answer, requested_ms: 0 }
  expect confirmed_ms(finder.locate(45_000, three_minutes)) == 18_000_000
  expect clips_after(1).is_empty()
}

test "a time that a search for a word has confirmed costs nothing" {
  var finder = long_reading().finder()
  _ = finder.locate(45_000, three_minutes)
  time_ms = each(17_999_999, 18_000_000, 18_000_200)
  expect finder.locate_time(time_ms, three_minutes)
    == TimeAnswer { place: finder.recall_time(time_ms), ending: :found, requested_ms: 0 }
}

test "the start of the recording has the first word, and its end has the last" {
  var finder = long_reading().finder()
  expect finder.locate_time(36_000_000, three_minutes).place
    == :confirmed(passage(89_997, 89_999, 89_999))
  expect finder.locate_time(0, three_minutes).place == :confirmed(passage(0, 0, 2))
}

test "a time outside the recording is refused before any audio is requested" {
  var finder = long_reading().finder()
  expect finder.locate_time(36_000_001, three_minutes) fails :outside_recording
  expect Transcriber.transcribe never called
}

test "a search for a time ends when its allowance is spent, or the transcriber is unavailable" {
  var finder = long_reading().finder()
  place = finder.recall_time(18_000_000)
  expect finder.locate_time(18_000_000, Allowance { total_ms: 4999 })
    == TimeAnswer { place, ending: :allowance_spent, requested_ms: 0 }

  Transcriber.transcribe.answer_next(:unavailable)
  expect finder.locate_time(18_000_000, no_limit)
    == TimeAnswer { place, ending: :transcriber_unavailable, requested_ms: 15_000 }
  expect finder.locate_time(18_000_000, no_limit).ending is :found
  expect clips_after(0) is [first, second] and first == second
}

test "a match that either kind of request left waiting gets its witness from either kind" {
  var finder = long_reading().finder()
  if each(false, true) {
    expect finder.locate(100, one_clip).ending is :allowance_spent
  } else {
    expect finder.locate_time(40_000, one_clip).ending is :allowance_spent
  }

  if each(false, true) { finder = restarted(finder) }
  if each(false, true) {
    expect confirmed_ms(finder.locate(105, one_clip)) == 42_000
  } else {
    expect finder.locate_time(42_000, one_clip).place == :confirmed(passage(102, 105, 107))
  }
}

test "a waiting match takes no clip from a request for a time that's far from it" {
  var finder = long_reading().finder()
  _ = finder.locate(100, one_clip)
  expect finder.locate_time(18_000_000, one_clip).ending is :found
}

test "a time in an interlude is confirmed, with the word before it in its range" {
  book = long_book()
  tape = Tape { book, beats: book[..45_000] + music(60) + book[45_000..] }
  var finder = tape.finder()
  time_ms = each(18_030_000, 18_000_000, 18_059_999)
  answer = with Transcriber = tape { finder.locate_time(time_ms, three_minutes) }
  expect answer.place is :confirmed(_) and has_word(answer.place, 44_999)
}

test "a request for a time buys the same clips from one release to the next" {
  book = long_book()
  tape = Tape { book, beats: book[..45_000] + music(60) + book[45_000..] }
  var finder = tape.finder()
  answer = with Transcriber = tape { finder.locate_time(18_030_000, three_minutes) }
  expect answer.place == :confirmed(passage(44_999, 44_999, 44_999))
  expect clips_after(0).map(clip => clip.start_ms) == [
    18_022_500, 18_037_500, 18_007_500, 18_082_500, 17_962_500, 18_060_000, 18_048_750, 18_029_700,
    17_992_500,
  ]
}

test "a teaser doesn't open the book at a later chapter" {
  book = long_book()
  tape = Tape { book, beats: book[50_000..50_150] + book }
  var finder = tape.finder()
  with Transcriber = tape {
    expect finder.locate_time(30_000, one_clip).place == :estimate(passage(0, 74, 89_999))
    expect finder.locate_time(30_000, no_limit).place is :confirmed(found) and found.first_word == 0
    expect confirmed_ms(finder.locate(50_000, three_minutes)) == 20_060_000
  }
}

test "more teasers than a search follows up don't keep it from the reading" {
  book = long_book()
  teasers = List
    .filled_by(each(12, 40), at => copy book[80_000 - 1500 * at..][..40])
    .flat_map(teaser => copy teaser)
  tape = Tape { book, beats: teasers + music(600) + book }
  var finder = tape.finder()
  answer = with Transcriber = tape { finder.locate_time(each(8000, 104_000), no_limit) }
  expect answer.place == :confirmed(passage(0, 0, 0))
  expect answer.requested_ms <= 600_000
}

test "small allowances and restarts get out of a long introduction, by the clips of one request" {
  tape = long_reading(talk_minutes: 40)
  with Transcriber = tape {
    var at_once = tape.finder(), finder = copy at_once
    whole = at_once.locate_time(600_000, no_limit)
    expect whole.place is :confirmed(found) and found.first_word == 0
    clips = clips_after(0)

    answers = List.filled_by(3, _ => {
      finder = restarted(finder)
      finder.locate_time(600_000, Allowance { total_ms: 60_000 })
    })

    expect clips_after(clips.size) == clips
    expect answers.map(answer => answer.ending) == [:allowance_spent, :allowance_spent, :found]
    expect answers[2].place == whole.place
  }
}

test "a time in a refrain is a close estimate, and asking again costs nothing" {
  tape = with_refrain(at: 60_000, size: 300)
  var finder = tape.finder()
  with Transcriber = tape {
    first = finder.locate_time(24_060_000, no_limit)
    expect first.ending is :no_clear_match and has_word(first.place, 60_150)
    expect first.place is :estimate(found)
      and found.first_word >= 59_900
      and found.last_word <= 60_400
    expect finder.locate_time(24_060_000, no_limit) == TimeAnswer { ..first, requested_ms: 0 }
  }
}

test "a break at which text is left out is an estimate whose range is that text" {
  book = long_book()[..9000]
  tape = Tape { book, beats: book[..4000] + music(20) + book[4400..] }
  var finder = tape.finder()
  answer = with Transcriber = tape { finder.locate_time(1_604_000, three_minutes) }
  expect answer.ending is :no_clear_match
  expect answer.place is :estimate(found) and (found.first_word, found.last_word) == (3999, 4399)
}

test "a short chapter is found between two interludes" {
  book = long_book()[..9000]
  tape = Tape {
    book,
    beats: book[..4000] + music(150) + book[4000..4150] + music(100) + book[4150..],
  }

  var finder = tape.finder()
  answer = with Transcriber = tape { finder.locate_time(1_900_000, no_limit) }
  expect answer.place is :confirmed(_) and has_word(answer.place, 4149)
}

test "a short reading is found beyond the last step out of its introduction" {
  book = long_book()[..800]
  tape = Tape { book, beats: music(600) + book }
  var finder = tape.finder()
  answer = with Transcriber = tape { finder.locate_time(100_000, no_limit) }
  expect answer.place == :confirmed(passage(0, 0, 0))
}

test "a time in an afterword has the last word" {
  book = long_book()[..9000]
  tape = Tape { book, beats: book + music(600) }
  var finder = tape.finder()
  answer = with Transcriber = tape {
    finder.locate_time(each(3_900_000, 4_200_000), three_minutes)
  }

  expect answer.place == :confirmed(passage(8999, 8999, 8999))
}
