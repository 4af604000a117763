// Whole searches for a time, in a book that's read at a steady pace and transcribed exactly.

import ./findmypage { Allowance, Finder, TimeAnswer, Transcriber }
import ./memory { clips_after, confirmed_ms, no_limit, one_clip, restarted }
import ./places { passage }
import ./studio { Metronome }

const three_minutes = Allowance { total_ms: 180_000 }

with Transcriber = Metronome {}

test "a time is confirmed by one clip, which also serves its word" {
  var finder = Metronome {}.finder()
  answer = finder.locate_time(18_000_100, three_minutes)
  expect answer == TimeAnswer {
    place: :confirmed(passage(44_997, 45_000, 45_002)),
    ending: :found,
    requested_ms: 15_000,
  }

  expect finder.locate_time(18_000_100, three_minutes) == TimeAnswer { ..answer, requested_ms: 0 }
  expect confirmed_ms(finder.locate(45_000, three_minutes)) == 18_000_000
  expect clips_after(1).is_empty()
}

test "a time that a search for a word has confirmed costs nothing" {
  var finder = Metronome {}.finder()
  _ = finder.locate(45_000, three_minutes)
  time_ms = each(17_999_999, 18_000_000, 18_000_200)
  expect finder.locate_time(time_ms, three_minutes)
    == TimeAnswer { place: finder.recall_time(time_ms), ending: :found, requested_ms: 0 }
}

test "the start of the recording has the first word, and its end has the last" {
  var finder = Metronome {}.finder()
  expect finder.locate_time(36_000_000, three_minutes).place
    == :confirmed(passage(89_997, 89_999, 89_999))
  expect finder.locate_time(0, three_minutes).place == :confirmed(passage(0, 0, 2))
}

test "a time outside the recording is refused before any audio is requested" {
  var finder = Metronome {}.finder()
  expect finder.locate_time(36_000_001, three_minutes) fails :outside_recording
  expect Transcriber.transcribe never called
}

test "a search for a time ends when its allowance is spent, or the transcriber is unavailable" {
  var finder = Metronome {}.finder()
  place = finder.recall_time(18_000_000)
  expect finder.locate_time(18_000_000, Allowance { total_ms: 4999 })
    == TimeAnswer { place, ending: :allowance_spent, requested_ms: 0 }

  Transcriber.transcribe.answer_next(:unavailable)
  expect finder.locate_time(18_000_000, no_limit)
    == TimeAnswer { place, ending: :transcriber_unavailable, requested_ms: 15_000 }
  expect finder.locate_time(18_000_000, no_limit).ending is :found
  expect clips_after(0) is [first, second] and first == second
}

test "a match that either kind of request left waiting gets its witness from either kind" {
  var finder = Metronome {}.finder()
  if each(false, true) {
    expect finder.locate(100, one_clip).ending is :allowance_spent
  } else {
    expect finder.locate_time(40_000, one_clip).ending is :allowance_spent
  }

  if each(false, true) { finder = restarted(finder) }
  if each(false, true) {
    expect confirmed_ms(finder.locate(105, one_clip)) == 42_000
  } else {
    expect finder.locate_time(42_000, one_clip).place == :confirmed(passage(102, 105, 107))
  }
}

test "a waiting match takes no clip from a request for a time that's far from it" {
  var finder = Metronome {}.finder()
  _ = finder.locate(100, one_clip)
  expect finder.locate_time(18_000_000, one_clip).ending is :found
}
