// What a finder has paid for serves its later requests.

import ./findmypage { Allowance, Answer, Finder, Transcriber }
import ./studio { Metronome }
import ./transcript { Clip }

const no_limit = Allowance { total_ms: Int.max_value() }
const one_clip = Allowance { total_ms: 15_000 }
const long_introduction = Metronome { talk_ms: 2_400_000 }

with Transcriber = Metronome {}

// The clips that this test has requested, after the first `count`.
fn clips_after(count: Size) -> List<Clip> {
  Transcriber.transcribe.calls[count..].map(call => call.args.clip)
}

fn confirmed_ms(answer: Answer) -> Int? {
  :confirmed(timing) = answer.position else return none
  timing.time_ms
}

test "small allowances get past a long introduction, by the clips of one large one" {
  with Transcriber = long_introduction {
    var at_once = long_introduction.finder(), finder = copy at_once
    expect at_once.locate(10, no_limit).requested_ms == 135_000
    clips = clips_after(0)

    answers = List.filled_by(10, _ => finder.locate(10, Allowance { total_ms: 60_000 }))
    expect clips_after(clips.size) == clips
    expect confirmed_ms(answers[9]) == 2_404_000
  }
}

test "a match that waits for a witness gets one from the next request" {
  var finder = Metronome {}.finder()
  expect finder.locate(100, one_clip).position is :estimate(_)
  expect confirmed_ms(finder.locate(100, one_clip)) == 40_000
  expect clips_after(0) is [first, second] and first != second
}

test "a dedication that isn't read costs nothing the second time" {
  recording = Metronome { first_word: 300 }
  with Transcriber = recording {
    var finder = recording.finder()
    first = finder.locate(20, Allowance { total_ms: 180_000 })
    expect first.position is :estimate(_) and first.ending is :no_clear_match
    expect finder.locate(20, Allowance { total_ms: 180_000 }) == Answer { ..first, requested_ms: 0 }
  }
}

test "a clip whose transcript was unavailable is requested again" {
  var finder = Metronome {}.finder()
  Transcriber.transcribe.answer_next(:unavailable)
  expect finder.locate(45_000, no_limit).ending is :transcriber_unavailable
  answer = finder.locate(45_000, no_limit)
  expect confirmed_ms(answer) == 18_000_000 and answer.requested_ms == 15_000
  expect clips_after(0) is [first, second] and first == second
}

test "a short clip that gave nothing doesn't stand in the way of a longer one" {
  var finder = Metronome {}.finder()
  Transcriber.transcribe.answer_next(:heard([]))
  expect finder.locate(45_000, Allowance { total_ms: 5000 }).position is :estimate(_)
  expect confirmed_ms(finder.locate(45_000, one_clip)) == 18_000_000
}
