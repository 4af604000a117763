// What a finder has paid for serves its later requests.

import ../findmypage { Allowance, Answer, Transcriber }
import ../transcript { Clip, HeardWord }
import ./helpers/answers { confirmed_ms }
import ./helpers/requests { clips_after, no_limit, one_clip, restarted, three_minutes }
import ./helpers/studio { Studio, story }
import ./helpers/tape { Tape, long_reading }

with Transcriber = long_reading()

test "small allowances get past a long introduction, by the clips of one large one" {
  tape = long_reading(talk_minutes: 40)
  with Transcriber = tape {
    var at_once = tape.finder(), finder = copy at_once
    expect at_once.locate(10, no_limit).requested_ms == 135_000
    clips = clips_after(0)

    restarts = each(false, true)
    answers = List.filled_by(4, _ => {
      if restarts { finder = restarted(finder) }
      finder.locate(10, Allowance { total_ms: 60_000 })
    })

    expect clips_after(clips.size) == clips
    expect answers.map(answer => answer.requested_ms) == [60_000, 60_000, 15_000, 0]
    expect answers.map(answer => confirmed_ms(answer)) == [none, none, 2_404_000, 2_404_000]
  }
}

test "a match that waits for a witness gets one from the next request" {
  var finder = long_reading().finder()
  expect finder.locate(100, one_clip).position is :estimate(_)
  if each(false, true) { finder = restarted(finder) }
  expect confirmed_ms(finder.locate(100, one_clip)) == 40_000
  expect clips_after(0) is [first, second] and first != second
}

test "a witness's clip is cut down to what's left of the allowance, unless that's under 5 seconds" {
  first = Clip { start_ms: 32_500, length_ms: 15_000 }
  var finder = long_reading().finder(), other = copy finder
  expect confirmed_ms(finder.locate(100, Allowance { total_ms: 20_000 })) == 40_000
  expect clips_after(0) == [first, Clip { start_ms: 215_300, length_ms: 5000 }]

  answer = other.locate(100, Allowance { total_ms: 19_999 })
  expect clips_after(2) == [first] and answer.ending is :allowance_spent
  expect answer.position is :estimate(timing)
    and (timing.earliest_ms, timing.latest_ms) == (0, 36_000_000)
}

test "a waiting match gets its witness from a request for any of its words" {
  var finder = long_reading().finder()
  _ = finder.locate(100, one_clip)
  word = each(85, 101, 115)
  expect confirmed_ms(finder.locate(word, one_clip)) == 400 * word
}

test "a waiting match takes no clip from a request for a word that's far from it" {
  var finder = long_reading().finder()
  _ = finder.locate(100, one_clip)
  expect confirmed_ms(finder.locate(45_000, one_clip)) == 18_000_000
}

test "a waiting match leads a request for another word past the introduction" {
  tape = long_reading(talk_minutes: 40)
  with Transcriber = tape {
    var finder = tape.finder()
    _ = finder.locate(10, Allowance { total_ms: 90_000 })
    expect finder.trusted_anchors().is_empty()
    expect confirmed_ms(finder.locate(500, Allowance { total_ms: 60_000 })) == 2_600_000
  }
}

test "many matches that never got a witness don't keep a later one from getting its own" {
  // The teasers are out of step with each other, and the reading is far from them all.
  var studio = Studio.new(story(0, 9000))
  studio.error_rate = 0.0
  for from in reverse 0..12 { studio.quote(300 * from, 300 * from + 40) }
  studio.play_music(600_000)
  studio.read(0, 9000)
  var finder = studio.finder()
  with Transcriber = edit studio {
    for word in 0..400 by 20 { _ = finder.locate(word, one_clip) }
    expect finder.save().doubtful.size > 8
    expect finder.locate(10, no_limit).ending is :found
  }
}

test "a dedication that isn't read costs the next member nothing" {
  recording = long_reading(first_word: 300)
  with Transcriber = recording {
    var finder = recording.finder()
    first = finder.locate(20, three_minutes)
    expect first.position is :estimate(_) and first.ending is :no_clear_match
    again = finder.locate(each(20, 0, 250), Allowance { total_ms: each(180_000, 5000, 0) })
    expect again == Answer { ..first, requested_ms: 0 }
  }
}

// Word 10 isn't read, so its search ends by closing in on where the reading starts.
test "requests for words buy the same clips from one release to the next" {
  recording = long_reading(talk_minutes: 40, first_word: 300)
  var finder = recording.finder()
  with Transcriber = recording {
    for word in [10, 45_000, 89_990] { _ = finder.locate(word, no_limit) }
  }

  expect clips_after(0).map(clip => clip.start_ms) == [
    0, 11_753, 56_753, 236_753, 956_753, 3_836_753, 4_024_300, 2_276_500, 2_291_500, 2_261_500,
    2_336_500, 2_216_500, 2_516_500, 2_704_300, 35_014, 2_036_500, 1_316_500, 2_306_500, 2_246_500,
    2_396_500, 72_500, 2_364_500, 2_378_500, 2_388_750, 2_156_500, 1_796_500, 356_500, 20_272_500,
    38_265_000, 38_062_700,
  ]
}

test "a clip whose transcript was unavailable is requested again" {
  var finder = long_reading().finder()
  Transcriber.transcribe.answer_next(:unavailable)
  expect finder.locate(45_000, no_limit).ending is :transcriber_unavailable
  answer = finder.locate(45_000, no_limit)
  expect confirmed_ms(answer) == 18_000_000 and answer.requested_ms == 15_000
  expect clips_after(0) is [first, second] and first == second
}

// The server can't transcribe one spot, and answers its clips with no words.
type Scratched { tape: Tape, at_ms: Size }

Scratched is Transcriber {
  fn transcribe(self, clip: Clip) -> Transcriber.transcribe {
    if clip.has(@at_ms) { return :heard([]) }
    with Transcriber = @tape { Transcriber.transcribe(clip) }
  }
}

test "a search goes around a clip that's answered with an empty transcript" {
  var finder = long_reading().finder()
  answer = with Transcriber = Scratched { tape: long_reading(), at_ms: 595_000 } {
    finder.locate(1000, three_minutes)
  }

  expect confirmed_ms(answer) == 400_000
  expect clips_after(0).any(clip => clip.has(595_000))
}

// Gives each word's time in whole seconds from the start of its clip.
type WholeSeconds { tape: Tape }

WholeSeconds is Transcriber {
  fn transcribe(self, clip: Clip) -> Transcriber.transcribe {
    exact = with Transcriber = @tape { Transcriber.transcribe(clip) }
    :heard(words) = exact else return :unavailable
    :heard(words.map(word => HeardWord { ..word, offset_ms: word.offset_ms / 1000 * 1000 }))
  }
}

test "clips with times in whole seconds give no anchors, and still count as heard" {
  var finder = long_reading().finder()
  first = with Transcriber = WholeSeconds { tape: long_reading() } {
    finder.locate(30_000, no_limit)
  }

  expect first.ending is :no_clear_match and first.requested_ms == 34 * 15_000
  expect first.position is :estimate(_) and finder.trusted_anchors().is_empty()
  expect finder.locate(30_000, no_limit) == Answer { ..first, requested_ms: 0 }
}

test "a short clip that gave nothing doesn't stand in the way of a longer one" {
  var finder = long_reading().finder()
  Transcriber.transcribe.answer_next(:heard([]))
  expect finder.locate(45_000, Allowance { total_ms: 5000 }).position is :estimate(_)
  expect confirmed_ms(finder.locate(45_000, one_clip)) == 18_000_000
}
