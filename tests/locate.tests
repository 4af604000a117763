// Requests for a word, each in a studio recording that's made for one example.

import ../findmypage { Allowance, Answer, Finder, Transcriber }
import ./helpers/answers { has_time, timing_of }
import ./helpers/requests { no_limit, plenty }
import ./helpers/studio { Studio, story }

fn plain_reading(seed: Int = 0) -> Studio {
  var studio = Studio.new(story(seed, 6000), seed)
  studio.read(0, 6000)
  studio
}

// Searches, and checks what has to be true of every answer.
fn locate(
  edit studio: Studio,
  edit finder: Finder,
  word: Size,
  allowance: Allowance = plenty,
) -> Answer {
  calls_before = Transcriber.transcribe.calls.size
  answer = with Transcriber = edit studio { finder.locate(word, allowance) }
  requested_ms = Transcriber.transcribe.calls[calls_before..].sum(call => call.args.clip.length_ms)
  expect answer.requested_ms == requested_ms and requested_ms <= allowance.total_ms

  timing = timing_of(answer.position)
  if studio.true_ms.get(word) is some(true_ms) {
    expect has_time(answer.position, true_ms)
    if answer.position is :confirmed(_) { expect (timing.time_ms - true_ms).abs() <= 1500 }
  }

  answer
}

test "a word is confirmed within a few clips" {
  var studio = plain_reading(each(0..4))
  var finder = studio.finder()
  answer = locate(edit studio, edit finder, each(20, 1500, 3000, 5980))
  expect answer.position is :confirmed(_) and answer.ending is :found
  expect answer.requested_ms <= 60_000
}

test "a confirmed word costs nothing the next time, even after other searches" {
  var studio = plain_reading()
  var finder = studio.finder()
  first = locate(edit studio, edit finder, 2000)
  _ = locate(edit studio, edit finder, 2040)
  expect locate(edit studio, edit finder, 2000) == Answer { ..first, requested_ms: 0 }
  expect finder.recall(2000) == first.position
}

test "a finder that's restored after many searches recalls every word as before" {
  var studio = plain_reading()
  var finder = studio.finder()
  for word in 100..6000 by 400 { _ = locate(edit studio, edit finder, word) }
  saved = finder.save()
  expect saved.anchors.size > 500

  restored = Finder.restore(story(0, 6000).join(" "), studio.duration_ms, saved)
  for word in 0..6000 { expect restored.recall(word) == finder.recall(word) }
}

test "a search that runs out of allowance gives an estimate, and the next carries on from it" {
  // The narrator slows down, so the first guess is minutes late.
  var studio = Studio.new(story(0, 6000))
  studio.read(0, 3000)
  studio.word_ms = 400
  studio.read(3000, 6000)
  var finder = studio.finder()
  first = locate(edit studio, edit finder, 3000, Allowance { total_ms: 19_999 })
  expect first.position is :estimate(_) and first.ending is :allowance_spent
  expect first.requested_ms == 15_000
  expect timing_of(first.position).latest_ms < studio.duration_ms

  second = locate(edit studio, edit finder, 3000)
  var fresh = studio.finder()
  expect second.ending is :found
  expect second.requested_ms < locate(edit studio, edit fresh, 3000).requested_ms
}

test "an allowance that's too small for a useful clip isn't spent" {
  var studio = plain_reading()
  var finder = studio.finder()
  expect locate(edit studio, edit finder, 9, Allowance { total_ms: each(0, 4999) }).requested_ms
    == 0
  expect locate(edit studio, edit finder, 9, Allowance { total_ms: 5000 }).requested_ms == 5000
}

test "a search stops when the transcriber is unavailable, and counts that clip" {
  var studio = plain_reading()
  var finder = studio.finder()
  Transcriber.transcribe.answer_next(:unavailable)
  answer = locate(edit studio, edit finder, 3000)
  expect answer.position is :estimate(_) and answer.ending is :transcriber_unavailable
  expect answer.requested_ms == 15_000
}

test "a recording that's shorter than a clip is requested whole" {
  var studio = Studio.new(story(0, 10))
  studio.error_rate = 0.0
  studio.read(0, 10)
  var finder = studio.finder()
  answer = locate(edit studio, edit finder, 5)
  expect answer.ending is :found and answer.requested_ms == studio.duration_ms
}

test "a word outside the book is refused before any audio is requested" {
  var studio = plain_reading()
  var finder = studio.finder()
  expect locate(edit studio, edit finder, 6000) fails :outside_book
  expect Transcriber.transcribe never called
}

test "the first page is found after an introduction, and the last before the credits" {
  var studio = Studio.new(story(0, 6000))
  studio.play_music(20_000)
  studio.talk(each(30, 300, 3000))
  studio.read(0, 6000)
  studio.talk(800)
  var finder = studio.finder()
  expect locate(edit studio, edit finder, each(8, 200, 5990)).ending is :found
}

test "the first and last seconds are heard, even if an earlier clip only just missed them" {
  // The title page and the last page aren't read, so the guess is half a clip too far in.
  var studio = Studio.new(story(0, 6000))
  studio.error_rate = 0.0
  studio.read(110, 5890)
  var finder = studio.finder()
  long_clips = Allowance { total_ms: 600_000, clip_ms: 60_000 }
  expect locate(edit studio, edit finder, each(120, 5880), long_clips).ending is :found
}

test "a word is found on either side of an interlude" {
  var studio = Studio.new(story(0, 6000))
  studio.read(0, 3000)
  studio.play_music(600_000)
  studio.read(3000, 6000)
  var finder = studio.finder()
  expect locate(edit studio, edit finder, each(2990, 3010)).ending is :found
}

test "a place inside a refrain is a close estimate" {
  refrain = story(1, 200)
  var studio = Studio.new(story(2, 2000) + refrain + story(3, 2000) + refrain + story(4, 500))
  studio.read(0, 4900)
  var finder = studio.finder()
  word = each(2100, 4300)
  answer = locate(edit studio, edit finder, word)
  :estimate(timing) = answer.position else panic("a refrain can't be confirmed")
  expect answer.ending is :no_clear_match
  expect timing.latest_ms - timing.earliest_ms <= 90_000
  expect studio.true_ms.get(word) is some(true_ms) and (timing.time_ms - true_ms).abs() <= 5000
}

test "a phrase that's read twice and transcribed once isn't anchored to the wrong copy" {
  phrase = story(1, 6)
  var studio = Studio.new(story(2, 500) + phrase + phrase + story(3, 500))
  studio.error_rate = 0.0
  dropped = each(500, 506)
  studio.read(0, dropped)
  studio.mumble(dropped, dropped + 6)
  studio.read(dropped + 6, 1012)
  var finder = studio.finder()
  for word in 495..517 { _ = locate(edit studio, edit finder, word) }

  expect finder.recall(499) is :confirmed(_) and finder.recall(512) is :confirmed(_)
}

test "a story that's printed twice gets no anchor, however much of it is heard" {
  told = story(each(0..3), 600)
  var studio = Studio.new(told + told)
  studio.error_rate = each(0.0, 0.15)
  studio.read(0, 600)
  var finder = studio.finder()
  for word in [0, 300, 900] {
    answer = locate(edit studio, edit finder, word)
    expect answer.ending is :no_clear_match and answer.requested_ms > 0
  }

  expect finder.trusted_anchors().is_empty()
}

test "a footnote that isn't read is an estimate of where it was left out" {
  var studio = Studio.new(story(0, 6000))
  studio.read(0, 3000)
  left_out_ms = studio.duration_ms
  studio.read(3400, 6000)
  var finder = studio.finder()
  answer = locate(edit studio, edit finder, each(3010, 3200, 3390))
  :estimate(timing) = answer.position else panic("what isn't read can't be confirmed")
  expect left_out_ms - 10_000 <= timing.earliest_ms <= left_out_ms
  expect left_out_ms <= timing.latest_ms <= left_out_ms + 10_000
}

test "a recording of some other book confirms nothing, and the search gives up by itself" {
  var studio = Studio.new(story(0, 6000))
  studio.talk(6000)
  var finder = studio.finder()
  answer = locate(edit studio, edit finder, 3000, no_limit)
  :estimate(timing) = answer.position else panic("nothing matched")
  expect timing.earliest_ms == 0 and timing.latest_ms == studio.duration_ms
  expect answer.ending is :no_clear_match and answer.requested_ms <= 30 * 15_000
}

test "a search of an abridged recording gives up by itself too" {
  var studio = Studio.new(story(0, 9000))
  for from in 0..9000 by 300 { studio.read(from, from + 100) }
  var finder = studio.finder()
  answer = locate(edit studio, edit finder, 4550, no_limit)
  expect answer.ending is :no_clear_match and answer.requested_ms <= studio.duration_ms / 2
}

test "a passage that's quoted in the introduction or the credits doesn't mislead any search" {
  var studio = Studio.new(story(0, 6000))
  quoted = each(700, 3000)
  studio.quote(quoted, quoted + 150)
  studio.read(0, 6000)
  studio.quote(4000, 4150)
  var finder = studio.finder()
  for word in [each(10, 5990), 10, 5990, quoted + 20, 4020] {
    expect locate(edit studio, edit finder, word).ending is :found
  }
}

test "an introduction that opens with the book's first lines isn't taken for the first page" {
  var studio = Studio.new(story(0, 9000))
  studio.quote(0, 40)
  studio.talk(1000)
  studio.read(0, 9000)
  var finder = studio.finder()
  expect locate(edit studio, edit finder, 10).ending is :found
}

test "a title that's announced again on the second disc doesn't hide the first" {
  var studio = Studio.new(story(0, 9000))
  studio.error_rate = 0.0
  studio.read(0, 3000)
  studio.announce(story(0, 12) + story(1, 30))
  studio.read(3000, 9000)
  var finder = studio.finder()
  for word in [3005, 2995, 1500, 100] {
    expect locate(edit studio, edit finder, word).ending is :found
  }
}

test "the first and last pages are found when the preface and the index aren't read" {
  var studio = Studio.new(story(0, 9000))
  studio.read(1500, 7000)
  var finder = studio.finder()
  word = each(1510, 1900, 6600, 6990)
  answer = locate(edit studio, edit finder, word)
  timing = timing_of(answer.position)
  expect timing.latest_ms - timing.earliest_ms <= 7000

  // Only one clip reaches the last seconds, so a word that's misheard there gets no second chance.
  expect answer.ending is :found or word == 6990
}

test "a short recording can skip its preface too" {
  var studio = Studio.new(story(0, 700))
  studio.read(400, 700)
  var finder = studio.finder()
  expect locate(edit studio, edit finder, 420).ending is :found
}

test "a short last chapter is found between an interlude and an index that isn't read" {
  var studio = Studio.new(story(0, 9000))
  studio.read(0, 6000)
  studio.play_music(85_000)
  studio.read(6000, 6440)
  studio.talk(200)
  var finder = studio.finder()
  expect locate(edit studio, edit finder, 6430).ending is :found
}

test "an announcement that begins or ends with a word or two of the book isn't taken for the book" {
  book = story(0, 6000)
  shared = each(1, 2)
  var studio = Studio.new(book)
  studio.error_rate = 0.0
  studio.read(0, 3000)
  studio.announce(book[3000..3000 + shared] + story(1, 200) + book[3000 - shared..3000])
  studio.read(3000, 6000)
  var finder = studio.finder()
  for word in [each(2995, 3005), 2999, 3000] {
    expect locate(edit studio, edit finder, word).ending is :found
  }
}
