// Requests for a time in many generated recordings, and in those that once failed. Wherever a
// member stops listening, the book has to open there.

import ../findmypage { Allowance, ClipLength, Finder, TimeAnswer, Transcriber }
import ./helpers/answers { has_word, passage_of }
import ./helpers/inputs { Percent, Seed }
import ./helpers/recordings { Break, record }
import ./helpers/requests { no_limit }
import ./helpers/studio { Studio, story }

fn expect_in_range(studio: Studio, finder: Finder, time_ms: Size) {
  expect has_word(finder.recall_time(time_ms), studio.word_at(time_ms))
}

// Searches with no limit, and checks the range.
fn stop_at(
  edit studio: Studio,
  edit finder: Finder,
  time_ms: Size,
  clip_ms: ClipLength = 15_000,
) -> TimeAnswer {
  allowance = Allowance { ..no_limit, clip_ms }
  answer = with Transcriber = edit studio { finder.locate_time(time_ms, allowance) }
  expect_in_range(studio, finder, time_ms)
  answer
}

test "no range misses the word that's being read, whatever comes between the chapters" (
  seed: Seed,
  breaks: [Break; 5],
  requests: [(Percent, ClipLength); 4],
) {
  var studio = record(seed, breaks), finder = studio.finder()
  studio.has_lucky_mistakes = false
  for (percent, clip_ms) in requests {
    _ = stop_at(edit studio, edit finder, studio.duration_ms * percent / 100, clip_ms)
  }

  for time_ms in 0..studio.duration_ms by 7001 { expect_in_range(studio, finder, time_ms) }
}

type Seconds = Int where 1 <= it <= 900
type Word = Int where 0 <= it <= 2000
type FullClip = Int where 10_000 <= it <= 60_000

// `talk` is made of the book's own words, and an `announcement` isn't.
type Filling = music | announcement | talk

test "any time in a break of any length is confirmed, if the transcripts are right" (
  seed: Seed,
  seconds: Seconds,
  filling: Filling,
  next_word: Word,
  percent: Percent,
  clip_ms: FullClip,
) {
  var studio = Studio.new(story(seed, 4000), seed)
  studio.error_rate = 0.0
  next = 1000 + next_word
  studio.read(0, next)
  from_ms = studio.duration_ms
  match filling {
    :music => studio.play_music(1000 * seconds)
    :announcement => studio.announce(List.filled(2 * seconds, "news"))
    :talk => studio.talk(2 * seconds)
  }

  time_ms = from_ms + (studio.duration_ms - from_ms) * percent / 100
  studio.read(next, 4000)
  var finder = studio.finder()
  answer = stop_at(edit studio, edit finder, time_ms, clip_ms)

  // By rare chance, the talk's first words make every clip over the edge fit two places about as
  // well, so none matches. What's left is then under half a clip of reading.
  passage = passage_of(answer.place)
  expect answer.ending is :found
    or (filling is :talk
      and (passage.last_word - passage.first_word) * studio.word_ms < clip_ms / 2)
}

test "an edge is found even if the clip over it has enough of the other side to tie" {
  var studio = Studio.new(story(12_159, 4000), 12_159)
  studio.error_rate = 0.0
  studio.read(0, 2210)
  studio.talk(28)
  time_ms = studio.duration_ms - 150
  studio.read(2210, 4000)
  var finder = studio.finder()
  expect stop_at(edit studio, edit finder, time_ms, 49_297).ending is :found
}

type Quoted = Int where 2000 <= it <= 8000
type Talk = Int where 0 <= it <= 300

test "no time in an opening teaser opens the book at the teaser's chapter" (
  seed: Seed,
  quoted: Quoted,
  talk: Talk,
  percent: Percent,
  clip_ms: ClipLength,
) {
  set_time_limit(120s)
  var studio = Studio.new(story(seed, 9000), seed)
  studio.has_lucky_mistakes = false
  studio.quote(quoted, quoted + 150)
  time_ms = studio.duration_ms * percent / 100
  studio.talk(talk)
  studio.read(0, 9000)
  var finder = studio.finder()
  expect passage_of(stop_at(edit studio, edit finder, time_ms, clip_ms).place).word < quoted
}

test "a search for a time gives up by itself, in an abridgment or another book's recording" {
  var studio = Studio.new(story(0, 18_000))
  if each(false, true) {
    for from in 0..18_000 by 300 { studio.read(from, from + 100) }
  } else {
    studio.talk(6000)
  }

  var finder = studio.finder()
  answer = stop_at(edit studio, edit finder, each(0, 500_000, 1_000_000, studio.duration_ms))
  expect answer.ending is :no_clear_match and answer.requested_ms <= 45 * 15_000
}

test "one clip nearly always does in plain reading, and a few in a chapter break" {
  var plain_ms = 0, break_ms = 0
  for seed in 0..40 {
    var studio = Studio.new(story(seed, 4000), seed)
    studio.read(0, 2000)
    from_ms = studio.duration_ms
    studio.play_music(10_000)
    studio.talk(30)
    studio.read(2000, 4000)
    var finder = studio.finder()
    in_break = stop_at(edit studio, edit finder, from_ms + 600 * seed)
    finder = studio.finder()
    in_reading = stop_at(edit studio, edit finder, 300_000 + 5000 * seed)
    expect in_break.ending is :found and in_reading.ending is :found
    break_ms += in_break.requested_ms
    plain_ms += in_reading.requested_ms
  }

  expect plain_ms / 40 <= 16_000
  expect break_ms / 40 <= 65_000
}
