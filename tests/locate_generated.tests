// Requests for a word in many generated recordings, and in those that once failed. Whatever a
// recording has in it besides the book, what a finder learns has to be true of it.

import ../findmypage { Allowance, ClipLength, Transcriber }
import ./helpers/answers { expect_right_anchors, has_time }
import ./helpers/inputs { Percent, Seed }
import ./helpers/recordings { Break, Words, record }
import ./helpers/requests { no_limit, three_minutes }
import ./helpers/studio { Studio, story }

// Makes the requests, and then checks every word that's read, and not just those that were asked
// for.
fn expect_no_range_misses(take studio: Studio, requests: [(Percent, ClipLength)]) {
  var finder = studio.finder()
  for (percent, clip_ms) in requests {
    word = finder.word_count() * percent / 100
    allowance = Allowance { total_ms: 300_000, clip_ms }
    _ = with Transcriber = edit studio { finder.locate(word, allowance) }
  }

  for word, true_ms in studio.true_ms { expect has_time(finder.recall(word), true_ms) }
}

test "no range misses its word, whatever comes between the chapters" (
  seed: Seed,
  breaks: [Break; 5],
  requests: [(Percent, ClipLength); 6],
) {
  var studio = record(seed, breaks)
  studio.has_lucky_mistakes = false
  expect_no_range_misses(studio, requests)
}

type PhraseWords = Int where 1 <= it <= 16
type AsideWords = Int where 0 <= it <= 3
type Copies = Int where 2 <= it <= 3

test "no range misses its word, whichever stretch of a repeated phrase isn't transcribed" (
  seed: Seed,
  phrase_words: PhraseWords,
  aside_words: AsideWords,
  copies: Copies,
  dropped_from: Percent,
  dropped_words: PhraseWords,
  clip_ms: ClipLength,
) {
  var book = story(seed, 100)
  for at in 0..copies {
    book.extend(story(-1 - seed, phrase_words) + story(at, aside_words))
  }

  from = 100 + (book.size - 100) * dropped_from / 100
  book.extend(story(seed + 1, 100))

  var studio = Studio.new(book, seed)
  studio.error_rate = 0.0
  studio.read(0, from)
  studio.mumble(from, from + dropped_words)
  studio.read(from + dropped_words, book.size)
  expect_no_range_misses(studio, [(50, clip_ms), (45, clip_ms), (55, clip_ms)])
}

test "a repeated phrase isn't misplaced in a clip that's full of pauses" {
  phrase = story(-1, 4)
  var studio = Studio.new(story(0, 100) + phrase + phrase + story(1, 100))
  studio.error_rate = 0.0
  studio.read(0, 101)
  studio.mumble(101, 105)
  studio.read(105, 208)
  expect_no_range_misses(studio, [(50, 7428)])
}

test "a word that the transcriber adds isn't taken for the book's next" {
  studio = record(17, [:music(28), :talk(16), :unread(25), :refrain, :talk(22)])
  expect_no_range_misses(studio, [(19, 7818), (0, 5000)])
}

test "the last words of an interlude aren't taken for the book's" {
  var studio = record(63_241, [:unread(10), :talk(100), :refrain, :music(1), :music(293)])
  studio.has_lucky_mistakes = false
  expect_no_range_misses(studio, [(25, 20_766)])
}

type QuotedWords = Int where 8 <= it <= 100

// Asks a new finder for a word, and checks the anchors that this leaves it with.
fn expect_right_anchors_after(take studio: Studio, word: Size, clip_ms: ClipLength) {
  var finder = studio.finder()
  _ = with Transcriber = edit studio {
    finder.locate(word, Allowance { total_ms: 300_000, clip_ms })
  }

  expect_right_anchors(studio, finder)
}

test "words from either end of the book are no anchors where they're read again between chapters" (
  seed: Seed,
  quoted: QuotedWords,
  is_from_start: Bool,
  percent: Percent,
  clip_ms: ClipLength,
) {
  var studio = Studio.new(story(seed, 9000), seed)
  studio.has_lucky_mistakes = false
  next_chapter = 2000 + 50 * percent
  from = if is_from_start { 0 } else { 9000 - quoted }
  studio.read(0, next_chapter)
  studio.play_music(3000)
  studio.quote(from, from + quoted)
  studio.play_music(3000)
  studio.read(next_chapter, 9000)
  expect_right_anchors_after(studio, next_chapter, clip_ms)
}

test "a quotation in an introduction or an afterword is no anchor, if the reading is minutes away" (
  seed: Seed,
  quoted: QuotedWords,
  talk: Words,
  percent: Percent,
  clip_ms: ClipLength,
) {
  set_time_limit(120s)
  var studio = Studio.new(story(seed, 9000), seed)
  studio.has_lucky_mistakes = false
  depth = 5 * percent
  studio.talk(talk)
  studio.quote(depth, depth + quoted)
  studio.talk(1000)
  studio.read(0, 9000)
  studio.talk(1000)
  studio.quote(9000 - depth - quoted, 9000 - depth)
  studio.talk(talk)

  // The first guess for these is near a quotation.
  expect_right_anchors_after(studio, each(talk, 8999 - talk), clip_ms)
}

type Unread = Int where 0 <= it <= 150

test "a search of a steady reading doesn't give up on a word that it hasn't listened to" (
  seed: Seed,
  unread: Unread,
  from_end: PhraseWords,
  clip_ms: ClipLength,
) {
  var studio = Studio.new(story(seed, 1500), seed)
  studio.error_rate = 0.0
  studio.read(unread, 1500 - unread)
  word = each(unread + from_end, 1499 - unread - from_end)
  var finder = studio.finder()
  allowance = Allowance { ..no_limit, clip_ms }
  _ = with Transcriber = edit studio { finder.locate(word, allowance) }

  true_ms = studio.true_ms.get(word) else panic("it's read")
  clips = Transcriber.transcribe.calls.map(call => call.args.clip)
  expect finder.recall(word) is :confirmed(_)
    or clips.any(clip => 0 <= true_ms - clip.start_ms < clip.length_ms)
}

type Cuts = Int where 0 <= it <= 3

test "a search ends after some dozens of clips, however the recording is abridged" (
  seed: Seed,
  kept: Words,
  cuts: Cuts,
  percent: Percent,
) {
  var studio = Studio.new(story(seed, 6000), seed)
  for from in 0..6000 - kept by kept + cuts * kept { studio.read(from, from + kept) }
  var finder = studio.finder()
  allowance = Allowance { ..no_limit, clip_ms: 7000 }
  _ = with Transcriber = edit studio { finder.locate(60 * percent, allowance) }

  // New anchors give a search new places to try.
  most_clips = if finder.trusted_anchors().is_empty() { 50 } else { 150 }
  expect Transcriber.transcribe.calls.size <= most_clips
}

// A finder that anchored nothing would never miss, and would keep every claim too.
test "nearly every request is confirmed, for a few clips" {
  var found = 0, requested_ms = 0
  for seed in 0..40 {
    var studio = record(10 * seed, [:talk(100), :new_pace(420), :music(40), :new_pace(280)])
    var finder = studio.finder()
    for word in [620 + seed, 30 + seed, 1200 + seed, 330 + seed, 900 + seed] {
      answer = with Transcriber = edit studio { finder.locate(word, three_minutes) }

      if answer.ending is :found { found += 1 }
      requested_ms += answer.requested_ms
    }
  }

  expect found >= 194
  expect requested_ms / 200 <= 26_000
}

test "few searches give up, even if three words in ten are misheard" {
  var given_up = 0
  for seed in 0..300 {
    var studio = record(10 * seed, [:talk(20)])
    studio.error_rate = 0.3
    var finder = studio.finder()
    answer = with Transcriber = edit studio { finder.locate(50 + seed % 150, three_minutes) }

    if answer.ending is not :found { given_up += 1 }
  }

  expect given_up <= 6
}

test "few searches give up on a recording that has been heard all over, and they cost little" {
  var given_up = 0, requested_ms = 0
  for seed in 0..20 {
    var studio = record(10 * seed, [:talk(20), :music(5), :talk(20)])
    var finder = studio.finder()
    for request in 0..500 {
      answer = with Transcriber = edit studio { finder.locate(request * 617 % 1000, three_minutes) }

      if answer.ending is not :found { given_up += 1 }
      requested_ms += answer.requested_ms
    }
  }

  // Most of those are for a first or last word, which only one clip reaches.
  expect given_up <= 70
  expect requested_ms / 10_000 <= 1300
}
