// What one finder has paid for serves another, which takes in what it saves.

import ../findmypage { Finder, Saved, TimeAnswer, Transcriber }
import ./helpers/answers { confirmed_ms, passage }
import ./helpers/requests { clips_after, no_limit, one_clip, restarted, three_minutes }
import ./helpers/tape { Tape, long_book, long_reading, with_refrain }

with Transcriber = long_reading()

fn after_finding(word: Size) -> Finder {
  var finder = long_reading().finder()
  expect finder.locate(word, three_minutes).ending is :found
  finder
}

// Near the start of the recording, one clip gives a match that has to wait for a witness.
fn waiting_at(word: Size) -> Finder {
  var finder = long_reading().finder()
  expect finder.locate(word, one_clip).position is :estimate(_)
  expect finder.trusted_anchors().is_empty() and finder.save().doubtful.size == 1
  finder
}

fn recalled_ms(finder: Finder, word: Size) -> Int? {
  :confirmed(timing) = finder.recall(word) else return none
  timing.time_ms
}

fn expect_both_places_are_free(take finder: Finder) {
  paid_before = Transcriber.transcribe.calls.size
  expect confirmed_ms(finder.locate(30_000, three_minutes)) == 12_000_000
  expect confirmed_ms(finder.locate(60_000, three_minutes)) == 24_000_000
  expect finder.locate_time(24_000_000, three_minutes).place
    == :confirmed(passage(59_997, 60_000, 60_002))
  expect clips_after(paid_before).is_empty()
}

test "a place that the other finder has found costs nothing" {
  var a = after_finding(30_000)
  b = after_finding(60_000)
  own = a.trusted_anchors()
  a.take_in(b.save())
  expect a.trusted_anchors() == own + b.trusted_anchors()
  expect clips_after(0).size == 2
  expect_both_places_are_free(a)
}

test "what's taken in is saved, and taking it in again changes nothing" {
  var a = after_finding(30_000)
  b = after_finding(60_000)
  a.take_in(b.save())
  saved = a.save()
  a.take_in(b.save())
  a.take_in(a.save())
  expect a.save() == saved
  expect_both_places_are_free(restarted(a))
}

test "data for another text or recording is refused, and changes nothing" {
  var a = after_finding(30_000)
  saved = a.save()
  with_preface = List.filled_by(500, at => "p{at}") + long_book()
  expect a.take_in(
    Finder.new(with_preface.join(" "), each(36_000_000, 36_060_000)).save()
  ) fails :other_text
  expect a.take_in(Finder.new(long_book().join(" "), 36_060_000).save()) fails :other_recording
  expect a.save() == saved
}

test "damaged data is refused as a restart would refuse it, and none of it is kept" {
  var a = after_finding(30_000), b = waiting_at(1000)
  _ = b.locate(60_000, three_minutes)
  (saved, good) = (a.save(), b.save())
  expect a.take_in(Saved { ..good, anchors: good.anchors.reversed() }) fails :bad_anchor(1)
  expect a.take_in(Saved { ..good, heard: good.heard.reversed() }) fails :bad_clip(1)

  var damaged = copy good
  damaged.doubtful[0].sought_word = 90_000
  expect a.take_in(damaged) fails :bad_match(0)
  expect a.save() == saved
}

test "a search carries on from the other finder's waiting match" {
  var a = after_finding(45_000)
  b = waiting_at(1000)
  own = a.trusted_anchors()
  a.take_in(b.save())
  expect a.trusted_anchors() == own
  if each(false, true) { a = restarted(a) }
  expect confirmed_ms(a.locate(1000, one_clip)) == 400_000
  expect clips_after(2) is [clip] and not b.save().heard.has(clip)
}

test "two finders' waiting matches are each other's witnesses" {
  var a = waiting_at(1000)
  b = waiting_at(1500)
  a.take_in(b.save())
  expect recalled_ms(a, 1000) == 400_000 and recalled_ms(a, 1500) == 600_000
  expect a.save().doubtful.is_empty()

  saved = a.save()
  a.take_in(b.save())
  expect a.save() == saved
}

test "a search that the other finder gave up on costs nothing" {
  tape = with_refrain(at: 60_000, size: 300)
  var a = tape.finder(), b = copy a
  with Transcriber = tape {
    first = b.locate_time(24_060_000, no_limit)
    expect first.place is :estimate(_) and first.ending is :no_clear_match
    a.take_in(b.save())
    expect a.locate_time(24_060_000, no_limit) == TimeAnswer { ..first, requested_ms: 0 }
  }
}

test "an anchor on either side is the witness for a waiting match on the other" {
  // The first tenth, in which matches wait, ends at word 4,500.
  var a = waiting_at(4400), b = after_finding(4600)
  if each(false, true) { swap(edit a, edit b) }
  a.take_in(b.save())
  expect recalled_ms(a, 4400) == 1_760_000 and a.save().doubtful.is_empty()
}

test "matches that are too close to be witnesses go on waiting, and one that both have waits once" {
  var a = waiting_at(1000)
  (own, other) = (a.save(), waiting_at(1100).save())
  a.take_in(other)
  a.take_in(waiting_at(1000).save())
  expect a.trusted_anchors().is_empty() and a.save().doubtful == other.doubtful + own.doubtful
}

test "a teaser that waits on either side is dropped if the other's anchors contradict it" {
  book = long_book()
  tape = Tape { book, beats: book[50_000..50_150] + book }
  var a = tape.finder(), b = copy a
  with Transcriber = tape {
    _ = a.locate_time(30_000, one_clip)
    _ = b.locate(30_000, three_minutes)
  }

  expect a.save().doubtful.size == 1
  anchors = b.trusted_anchors()
  if each(false, true) { swap(edit a, edit b) }
  a.take_in(b.save())
  expect a.trusted_anchors() == anchors and restarted(a).save().doubtful.is_empty()
}

test "a finder keeps its own anchors where the other took a teaser for the reading" {
  book = long_book()
  tape = Tape { book, beats: book[..45_000] + book[50_000..50_150] + book[45_000..] }
  var a = tape.finder(), b = copy a
  with Transcriber = tape {
    _ = a.locate(47_000, three_minutes)
    _ = b.locate_time(18_030_000, three_minutes)
    _ = b.locate(70_000, three_minutes)
  }

  expect recalled_ms(b, 50_075) == 18_030_000
  own = a.trusted_anchors()
  a.take_in(b.save())
  expect a.trusted_anchors() == own + b.trusted_anchors().filter(anchor => anchor.word >= 50_150)
  expect recalled_ms(a, 70_000) == 28_060_000
}
