// Two servers ask for anything in a generated recording, and take in what each other saves.

import ../anchors { Anchors }
import ../findmypage { Finder, Saved, Transcriber }
import ../trust
import ./helpers/answers { expect_right_anchors }
import ./helpers/inputs { Percent, Seed }
import ./helpers/recordings { Depth, Recording, opening_with_quotation, studio_for }
import ./helpers/requests { Request, ask, brief, clips_after, for_one_clip }
import ./helpers/studio { Studio }

fn finder_after(edit studio: Studio, requests: [Request]) -> Finder {
  var finder = studio.finder()
  for request in requests { _ = ask(edit finder, edit studio, brief(request)) }
  finder
}

test "two finders that take in each other's data before each request pay what one would" (
  seed: Seed,
  recording: Recording,
  requests: [Request; 6],
) {
  var studio = studio_for(recording, seed), other_studio = copy studio
  var alone = studio.finder(), a = copy alone, b = copy alone
  for request in requests {
    paid_before = Transcriber.transcribe.calls.size
    answer = ask(edit alone, edit studio, brief(request))
    clips = clips_after(paid_before)

    swap(edit a, edit b)
    a.take_in(b.save())
    expect ask(edit a, edit other_studio, brief(request)) == answer
    expect clips_after(paid_before + clips.size) == clips
  }
}

test "what either finder had confirmed or heard is free afterward" (
  seed: Seed,
  recording: Recording,
  own: [Request; 3],
  others: [Request; 3],
) {
  var studio = studio_for(recording, seed)
  studio.has_lucky_mistakes = false
  a = finder_after(edit studio, own)
  b = finder_after(edit studio, others)
  var both = copy a
  both.take_in(b.save())
  for word in 0..both.word_count() {
    if a.recall(word) is :confirmed(_) or b.recall(word) is :confirmed(_) {
      expect both.recall(word) is :confirmed(_)
    }
  }

  paid = clips_after(0)
  for request in own[..] + others { _ = ask(edit both, edit studio, brief(request)) }
  expect not clips_after(paid.size).any(clip => paid.has(clip))
}

test "data that was taken in changes nothing after later requests" (
  seed: Seed,
  recording: Recording,
  others: [Request; 3],
  later: [Request; 3],
) {
  var studio = studio_for(recording, seed), finder = studio.finder()
  other = finder_after(edit studio, others).save()
  finder.take_in(other)
  for request in later { _ = ask(edit finder, edit studio, brief(request)) }
  saved = finder.save()
  finder.take_in(other)
  expect finder.save() == saved
}

// A slow model: all the anchors go in, and then every waiting match is tried against every other,
// for as long as any is trusted.
fn anchored_words(word_count: Size, own: Saved, other: Saved) -> List<Size> {
  var anchors = Anchors.new(word_count, own.duration_ms)
  for anchor in own.anchors + other.anchors { _ = anchors.add(anchor) }
  matches = (other.doubtful + own.doubtful).map(waiting => waiting.found)
  loop {
    count = anchors.all.size
    for found in matches {
      if trust.judge(anchors, found, matches) is :trusted {
        for anchor in found.anchors { _ = anchors.add(anchor) }
      }
    }

    if anchors.all.size == count { return anchors.all.map(anchor => anchor.word) }
  }
}

test "a match is trusted just if the two finders have its witness, and otherwise it waits" (
  seed: Seed,
  recording: Recording,
  own: [Request; 3],
  others: [Request; 3],
) {
  var studio = studio_for(recording, seed), finder = finder_after(edit studio, own)
  (saved, other) = (finder.save(), finder_after(edit studio, others).save())
  finder.take_in(other)
  expect finder.trusted_anchors().map(anchor => anchor.word)
    == anchored_words(finder.word_count(), saved, other)

  var anchors = Anchors.new(finder.word_count(), studio.duration_ms)
  for anchor in finder.trusted_anchors() { expect anchors.add(anchor) }
  waited = saved.doubtful + other.doubtful
  matches = waited.map(waiting => waiting.found)
  for waiting in waited {
    expect finder.save().doubtful.has(waiting)
      == (trust.judge(anchors, waiting.found, matches) is :waiting)
  }
}

test "a quotation that two finders have both heard isn't trusted" (
  seed: Seed,
  depth: Depth,
  percents: [Percent; 4],
) {
  set_time_limit(120s)
  var studio = opening_with_quotation(seed, depth)
  var a = studio.finder(), b = copy a
  for percent in [0, 0] + percents[..] {
    swap(edit a, edit b)
    _ = ask(edit a, edit studio, for_one_clip(is_time: true, percent: percent))
  }

  a.take_in(b.save())
  expect_right_anchors(studio, a)
}
