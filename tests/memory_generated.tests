// In any generated recording, and whatever is asked, what a finder has paid for is paid for once.

import ../findmypage { ClipLength, Finder, Transcriber }
import ../transcript { Clip }
import ./helpers/answers { expect_right_anchors }
import ./helpers/inputs { Percent, Seed }
import ./helpers/recordings { Depth, Recording, opening_with_quotation, studio_for }
import ./helpers/requests { Reply, Request, ask, brief, clips_after, for_one_clip }

test "no clip is paid for again once its transcript has come, whatever is asked" (
  seed: Seed,
  recording: Recording,
  requests: [Request; 3],
) {
  var studio = studio_for(recording, seed), finder = studio.finder()
  for _ in 0..2 {
    for request in requests { _ = ask(edit finder, edit studio, request) }
  }

  var heard = Set<Clip>()
  for call in Transcriber.transcribe.calls {
    expect not heard.has(call.args.clip)
    if call.result is :heard(_) { heard.add(call.args.clip) }
  }
}

type ClipCount = Int where 1 <= it <= 4

test "a search that has given up costs nothing when it's asked again" (
  seed: Seed,
  recording: Recording,
  earlier: Request,
  request: Request,
) {
  var studio = studio_for(recording, seed), finder = studio.finder()
  _ = ask(edit finder, edit studio, Request { ..earlier, has_outage: false })
  unlimited = Request { ..request, total_ms: 1_000_000, clip_ms: 15_000, has_outage: false }
  first = ask(edit finder, edit studio, unlimited)
  expect first.ending is :found | :no_clear_match
  expect ask(edit finder, edit studio, unlimited) == Reply { ..first, requested_ms: 0 }
}

test "requests for one word or time buy just the clips that one with their total would" (
  seed: Seed,
  recording: Recording,
  earlier: Request,
  is_time: Bool,
  percent: Percent,
  clip_ms: ClipLength,
  counts: [ClipCount; 4],
) {
  var studio = studio_for(recording, seed), finder = studio.finder()
  _ = ask(edit finder, edit studio, Request { ..earlier, has_outage: false })
  paid_before = Transcriber.transcribe.calls.size

  var other_studio = copy studio, other_finder = copy finder
  whole = Request { is_time, percent, total_ms: counts.sum() * clip_ms, clip_ms, has_outage: false }
  at_once = ask(edit other_finder, edit other_studio, whole)
  clips = clips_after(paid_before)

  answers = counts.map(count => {
    ask(edit finder, edit studio, Request { ..whole, total_ms: count * clip_ms })
  })

  expect clips_after(paid_before + clips.size) == clips
  expect answers[3].found == at_once.found and answers[3].ending == at_once.ending
}

test "a restart before each request changes no answer and no clip" (
  seed: Seed,
  recording: Recording,
  requests: [Request; 4],
) {
  var studio = studio_for(recording, seed), finder = studio.finder()
  var other_studio = copy studio, other_finder = copy finder
  for request in requests[..] + requests {
    paid_before = Transcriber.transcribe.calls.size
    asked = brief(request)
    answer = ask(edit finder, edit studio, asked)
    clips = clips_after(paid_before)

    other_finder = Finder.restore(studio.text(), studio.duration_ms, other_finder.save())
    expect ask(edit other_finder, edit other_studio, asked) == answer
    expect clips_after(paid_before + clips.size) == clips
  }
}

test "a quotation that waits for a witness isn't trusted later, whatever else is asked for" (
  seed: Seed,
  depth: Depth,
  percents: [Percent; 6],
  are_times: [Bool; 8],
) {
  set_time_limit(120s)
  var studio = opening_with_quotation(seed, depth)
  var finder = studio.finder()
  for at, percent in [0] + percents[..] + [0] {
    _ = ask(edit finder, edit studio, for_one_clip(is_time: are_times[at], percent: percent))
  }

  expect_right_anchors(studio, finder)
}
