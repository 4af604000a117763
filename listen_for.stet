// The one loop that requests audio, for both `locate` and `locate_time`.

part of findmypage

data Effort { ending: Ending, requested_ms: Millis }

// Requests clips until a goal is confirmed, or the search can't go on.
fn Finder.listen_for(edit self, goal: Goal, allowance: Allowance) -> Effort {
  require goal.is_inside(@anchors)

  // **Allowance.** It holds before each request, so also if the call is cut short.
  claim before Transcriber.transcribe(clip) {
    Transcriber.transcribe.calls.sum(call => call.args.clip.length_ms) + clip.length_ms
      <= allowance.total_ms
  }

  // Nothing is paid for that's too short, too long or past the end of the recording.
  spec duration_ms = old @anchors.duration_ms
  claim before Transcriber.transcribe(clip) {
    0 < min(5000, duration_ms) <= clip.length_ms <= min(allowance.clip_ms, 60_000)
      and clip.start_ms + clip.length_ms <= duration_ms
  }

  // **Paid once.**
  claim before Transcriber.transcribe(clip) { not was_heard(clip, old self) }

  // A search stops at the first outage.
  claim before Transcriber.transcribe(_) { Transcriber.transcribe never returned :unavailable }
  claim is_true_account(result.ending, result.requested_ms, allowance, self)
  claim (result.ending is :found) == goal.is_confirmed(@anchors)
  claim if goal.is_confirmed(old @anchors) { Transcriber.transcribe never called }
  claim learned_fairly(self, old self)

  full_ms = min(allowance.clip_ms, @anchors.duration_ms)
  var left_ms = allowance.total_ms, ending = Ending.found
  while not goal.is_confirmed(@anchors) {
    decreases left_ms
    invariant Transcriber.transcribe.calls.sum(call => call.args.clip.length_ms) + left_ms
      == allowance.total_ms
    invariant @anchors.keeps(old @anchors)
    invariant Transcriber.transcribe never returned :unavailable
    invariant every clip: Clip { @search.heard.all.has(clip) == was_heard(clip, old self) }
    invariant every clip in @search.heard.all { is_clip_in_bounds(clip, @anchors.duration_ms) }
    invariant every waiting in @search.waiting { was_found(waiting.found, old self) }
    invariant every waiting in @search.waiting {
      is_valid_waiting_match(waiting, @anchors.all, @anchors.word_count, @anchors.duration_ms)
    }

    invariant every anchor in @anchors.all {
      (old @anchors).all.has(anchor) or was_matched(anchor, old self)
    }

    // If no full clip is promising, a scrap of allowance isn't spent on a shorter one.
    var next = next_clip(@search, @anchors, goal, full_ms)
    if next is not none and left_ms < full_ms {
      if left_ms < shortest_clip_ms {
        ending = :allowance_spent
        break
      }

      next = next_clip(@search, @anchors, goal, left_ms)
    }

    clip = next else {
      ending = :no_clear_match
      break
    }

    left_ms -= clip.length_ms
    :heard(words) = Transcriber.transcribe(clip) else {
      ending = :transcriber_unavailable
      break
    }

    sought_word = goal.sought_word(@anchors)
    proof offers_hold_for_fewer(@anchors, old @anchors)
    @search.hear(edit @anchors, @book, sought_word, clip, words)

    // The proof that the matches are still valid is quicker and steadier in two halves.
    prove every waiting in @search.waiting {
      are_in_order(waiting.found.anchors, @anchors.word_count, @anchors.duration_ms)
    }

    prove every waiting in @search.waiting { not trust.is_at_odds(waiting.found, @anchors.all) }
  }

  Effort { ending, requested_ms: allowance.total_ms - left_ms }
}
