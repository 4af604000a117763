// What a request may spend and learn: **allowance,** **paid once** and **no coin tosses.** The
// claims of `Finder.listen_for` say what holds of each clip before it's requested.

part of findmypage

// A search reports just what it requested, which is within its **allowance.** It gives the true
// reason for ending, and doesn't give up before it has listened.
spec fn is_true_account(
  ending: Ending,
  requested_ms: Int,
  allowance: Allowance,
  finder: Finder,
) -> Bool {
  left_ms = allowance.total_ms - requested_ms
  requested_ms == Transcriber.transcribe.calls.sum(call => call.args.clip.length_ms)
    and left_ms >= 0
    and (ending is :transcriber_unavailable) == (Transcriber.transcribe returned :unavailable)
    and (ending is not :allowance_spent or left_ms < min(5000, finder.anchors.duration_ms))
    and (ending is not :no_clear_match or not finder.search.heard.all.is_empty())
}

// **No coin tosses.** Each new anchor is from the match of a clip that this search heard, or from
// one that was waiting for a witness. A clip is remembered just when its transcript has come.
spec fn learned_fairly(finder: Finder, earlier: Finder) -> Bool {
  finder.anchors.keeps(earlier.anchors)
    and every anchor in finder.anchors.all {
      earlier.anchors.all.has(anchor) or was_matched(anchor, earlier)
    }
    and every waiting in finder.search.waiting { was_found(waiting.found, earlier) }
    and every clip: Clip {
      finder.search.heard.all.has(clip) == was_heard(clip, earlier)
    }
}

// **Paid once.** The finder had heard the clip before this search, or its transcript came in it.
spec fn was_heard(clip: Clip, earlier: Finder) -> Bool {
  earlier.search.heard.all.has(clip) or Transcriber.transcribe(clip) returned :heard(_)
}

spec fn was_found(found: Match, earlier: Finder) -> Bool {
  (any waiting in earlier.search.waiting { waiting.found == found })
    or any Transcriber.transcribe(clip) returned :heard(words) {
      Match.find(Transcript.new(earlier.book, clip, words), earlier.book) == found
    }
}

spec fn was_matched(anchor: Anchor, earlier: Finder) -> Bool {
  (any waiting in earlier.search.waiting { offers(waiting.found, anchor, earlier.anchors) })
    or any Transcriber.transcribe(clip) returned :heard(words) {
      Match.find(Transcript.new(earlier.book, clip, words), earlier.book) is some(found)
        and offers(found, anchor, earlier.anchors)
    }
}
