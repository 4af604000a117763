// What the answer for a word may say: **honest labels** and **honest ranges.**

part of findmypage

// **Honest labels** and **honest ranges.**
spec fn is_honest_position(position: Position, anchors: Anchors, word: Int) -> Bool {
  timing = timing_in(position)
  (position is :confirmed(_)) == is_pinned(anchors, word)
    and (position is :estimate(_) or timing.latest_ms - timing.earliest_ms <= 7000)
    and is_fair_range(timing, anchors, word)
    and heeds_every_anchor(timing, anchors, word)
}

// Two trusted anchors, at most 8 words and 5 seconds apart, have the word at or between them.
spec fn is_pinned(anchors: Anchors, word: Int) -> Bool {
  any lower in anchors.all {
    any upper in anchors.all {
      lower.word <= word <= upper.word
        and upper.word - lower.word <= 8
        and upper.time_ms - lower.time_ms <= 5000
    }
  }
}

// Each end of the range is an end of the recording, or a second beyond an anchor on that side.
spec fn is_fair_range(timing: Timing, anchors: Anchors, word: Int) -> Bool {
  0 <= timing.earliest_ms <= timing.time_ms <= timing.latest_ms <= anchors.duration_ms
    and (timing.earliest_ms == 0 or any lower in anchors.all {
      lower.word <= word and timing.earliest_ms == lower.time_ms - 1000
    })
    and (timing.latest_ms == anchors.duration_ms or any upper in anchors.all {
      upper.word >= word and timing.latest_ms == upper.time_ms + 1000
    })
}

// The time is on the right side of each anchor, so a word that's an anchor gets that anchor's time.
// The range reaches no more than a second past any of them.
spec fn heeds_every_anchor(timing: Timing, anchors: Anchors, word: Int) -> Bool {
  every anchor in anchors.all {
    (anchor.word > word
        or (anchor.time_ms <= timing.time_ms and anchor.time_ms - 1000 <= timing.earliest_ms))
      and (anchor.word < word
        or (timing.time_ms <= anchor.time_ms and timing.latest_ms <= anchor.time_ms + 1000))
  }
}

spec fn timing_in(position: Position) -> Timing {
  match position {
    :confirmed(timing) | :estimate(timing) => timing
  }
}

// **Honest ranges,** from the listener's side. `true_ms` has the time when each word is really
// read. If the anchors are right within a second, no range misses its word, a confirmed time is at
// most six seconds off, and an anchor's time is at most one.
pub proof fn right_anchors_never_mislead(finder: Finder, true_ms: [Int], word: Size) {
  require word < finder.word_count(), true_ms.size == finder.word_count()
  require every at in 0..true_ms.size {
    0 <= true_ms[at] <= finder.anchors.duration_ms
      and every earlier in 0..at { true_ms[earlier] <= true_ms[at] }
  }

  require every anchor in finder.anchors.all {
    (anchor.time_ms - true_ms[anchor.word]).abs() <= 1000
  }

  claim {
    position = finder.recall(word)
    timing = timing_in(position)
    error_ms = (timing.time_ms - true_ms[word]).abs()
    timing.earliest_ms <= true_ms[word] <= timing.latest_ms
      and (position is :estimate(_) or error_ms <= 6000)
      and (error_ms <= 1000 or every anchor in finder.anchors.all { anchor.word != word })
  }
}
