// What the answer for a time may say: **honest labels,** **the way back** and
// **no going backward.**

part of findmypage

// **Honest labels** and **the way back.** The word is also on the right side of every anchor.
spec fn is_honest_place(place: Place, anchors: Anchors, time_ms: Int) -> Bool {
  passage = passage_in(place)
  has_anchored_end = any anchor in anchors.all {
    anchor.time_ms <= time_ms - 1000 or anchor.time_ms > time_ms + 1000
  }

  (place is :confirmed(_))
      == (passage.last_word - passage.first_word + 1 <= 20 and has_anchored_end)
    and is_exact_range(passage, anchors, time_ms)
    and every anchor in anchors.all {
      if anchor.time_ms <= time_ms {
        anchor.word <= passage.word
      } else {
        passage.word < anchor.word or passage.word == 0
      }
    }
}

// Each end of the range is an end of the book, or is set by an anchor that's clear of the time on
// that side. No other such anchor would make it narrower.
spec fn is_exact_range(passage: Passage, anchors: Anchors, time_ms: Int) -> Bool {
  passage.first_word <= passage.word <= passage.last_word < anchors.word_count
    and (passage.first_word == 0 or any lower in anchors.all {
      lower.time_ms <= time_ms - 1000 and passage.first_word == lower.word
    })
    and (passage.last_word == anchors.word_count - 1 or any upper in anchors.all {
      upper.time_ms > time_ms + 1000 and passage.last_word == max(upper.word - 1, 0)
    })
    and every anchor in anchors.all {
      (anchor.time_ms > time_ms - 1000 or anchor.word <= passage.first_word)
        and (anchor.time_ms <= time_ms + 1000 or passage.last_word <= max(anchor.word - 1, 0))
    }
}

spec fn passage_in(place: Place) -> Passage {
  match place {
    :confirmed(passage) | :estimate(passage) => passage
  }
}

// **The way back,** from the reader's side. `true_ms` has the time when each word is really
// started, and `word` is the last that has been by `time_ms`, or else the first. If the anchors are
// right within a second, the range has that word, and a confirmed word is under 20 words from it.
pub proof fn right_anchors_open_the_right_page(
  finder: Finder,
  true_ms: [Int],
  time_ms: Millis,
  word: Size,
) {
  require time_ms <= finder.anchors.duration_ms,
    word < true_ms.size,
    true_ms.size == finder.word_count()
  require every at in 0..true_ms.size {
    every earlier in 0..at { true_ms[earlier] <= true_ms[at] }
  }

  require word == 0 or true_ms[word] <= time_ms
  require every later in word + 1..true_ms.size { true_ms[later] > time_ms }
  require every anchor in finder.anchors.all {
    (anchor.time_ms - true_ms[anchor.word]).abs() <= 1000
  }

  claim {
    place = finder.recall_time(time_ms)
    passage = passage_in(place)
    passage.first_word <= word <= passage.last_word
      and (place is :estimate(_) or (passage.word - word).abs() < 20)
  }
}

// **No going backward.**
pub proof fn an_anchors_time_gives_its_word(finder: Finder, anchor: Anchor) {
  require finder.anchors.all.has(anchor)
  claim passage_in(finder.recall_time(anchor.time_ms)).word == anchor.word
}

// **No going backward,** from one time to the next.
pub proof fn a_later_time_never_gives_an_earlier_word(
  finder: Finder,
  earlier_ms: Millis,
  later_ms: Millis,
) {
  require earlier_ms <= later_ms <= finder.anchors.duration_ms
  claim passage_in(finder.recall_time(earlier_ms)).word
    <= passage_in(finder.recall_time(later_ms)).word

  pace.word_at_never_goes_back(finder.anchors, earlier_ms, later_ms)
}

// **Memory.** No call loses an anchor, so a time that has been confirmed stays so.
pub proof fn a_confirmed_time_stays_confirmed(earlier: Finder, later: Finder, time_ms: Millis) {
  require later.anchors.keeps(earlier.anchors), time_ms <= earlier.anchors.duration_ms
  claim if earlier.recall_time(time_ms) is :confirmed(_) {
    later.recall_time(time_ms) is :confirmed(_)
  }
}
