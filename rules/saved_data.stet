// What saved data has to be, and what comes of it: **the same book,** **memory** and **taking in.**

part of findmypage

spec fn Finder.is_for(self, book: Book, duration_ms: Int) -> Bool {
  identical(@book, book) and @anchors.duration_ms == duration_ms
}

// `unpack` accepts just such data. These terms look like its code, but have to stay apart from it,
// or one slip would change both.
spec fn can_be_restored(saved: Saved, word_count: Int, duration_ms: Int) -> Bool {
  word_count > 0
    and duration_ms > 0
    and are_in_order(saved.anchors, word_count, duration_ms)
    and every clip in saved.heard { is_clip_in_bounds(clip, duration_ms) }
    and every i in 1..saved.heard.size { saved.heard[i - 1].precedes(saved.heard[i]) }
    and every waiting in saved.doubtful {
      is_valid_waiting_match(waiting, saved.anchors, word_count, duration_ms)
    }
}

spec fn is_clip_in_bounds(clip: Clip, duration_ms: Int) -> Bool {
  min(5000, duration_ms) <= clip.length_ms <= 60_000
    and clip.start_ms + clip.length_ms <= duration_ms
}

spec fn is_valid_waiting_match(
  waiting: WaitingMatch,
  known: [Anchor],
  word_count: Int,
  duration_ms: Int,
) -> Bool {
  opaque
  waiting.sought_word < word_count
    and are_in_order(waiting.found.anchors, word_count, duration_ms)
    and not trust.is_at_odds(waiting.found, known)
}

spec fn are_in_order(anchors: [Anchor], word_count: Int, duration_ms: Int) -> Bool {
  (every anchor in anchors { anchor.word < word_count and anchor.time_ms < duration_ms })
    and every i in 1..anchors.size {
      anchors[i - 1].word < anchors[i].word and anchors[i - 1].time_ms < anchors[i].time_ms
    }
}

// **Memory.** What a finder gives to be saved can always be restored, and gives that very finder.
pub proof fn a_restart_loses_nothing(finder: Finder, text: Str, duration_ms: Millis, word: Size) {
  require finder.is_for(Book.new(text), duration_ms), word < finder.word_count()
  claim identical(Finder.restore(text, duration_ms, finder.save()), finder)
  claim Finder.restore(text, duration_ms, finder.save()).recall(word) == finder.recall(word)
}

// **Taking in.** The finder has both sides' clips, and each saved anchor that's in order with its
// earlier ones. Any other new anchor is from a match that was waiting on one side, and no such
// match is lost.
spec fn gained_fairly(finder: Finder, earlier: Finder, saved: Saved) -> Bool {
  (every clip: Clip {
    finder.search.heard.all.has(clip)
      == (earlier.search.heard.all.has(clip) or saved.heard.has(clip))
  })
    and every anchor in saved.anchors {
      if earlier.anchors.has_room_for(anchor) { finder.anchors.all.has(anchor) }
    }
    and every anchor in finder.anchors.all {
      earlier.anchors.all.has(anchor)
        or saved.anchors.has(anchor)
        or (any waiting in saved.doubtful { offers(waiting.found, anchor, earlier.anchors) })
        or any waiting in earlier.search.waiting { offers(waiting.found, anchor, earlier.anchors) }
    }
    and every waiting in finder.search.waiting {
      earlier.search.waiting.has(waiting) or saved.doubtful.has(waiting)
    }
    and finder.search.accounts_for(earlier.search.waiting, finder.anchors)
}

spec fn Finder.has_all_of(self, saved: Saved) -> Bool {
  (every anchor in saved.anchors { not @anchors.has_room_for(anchor) })
    and every clip in saved.heard { @search.heard.all.has(clip) }
    and @search.accounts_for(saved.doubtful, @anchors)
}
