// Remembers the clips that a finder has heard, and turns their matches into anchors once they can
// be trusted. next_clip.stet says where to listen.
//
// One Search serves all of a finder's requests, and a request keeps no state of its own. So the
// next clip is the same whether or not the allowance ran out just before it.

import ./anchors { Anchor, Anchors }
import ./book { Book }
import ./clips { Clips }
import ./matching { Match }
import ./transcript { Clip, HeardWord, Transcript, longest_clip_ms }
import ./trust

// A match that's waiting for a witness, and the word whose request paid for it. For a request with
// a time, that's the word that was then thought to be read there.
pub data Doubtful { found: Match, sought_word: Size }

// Rust callers know waiting matches as `Doubtful` and `Saved.doubtful`, so those two names stay.
// Everything else says *waiting*.
pub type WaitingMatch = Doubtful

// The `waiting` matches are newest first.
pub type Search { pub readonly heard: Clips, pub readonly waiting: List<WaitingMatch> }

pub fn Search.new(
  take heard: Clips = Clips.new(),
  take waiting: List<WaitingMatch> = [],
) -> Search {
  Search { heard, waiting }
}

// Remembers a clip, and adds whatever anchors its transcript and the earlier ones can be trusted
// for.
pub fn Search.hear(
  edit self,
  edit anchors: Anchors,
  book: Book,
  sought_word: Size,
  clip: Clip,
  words: [HeardWord],
) {
  require clip.length_ms <= longest_clip_ms
  claim anchors.keeps(old anchors)
  claim every other: Clip {
    @heard.all.has(other) == ((old @heard).all.has(other) or other == clip)
  }

  // **No coin tosses.** A clip that isn't a match is neither an anchor nor a witness, now or later.
  claim if Match.find(Transcript.new(book, clip, words), book) is none {
    identical(anchors, old anchors) and identical(@waiting, old @waiting)
  }

  // Each new anchor is from this clip's match or a waiting one, which no earlier anchor
  // contradicts.
  spec latest = Match.find(Transcript.new(book, clip, words), book)
  claim every kept in @waiting {
    (old @waiting).has(kept) or (latest == kept.found and kept.sought_word == sought_word)
  }

  claim if latest is not none {
    every kept in @waiting { not trust.contradicts(kept.found, anchors) }
  }

  claim every anchor in anchors.all {
    (old anchors).all.has(anchor)
      or (latest is some(found) and offers(found, anchor, old anchors))
      or any earlier in old @waiting { offers(earlier.found, anchor, old anchors) }
  }

  @heard.add(clip)
  newest = Match.find(Transcript.new(book, clip, words), book) else return
  @waiting.insert(0, WaitingMatch { found: newest, sought_word })
  @settle(edit anchors, 1)
}

// Adds what another finder of the same book and recording has learned. Where they disagree, the
// anchors that are already here stay.
pub fn Search.take_in(edit self, edit anchors: Anchors, other: Search, other_anchors: Anchors) {
  require anchors.word_count == other_anchors.word_count,
    anchors.duration_ms == other_anchors.duration_ms
  claim anchors.keeps(old anchors)
  claim every clip: Clip {
    @heard.all.has(clip) == ((old @heard).all.has(clip) or other.heard.all.has(clip))
  }

  claim every anchor in other_anchors.all {
    if (old anchors).has_room_for(anchor) { anchors.all.has(anchor) }
  }

  // Any other new anchor is from a waiting match, which no earlier anchor contradicts.
  claim every anchor in anchors.all {
    (old anchors).all.has(anchor)
      or other_anchors.all.has(anchor)
      or (any source in other.waiting { offers(source.found, anchor, old anchors) })
      or any source in old @waiting { offers(source.found, anchor, old anchors) }
  }

  claim every kept in @waiting { (old @waiting).has(kept) or other.waiting.has(kept) }
  claim if (old self).agrees_with(old anchors) and other.agrees_with(other_anchors) {
    @agrees_with(anchors)
  }

  claim @accounts_for(old @waiting, anchors)
  claim @covers(anchors, other, other_anchors)
  claim if (old self).covers(old anchors, other, other_anchors) {
    identical(self, old self) and identical(anchors, old anchors)
  } else if (old self).is_blank(old anchors) {
    identical(self, other) and identical(anchors, other_anchors)
  }

  own = Set.of(@waiting)
  arrivals = other.waiting.filter(waiting => not own.has(waiting))

  // Old data may still list a match that has been settled here, which mustn't be judged afresh.
  has_news = other_anchors.all.any(anchor => anchors.has_room_for(anchor))
    or other.heard.all.any(clip => not @heard.has(clip))
    or arrivals.any(arrival => could_add_to(anchors, arrival.found))
  if not has_news { return }

  // With nothing of its own to judge them by, a finder takes the matches as a restart would.
  if @is_blank(anchors) {
    self = other
    anchors = other_anchors
    return
  }

  anchors.take_in(other_anchors)
  for clip in other.heard.all { @heard.add(clip) }
  @waiting = arrivals + @waiting
  proof offers_hold_for_fewer(anchors, old anchors)
  @settle(edit anchors, arrivals.size)
}

pub fn Search.is_blank(self, anchors: Anchors) -> Bool {
  anchors.all.is_empty() and @heard.all.is_empty() and @waiting.is_empty()
}

fn could_add_to(anchors: Anchors, found: Match) -> Bool {
  claim result == not is_settled(found, anchors)

  trust.agrees(anchors, found) and found.anchors.any(anchor => anchors.has_room_for(anchor))
}

// An anchor contradicts the match, or else there's no room for any more of its words.
spec fn is_settled(found: Match, anchors: Anchors) -> Bool {
  trust.contradicts(found, anchors)
    or every anchor in found.anchors { not anchors.has_room_for(anchor) }
}

// Each of these matches is still waiting, or has been settled.
pub spec fn Search.accounts_for(self, matches: [WaitingMatch], anchors: Anchors) -> Bool {
  every waiting in matches { @waiting.has(waiting) or is_settled(waiting.found, anchors) }
}

// Another finder has nothing to add to this one.
pub spec fn Search.covers(self, anchors: Anchors, other: Search, other_anchors: Anchors) -> Bool {
  (every anchor in other_anchors.all { not anchors.has_room_for(anchor) })
    and (every clip in other.heard.all { @heard.all.has(clip) })
    and @accounts_for(other.waiting, anchors)
}

pub spec fn Search.agrees_with(self, anchors: Anchors) -> Bool {
  every waiting in @waiting { not trust.contradicts(waiting.found, anchors) }
}

// Trusts or drops each waiting match that it can. The first `new_count` of them have just come.
fn Search.settle(edit self, edit anchors: Anchors, new_count: Size) {
  require new_count <= @waiting.size
  claim anchors.keeps(old anchors) and identical(@heard, old @heard)
  claim every kept in @waiting { (old @waiting).has(kept) }
  claim @agrees_with(anchors) and @accounts_for(old @waiting, anchors)
  claim every anchor in anchors.all {
    (old anchors).all.has(anchor)
      or any source in old @waiting { offers(source.found, anchor, old anchors) }
  }

  matches = @waiting.map(waiting => waiting.found)
  newest = matches[..new_count]

  // One match's anchors may settle another that has just been judged, and its clip won't be heard
  // again.
  spec candidates = @waiting
  loop {
    decreases @waiting.size
    invariant anchors.keeps(old anchors)
    invariant @accounts_for(candidates, anchors)
    invariant every kept in @waiting { candidates.has(kept) }
    invariant every anchor in anchors.all {
      (old anchors).all.has(anchor)
        or any source in candidates { offers(source.found, anchor, old anchors) }
    }

    count = @waiting.size
    spec earlier = anchors
    spec judged = @waiting
    unjudged = replace(edit @waiting, [])
    for at, waiting in take unjudged {
      invariant anchors.keeps(old anchors) and anchors.keeps(earlier)
      invariant @accounts_for(judged[..at], anchors)
      invariant every kept in @waiting { candidates.has(kept) }
      invariant if @waiting.size == at {
        every kept in @waiting { not trust.contradicts(kept.found, anchors) }
      }

      invariant every anchor in anchors.all {
        (old anchors).all.has(anchor)
          or any source in candidates { offers(source.found, anchor, old anchors) }
      }

      // There may be thousands of older matches, which have already failed to bear each other out.
      witnesses = if newest.has(waiting.found) { matches[..] } else { newest }
      match trust.judge(anchors, waiting.found, witnesses) {
        :trusted => add_match(edit anchors, waiting.found)
        :waiting => @waiting.push(waiting)
        :contradicted => {}
      }
    }

    if @waiting.size == count { break }
  }
}

pub spec fn offers(found: Match, anchor: Anchor, known: Anchors) -> Bool {
  opaque
  found.anchors.has(anchor) and not trust.contradicts(found, known)
}

// What agrees with all of the anchors agrees with the earlier ones.
pub proof fn offers_hold_for_fewer(later: Anchors, earlier: Anchors) {
  require later.keeps(earlier)
  claim every found: Match {
    every anchor: Anchor {
      if offers(found, anchor, later) { offers(found, anchor, earlier) }
    }
  }
}

// Where clips overlap, a word keeps the time that it was first given.
fn add_match(edit anchors: Anchors, found: Match) {
  claim anchors.keeps(old anchors)
  claim every anchor in anchors.all { (old anchors).all.has(anchor) or found.anchors.has(anchor) }
  claim every anchor in found.anchors { not anchors.has_room_for(anchor) }

  for anchor in found.anchors { _ = anchors.add(anchor) }
}
