// Narrows down where a word is read, or what's read at a time, a clip at a time. It decides, and
// its caller does the asking.
//
// One Search serves all of a finder's requests, and a request keeps no state of its own. So the
// next clip is the same whether or not the allowance ran out just before it.

import ./anchors { Anchor, Anchors, Millis }
import ./book { Book }
import ./clips { Clips }
import ./edges
import ./matching { Match }
import ./pace
import ./transcript { Clip, HeardWord, Transcript, longest_clip_ms }
import ./trust

// What a request is for: when a word is read, or what's read at a time.
pub type Goal = word(Size) | time(Millis)

pub fn Goal.is_inside(self, anchors: Anchors) -> Bool {
  match self {
    :word(word) => word < anchors.word_count
    :time(time_ms) => time_ms <= anchors.duration_ms
  }
}

pub fn Goal.is_confirmed(self, anchors: Anchors) -> Bool {
  match self {
    :word(word) => anchors.confirms(word)
    :time(time_ms) => anchors.confirms_time(time_ms)
  }
}

// Returns the word that marks a request's waiting matches as its own. A time's may change when
// anchors are added, but until then it's the same for each request, even after a restart.
pub fn Goal.sought_word(self, anchors: Anchors) -> Size {
  require @is_inside(anchors)
  claim result < anchors.word_count

  match self {
    :word(word) => word
    :time(time_ms) => pace.word_at(anchors, time_ms)
  }
}

// Returns the anchors that set a goal's range.
fn Goal.limits(self, anchors: Anchors) -> (Anchor, Anchor) {
  match self {
    :word(word) => anchors.limits_of(word)
    :time(time_ms) => anchors.limits_at(time_ms)
  }
}

// Returns how far away a match is, in words or in milliseconds. It's 0 if the match spans the goal.
fn Goal.distance_to(self, found: Match) -> Int {
  (before, after) = match self {
    :word(word) => (found.first().word - word, word - found.last().word)
    :time(time_ms) => (found.first().time_ms - time_ms, time_ms - found.last().time_ms)
  }

  max(max(before, after), 0)
}

// A match that isn't trusted unless a witness turns up, and the word whose request paid for it.
// For a request with a time, that's the word that was then thought to be read there.
pub data Doubtful { found: Match, sought_word: Size }

// The `doubtful` matches are newest first.
pub type Search { pub readonly heard: Clips, pub readonly doubtful: List<Doubtful> }

pub fn Search.new(take heard: Clips = Clips.new(), take doubtful: List<Doubtful> = []) -> Search {
  Search { heard, doubtful }
}

// Returns the most promising clip that hasn't been heard, or none if no more audio would help.
pub fn Search.next_clip(self, anchors: Anchors, goal: Goal, length_ms: Millis) -> Clip? {
  require 0 < length_ms <= min(anchors.duration_ms, longest_clip_ms), goal.is_inside(anchors)
  claim if result is some(clip) {
    clip.length_ms == length_ms and clip.start_ms + length_ms <= anchors.duration_ms
  }

  claim if result is some(clip) { not @heard.all.has(clip) }
  claim if @heard.all.is_empty() { result is not none }

  (guesses, last_resorts) = match goal {
    :word(word) => @times_for(anchors, word, length_ms)
    :time(time_ms) =>
      (edges.guesses(anchors, time_ms, length_ms), edges.last_resorts(anchors, time_ms, length_ms))
  }

  // Another request's match that's some way off only gets a witness if the guesses fail.
  word = goal.sought_word(anchors)
  leads = @leads(anchors, goal)
  close_leads = leads.filter(lead => lead.sought_word == word or goal.distance_to(lead.found) == 0)
  var times = witness_times(anchors, close_leads, length_ms)
    + guesses
    + witness_times(anchors, leads, length_ms)
    + last_resorts
  if anchors.all.is_empty() { times += @sweep(anchors.duration_ms, length_ms) }
  for at, time_ms in times {
    invariant at == 0 or not @heard.all.is_empty()

    start_ms = (time_ms - length_ms / 2).clamp(0, anchors.duration_ms - length_ms)
    clip = Clip { start_ms, length_ms }
    if not @heard.has_one_like(clip, guesses[0], anchors.duration_ms) { return clip }
  }

  none
}

// A clip that's heard for a witness may be doubtful itself. In an abridged recording they all are,
// and following up more than the first few would lead through the whole of it.
const most_followed_up = 8

// Returns the matches to find witnesses for. Only one between the goal's nearest anchors could
// narrow the search. Those of other words come last, since they may have been given up on long ago.
fn Search.leads(self, anchors: Anchors, goal: Goal) -> List<Doubtful> {
  require goal.is_inside(anchors)

  word = goal.sought_word(anchors)
  (lower, upper) = goal.limits(anchors)
  useful = @doubtful.filter(lead => {
    lower.word < lead.found.last().word and lead.found.first().word < upper.word
  })

  own = useful.filter(lead => lead.sought_word == word)
  others =
    useful.filter(lead => lead.sought_word != word).sorted_by(lead => goal.distance_to(lead.found))
  copy (own.last_items(most_followed_up) + others).first_items(most_followed_up)
}

fn witness_times(anchors: Anchors, leads: [Doubtful], length_ms: Millis) -> List<Millis> {
  require length_ms <= longest_clip_ms

  leads.flat_map(lead => trust.witness_times(anchors, lead.found, length_ms))
}

// Any tenth of a recording has the whole of one twentieth in it.
const sweep_parts = 20

// The text may be one story of a collection, which steps from a guess can pass over. Returns the
// middle of each part of the recording that has no heard clip in it.
fn Search.sweep(self, duration_ms: Millis, length_ms: Millis) -> List<Millis> {
  require 0 < length_ms <= duration_ms

  parts = min(sweep_parts, duration_ms / length_ms)
  part_ms = duration_ms / parts
  var times = List<Millis>()
  for part in 0..parts {
    (from_ms, to_ms) = (part * part_ms, (part + 1) * part_ms)
    inside = @heard.middles_between(from_ms + length_ms / 2, to_ms - length_ms / 2, length_ms)
    if inside.is_empty() { times.push(from_ms + part_ms / 2) }
  }

  times
}

// That's enough for the guesses, and for steps that get clear of most breaks.
const many_misses = 16

// Returns the guesses for a word, and the times to try when they've failed. A *miss* is a heard
// clip between the word's nearest anchors, so it gave none of its own there.
fn Search.times_for(
  self,
  anchors: Anchors,
  word: Size,
  length_ms: Millis,
) -> (List<Millis>, List<Millis>) {
  require 0 < length_ms <= longest_clip_ms, word < anchors.word_count
  claim not result.0.is_empty()

  (lower, upper) = anchors.limits_of(word)
  misses = @heard.middles_between(lower.time_ms, upper.time_ms, length_ms)
  guesses = pace.guesses(anchors, word)
  around = times_to_try(anchors, word, length_ms)
  inward = times_toward_edges(anchors, word, misses, length_ms)
  if misses.size < many_misses { return (guesses, around + inward) }

  // The word may not be read at all. Each new anchor moves the guesses and the steps around them,
  // so all but the likeliest wait until the anchors have reached the edges.
  (copy guesses[..1], inward + around)
}

// With this few words between the anchors, there's nothing to match away from the guesses.
const too_few_words = 8

// The guesses may all land in an introduction, an interlude or a refrain. After them come steps to
// either side, which grow fourfold to get clear of it quickly, and then the steps in between.
fn times_to_try(anchors: Anchors, word: Size, length_ms: Millis) -> List<Millis> {
  require 0 < length_ms <= longest_clip_ms, word < anchors.word_count
  claim not result.is_empty()

  var times = pace.guesses(anchors, word)

  // With an anchor this close, the word was probably misheard, and may come out right in a clip
  // that starts elsewhere.
  bracket = anchors.around(word)
  guess_ms = times[0]
  is_near_anchor = [bracket.lower, bracket.upper].any(side => {
    side is some(anchor) and (anchor.time_ms - guess_ms).abs() < length_ms / 2
  })

  if is_near_anchor {
    shift_ms = length_ms * 2 / 5
    times.push(max(guess_ms - shift_ms, 0))
    times.push(guess_ms + min(shift_ms, anchors.duration_ms - guess_ms))
  }

  (lower, upper) = anchors.limits_of(word)
  if upper.word - lower.word <= too_few_words { return times }

  for first_step_ms in [length_ms, 2 * length_ms] {
    var step_ms = first_step_ms
    while step_ms < upper.time_ms - lower.time_ms {
      decreases upper.time_ms - step_ms

      if step_ms < upper.time_ms - guess_ms { times.push(guess_ms + step_ms) }
      if step_ms < guess_ms - lower.time_ms { times.push(guess_ms - step_ms) }
      step_ms = step_ms.checked_mul(4) else break
    }
  }

  times
}

// Returns the times that close in on the *edges*, where the reading stops beyond each of a word's
// nearest anchors. That narrows an estimate's range.
fn times_toward_edges(
  anchors: Anchors,
  word: Size,
  misses: [Millis],
  length_ms: Millis,
) -> List<Millis> {
  (lower, upper) = anchors.limits_of(word)
  if upper.word - lower.word <= too_few_words { return [] }

  bracket = anchors.around(word)
  var times = List<Millis>()
  if bracket.lower is not none { times += closing_in(lower, upper, misses, length_ms) }
  if bracket.upper is not none { times += closing_in(upper, lower, misses, length_ms) }
  times
}

fn closing_in(from: Anchor, to: Anchor, misses: [Millis], length_ms: Millis) -> List<Millis> {
  // The last few words are too few to match, without some that are already anchored. And a miss may
  // just have been misheard, so the last try is beyond it.
  var distances: List<Millis> = [length_ms / 4, 0, length_ms]

  // A clip that's halfway to the nearest miss gives an anchor or a nearer miss, so this is a binary
  // search.
  span_ms = to.time_ms - from.time_ms
  open_ms = misses.map(miss_ms => (miss_ms - from.time_ms).abs()).min() else span_ms.abs()
  if open_ms > length_ms { distances.insert(0, open_ms / 2) }
  distances.map(distance_ms => from.time_ms + span_ms.clamp(-distance_ms, distance_ms))
}

// Remembers a clip, and adds whatever anchors its transcript and the earlier ones can be trusted
// for.
pub fn Search.hear(
  edit self,
  edit anchors: Anchors,
  book: Book,
  sought_word: Size,
  clip: Clip,
  words: [HeardWord],
) {
  require clip.length_ms <= longest_clip_ms
  claim anchors.keeps(old anchors)
  claim every other: Clip {
    @heard.all.has(other) == ((old @heard).all.has(other) or other == clip)
  }

  // **No coin tosses.** A clip that isn't a match is neither an anchor nor a witness, now or later.
  claim if Match.find(Transcript.new(book, clip, words), book.ids) is none {
    identical(anchors, old anchors) and identical(@doubtful, old @doubtful)
  }

  // Each new anchor is from this clip's match or a doubtful one, which no earlier anchor
  // contradicts.
  spec latest = Match.find(Transcript.new(book, clip, words), book.ids)
  claim every kept in @doubtful {
    (old @doubtful).has(kept) or (latest == kept.found and kept.sought_word == sought_word)
  }

  claim if latest is not none {
    every kept in @doubtful { not trust.contradicts(kept.found, anchors) }
  }

  claim every anchor in anchors.all {
    (old anchors).all.has(anchor)
      or (latest is some(found) and offers(found, anchor, old anchors))
      or any earlier in old @doubtful { offers(earlier.found, anchor, old anchors) }
  }

  @heard.add(clip)
  newest = Match.find(Transcript.new(book, clip, words), book.ids) else return
  @doubtful.insert(0, Doubtful { found: newest, sought_word })
  @settle(edit anchors, 1)
}

// Adds what another finder of the same book and recording has learned. Where they disagree, the
// anchors that are already here stay.
pub fn Search.take_in(edit self, edit anchors: Anchors, other: Search, other_anchors: Anchors) {
  require anchors.word_count == other_anchors.word_count,
    anchors.duration_ms == other_anchors.duration_ms
  claim anchors.keeps(old anchors)
  claim every clip: Clip {
    @heard.all.has(clip) == ((old @heard).all.has(clip) or other.heard.all.has(clip))
  }

  claim every anchor in other_anchors.all {
    if (old anchors).has_room_for(anchor) { anchors.all.has(anchor) }
  }

  // Any other new anchor is from a waiting match, which no earlier anchor contradicts.
  claim every anchor in anchors.all {
    (old anchors).all.has(anchor)
      or other_anchors.all.has(anchor)
      or (any source in other.doubtful { offers(source.found, anchor, old anchors) })
      or any source in old @doubtful { offers(source.found, anchor, old anchors) }
  }

  claim every kept in @doubtful { (old @doubtful).has(kept) or other.doubtful.has(kept) }
  claim if (old self).agrees_with(old anchors) and other.agrees_with(other_anchors) {
    @agrees_with(anchors)
  }

  claim @accounts_for(old @doubtful, anchors)
  claim @covers(anchors, other, other_anchors)
  claim if (old self).covers(old anchors, other, other_anchors) {
    identical(self, old self) and identical(anchors, old anchors)
  } else if (old self).is_blank(old anchors) {
    identical(self, other) and identical(anchors, other_anchors)
  }

  waiting = Set.of(@doubtful)
  arrivals = other.doubtful.filter(doubtful => not waiting.has(doubtful))

  // Old data may still list a match that has been settled here, which mustn't be judged afresh.
  has_news = other_anchors.all.any(anchor => anchors.has_room_for(anchor))
    or other.heard.all.any(clip => not @heard.has(clip))
    or arrivals.any(arrival => could_add_to(anchors, arrival.found))
  if not has_news { return }

  // With nothing of its own to judge them by, a finder takes the matches as a restart would.
  if @is_blank(anchors) {
    self = other
    anchors = other_anchors
    return
  }

  anchors.take_in(other_anchors)
  for clip in other.heard.all { @heard.add(clip) }
  @doubtful = arrivals + @doubtful
  proof offers_hold_for_fewer(anchors, old anchors)
  @settle(edit anchors, arrivals.size)
}

pub fn Search.is_blank(self, anchors: Anchors) -> Bool {
  anchors.all.is_empty() and @heard.all.is_empty() and @doubtful.is_empty()
}

fn could_add_to(anchors: Anchors, found: Match) -> Bool {
  claim result == not is_settled(found, anchors)

  trust.agrees(anchors, found) and found.anchors.any(anchor => anchors.has_room_for(anchor))
}

// An anchor contradicts the match, or else there's no room for any more of its words.
spec fn is_settled(found: Match, anchors: Anchors) -> Bool {
  trust.contradicts(found, anchors)
    or every anchor in found.anchors { not anchors.has_room_for(anchor) }
}

// Each of these matches is still waiting, or has been settled.
pub spec fn Search.accounts_for(self, matches: [Doubtful], anchors: Anchors) -> Bool {
  every doubtful in matches {
    @doubtful.has(doubtful) or is_settled(doubtful.found, anchors)
  }
}

// Another finder has nothing to add to this one.
pub spec fn Search.covers(self, anchors: Anchors, other: Search, other_anchors: Anchors) -> Bool {
  (every anchor in other_anchors.all { not anchors.has_room_for(anchor) })
    and (every clip in other.heard.all { @heard.all.has(clip) })
    and @accounts_for(other.doubtful, anchors)
}

pub spec fn Search.agrees_with(self, anchors: Anchors) -> Bool {
  every doubtful in @doubtful { not trust.contradicts(doubtful.found, anchors) }
}

// Trusts or drops each waiting match that it can. The first `new_count` of them have just come.
fn Search.settle(edit self, edit anchors: Anchors, new_count: Size) {
  require new_count <= @doubtful.size
  claim anchors.keeps(old anchors) and identical(@heard, old @heard)
  claim every kept in @doubtful { (old @doubtful).has(kept) }
  claim @agrees_with(anchors) and @accounts_for(old @doubtful, anchors)
  claim every anchor in anchors.all {
    (old anchors).all.has(anchor)
      or any source in old @doubtful { offers(source.found, anchor, old anchors) }
  }

  matches = @doubtful.map(doubtful => doubtful.found)
  newest = matches[..new_count]

  // One match's anchors may settle another that has just been judged, and its clip won't be heard
  // again.
  spec candidates = @doubtful
  loop {
    decreases @doubtful.size
    invariant anchors.keeps(old anchors)
    invariant @accounts_for(candidates, anchors)
    invariant every kept in @doubtful { candidates.has(kept) }
    invariant every anchor in anchors.all {
      (old anchors).all.has(anchor)
        or any source in candidates { offers(source.found, anchor, old anchors) }
    }

    count = @doubtful.size
    spec earlier = anchors
    spec judged = @doubtful
    waiting = replace(edit @doubtful, [])
    for at, doubtful in take waiting {
      invariant anchors.keeps(old anchors) and anchors.keeps(earlier)
      invariant @accounts_for(judged[..at], anchors)
      invariant every kept in @doubtful { candidates.has(kept) }
      invariant if @doubtful.size == at {
        every kept in @doubtful { not trust.contradicts(kept.found, anchors) }
      }

      invariant every anchor in anchors.all {
        (old anchors).all.has(anchor)
          or any source in candidates { offers(source.found, anchor, old anchors) }
      }

      // There may be thousands of older matches, which have already failed to bear each other out.
      witnesses = if newest.has(doubtful.found) { matches[..] } else { newest }
      match trust.judge(anchors, doubtful.found, witnesses) {
        :trusted => add_match(edit anchors, doubtful.found)
        :doubtful => @doubtful.push(doubtful)
        :contradicted => {}
      }
    }

    if @doubtful.size == count { break }
  }
}

pub spec fn offers(found: Match, anchor: Anchor, known: Anchors) -> Bool {
  opaque
  found.anchors.has(anchor) and not trust.contradicts(found, known)
}

// What agrees with all of the anchors agrees with the earlier ones.
pub proof fn offers_hold_for_fewer(later: Anchors, earlier: Anchors) {
  require later.keeps(earlier)
  claim every found: Match {
    every anchor: Anchor {
      if offers(found, anchor, later) { offers(found, anchor, earlier) }
    }
  }
}

// Where clips overlap, a word keeps the time that it was first given.
fn add_match(edit anchors: Anchors, found: Match) {
  claim anchors.keeps(old anchors)
  claim every anchor in anchors.all { (old anchors).all.has(anchor) or found.anchors.has(anchor) }
  claim every anchor in found.anchors { not anchors.has_room_for(anchor) }

  for anchor in found.anchors { _ = anchors.add(anchor) }
}
