// Finds where a passage of a book is read in its recording, and which is read at a time.

// A panic would close the finder, and lose the anchors that the server hadn't saved.
must not panic

import ./anchors { Anchor, Anchors, Millis }
import ./book { Book, Fingerprint }
import ./clips { Clips }
import ./goal { Goal }
import ./matching { Match }
import ./next_clip { next_clip }
import ./pace
import ./search { Doubtful, Search, offers, offers_hold_for_fewer }
import ./transcript { Clip, HeardWord, Transcript, longest_clip_ms }
import ./trust

// The server's speech recognition, for the recording of the book that's being searched.
pub port Transcriber {
  // Returns a clip's words in the order that they're spoken, which is none at all for music. If the
  // service fails, answer `unavailable`: an error in its place closes the Finder.
  transcribe(clip: Clip) -> heard(List<HeardWord>) | unavailable
}

// **Allowance.** No other call requests audio.
claim never uses Transcriber.transcribe except [Finder.listen_for]
claim never uses Finder.listen_for except [Finder.locate, Finder.locate_time]

// **No coin tosses.** No other call adds an anchor.
claim never uses Anchors.add except [Finder.listen_for, Finder.restore, Finder.take_in]
claim never uses Anchors.take_in except [Finder.take_in]

pub type Problem =
  | no_words
  | no_audio
  | outside_book
  | outside_recording
  | other_text
  | other_recording
  | bad_anchor(Size)
  | bad_clip(Size)
  | bad_match(Size)

Problem is Shown {
  fn text(self) -> Text {
    match self {
      :no_words => "the book has no words"
      :no_audio => "the recording is empty"
      :outside_book => "that position is outside the book"
      :outside_recording => "that time is outside the recording"
      :other_text => "that was saved for another text"
      :other_recording => "that was saved for a recording of another length"
      :bad_anchor(index) => "saved anchor {index} is out of order, or outside the book or recording"
      :bad_clip(index) => "saved clip {index} is out of order, or couldn't have been requested"
      :bad_match(index) => "saved match {index} is out of order, or outside the book or recording"
    }
  }
}

// When a word starts, and the range that the trusted anchors leave for it.
pub data Timing { time_ms: Millis, earliest_ms: Millis, latest_ms: Millis }
  where earliest_ms <= time_ms <= latest_ms

// Whether a time was heard in the recording, or only worked out from the narrator's pace.
pub type Position = confirmed(Timing) | estimate(Timing)

// The word that's being read at a time, and the range that the trusted anchors leave for it, which
// includes both of its ends.
pub data Passage { word: Size, first_word: Size, last_word: Size }
  where first_word <= word <= last_word

// Whether a passage was heard in the recording, or only worked out from the narrator's pace.
pub type Place = confirmed(Passage) | estimate(Passage)

// A shorter clip seldom has enough words to match.
const shortest_clip_ms = 5000

pub type ClipLength = Int where shortest_clip_ms <= it <= longest_clip_ms

// How much audio one search may request in all, and how much at a time.
pub data Allowance { total_ms: Millis, clip_ms: ClipLength = 15_000 }

// Why a search ended. With `no_clear_match`, more audio isn't likely to help: the passage may be
// repeated, left out of the recording or hard to make out.
pub type Ending = found | allowance_spent | transcriber_unavailable | no_clear_match

// `requested_ms` counts every clip that was asked for, whether or not its transcript came.
pub data Answer { position: Position, ending: Ending, requested_ms: Millis }

// The same, for a request with a time.
pub data TimeAnswer { place: Place, ending: Ending, requested_ms: Millis }

// All that a finder has learned, and which words and length of recording it's for. The clips that
// were `heard` are in order of start and then length, and the `doubtful` matches are newest first.
pub data Saved {
  fingerprint: Fingerprint,
  duration_ms: Millis,
  anchors: List<Anchor>,
  heard: List<Clip>,
  doubtful: List<Doubtful>,
}

// A book, and what's been learned about one recording of it.
pub type Finder { book: Book, anchors: Anchors, search: Search }
  claim @anchors.word_count == @book.ids.size and @book.ids.size > 0 and @anchors.duration_ms > 0
  claim every clip in @search.heard.all { is_useful(clip, @anchors.duration_ms) }
  claim every doubtful in @search.doubtful {
    is_sound(doubtful, @anchors.all, @anchors.word_count, @anchors.duration_ms)
  }
  // **Memory.** No call loses an anchor or a heard clip, or swaps the book or the recording for
  // another.
  claim every method {
    @anchors.keeps(old @anchors)
      and identical(@book, old @book)
      and every clip in (old @search).heard.all { @search.heard.all.has(clip) }
  }

spec fn Finder.is_for(self, book: Book, duration_ms: Int) -> Bool {
  identical(@book, book) and @anchors.duration_ms == duration_ms
}

// Takes the book's plain text, and the length of its recording.
export fn Finder.new(text: Str, duration_ms: Millis) -> Finder fails Problem {
  claim fails == (Book.new(text).ids.is_empty() or duration_ms == 0)
  claim if succeeds {
    result.is_for(Book.new(text), duration_ms)
      and result.anchors.all.is_empty()
      and result.search.heard.all.is_empty()
      and result.search.doubtful.is_empty()
  }

  book = Book.new(text)
  Finder { anchors: no_anchors(book, duration_ms), book, search: Search.new() }
}

fn no_anchors(book: Book, duration_ms: Millis) -> Anchors fails Problem {
  if book.ids.is_empty() { fail :no_words }
  if duration_ms == 0 { fail :no_audio }
  Anchors.new(book.ids.size, duration_ms)
}

// Returns the trusted anchors in order. To keep them over a restart, use `save`.
export fn Finder.trusted_anchors(self) -> List<Anchor> {
  claim result == @anchors.all

  @anchors.all
}

// Returns what the server has to store, to make this finder again with `restore`, or for another
// finder to `take_in`.
export fn Finder.save(self) -> Saved {
  Saved {
    fingerprint: @book.fingerprint,
    duration_ms: @anchors.duration_ms,
    anchors: @anchors.all,
    heard: @search.heard.all,
    doubtful: @search.doubtful,
  }
}

// Makes the finder that was saved. The text has to give the same words in the same order, and the
// recording has to be as long. Another recording of just that length can't be noticed.
export fn Finder.restore(text: Str, duration_ms: Millis, saved: Saved) -> Finder fails Problem {
  // **The same book.**
  spec is_same_text = Book.new(text).fingerprint == saved.fingerprint
  claim (fails :other_text) == not is_same_text
  claim (fails :other_recording) == (is_same_text and duration_ms != saved.duration_ms)
  claim every problem: Problem {
    (fails problem) == (unpack(saved, Book.new(text), duration_ms) fails problem)
  }

  claim succeeds
    == (is_same_text
      and duration_ms == saved.duration_ms
      and can_be_restored(saved, Book.new(text).ids.size, duration_ms))
  claim if succeeds {
    result.is_for(Book.new(text), duration_ms) and result.save() == saved
  }

  book = Book.new(text)
  (anchors, search) = unpack(saved, book, duration_ms)
  Finder { book, anchors, search }
}

// Adds what another finder saved to what this one knows, and requests no audio. It refuses what
// `restore` would. An anchor that's out of order with this finder's own is left out.
export fn Finder.take_in(edit self, saved: Saved) fails Problem {
  // **The same book.** A refusal has the reason that a restart's would, and changes nothing.
  claim every problem: Problem {
    (fails problem) == (unpack(saved, @book, @anchors.duration_ms) fails problem)
  }

  claim if fails { identical(self, old self) }

  // **Taking in,** and **paid once.**
  claim if succeeds { gained_fairly(self, old self, saved) }

  // The same data changes nothing the second time, and nor does the finder's own.
  claim if succeeds { @has_all_of(saved) }
  claim if (old self).has_all_of(saved) { identical(self, old self) }
  claim if saved == (old self).save() { succeeds and identical(self, old self) }

  // A new finder becomes the one that `restore` would make.
  claim if succeeds and (old @search).is_blank(old @anchors) { @save() == saved }

  (anchors, search) = unpack(saved, @book, @anchors.duration_ms)
  @search.take_in(edit @anchors, search, anchors)
}

// The finder has both sides' clips, and each saved anchor that's in order with its earlier ones.
// Any other new anchor is from a match that was waiting on one side, and no such match is lost.
spec fn gained_fairly(finder: Finder, earlier: Finder, saved: Saved) -> Bool {
  (every clip: Clip {
    finder.search.heard.all.has(clip)
      == (earlier.search.heard.all.has(clip) or saved.heard.has(clip))
  })
    and every anchor in saved.anchors {
      if earlier.anchors.has_room_for(anchor) { finder.anchors.all.has(anchor) }
    }
    and every anchor in finder.anchors.all {
      earlier.anchors.all.has(anchor)
        or saved.anchors.has(anchor)
        or (any doubtful in saved.doubtful { offers(doubtful.found, anchor, earlier.anchors) })
        or any doubtful in earlier.search.doubtful {
          offers(doubtful.found, anchor, earlier.anchors)
        }
    }
    and every doubtful in finder.search.doubtful {
      earlier.search.doubtful.has(doubtful) or saved.doubtful.has(doubtful)
    }
    and finder.search.accounts_for(earlier.search.doubtful, finder.anchors)
}

spec fn Finder.has_all_of(self, saved: Saved) -> Bool {
  (every anchor in saved.anchors { not @anchors.has_room_for(anchor) })
    and every clip in saved.heard { @search.heard.all.has(clip) }
    and @search.accounts_for(saved.doubtful, @anchors)
}

// Returns what a finder had learned, unless it's for another book or recording, or can't be right.
fn unpack(saved: Saved, book: Book, duration_ms: Millis) -> (Anchors, Search) fails Problem {
  claim (fails :other_text) == (book.fingerprint != saved.fingerprint)
  claim (fails :other_recording)
    == (book.fingerprint == saved.fingerprint and duration_ms != saved.duration_ms)
  claim succeeds
    == (book.fingerprint == saved.fingerprint
      and duration_ms == saved.duration_ms
      and can_be_restored(saved, book.ids.size, duration_ms))
  claim if succeeds {
    (anchors, search) = result
    anchors.word_count == book.ids.size
      and anchors.duration_ms == duration_ms
      and anchors.all == saved.anchors
      and search.heard.all == saved.heard
      and search.doubtful == saved.doubtful
  }

  if book.fingerprint != saved.fingerprint { fail :other_text }
  if duration_ms != saved.duration_ms { fail :other_recording }

  var anchors = no_anchors(book, duration_ms)
  for index, anchor in saved.anchors {
    invariant anchors.all == saved.anchors[..index]

    is_next = index == 0 or saved.anchors[index - 1].precedes(anchor)
    if not (is_next and anchors.add(anchor)) { fail :bad_anchor(index) }
  }

  var heard = Clips.new()
  for index, clip in saved.heard {
    invariant heard.all == saved.heard[..index]

    is_next = index == 0 or saved.heard[index - 1].precedes(clip)
    if not (is_next and can_be_requested(clip, duration_ms)) { fail :bad_clip(index) }
    heard.add(clip)
  }

  for index, doubtful in saved.doubtful {
    if not can_wait(doubtful, anchors) { fail :bad_match(index) }
  }

  (anchors, Search.new(heard, saved.doubtful))
}

fn can_be_requested(clip: Clip, duration_ms: Millis) -> Bool {
  min(shortest_clip_ms, duration_ms) <= clip.length_ms <= longest_clip_ms
    and clip.start_ms <= duration_ms - clip.length_ms
}

fn can_wait(doubtful: Doubtful, anchors: Anchors) -> Bool {
  claim result == is_sound(doubtful, anchors.all, anchors.word_count, anchors.duration_ms)

  words = doubtful.found.anchors
  for at in 1..words.size {
    if not words[at - 1].precedes(words[at]) { return false }
  }

  doubtful.sought_word < anchors.word_count
    and words.all(heard => heard.word < anchors.word_count and heard.time_ms < anchors.duration_ms)
    and trust.agrees(anchors, doubtful.found)
}

spec fn can_be_restored(saved: Saved, word_count: Int, duration_ms: Int) -> Bool {
  word_count > 0
    and duration_ms > 0
    and are_in_order(saved.anchors, word_count, duration_ms)
    and every clip in saved.heard { is_useful(clip, duration_ms) }
    and every i in 1..saved.heard.size { saved.heard[i - 1].precedes(saved.heard[i]) }
    and every doubtful in saved.doubtful {
      is_sound(doubtful, saved.anchors, word_count, duration_ms)
    }
}

spec fn is_useful(clip: Clip, duration_ms: Int) -> Bool {
  min(5000, duration_ms) <= clip.length_ms <= 60_000
    and clip.start_ms + clip.length_ms <= duration_ms
}

spec fn is_sound(doubtful: Doubtful, known: [Anchor], word_count: Int, duration_ms: Int) -> Bool {
  opaque
  doubtful.sought_word < word_count
    and are_in_order(doubtful.found.anchors, word_count, duration_ms)
    and not trust.is_at_odds(doubtful.found, known)
}

spec fn are_in_order(anchors: [Anchor], word_count: Int, duration_ms: Int) -> Bool {
  (every anchor in anchors { anchor.word < word_count and anchor.time_ms < duration_ms })
    and every i in 1..anchors.size {
      anchors[i - 1].word < anchors[i].word and anchors[i - 1].time_ms < anchors[i].time_ms
    }
}

// **Memory.** What a finder gives to be saved can always be restored, and gives that very finder.
pub proof fn a_restart_loses_nothing(finder: Finder, text: Str, duration_ms: Millis, word: Size) {
  require finder.is_for(Book.new(text), duration_ms), word < finder.word_count()
  claim identical(Finder.restore(text, duration_ms, finder.save()), finder)
  claim Finder.restore(text, duration_ms, finder.save()).recall(word) == finder.recall(word)
}

export fn Finder.word_count(self) -> Size {
  claim result == @book.ids.size

  @anchors.word_count
}

// Returns the position of the first word that starts at or after a byte offset in the text. After
// the start of the last word, it returns that word's.
export fn Finder.word_from(self, byte_offset: Size) -> Size fails Problem {
  @book.word_from(byte_offset) else fail :outside_book
}

// Returns the byte offset at which a word starts, in the text that this finder was made or restored
// with.
export fn Finder.offset_of(self, word: Size) -> Size fails Problem {
  claim fails == (word >= @word_count())
  claim if succeeds { @word_from(result) == word }

  @book.offset_of(word) else fail :outside_book
}

// Returns what's already known of a word, and requests no audio.
export fn Finder.recall(self, word: Size) -> Position fails Problem {
  claim fails == (word >= @word_count())
  claim if succeeds { is_honest(result, @anchors, word) }

  if word >= @word_count() { fail :outside_book }

  range = @anchors.range_of(word)
  time_ms = pace.guesses(@anchors, word)[0]
  timing = Timing { time_ms, earliest_ms: range.from_ms, latest_ms: range.to_ms }
  if @anchors.confirms(word) { :confirmed(timing) } else { :estimate(timing) }
}

// Returns what's already known of a time, and requests no audio.
export fn Finder.recall_time(self, time_ms: Millis) -> Place fails Problem {
  claim fails == (time_ms > @anchors.duration_ms)
  claim if succeeds { is_honest_place(result, @anchors, time_ms) }
  claim if succeeds { (result is :confirmed(_)) == @anchors.confirms_time(time_ms) }

  if time_ms > @anchors.duration_ms { fail :outside_recording }

  (first_word, last_word) = @anchors.words_at(time_ms)
  passage = Passage { word: pace.word_at(@anchors, time_ms), first_word, last_word }
  if @anchors.confirms_time(time_ms) { :confirmed(passage) } else { :estimate(passage) }
}

// Finds when a word is read, by requesting clips until it's confirmed or the search can't go on.
// What was heard is remembered either way, so a later search carries on from it.
export fn Finder.locate(edit self, word: Size, allowance: Allowance) -> Answer fails Problem {
  claim fails == (word >= @word_count())
  claim if fails { Transcriber.transcribe never called }
  claim Finder.listen_for.calls.size <= 1
  claim before Finder.listen_for(allowance: given) { given == allowance }
  claim if succeeds {
    is_true_account(result.ending, result.requested_ms, allowance, self)
  }

  claim learned_fairly(self, old self)

  // **Honest labels** and **honest ranges.**
  claim if succeeds {
    is_honest(result.position, @anchors, word) and result.position == @recall(word)
  }

  claim if succeeds {
    (result.ending is :found) == (result.position is :confirmed(_))
  }

  // **Memory.**
  claim if is_pinned(old @anchors, word) { Transcriber.transcribe never called }

  if word >= @word_count() { fail :outside_book }

  Effort { ending, requested_ms } = @listen_for(:word(word), allowance)
  Answer { position: @recall(word), ending, requested_ms }
}

// Finds which word is being read at a time. It searches as `locate` does, and shares what's
// learned.
export fn Finder.locate_time(edit self, time_ms: Millis, allowance: Allowance) -> TimeAnswer
    fails Problem {
  claim fails == (time_ms > @anchors.duration_ms)
  claim if fails { Transcriber.transcribe never called }
  claim Finder.listen_for.calls.size <= 1
  claim before Finder.listen_for(allowance: given) { given == allowance }
  claim if succeeds {
    is_true_account(result.ending, result.requested_ms, allowance, self)
  }

  claim learned_fairly(self, old self)

  // **Honest labels** and **the way back.**
  claim if succeeds {
    is_honest_place(result.place, @anchors, time_ms) and result.place == @recall_time(time_ms)
  }

  claim if succeeds { (result.ending is :found) == (result.place is :confirmed(_)) }

  // **Memory.**
  claim if (old @anchors).confirms_time(time_ms) { Transcriber.transcribe never called }

  if time_ms > @anchors.duration_ms { fail :outside_recording }

  Effort { ending, requested_ms } = @listen_for(:time(time_ms), allowance)
  TimeAnswer { place: @recall_time(time_ms), ending, requested_ms }
}

data Effort { ending: Ending, requested_ms: Millis }

// Requests clips until a goal is confirmed, or the search can't go on.
fn Finder.listen_for(edit self, goal: Goal, allowance: Allowance) -> Effort {
  require goal.is_inside(@anchors)

  // **Allowance.** It holds before each request, so also if the call is cut short.
  claim before Transcriber.transcribe(clip) {
    Transcriber.transcribe.calls.sum(call => call.args.clip.length_ms) + clip.length_ms
      <= allowance.total_ms
  }

  // Nothing is paid for that's too short, too long or past the end of the recording.
  spec duration_ms = old @anchors.duration_ms
  claim before Transcriber.transcribe(clip) {
    0 < min(5000, duration_ms) <= clip.length_ms <= min(allowance.clip_ms, 60_000)
      and clip.start_ms + clip.length_ms <= duration_ms
  }

  // **Paid once.**
  claim before Transcriber.transcribe(clip) { not was_heard(clip, old self) }

  // A search stops at the first outage.
  claim before Transcriber.transcribe(_) { Transcriber.transcribe never returned :unavailable }
  claim is_true_account(result.ending, result.requested_ms, allowance, self)
  claim (result.ending is :found) == goal.is_confirmed(@anchors)
  claim if goal.is_confirmed(old @anchors) { Transcriber.transcribe never called }
  claim learned_fairly(self, old self)

  full_ms = min(allowance.clip_ms, @anchors.duration_ms)
  var left_ms = allowance.total_ms, ending = Ending.found
  while not goal.is_confirmed(@anchors) {
    decreases left_ms
    invariant Transcriber.transcribe.calls.sum(call => call.args.clip.length_ms) + left_ms
      == allowance.total_ms
    invariant @anchors.keeps(old @anchors)
    invariant Transcriber.transcribe never returned :unavailable
    invariant every clip: Clip { @search.heard.all.has(clip) == was_heard(clip, old self) }
    invariant every clip in @search.heard.all { is_useful(clip, @anchors.duration_ms) }
    invariant every doubtful in @search.doubtful { was_found(doubtful.found, old self) }
    invariant every doubtful in @search.doubtful {
      is_sound(doubtful, @anchors.all, @anchors.word_count, @anchors.duration_ms)
    }

    invariant every anchor in @anchors.all {
      (old @anchors).all.has(anchor) or was_matched(anchor, old self)
    }

    // If no full clip is promising, a scrap of allowance isn't spent on a shorter one.
    var next = next_clip(@search, @anchors, goal, full_ms)
    if next is not none and left_ms < full_ms {
      if left_ms < shortest_clip_ms {
        ending = :allowance_spent
        break
      }

      next = next_clip(@search, @anchors, goal, left_ms)
    }

    clip = next else {
      ending = :no_clear_match
      break
    }

    left_ms -= clip.length_ms
    :heard(words) = Transcriber.transcribe(clip) else {
      ending = :transcriber_unavailable
      break
    }

    sought_word = goal.sought_word(@anchors)
    proof offers_hold_for_fewer(@anchors, old @anchors)
    @search.hear(edit @anchors, @book, sought_word, clip, words)

    // The proof that the matches are still sound is quicker and steadier in two halves.
    prove every doubtful in @search.doubtful {
      are_in_order(doubtful.found.anchors, @anchors.word_count, @anchors.duration_ms)
    }

    prove every doubtful in @search.doubtful { not trust.is_at_odds(doubtful.found, @anchors.all) }
  }

  Effort { ending, requested_ms: allowance.total_ms - left_ms }
}

// A search reports just what it requested, which is within its **allowance.** It gives the true
// reason for ending, and doesn't give up before it has listened.
spec fn is_true_account(
  ending: Ending,
  requested_ms: Int,
  allowance: Allowance,
  finder: Finder,
) -> Bool {
  left_ms = allowance.total_ms - requested_ms
  requested_ms == Transcriber.transcribe.calls.sum(call => call.args.clip.length_ms)
    and left_ms >= 0
    and (ending is :transcriber_unavailable) == (Transcriber.transcribe returned :unavailable)
    and (ending is not :allowance_spent or left_ms < min(5000, finder.anchors.duration_ms))
    and (ending is not :no_clear_match or not finder.search.heard.all.is_empty())
}

// **No coin tosses.** Each new anchor is from the match of a clip that this search heard, or from
// one that was waiting for a witness. A clip is remembered just when its transcript has come.
spec fn learned_fairly(finder: Finder, earlier: Finder) -> Bool {
  finder.anchors.keeps(earlier.anchors)
    and every anchor in finder.anchors.all {
      earlier.anchors.all.has(anchor) or was_matched(anchor, earlier)
    }
    and every doubtful in finder.search.doubtful { was_found(doubtful.found, earlier) }
    and every clip: Clip {
      finder.search.heard.all.has(clip) == was_heard(clip, earlier)
    }
}

spec fn was_heard(clip: Clip, earlier: Finder) -> Bool {
  earlier.search.heard.all.has(clip) or Transcriber.transcribe(clip) returned :heard(_)
}

spec fn was_found(found: Match, earlier: Finder) -> Bool {
  (any doubtful in earlier.search.doubtful { doubtful.found == found })
    or any Transcriber.transcribe(clip) returned :heard(words) {
      Match.find(Transcript.new(earlier.book, clip, words), earlier.book.ids) == found
    }
}

spec fn was_matched(anchor: Anchor, earlier: Finder) -> Bool {
  (any doubtful in earlier.search.doubtful { offers(doubtful.found, anchor, earlier.anchors) })
    or any Transcriber.transcribe(clip) returned :heard(words) {
      Match.find(Transcript.new(earlier.book, clip, words), earlier.book.ids) is some(found)
        and offers(found, anchor, earlier.anchors)
    }
}

// Two trusted anchors, at most 8 words and 5 seconds apart, have the word at or between them.
spec fn is_pinned(anchors: Anchors, word: Int) -> Bool {
  any lower in anchors.all {
    any upper in anchors.all {
      lower.word <= word <= upper.word
        and upper.word - lower.word <= 8
        and upper.time_ms - lower.time_ms <= 5000
    }
  }
}

spec fn is_honest(position: Position, anchors: Anchors, word: Int) -> Bool {
  timing = timing_in(position)
  (position is :confirmed(_)) == is_pinned(anchors, word)
    and (position is :estimate(_) or timing.latest_ms - timing.earliest_ms <= 7000)
    and is_fair_range(timing, anchors, word)
    and heeds_every_anchor(timing, anchors, word)
}

spec fn timing_in(position: Position) -> Timing {
  match position {
    :confirmed(timing) | :estimate(timing) => timing
  }
}

// Each end of the range is an end of the recording, or a second beyond an anchor on that side.
spec fn is_fair_range(timing: Timing, anchors: Anchors, word: Int) -> Bool {
  0 <= timing.earliest_ms <= timing.time_ms <= timing.latest_ms <= anchors.duration_ms
    and (timing.earliest_ms == 0 or any lower in anchors.all {
      lower.word <= word and timing.earliest_ms == lower.time_ms - 1000
    })
    and (timing.latest_ms == anchors.duration_ms or any upper in anchors.all {
      upper.word >= word and timing.latest_ms == upper.time_ms + 1000
    })
}

// The time is on the right side of each anchor, so a word that's an anchor gets that anchor's time.
// The range reaches no more than a second past any of them.
spec fn heeds_every_anchor(timing: Timing, anchors: Anchors, word: Int) -> Bool {
  every anchor in anchors.all {
    (anchor.word > word
        or (anchor.time_ms <= timing.time_ms and anchor.time_ms - 1000 <= timing.earliest_ms))
      and (anchor.word < word
        or (timing.time_ms <= anchor.time_ms and timing.latest_ms <= anchor.time_ms + 1000))
  }
}

// **Honest ranges,** from the listener's side. `true_ms` has the time when each word is really
// read. If the anchors are right within a second, no range misses its word, a confirmed time is at
// most six seconds off, and an anchor's time is at most one.
pub proof fn right_anchors_never_mislead(finder: Finder, true_ms: [Int], word: Size) {
  require word < finder.word_count(), true_ms.size == finder.word_count()
  require every at in 0..true_ms.size {
    0 <= true_ms[at] <= finder.anchors.duration_ms
      and every earlier in 0..at { true_ms[earlier] <= true_ms[at] }
  }

  require every anchor in finder.anchors.all {
    (anchor.time_ms - true_ms[anchor.word]).abs() <= 1000
  }

  claim {
    position = finder.recall(word)
    timing = timing_in(position)
    error_ms = (timing.time_ms - true_ms[word]).abs()
    timing.earliest_ms <= true_ms[word] <= timing.latest_ms
      and (position is :estimate(_) or error_ms <= 6000)
      and (error_ms <= 1000 or every anchor in finder.anchors.all { anchor.word != word })
  }
}

spec fn passage_in(place: Place) -> Passage {
  match place {
    :confirmed(passage) | :estimate(passage) => passage
  }
}

spec fn is_honest_place(place: Place, anchors: Anchors, time_ms: Int) -> Bool {
  passage = passage_in(place)
  has_anchored_end = any anchor in anchors.all {
    anchor.time_ms <= time_ms - 1000 or anchor.time_ms > time_ms + 1000
  }

  (place is :confirmed(_))
      == (passage.last_word - passage.first_word + 1 <= 20 and has_anchored_end)
    and is_exact_range(passage, anchors, time_ms)
    and every anchor in anchors.all {
      if anchor.time_ms <= time_ms {
        anchor.word <= passage.word
      } else {
        passage.word < anchor.word or passage.word == 0
      }
    }
}

// Each end of the range is an end of the book, or is set by an anchor that's clear of the time on
// that side. No other such anchor would make it narrower.
spec fn is_exact_range(passage: Passage, anchors: Anchors, time_ms: Int) -> Bool {
  passage.first_word <= passage.word <= passage.last_word < anchors.word_count
    and (passage.first_word == 0 or any lower in anchors.all {
      lower.time_ms <= time_ms - 1000 and passage.first_word == lower.word
    })
    and (passage.last_word == anchors.word_count - 1 or any upper in anchors.all {
      upper.time_ms > time_ms + 1000 and passage.last_word == max(upper.word - 1, 0)
    })
    and every anchor in anchors.all {
      (anchor.time_ms > time_ms - 1000 or anchor.word <= passage.first_word)
        and (anchor.time_ms <= time_ms + 1000 or passage.last_word <= max(anchor.word - 1, 0))
    }
}

// **The way back,** from the reader's side. `true_ms` has the time when each word is really
// started, and `word` is the last that has been by `time_ms`, or else the first. If the anchors are
// right within a second, the range has that word, and a confirmed word is under 20 words from it.
pub proof fn right_anchors_open_the_right_page(
  finder: Finder,
  true_ms: [Int],
  time_ms: Millis,
  word: Size,
) {
  require time_ms <= finder.anchors.duration_ms,
    word < true_ms.size,
    true_ms.size == finder.word_count()
  require every at in 0..true_ms.size {
    every earlier in 0..at { true_ms[earlier] <= true_ms[at] }
  }

  require word == 0 or true_ms[word] <= time_ms
  require every later in word + 1..true_ms.size { true_ms[later] > time_ms }
  require every anchor in finder.anchors.all {
    (anchor.time_ms - true_ms[anchor.word]).abs() <= 1000
  }

  claim {
    place = finder.recall_time(time_ms)
    passage = passage_in(place)
    passage.first_word <= word <= passage.last_word
      and (place is :estimate(_) or (passage.word - word).abs() < 20)
  }
}

pub proof fn an_anchors_time_gives_its_word(finder: Finder, anchor: Anchor) {
  require finder.anchors.all.has(anchor)
  claim passage_in(finder.recall_time(anchor.time_ms)).word == anchor.word
}

// **No going backward.**
pub proof fn a_later_time_never_gives_an_earlier_word(
  finder: Finder,
  earlier_ms: Millis,
  later_ms: Millis,
) {
  require earlier_ms <= later_ms <= finder.anchors.duration_ms
  claim passage_in(finder.recall_time(earlier_ms)).word
    <= passage_in(finder.recall_time(later_ms)).word

  pace.word_at_never_goes_back(finder.anchors, earlier_ms, later_ms)
}

// **Memory.** No call loses an anchor, so a time that has been confirmed stays so.
pub proof fn a_confirmed_time_stays_confirmed(earlier: Finder, later: Finder, time_ms: Millis) {
  require later.anchors.keeps(earlier.anchors), time_ms <= earlier.anchors.duration_ms
  claim if earlier.recall_time(time_ms) is :confirmed(_) {
    later.recall_time(time_ms) is :confirmed(_)
  }
}
