// Finds where a passage of a book is read in its recording, and which is read at a time.
//
// This file has the types and the twelve calls that Rust sees, and each call's claims. The terms
// that those use are defined in rules/, beside the proofs that are about several calls. To find
// where one of NOTES.md's rules is stated, search for its name, which is in bold.

// **No panics.** A panic would close the finder, and lose the anchors that the server hadn't saved.
must not panic

import ./anchors { Anchor, Anchors, Millis }
import ./book { Book, Fingerprint }
import ./clips { Clips }
import ./goal { Goal }
import ./matching { Match }
import ./next_clip { next_clip }
import ./pace
import ./search { WaitingMatch, Search, offers, offers_hold_for_fewer }
import ./transcript { Clip, HeardWord, Transcript, longest_clip_ms }
import ./trust

part listen_for, unpack, rules/requests, rules/positions, rules/places, rules/saved_data

// The server's speech recognition, for the recording of the book that's being searched.
pub port Transcriber {
  // Returns a clip's words in the order that they're spoken, which is none at all for music. If the
  // service fails, answer `unavailable`: an error in its place closes the Finder.
  transcribe(clip: Clip) -> heard(List<HeardWord>) | unavailable
}

// **Allowance.** No other call requests audio.
claim never uses Transcriber.transcribe except [Finder.listen_for]
claim never uses Finder.listen_for except [Finder.locate, Finder.locate_time]

// **No coin tosses.** No other call adds an anchor.
claim never uses Anchors.add except [Finder.listen_for, Finder.restore, Finder.take_in]
claim never uses Anchors.take_in except [Finder.take_in]

pub type Problem =
  | no_words
  | no_audio
  | outside_book
  | outside_recording
  | other_text
  | other_recording
  | bad_anchor(Size)
  | bad_clip(Size)
  | bad_match(Size)

Problem is Shown {
  fn text(self) -> Text {
    match self {
      :no_words => "the book has no words"
      :no_audio => "the recording is empty"
      :outside_book => "that position is outside the book"
      :outside_recording => "that time is outside the recording"
      :other_text => "that was saved for another text"
      :other_recording => "that was saved for a recording of another length"
      :bad_anchor(index) => "saved anchor {index} is out of order, or outside the book or recording"
      :bad_clip(index) => "saved clip {index} is out of order, or couldn't have been requested"
      :bad_match(index) => "saved match {index} is out of order, or outside the book or recording"
    }
  }
}

// When a word starts, and the range that the trusted anchors leave for it.
pub data Timing { time_ms: Millis, earliest_ms: Millis, latest_ms: Millis }
  where earliest_ms <= time_ms <= latest_ms

// Whether a time was heard in the recording, or only worked out from the narrator's pace.
pub type Position = confirmed(Timing) | estimate(Timing)

// The word that's being read at a time, and the range that the trusted anchors leave for it, which
// includes both of its ends.
pub data Passage { word: Size, first_word: Size, last_word: Size }
  where first_word <= word <= last_word

// Whether a passage was heard in the recording, or only worked out from the narrator's pace.
pub type Place = confirmed(Passage) | estimate(Passage)

// A shorter clip seldom has enough words to match.
const shortest_clip_ms = 5000

pub type ClipLength = Int where shortest_clip_ms <= it <= longest_clip_ms

// How much audio one search may request in all, and how much at a time.
pub data Allowance { total_ms: Millis, clip_ms: ClipLength = 15_000 }

// Why a search ended. With `no_clear_match`, more audio isn't likely to help: the passage may be
// repeated, left out of the recording or hard to make out.
pub type Ending = found | allowance_spent | transcriber_unavailable | no_clear_match

// `requested_ms` counts every clip that was asked for, whether or not its transcript came.
pub data Answer { position: Position, ending: Ending, requested_ms: Millis }

// The same, for a request with a time.
pub data TimeAnswer { place: Place, ending: Ending, requested_ms: Millis }

// All that a finder has learned, and which words and length of recording it's for. The clips that
// were `heard` are in order of start and then length, and `doubtful` has the waiting matches,
// newest first.
pub data Saved {
  fingerprint: Fingerprint,
  duration_ms: Millis,
  anchors: List<Anchor>,
  heard: List<Clip>,
  doubtful: List<WaitingMatch>,
}

// A book, and what's been learned about one recording of it.
pub type Finder { book: Book, anchors: Anchors, search: Search }
  claim @anchors.word_count == @book.ids.size and @book.ids.size > 0 and @anchors.duration_ms > 0
  claim every clip in @search.heard.all { is_clip_in_bounds(clip, @anchors.duration_ms) }
  claim every waiting in @search.waiting {
    is_valid_waiting_match(waiting, @anchors.all, @anchors.word_count, @anchors.duration_ms)
  }
  // **Memory.** No call loses an anchor or a heard clip, or swaps the book or the recording for
  // another.
  claim every method {
    @anchors.keeps(old @anchors)
      and identical(@book, old @book)
      and every clip in (old @search).heard.all { @search.heard.all.has(clip) }
  }

// Takes the book's plain text, and the length of its recording.
export fn Finder.new(text: Str, duration_ms: Millis) -> Finder fails Problem {
  claim fails == (Book.new(text).ids.is_empty() or duration_ms == 0)
  claim if succeeds {
    result.is_for(Book.new(text), duration_ms)
      and result.anchors.all.is_empty()
      and result.search.heard.all.is_empty()
      and result.search.waiting.is_empty()
  }

  book = Book.new(text)
  Finder { anchors: no_anchors(book, duration_ms), book, search: Search.new() }
}

// Returns how many words the book has. They're numbered from 0.
export fn Finder.word_count(self) -> Size {
  claim result == @book.ids.size

  @anchors.word_count
}

// Returns the position of the first word that starts at or after a byte offset in the text. After
// the start of the last word, it returns that word's.
export fn Finder.word_from(self, byte_offset: Size) -> Size fails Problem {
  @book.word_from(byte_offset) else fail :outside_book
}

// Returns the byte offset at which a word starts, in the text that this finder was made or restored
// with.
export fn Finder.offset_of(self, word: Size) -> Size fails Problem {
  claim fails == (word >= @word_count())
  claim if succeeds { @word_from(result) == word }

  @book.offset_of(word) else fail :outside_book
}

// Finds when a word is read, by requesting clips until it's confirmed or the search can't go on.
// What was heard is remembered either way, so a later search carries on from it.
export fn Finder.locate(edit self, word: Size, allowance: Allowance) -> Answer fails Problem {
  claim fails == (word >= @word_count())
  claim if fails { Transcriber.transcribe never called }
  claim Finder.listen_for.calls.size <= 1
  claim before Finder.listen_for(allowance: given) { given == allowance }
  claim if succeeds {
    is_true_account(result.ending, result.requested_ms, allowance, self)
  }

  claim learned_fairly(self, old self)

  // **Honest labels** and **honest ranges.**
  claim if succeeds {
    is_honest_position(result.position, @anchors, word) and result.position == @recall(word)
  }

  claim if succeeds {
    (result.ending is :found) == (result.position is :confirmed(_))
  }

  // **Memory.**
  claim if is_pinned(old @anchors, word) { Transcriber.transcribe never called }

  if word >= @word_count() { fail :outside_book }

  Effort { ending, requested_ms } = @listen_for(:word(word), allowance)
  Answer { position: @recall(word), ending, requested_ms }
}

// Returns what's already known of a word, and requests no audio.
export fn Finder.recall(self, word: Size) -> Position fails Problem {
  claim fails == (word >= @word_count())
  claim if succeeds { is_honest_position(result, @anchors, word) }

  if word >= @word_count() { fail :outside_book }

  range = @anchors.range_of(word)
  time_ms = pace.guesses(@anchors, word)[0]
  timing = Timing { time_ms, earliest_ms: range.from_ms, latest_ms: range.to_ms }
  if @anchors.confirms(word) { :confirmed(timing) } else { :estimate(timing) }
}

// Finds which word is being read at a time. It searches as `locate` does, and shares what's
// learned.
export fn Finder.locate_time(edit self, time_ms: Millis, allowance: Allowance) -> TimeAnswer
    fails Problem {
  claim fails == (time_ms > @anchors.duration_ms)
  claim if fails { Transcriber.transcribe never called }
  claim Finder.listen_for.calls.size <= 1
  claim before Finder.listen_for(allowance: given) { given == allowance }
  claim if succeeds {
    is_true_account(result.ending, result.requested_ms, allowance, self)
  }

  claim learned_fairly(self, old self)

  // **Honest labels** and **the way back.**
  claim if succeeds {
    is_honest_place(result.place, @anchors, time_ms) and result.place == @recall_time(time_ms)
  }

  claim if succeeds { (result.ending is :found) == (result.place is :confirmed(_)) }

  // **Memory.**
  claim if (old @anchors).confirms_time(time_ms) { Transcriber.transcribe never called }

  if time_ms > @anchors.duration_ms { fail :outside_recording }

  Effort { ending, requested_ms } = @listen_for(:time(time_ms), allowance)
  TimeAnswer { place: @recall_time(time_ms), ending, requested_ms }
}

// Returns what's already known of a time, and requests no audio.
export fn Finder.recall_time(self, time_ms: Millis) -> Place fails Problem {
  claim fails == (time_ms > @anchors.duration_ms)
  claim if succeeds { is_honest_place(result, @anchors, time_ms) }
  claim if succeeds { (result is :confirmed(_)) == @anchors.confirms_time(time_ms) }

  if time_ms > @anchors.duration_ms { fail :outside_recording }

  (first_word, last_word) = @anchors.words_at(time_ms)
  passage = Passage { word: pace.word_at(@anchors, time_ms), first_word, last_word }
  if @anchors.confirms_time(time_ms) { :confirmed(passage) } else { :estimate(passage) }
}

// Returns the trusted anchors in order. To keep them over a restart, use `save`.
export fn Finder.trusted_anchors(self) -> List<Anchor> {
  claim result == @anchors.all

  @anchors.all
}

// Returns what the server has to store, to make this finder again with `restore`, or for another
// finder to `take_in`.
export fn Finder.save(self) -> Saved {
  Saved {
    fingerprint: @book.fingerprint,
    duration_ms: @anchors.duration_ms,
    anchors: @anchors.all,
    heard: @search.heard.all,
    doubtful: @search.waiting,
  }
}

// Makes the finder that was saved. The text has to give the same words in the same order, and the
// recording has to be as long. Another recording of just that length can't be noticed.
export fn Finder.restore(text: Str, duration_ms: Millis, saved: Saved) -> Finder fails Problem {
  // **The same book.**
  spec is_same_text = Book.new(text).fingerprint == saved.fingerprint
  claim (fails :other_text) == not is_same_text
  claim (fails :other_recording) == (is_same_text and duration_ms != saved.duration_ms)
  claim every problem: Problem {
    (fails problem) == (unpack(saved, Book.new(text), duration_ms) fails problem)
  }

  claim succeeds
    == (is_same_text
      and duration_ms == saved.duration_ms
      and can_be_restored(saved, Book.new(text).ids.size, duration_ms))
  claim if succeeds {
    result.is_for(Book.new(text), duration_ms) and result.save() == saved
  }

  book = Book.new(text)
  (anchors, search) = unpack(saved, book, duration_ms)
  Finder { book, anchors, search }
}

// Adds what another finder saved to what this one knows, and requests no audio. It refuses what
// `restore` would. An anchor that's out of order with this finder's own is left out.
export fn Finder.take_in(edit self, saved: Saved) fails Problem {
  // **The same book.** A refusal has the reason that a restart's would, and changes nothing.
  claim every problem: Problem {
    (fails problem) == (unpack(saved, @book, @anchors.duration_ms) fails problem)
  }

  claim if fails { identical(self, old self) }

  // **Taking in,** and **paid once.**
  claim if succeeds { gained_fairly(self, old self, saved) }

  // The same data changes nothing the second time, and nor does the finder's own.
  claim if succeeds { @has_all_of(saved) }
  claim if (old self).has_all_of(saved) { identical(self, old self) }
  claim if saved == (old self).save() { succeeds and identical(self, old self) }

  // A new finder becomes the one that `restore` would make.
  claim if succeeds and (old @search).is_blank(old @anchors) { @save() == saved }

  (anchors, search) = unpack(saved, @book, @anchors.duration_ms)
  @search.take_in(edit @anchors, search, anchors)
}

fn no_anchors(book: Book, duration_ms: Millis) -> Anchors fails Problem {
  if book.ids.is_empty() { fail :no_words }
  if duration_ms == 0 { fail :no_audio }
  Anchors.new(book.ids.size, duration_ms)
}
