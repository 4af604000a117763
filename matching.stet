// Decides whether a clip belongs to just one passage, and which of its words can anchor it.

import ./anchors { Anchor }
import ./book { Book, WordId }
import ./fit { Pair, Printing, fit_at, heard_right, is_right_pair }
import ./repeats
import ./transcript { Clip, HeardWord, Transcript, was_said }
import ./words { Script }

// Stock phrases of up to six or seven words turn up in introductions too, so a match needs this
// many words. That's tested in two ways, and neither covers the other:
// - Its *fit* counts mistakes against it, so right words that are scattered among wrong ones won't
//   do. But it scores every word alike, and a stock phrase in Japanese has over eight characters.
// - Its *weight* counts each right word by how much it says in its script, but ignores mistakes.
const least_words = 8
const least_fit = least_words * heard_right

// How many words of each script say about as much.
table least_words_in(script: Script) -> Int {
  :spaced => least_words
  :han    => 14
  :kana   => 24
}

// It's the least number that 8, 14 and 24 all divide, so every word's weight is whole, and a mix of
// scripts adds up exactly.
const least_weight = 168

claim every script: Script { least_weight % least_words_in(script) == 0 }

// A few dropped or added words move a chain this far, so places this close are one passage.
const same_passage_words = 5

// A *lead* is how much better one place scores than another. The best has to lead any other passage
// by more than a lucky mishearing would explain, or a small difference in print. Two numbers in
// digits cost a copy 34, and a caption of four words costs 36.
const least_lead = 4 * heard_right

// A word or two can be paired by chance, so only the words of a longer run become anchors.
const least_run = 3

// The words of a clip that fits one passage clearly.
pub data Match { anchors: List<Anchor> } where anchors.size >= least_run

pub fn Match.first(self) -> Anchor { @anchors[0] }
pub fn Match.last(self) -> Anchor { @anchors[@anchors.size - 1] }

pub fn Match.find(heard: Transcript, book: Book) -> Match? {
  // **No coin tosses.** The anchors are the words of a passage that stands out, at the times when
  // they were heard.
  claim if result is some(found) {
    any best: Size {
      stands_out(heard.ids, book.ids, best) and every anchor in found.anchors {
        any at in 0..heard.ids.size {
          heard.times[at] == anchor.time_ms
            and is_right_pair(Pair { heard: at, word: anchor.word }, heard.ids, book.ids, best)
        }
      }
    }
  }

  claim if result is some(found) {
    every at in 1..found.anchors.size { found.anchors[at - 1].precedes(found.anchors[at]) }
  }

  place = try clear_winner(fit.fits(heard.ids, book.ids))
  pairs = fit.pairs_at(heard.ids, book.ids, place)
  scripts = pairs.filter_map(pair => book.script_of(heard.ids[pair.heard]))
  if not has_least_weight(scripts) { return none }

  anchors = solid_anchors(heard, book.ids, pairs)
  if anchors.size < least_run { return none }

  // A transcript whose clock jumps back can't say which of its times are right.
  for at in 1..anchors.size {
    if not anchors[at - 1].precedes(anchors[at]) { return none }
  }

  Match { anchors }
}

// A clip fits this place better than any other, and far better than any other passage.
spec fn stands_out(clip: [WordId], book: [WordId], place: Int) -> Bool {
  every other in 0..book.size + clip.size {
    lead = fit_at(clip, book, place) - fit_at(clip, book, other)
    (other == place or lead > 0) and ((other - place).abs() <= 5 or lead >= 40)
  }
}

// **No coin tosses,** without the scores: a clip that's in the book twice, word for word, is
// refused.
pub proof fn a_repeat_never_matches(heard: Transcript, book: Book, one: Size, other: Size) {
  require one != other, not heard.ids.is_empty()
  require fit.is_at(heard.ids, book.ids, one), fit.is_at(heard.ids, book.ids, other)
  claim Match.find(heard, book) is none

  fit.a_copy_fits_best(heard.ids, book.ids, one)
  fit.a_copy_fits_best(heard.ids, book.ids, other)
}

// **Near copies.** Say that a clip is heard exactly, and is printed with two words changed, four
// that aren't read, or one and two. Then it matches there or nowhere, whatever else the book has.
pub proof fn a_near_copy_never_wins(heard: Transcript, book: Book, printing: Printing) {
  spec size = heard.ids.size
  spec last_word = printing.start + printing.unread + size - 1

  require printing.cut < size, last_word < book.ids.size
  require 2 * printing.changed(heard.ids, book.ids, size) + printing.unread <= 4

  claim every place: Int {
    if stands_out(heard.ids, book.ids, place) { (place - last_word).abs() <= 5 }
  }

  claim if Match.find(heard, book) is some(found) {
    every anchor in found.anchors {
      printing.start - 2 * size - 5 <= anchor.word <= last_word + 2 * size + 5
    }
  }

  fit.a_near_copy_scores_nearly_in_full(heard.ids, book.ids, printing, size, printing.unread)
  prove fit_at(heard.ids, book.ids, last_word) >= heard_right * size - 36
}

// **No invented anchors.** The transcriber said each anchor's very word, at its very time.
pub proof fn anchors_were_said(book: Book, clip: Clip, words: [HeardWord]) {
  claim if Match.find(Transcript.new(book, clip, words), book) is some(found) {
    every anchor in found.anchors {
      book.ids.get(anchor.word) is some(id) and was_said(id, anchor.time_ms, book, clip, words)
    }
  }
}

fn clear_winner(fits: [Int]) -> Size? {
  best = try fits.find_max_by(score => score)
  top = fits[best]
  if top < least_fit { return none }

  for place, score in fits {
    lead = if (place - best).abs() <= same_passage_words { 1 } else { least_lead }
    if place != best and score > top - lead { return none }
  }

  best
}

// Takes the script of each word that was heard right.
fn has_least_weight(scripts: [Script]) -> Bool {
  var weight = 0
  for script in scripts {
    weight += least_weight / least_words_in(script)
    if weight >= least_weight { return true }
  }

  false
}

fn solid_anchors(heard: Transcript, book: [WordId], pairs: [Pair]) -> List<Anchor> {
  proved require every pair in pairs { pair.heard < heard.times.size and pair.word < book.size }
  proved require every at in 1..pairs.size { pairs[at - 1].word < pairs[at].word }
  claim every anchor in result { is_paired(anchor, pairs, heard) }

  pause_ms = heard.pause_ms() else return []
  var anchors = List<Anchor>(), run_start = 0
  for at, pair in pairs {
    invariant every anchor in anchors { is_paired(anchor, pairs, heard) }

    if pairs.get(at + 1) == Pair { heard: pair.heard + 1, word: pair.word + 1 } { continue }

    run = pairs[run_start..at + 1]
    earlier = pairs.get(run_start - 1)
    run_start = at + 1
    if run.size < least_run { continue }

    timed = with_times(without_echoes(run, earlier, pairs.get(at + 1), book), heard)
    anchors.extend(without_strays(timed, pause_ms))
  }

  unsure = repeats.unsure_words(with_times(pairs, heard), book)
  anchors.filter(anchor => not unsure.has(anchor.word))
}

spec fn is_paired(anchor: Anchor, pairs: [Pair], heard: Transcript) -> Bool {
  any pair in pairs {
    pair.word == anchor.word and heard.times.get(pair.heard) == some(some(anchor.time_ms))
  }
}

fn with_times(pairs: [Pair], heard: Transcript) -> List<Anchor> {
  proved require every pair in pairs { pair.heard < heard.times.size }
  claim every anchor in result { is_paired(anchor, pairs, heard) }

  pairs.filter_map(pair => Anchor { word: pair.word, time_ms: try heard.times[pair.heard] })
}

// A transcript seldom drops more words than this in a row.
const echo_words = 3

// If "no, no, no" is heard as "no, no", nothing says which was dropped. So words at either end of a
// run don't count if the book also has them just beyond that end, among words that weren't heard.
// `earlier` and `later` are the pairs on each side of the run.
fn without_echoes(run: [Pair], earlier: Pair?, later: Pair?, book: [WordId]) -> [Pair] {
  proved require not run.is_empty(), every pair in run { pair.word < book.size }
  proved require if earlier is some(pair) { pair.word < run[0].word }
  proved require if later is some(pair) { run[run.size - 1].word < pair.word < book.size }

  (start, end) = (run[0].word, run[run.size - 1].word + 1)
  before = book[(earlier.map(pair => pair.word + 1) else 0)..start].last_items(echo_words)
  after = book[end..(later?.word else book.size)].first_items(echo_words)
  from = run.find_where(pair => not before.has(book[pair.word])) else run.size
  last = run[from..].find_last_where(pair => not after.has(book[pair.word])) else return run[..0]
  run[from..from + last + 1]
}

// "The end of disc one" may come just before a chapter that begins with "The end". So a word at
// either end of a run doesn't count if a pause cuts it off from the rest. Two words are seldom
// there by chance, so it takes a pause that's half as long again, and not just a breath, to cut off
// both.
fn without_strays(run: [Anchor], pause_ms: Int) -> [Anchor] {
  // Words that have no time may hide the pause, so all of these could be strays.
  if run.size < least_run { return run[..0] }

  var from = 0, to = run.size
  for at in 1..run.size {
    gap_ms = run[at].time_ms - run[at - 1].time_ms
    most_strays = if gap_ms / 3 > pause_ms / 2 { 2 } else if gap_ms > pause_ms { 1 } else { 0 }
    if at <= most_strays { from = at }
    if run.size - at <= most_strays { to = min(to, at) }
  }

  run[min(from, to)..to]
}
