// Scores how well a clip's words fit each place in a book, allowing for a transcript's mistakes.
//
// This is Smith-Waterman local alignment. A *chain* pairs some stretch of the clip with some
// stretch of the book, so a clip that's half introduction still fits by its other half. A *place*
// is the position in the book of the clip's last word, if the clip kept step from its chain's end.

import ./book { WordId }

// These seldom add up to 0, so that two ways to end one chain seldom tie.
pub const heard_right = 10
const misheard = -7
const added_or_dropped = -9

// The best score of a chain that ends with the clip's word number `heard`, counted from 1.
spec fn chain_score(clip: [WordId], book: [WordId], heard: Int, place: Int) -> Int {
  claim 0 <= result <= heard_right * max(heard, 0)
  decreases (max(heard, 0), max(place + 1, 0))

  if not (1 <= heard <= clip.size and 0 <= place < book.size + clip.size) { return 0 }

  is_right = book.get(place + heard - clip.size) == clip[heard - 1]
  paired = chain_score(clip, book, heard - 1, place) + if is_right { heard_right } else { misheard }
  added = chain_score(clip, book, heard - 1, place + 1) + added_or_dropped
  dropped = chain_score(clip, book, heard, place - 1) + added_or_dropped
  max(max(0, paired), max(added, dropped))
}

spec fn best_chain_score(clip: [WordId], book: [WordId], heard: Int, place: Int) -> Int {
  claim 0 <= result <= heard_right * max(heard, 0)

  if heard <= 0 { return 0 }
  max(best_chain_score(clip, book, heard - 1, place), chain_score(clip, book, heard, place))
}

// How well a clip fits a place.
pub spec fn fit_at(clip: [WordId], book: [WordId], place: Int) -> Int {
  best_chain_score(clip, book, clip.size, place)
}

// The book has the clip's very words, from `start` on.
pub spec fn is_at(clip: [WordId], book: [WordId], start: Int) -> Bool {
  every at in 0..clip.size { book.get(start + at) == clip[at] }
}

pub proof fn a_copy_fits_best(clip: [WordId], book: [WordId], start: Size) {
  require is_at(clip, book, start), clip.size > 0
  claim start < book.size
  claim every place: Int {
    fit_at(clip, book, place) <= fit_at(clip, book, start + clip.size - 1)
  }

  a_copy_scores_in_full(clip, book, start, clip.size)
}

proof fn a_copy_scores_in_full(clip: [WordId], book: [WordId], start: Size, heard: Int) {
  require is_at(clip, book, start), start < book.size, 0 <= heard <= clip.size
  claim chain_score(clip, book, heard, start + clip.size - 1) == heard_right * heard

  if heard > 0 { a_copy_scores_in_full(clip, book, start, heard - 1) }
}

// Where the book prints a clip that's read from `start` on. Before the clip's word number `cut`,
// counted from 0, it has `unread` words that the narrator leaves out.
pub data Printing { start: Size, cut: Size, unread: Size }

// How many of the clip's first words the book prints as something else.
pub spec fn Printing.changed(self, clip: [WordId], book: [WordId], count: Int) -> Int {
  claim result >= 0

  if not (1 <= count <= clip.size) { return 0 }

  word = @start + count - 1 + if count > @cut { @unread } else { 0 }
  @changed(clip, book, count - 1) + if book.get(word) == clip[count - 1] { 0 } else { 1 }
}

// A difference in print costs a clip no more than the same mistake in its transcript would.
pub proof fn a_near_copy_scores_nearly_in_full(
  clip: [WordId],
  book: [WordId],
  printing: Printing,
  heard: Int,
  skipped: Int,
) {
  require 0 <= heard <= clip.size, 0 <= skipped <= printing.unread
  require printing.start + printing.unread < book.size
  require heard >= printing.cut or skipped == 0, heard <= printing.cut or skipped == printing.unread
  decreases heard + skipped
  claim chain_score(clip, book, heard, printing.start + skipped + clip.size - 1)
    >= heard_right * heard
      + (misheard - heard_right) * printing.changed(clip, book, heard)
      + added_or_dropped * skipped

  if heard == printing.cut and skipped > 0 {
    a_near_copy_scores_nearly_in_full(clip, book, printing, heard, skipped - 1)
  } else if heard > 0 {
    a_near_copy_scores_nearly_in_full(clip, book, printing, heard - 1, skipped)
  }
}

// Returns how well a clip fits each place. The places run on past the end of the book, since a clip
// may run on into the closing credits.
//
// A search spends nearly all of its time here. Without `simd`, this is built into its caller, and
// its speed then shifts with changes there.
pub simd fn fits(clip: [WordId], book: [WordId]) -> List<Int> {
  claim result.size == book.size + clip.size
  claim every place in 0..result.size { result[place] == fit_at(clip, book, place) }

  var chains = List.filled(book.size + clip.size, 0)
  var best = List.filled(book.size + clip.size, 0)
  for at, word in clip {
    // The prover finds these by itself. They're here to say what the two lists hold.
    invariant every place in 0..chains.size { chains[place] == chain_score(clip, book, at, place) }

    // So each place keeps the best score that any of its chains has had.
    invariant every place in 0..best.size { best[place] == best_chain_score(clip, book, at, place) }

    spec earlier = chains
    extend_chains(edit chains, word, book, at + 1 - clip.size)
    proof steps_give_scores(clip, book, at + 1, earlier, chains, chains.size)
    for place, score in chains { best[place] = max(best[place], score) }
  }

  best
}

// Extends the chains by a word of the clip, which `chains[at]` pairs with `book[at + shift]`.
fn extend_chains(edit chains: [Int], word: WordId, book: [WordId], shift: Int) {
  proved require shift.abs() <= 1 << 60, every score in chains { 0 <= score <= 1 << 60 }
  claim every at in 0..chains.size { is_step(old chains, chains, at, word, book, shift) }
  claim every top: Size {
    if every score in old chains { score <= top } {
      every score in chains { 0 <= score <= top + heard_right }
    }
  }

  var previous = 0
  for at in 0..chains.size {
    paired = chains[at] + if book.get(at + shift) == word { heard_right } else { misheard }
    added = if at + 1 < chains.size { chains[at + 1] + added_or_dropped } else { 0 }
    previous = max(max(max(0, paired), added), previous + added_or_dropped)
    chains[at] = previous
  }
}

spec fn is_step(from: [Int], to: [Int], at: Int, word: WordId, book: [WordId], shift: Int) -> Bool {
  paired = (from.get(at) else 0) + if book.get(at + shift) == word { heard_right } else { misheard }
  added = (from.get(at + 1) else 0) + added_or_dropped
  dropped = (to.get(at - 1) else 0) + added_or_dropped
  to.get(at) == max(max(0, paired), max(added, dropped))
}

proof fn steps_give_scores(
  clip: [WordId],
  book: [WordId],
  heard: Int,
  from: [Int],
  to: [Int],
  count: Int,
) {
  require 1 <= heard <= clip.size, 0 <= count <= to.size
  require from.size == book.size + clip.size, to.size == from.size
  require every at in 0..from.size { from[at] == chain_score(clip, book, heard - 1, at) }
  require every at in 0..to.size {
    is_step(from, to, at, clip[heard - 1], book, heard - clip.size)
  }

  claim every at in 0..count { to[at] == chain_score(clip, book, heard, at) }

  if count > 0 { steps_give_scores(clip, book, heard, from, to, count - 1) }
}

// The clip's word at `heard` is the book's word at `word`.
pub data Pair { heard: Size, word: Size }

// The two words are the same, and the book's is within two clips of where the place would put it.
pub spec fn is_right_pair(pair: Pair, clip: [WordId], book: [WordId], place: Int) -> Bool {
  pair.heard < clip.size
    and book.get(pair.word) == clip[pair.heard]
    and (pair.word - (place + 1 - clip.size + pair.heard)).abs() <= 2 * clip.size
}

// Returns the words that were heard right, in order, along the best chain that ends at a place.
pub fn pairs_at(clip: [WordId], book: [WordId], place: Size) -> List<Pair> {
  claim every pair in result { is_right_pair(pair, clip, book, place) }
  claim every at in 1..result.size { result[at - 1].word < result[at].word }

  // A chain that strayed further than this would have lost more than the whole clip can score.
  reach = 2 * clip.size
  first_shift = place - reach - clip.size

  // `rows[heard][column]` is a chain's score, and the column of `place` is `reach`.
  var rows = List.filled(1, List.filled(2 * reach + 1, 0))
  for at, word in clip {
    invariant rows.size == at + 1
    invariant every row in rows {
      row.size == 2 * reach + 1 and every score in row { 0 <= score <= heard_right * at }
    }

    invariant every i in 0..at {
      is_step(rows[i], rows[i + 1], 0, clip[i], book, first_shift + i + 1)
    }

    var chains = copy rows[at]
    extend_chains(edit chains, word, book, first_shift + at + 1)
    rows.push(chains)
  }

  var heard = rows.find_max_by(row => row[reach]) else panic("there's always a first row")
  var column = reach, pairs = List<Pair>()
  while heard > 0 and rows[heard][column] > 0 {
    invariant every pair in pairs { first_shift + heard + column < pair.word }
    invariant every at in 1..pairs.size { pairs[at].word < pairs[at - 1].word }

    score = rows[heard][column]
    word = first_shift + heard + column
    is_right = book.get(word) == clip[heard - 1]
    if score == rows[heard - 1][column] + if is_right { heard_right } else { misheard } {
      if is_right { pairs.push(Pair { heard: heard - 1, word }) }
      heard -= 1
    } else if rows[heard - 1].get(column + 1) == score - added_or_dropped {
      (heard, column) = (heard - 1, column + 1)
    } else {
      column -= 1
    }
  }

  pairs.reverse()
  pairs
}
