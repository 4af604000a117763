// Finds the words of a match that fit two copies of a phrase equally well.
//
// If "row on my friends, row on my friends" is transcribed just once, its words don't say which
// copy they are. But what was dropped leaves a *hole* in the times. So if the words beside a hole
// could move away from it, onto a copy that wasn't heard, they may belong there.

import ./anchors { Anchor }
import ./book { WordId }

// A distance in words, which is negative toward the start of the book.
type Shift = Int where -(1 << 57) <= it <= 1 << 57

// No phrase is read faster than this. A clip's own pace won't do, since it may be full of pauses.
const hurried_word_ms = 125

// `heard` has the words that were heard right, in the book's order.
pub fn unsure_words(heard: [Anchor], book: [WordId]) -> Set<Size> {
  var unsure = Set<Size>()
  for at in 1..heard.size {
    (earlier, later) = (heard[at - 1], heard[at])
    most_words = ((later.time_ms - earlier.time_ms) / hurried_word_ms).clamp(0, book.size)
    before = heard[..at].reversed()
    for shift in 1..=most_words - (later.word - earlier.word) {
      unsure.add_all(movable(heard[at..], shift, book))
      unsure.add_all(movable(before, -shift, book))
    }
  }

  unsure
}

// Returns the words that could be their copies, `shift` words away. `side` runs outward from a
// hole.
fn movable(side: [Anchor], shift: Shift, book: [WordId]) -> Set<Size> {
  // One or two words can move if no other is in their way.
  var words = Set<Size>()
  for at, anchor in side.first_items(2) {
    if not has_copy(anchor.word, shift, book) { break }

    is_blocked = side.get(at + 1) is some(next) and (next.word - anchor.word).abs() <= shift.abs()
    if not is_blocked { words.extend([side[0].word, anchor.word]) }
  }

  // Further out, a word or two may be paired by chance. So it takes three to make a copy, or to be
  // in the way of one.
  for at in 2..side.size {
    three = [side[at - 2].word, side[at - 1].word, side[at].word]
    copies = three.count(word => has_copy(word, shift, book))
    if copies == 3 { words.extend(three) }
    if copies == 0 and (three[2] - three[0]).abs() == 2 {
      blocked = words.count(word => (three[0] - word).abs() <= shift.abs())
      return if blocked >= 3 { Set() } else { words }
    }
  }

  words
}

fn has_copy(word: Size, shift: Shift, book: [WordId]) -> Bool {
  book.get(word + shift) == book.get(word)
}
