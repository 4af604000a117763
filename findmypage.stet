// Finds where a passage of a book is read in its recording.

import ./anchors { Anchors, Millis }
import ./book { Book }
import ./pace

pub type Problem = no_words | no_audio | outside_book

Problem is Shown {
  fn text(self) -> Text {
    match self {
      :no_words => "the book has no words"
      :no_audio => "the recording is empty"
      :outside_book => "that position is outside the book"
    }
  }
}

// When a word starts, and the range that the trusted anchors leave for it.
pub data Timing { time_ms: Millis, earliest_ms: Millis, latest_ms: Millis }
  where earliest_ms <= time_ms <= latest_ms

// Whether a time was heard in the recording, or only worked out from the narrator's pace.
pub type Position = confirmed(Timing) | estimate(Timing)

// A book, and what's been learned about one recording of it.
pub type Finder { book: Book, anchors: Anchors }

// Takes the book's plain text, and the length of its recording.
export fn Finder.new(text: Str, duration_ms: Millis) -> Finder fails Problem {
  book = Book.new(text)
  if book.ids.is_empty() { fail :no_words }
  if duration_ms == 0 { fail :no_audio }
  Finder { anchors: Anchors.new(book.ids.size, duration_ms), book }
}

export fn Finder.word_count(self) -> Size { @anchors.word_count }

// Returns the position of the first word that starts at or after a byte offset in the text. After
// the start of the last word, it returns that word's.
export fn Finder.word_from(self, byte_offset: Size) -> Size fails Problem {
  @book.word_from(byte_offset) else fail :outside_book
}

// Returns what's already known of a word, and requests no audio.
export fn Finder.recall(self, word: Size) -> Position fails Problem {
  if word >= @word_count() { fail :outside_book }

  range = @anchors.range_of(word)
  time_ms = pace.guesses(@anchors, word)[0]
  timing = Timing { time_ms, earliest_ms: range.from_ms, latest_ms: range.to_ms }
  if @anchors.confirms(word) { :confirmed(timing) } else { :estimate(timing) }
}
