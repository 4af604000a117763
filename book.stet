// Holds a book's words as numbers, which are quick to compare.

import ./words

// Two words have the same id if they have the same key.
pub type WordId = Int

// The id of every word that isn't in the book.
const unknown_word: WordId = -1

pub type Book {
  pub readonly ids: List<WordId>,
  starts: List<Size>,
  vocabulary: Map<Text, WordId>,
  text_size: Size,
}

pub fn Book.new(text: Str) -> Book {
  var book = Book { ids: [], starts: [], vocabulary: Map(), text_size: text.size }
  for word in words.split(text) {
    next_id = book.vocabulary.size
    book.ids.push(book.vocabulary.get_or_insert(word.key, next_id))
    book.starts.push(word.start)
  }

  book
}

// Returns an id for each word of some other text, such as a transcript's.
pub fn Book.ids_of(self, text: Str) -> List<WordId> {
  words.split(text).map(word => @vocabulary.get(word.key) else unknown_word)
}

// Returns the position of the first word that starts at or after a byte offset, or of the last word
// if there's no such word. Returns none for an offset outside the text, or if it has no words.
pub fn Book.word_from(self, offset: Size) -> Size? {
  if offset > @text_size or @starts.is_empty() { return none }
  min(@starts.partition_point(start => start < offset), @starts.size - 1)
}
