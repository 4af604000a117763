// Holds a book's words as numbers, which are quick to compare.

import sha256 { Sha256 }
import ./words { Script }

// Two words have the same id if they have the same key.
pub type WordId = Int

// The id of every word that isn't in the book.
const unknown_word: WordId = -1

// A hash of a book's keys, in order.
pub type Fingerprint = [u8; 32]

// No key has this byte, since it isn't UTF-8. It keeps "a part" from being hashed as "apart".
const end_of_key: [u8; 1] = [0xff]

pub type Book {
  pub readonly ids: List<WordId>,
  pub readonly fingerprint: Fingerprint,
  starts: List<Size>,
  vocabulary: Map<Text, WordId>,
  scripts_by_id: List<Script>,
  text_size: Size,
}
  claim @starts.size == @ids.size and every start in @starts { start <= @text_size }
  claim every i in 0..@starts.size {
    every j in 0..i { @starts[j] < @starts[i] }
  }

pub fn Book.new(text: Str) -> Book {
  var ids = List<WordId>(), starts = List<Size>(), vocabulary = Map<Text, WordId>()
  var hash = Sha256.new()
  for word in words.split(text) {
    next_id = vocabulary.size
    ids.push(vocabulary.get_or_insert(word.key, next_id))
    starts.push(word.start)
    hash.add(word.key)
    hash.add(end_of_key)
  }

  // A Map keeps its keys in the order that they came, which is how the ids were given out.
  scripts_by_id = vocabulary.map((key, _) => words.script_of(key))
  Book { ids, fingerprint: hash.digest(), starts, vocabulary, scripts_by_id, text_size: text.size }
}

// Returns an id for each word of some other text, such as a transcript's.
pub fn Book.ids_of(self, text: Str) -> List<WordId> {
  words.split(text).map(word => @vocabulary.get(word.key) else unknown_word)
}

// Returns none for a word that isn't in the book.
pub fn Book.script_of(self, id: WordId) -> Script? { @scripts_by_id.get(id) }

// Returns the position of the first word that starts at or after a byte offset, or of the last word
// if there's no such word. Returns none for an offset outside the text, or if it has no words.
pub fn Book.word_from(self, offset: Size) -> Size? {
  if offset > @text_size or @starts.is_empty() { return none }
  min(@starts.partition_point(start => start < offset), @starts.size - 1)
}

// Returns the byte offset at which a word starts, or none for a word outside the book.
pub fn Book.offset_of(self, word: Size) -> Size? { @starts.get(word) }
