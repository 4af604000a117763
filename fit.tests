import ./book { Book }

const tale = "at dusk the old ferry left the north pier with nine sheep and one lamp on board"

fn best_fit(clip: Str) -> Int {
  book = Book.new(tale)
  fits(book.ids_of(clip), book.ids).max() else panic("the book has words")
}

fn paired_words(clip: Str) -> List<(Size, Size)> {
  book = Book.new(tale)
  ids = book.ids_of(clip)
  place = fits(ids, book.ids).find_max_by(score => score) else panic("the book has words")
  pairs_at(ids, book.ids, place).map(pair => (pair.heard, pair.word))
}

test "each kind of mistake has its cost" {
  expect best_fit("old ferry left the north pier") == 60
  expect best_fit("old ferry lift the north pier") == 50 - 7
  expect best_fit("old ferry the north pier") == 50 - 9
  expect best_fit("old ferry left um the north pier") == 60 - 9
  expect best_fit("something else entirely") == 0
}

test "a clip may run off either end of the book" {
  expect paired_words("read by a volunteer at dusk the") == [(4, 0), (5, 1), (6, 2)]
  expect paired_words("lamp on board thanks for listening") == [(0, 14), (1, 15), (2, 16)]
}

test "words are paired across mistakes" {
  expect paired_words("old ferry um left the pier with mine sheep and")
    == [(0, 3), (1, 4), (3, 5), (4, 6), (5, 8), (6, 9), (8, 11), (9, 12)]
}

type FewWords = Int where 0 <= it <= 3

test "the pairs are right, in order, and earn the place's score" (
  clip: List<FewWords>,
  book: List<FewWords>,
) {
  for place, score in fits(clip, book) {
    pairs = pairs_at(clip, book, place)
    expect pairs.all(pair => clip[pair.heard] == book[pair.word])
    expect heard_right * pairs.size >= score
    for at in 1..pairs.size {
      expect pairs[at - 1].heard < pairs[at].heard and pairs[at - 1].word < pairs[at].word
    }
  }
}
