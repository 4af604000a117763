import codec

test "a word has one id, however it's written" {
  book = Book.new("The tide, the TIDE! Gone.")
  expect book.ids == [0, 1, 0, 1, 2]
  expect book.ids_of("gone tide-table") == [2, 1, unknown_word]
}

test "each id has the script of its own word" {
  book = Book.new("の tide 山 の TIDE 山 カ gone")
  expect book.ids.filter_map(id => book.script_of(id))
    == [:kana, :spaced, :han, :kana, :spaced, :han, :kana, :spaced]
  expect book.script_of(unknown_word) is none
}

test "an offset leads to the word that a reader would read next" {
  book = Book.new("One. “Two” three.")
  expect [0, 1, 5, 8, 9].map(offset => book.word_from(offset)) == [0, 1, 1, 1, 2]
  expect book.word_from(21) == 2
  expect book.word_from(22) is none
  expect Book.new("...").word_from(0) is none
}

// A change to this would refuse all that servers have saved. It's the SHA-256 of "the\xfftide\xff".
test "a book's fingerprint stays the same from one release to the next" {
  expect codec.hex(Book.new("The tide.").fingerprint)
    == "2f092fc356179972f66ad1955312bc15f1ac33afd6c8ec0e0f51dc26d5bd0aa6"
}
