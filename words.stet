// Splits text into words, spelled so that a book and a transcript agree wherever they can.

import unicode

// `start` is a byte offset into the text. `key` is the word without case, accents or apostrophes.
pub data Word { start: Size, key: Text }

// A `whole_word` is a character of a script that has no spaces, such as Chinese. A `joiner`, such
// as an apostrophe or a soft hyphen, neither ends a word nor counts toward its spelling.
type Role = letter | whole_word | joiner | separator

fn role(char: Char) -> Role {
  if char is '\'' | '’' | 'ʼ' or unicode.is_default_ignorable(char) { return :joiner }

  match unicode.category(char) {
    :uppercase_letter | :lowercase_letter | :titlecase_letter | :modifier_letter => :letter
    :nonspacing_mark | :spacing_mark | :decimal_number | :letter_number => :letter
    :other_letter => {
      if unicode.script(char) is :han | :hiragana | :katakana { :whole_word } else { :letter }
    }
    else => :separator
  }
}

pub fn split(text: Str) -> List<Word> {
  var words = List<Word>(), is_in_word = false
  for (start, char) in unicode.char_indices(text) {
    kind = role(char)
    if kind is :joiner { continue }

    if kind is :whole_word or (kind is :letter and not is_in_word) {
      words.push(Word { start, key: "" })
    }

    if kind is not :separator and edit words.last() is some(word) { word.key.push_char(char) }
    is_in_word = kind is :letter
  }

  for edit word in words { word.key = simplify(word.key) }

  words
}

fn simplify(spelling: Str) -> Text {
  if spelling.is_ascii() { return spelling.lower_ascii() }

  var key = ""
  for char in unicode.fold_full(unicode.nfkd(spelling)).chars {
    is_accent = char is '\u{300}'..='\u{36f}'
    if not is_accent { key.push_char(char) }
  }

  unicode.nfc(key)
}
