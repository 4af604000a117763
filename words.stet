// Splits text into words, spelled so that a book and a transcript agree wherever they can.

import unicode

// `start` is a byte offset into the text. `key` is the word without case, accents or apostrophes.
pub data Word { start: Size, key: Text }

// A `whole_word` is a character of a script that has no spaces, such as Chinese. A `mark`, such as
// an accent, is part of the character before it. A `joiner`, such as an apostrophe or a soft
// hyphen, neither ends a word nor counts toward its spelling.
type Role = letter | whole_word | mark | joiner | separator

fn role(char: Char) -> Role {
  if char is '\'' | '’' | 'ʼ' or unicode.is_default_ignorable(char) { return :joiner }

  // Unicode gives kana's long vowel and half-width voicing marks no script of their own.
  if char is 'ー' | 'ｰ' { return :whole_word }
  if char is '\u{ff9e}' | '\u{ff9f}' { return :mark }

  match unicode.category(char) {
    :uppercase_letter | :lowercase_letter | :titlecase_letter | :decimal_number => :letter
    :nonspacing_mark | :spacing_mark => :mark
    :other_letter | :modifier_letter | :letter_number => {
      if unicode.script(char) is :han | :hiragana | :katakana { :whole_word } else { :letter }
    }
    else => :separator
  }
}

// After a change in a text's keys, or in where its words start, what was saved for it is refused.
pub fn split(text: Str) -> List<Word> {
  claim every word in result { word.start < text.size }
  claim every i in 0..result.size {
    every j in 0..i { result[j].start < result[i].start }
  }

  var words = List<Word>(), previous = Role.separator
  for (start, char) in unicode.char_indices(text) {
    kind = role(char)
    if kind is :joiner { continue }

    starts_word = match kind {
      :whole_word => true
      :letter => previous is :whole_word | :separator
      :mark => previous is :separator
      :joiner | :separator => false
    }

    if starts_word { words.push(Word { start, key: "" }) }
    if kind is not :separator and edit words.last() is some(word) { word.key.push_char(char) }
    if starts_word or kind is not :mark { previous = kind }
  }

  for edit word in words { word.key = simplify(word.key) }

  words
}

fn simplify(spelling: Str) -> Text {
  if spelling.is_ascii() { return spelling.lower_ascii() }

  var key = ""
  for char in unicode.nfkd(spelling).chars {
    if is_accent(char) or role(char) is :joiner { continue }

    // Turkish has "I" as the capital of "ı", which folding doesn't know.
    key.push_char(if char == 'ı' { 'i' } else { char })
  }

  unicode.nfc(unicode.fold_full(key))
}

// Writers may leave out the marks of Latin, Greek, Cyrillic, Hebrew and Arabic, and the stroke that
// stretches an Arabic word. In the scripts of India and Japan, a mark is part of the spelling.
fn is_accent(char: Char) -> Bool {
  char == '\u{640}'
    or (char is '\u{300}'..='\u{6ff}' and unicode.category(char) is :nonspacing_mark)
}

// Each Chinese character (`han`) or kana is a word by itself. Any other script counts as `spaced`.
pub type Script = spaced | han | kana

pub fn script_of(key: Str) -> Script {
  match key.chars.first() {
    some(char) if role(char) is :whole_word => if unicode.script(char) is :han {
      :han
    } else {
      :kana
    }
    else => :spaced
  }
}
