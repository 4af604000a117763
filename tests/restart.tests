// What a finder saves is restored for its own words and recording, and for no others.

import ../findmypage { Finder, Transcriber }
import ./helpers/requests { plenty }
import ./helpers/tape { long_book, long_reading }

with Transcriber = long_reading()

fn after_word_45_000() -> Finder {
  var finder = long_reading().finder()
  expect finder.locate(45_000, plenty).ending is :found
  finder
}

type Correction = new_preface | replaced_word | swapped_words

fn corrected_text(correction: Correction) -> Text {
  var words = long_book()
  match correction {
    :new_preface => words = List.filled_by(500, at => "p{at}") + words
    :replaced_word => words[70_000] = "other"
    :swapped_words => words.swap(70_000, 70_001)
  }

  words.join(" ")
}

test "a corrected text is refused, whatever the recording's length" {
  saved = after_word_45_000().save()
  text = corrected_text(each(Correction.all))
  expect Finder.restore(text, each(36_000_000, 36_060_000), saved) fails :other_text
}

test "a recording of another length is refused" {
  saved = after_word_45_000().save()
  expect Finder.restore(long_book().join(" "), 36_060_000, saved) fails :other_recording
}

test "no words are another text, and no audio is another recording" {
  saved = Finder.new("a part", 9000).save()
  expect Finder.restore(each("", "apart"), each(0, 9000), saved) fails :other_text
  expect Finder.restore("a part", 0, saved) fails :other_recording
}

test "capitals, line endings and commas don't make it another text" {
  saved = after_word_45_000().save()
  lines = long_book().chunks(10).map(line => line.join(", ").upper_ascii())
  var finder = Finder.restore(lines.join(",\r\n"), 36_000_000, saved)
  answer = finder.locate(45_000, plenty)
  expect answer.position is :confirmed(timing) and timing.time_ms == 18_000_000
  expect answer.requested_ms == 0
}

// With so few words, two texts are often the same, or differ only in order or in where words split.
type Word = a | b | ab | ba
type Words = List<Word> where 1 <= it.size <= 3
type Spelling = plain | capitals | punctuated
type Length = Int where 9000 <= it <= 9001

fn text_of(words: [Word], spelling: Spelling) -> Text {
  text = words.map(word => "{word.name}").join(" ")
  match spelling {
    :plain => text
    :capitals => text.upper_ascii()
    :punctuated => "“{text.replace(" ", ",\r\n")}!”"
  }
}

test "what's saved is restored just when the words and the length are the same" (
  words: Words,
  other_words: Words,
  spelling: Spelling,
  length_ms: Length,
) {
  saved = Finder.new(text_of(words, :plain), 9000).save()
  new_words = each(words, other_words, words.reversed())
  text = text_of(new_words, spelling)
  if new_words != words {
    expect Finder.restore(text, length_ms, saved) fails :other_text
  } else if length_ms != 9000 {
    expect Finder.restore(text, length_ms, saved) fails :other_recording
  } else {
    expect Finder.restore(text, length_ms, saved) succeeds
  }
}
