// Reads a text at a steady pace and transcribes it exactly, so that a test can expect exact times.

import ../../findmypage { Finder, Transcriber }
import ../../transcript { Clip, HeardWord }

// A recording of a book. Each of its `beats` is a word that's said, or else is empty for music.
pub data Tape { book: List<Text>, beats: List<Text>, beat_ms: Int = 400, has_spaces: Bool = true }

pub fn Tape.text(self) -> Text {
  @book.join(if @has_spaces { " " } else { "" })
}

pub fn Tape.finder(self) -> Finder { Finder.new(@text(), @beat_ms * @beats.size) }

pub Tape is Transcriber {
  fn transcribe(self, clip: Clip) -> Transcriber.transcribe {
    end_ms = clip.start_ms + clip.length_ms
    var heard = List<HeardWord>()
    for beat in clip.start_ms.ceil_div(@beat_ms)..end_ms.ceil_div(@beat_ms) {
      (text, offset_ms) = (@beats[beat], beat * @beat_ms - clip.start_ms)
      if text != "" { heard.push(HeardWord { text, offset_ms }) }
    }

    :heard(heard)
  }
}

// These give beats of 400 ms. The talk isn't in any book.
pub fn music(seconds: Size) -> List<Text> { List.filled(seconds * 5 / 2, "") }
pub fn talk(minutes: Size) -> List<Text> { List.filled(minutes * 150, "talk") }

// A book of 90,000 different words.
pub fn long_book() -> List<Text> { List.filled_by(90_000, at => "w{at}") }

// The long book, after an introduction. The words before `first_word` aren't read.
pub fn long_reading(talk_minutes: Size = 0, first_word: Size = 0) -> Tape {
  book = long_book()
  Tape { beats: talk(talk_minutes) + book[first_word..], book }
}

// The long book, in which `size` words from `at` on are a copy of those from word 30,000 on.
pub fn with_refrain(at: Size, size: Size) -> Tape {
  words = long_book()
  book = words[..at] + words[30_000..30_000 + size] + words[at + size..]
  Tape { beats: book, book }
}
