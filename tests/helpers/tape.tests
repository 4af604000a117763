// Reads a text at a steady pace and transcribes it exactly, so that a test can expect exact times.

import ../../findmypage { Finder, Transcriber }
import ../../transcript { Clip, HeardWord }

// A book of 90,000 different words.
pub fn long_book() -> List<Text> { List.filled_by(90_000, at => "w{at}") }

// Reads the long book at one word every 400 ms, and is transcribed exactly. The talk before it
// isn't in the book, and the words before `first_word` aren't read.
pub data Metronome { talk_ms: Size = 0, first_word: Size = 0 }

pub fn Metronome.duration_ms(self) -> Int { @talk_ms + 400 * (90_000 - @first_word) }

pub fn Metronome.finder(self) -> Finder { Finder.new(long_book().join(" "), @duration_ms()) }

pub Metronome is Transcriber {
  fn transcribe(self, clip: Clip) -> Transcriber.transcribe {
    var heard = List<HeardWord>()
    for time_ms in clip.start_ms.round_up(400)..clip.start_ms + clip.length_ms by 400 {
      text = if time_ms < @talk_ms { "talk" } else { "w{@first_word + (time_ms - @talk_ms) / 400}" }
      heard.push(HeardWord { text, offset_ms: time_ms - clip.start_ms })
    }

    :heard(heard)
  }
}

pub const long_introduction = Metronome { talk_ms: 2_400_000 }

// A recording with a beat every 400 ms, which is a word, or else is empty for music.
pub data Tape { beats: List<Text> }

pub Tape is Transcriber {
  fn transcribe(self, clip: Clip) -> Transcriber.transcribe {
    var heard = List<HeardWord>()
    for time_ms in clip.start_ms.round_up(400)..clip.start_ms + clip.length_ms by 400 {
      text = @beats[time_ms / 400]
      if text != "" {
        heard.push(HeardWord { text, offset_ms: time_ms - clip.start_ms })
      }
    }

    :heard(heard)
  }
}

pub fn Tape.finder(self, book: [Text]) -> Finder { Finder.new(book.join(" "), 400 * @beats.size) }

pub fn music(seconds: Size) -> List<Text> { List.filled(seconds * 5 / 2, "") }
