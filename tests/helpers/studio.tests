// Makes up books and records them, so that a test knows when each word is really read.

import random
import ../../findmypage { Finder, Transcriber }
import ../../transcript { Clip, HeardWord }

// As in real prose, a few words are very common and most are rare.
fn any_word(edit rng: random.Rng) -> Text { "w{(8.5 * rng.float()).exp().floor()}" }

pub fn story(seed: Int, size: Size) -> List<Text> {
  var rng = random.new(seed)
  List.filled_by(size, _ => any_word(edit rng))
}

pub type Studio {
  book: List<Text>,
  rng: random.Rng,
  // The share of words that a transcript gets wrong.
  pub error_rate: F64 = 0.15,
  // Whether a mistake may happen to be a word that's read close by. No program can always tell such
  // a transcript from a true one.
  pub has_lucky_mistakes: Bool = true,
  pub word_ms: Int = 330,
  pub readonly true_ms: Map<Size, Int> = Map(),
  pub readonly duration_ms: Int = 0,
  spoken: List<HeardWord> = [],
}

pub fn Studio.new(take book: List<Text>, seed: Int = 0) -> Studio {
  Studio { book, rng: random.stream(seed, 1) }
}

fn Studio.say(edit self, text: Str) {
  @spoken.push(HeardWord { text, offset_ms: @duration_ms })
  breath_ms = if @rng.chance(0.08) { 700 } else { 0 }
  @duration_ms += @rng.between(@word_ms / 2, @word_ms * 3 / 2) + breath_ms
}

pub fn Studio.read(edit self, from: Size, to: Size) {
  for word in from..to {
    @true_ms[word] = @duration_ms
    @say(@book[word])
  }
}

// Reads words that no transcript will have.
pub fn Studio.mumble(edit self, from: Size, to: Size) {
  heard_count = @spoken.size
  @read(from, to)
  @spoken.truncate(heard_count)
}

// Says part of the book out of its place, as in a teaser.
pub fn Studio.quote(edit self, from: Size, to: Size) {
  for word in from..to { @say(@book[word]) }
}

// Says words that aren't the book's, as in an introduction.
pub fn Studio.talk(edit self, word_count: Size) {
  words = List.filled_by(word_count, _ => any_word(edit @rng))
  @announce(words)
}

pub fn Studio.announce(edit self, words: [Text]) {
  @play_music(1500)
  for word in words { @say(word) }
  @play_music(1500)
}

pub fn Studio.play_music(edit self, length_ms: Size) { @duration_ms += length_ms }

// The last word that the narrator has started by a time, or else the first.
pub fn Studio.word_at(self, time_ms: Int) -> Size {
  @true_ms.filter_map((word, true_ms) => if true_ms <= time_ms { word } else { none }).max() else 0
}

pub fn Studio.text(self) -> Text { @book.join(" ") }

pub fn Studio.finder(self) -> Finder { Finder.new(@text(), @duration_ms) }

fn Studio.is_said_near(self, text: Str, at: Size) -> Bool {
  @spoken[max(at - 8, 0)..].first_items(17).any(word => word.text == text)
}

pub Studio is Transcriber {
  fn transcribe(edit self, clip: Clip) -> Transcriber.transcribe {
    first = @spoken.partition_point(word => word.offset_ms < clip.start_ms)
    end = @spoken.partition_point(word => word.offset_ms < clip.start_ms + clip.length_ms)
    var heard = List<HeardWord>()
    for at, word in @spoken[first..end] {
      offset_ms = word.offset_ms - clip.start_ms + @rng.between(-50, 50)
      right = HeardWord { text: word.text, offset_ms }
      var wrong = HeardWord { text: any_word(edit @rng), offset_ms: offset_ms + 30 }
      if not @has_lucky_mistakes and @is_said_near(wrong.text, first + at) { wrong.text = "um" }
      if not @rng.chance(@error_rate) {
        heard.push(right)
      } else if @rng.chance(0.6) {
        heard.push(wrong)
      } else if @rng.chance(0.5) {
        heard.extend([right, wrong])
      }
    }

    :heard(heard)
  }
}
