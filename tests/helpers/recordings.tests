// Generates studio recordings that have more in them than the book.

import ./inputs { Seed }
import ./studio { Studio, story }

pub type Words = Int where 10 <= it <= 300
type Seconds = Int where 1 <= it <= 400
type Pace = Int where 220 <= it <= 500

// Each of these comes between two chapters.
pub type Break = music(Seconds) | talk(Words) | unread(Words) | new_pace(Pace) | refrain

const chapter_words = 250

pub fn record(seed: Int, breaks: [Break]) -> Studio {
  var book = story(seed, chapter_words)
  for at, between in breaks {
    if between is :unread(count) { book.extend(story(seed + 100 + at, count)) }
    if between is :refrain { book.extend(story(-1, 60)) }
    book.extend(story(seed + 1 + at, chapter_words))
  }

  var studio = Studio.new(book, seed), next = chapter_words
  studio.read(0, next)
  for between in breaks {
    match between {
      :music(seconds) => studio.play_music(1000 * seconds)
      :talk(count) => studio.talk(count)
      :unread(count) => next += count
      :new_pace(word_ms) => studio.word_ms = word_ms
      :refrain => {
        studio.read(next, next + 60)
        next += 60
      }
    }

    studio.read(next, next + chapter_words)
    next += chapter_words
  }

  studio
}

type Unread = Int where 0 <= it <= 600
type Talk = Int where 0 <= it <= 2000

// Each of these gives clips that anchor nothing, or matches that have to wait.
pub type Recording = chapters([Break; 3]) | late_start(Talk, Unread) | abridged | a_few_seconds

pub fn studio_for(recording: Recording, seed: Seed) -> Studio {
  var studio = Studio.new(story(seed, 1500), seed)
  match recording {
    :chapters(breaks) => return record(seed, breaks)
    :late_start(talk, unread) => {
      studio.talk(talk)
      studio.read(unread, 1500)
    }
    :abridged => for from in 0..1500 by 300 { studio.read(from, from + 100) }
    :a_few_seconds => studio.read(0, 30)
  }

  studio
}

// How many words into the book a quotation starts.
pub type Depth = Int where 0 <= it <= 2000

// The quotation is some minutes before the reading starts.
pub fn opening_with_quotation(seed: Seed, depth: Depth) -> Studio {
  var studio = Studio.new(story(seed, 6000), seed)
  studio.has_lucky_mistakes = false
  studio.quote(depth, depth + 60)
  studio.talk(1000)
  studio.read(0, 6000)
  studio
}
