// Makes requests of a finder, and tells what they cost.

import ../../findmypage { Allowance, ClipLength, Ending, Finder, Place, Position, Transcriber }
import ../../transcript { Clip }
import ./inputs { Percent }
import ./studio { Studio }
import ./tape { long_book }

pub const one_clip = Allowance { total_ms: 15_000 }
pub const three_minutes = Allowance { total_ms: 180_000 }
pub const plenty = Allowance { total_ms: 300_000 }
pub const no_limit = Allowance { total_ms: Int.max_value() }

// The clips that this test has requested, after the first `count`.
pub fn clips_after(count: Size) -> List<Clip> {
  Transcriber.transcribe.calls[count..].map(call => call.args.clip)
}

pub fn restarted(finder: Finder) -> Finder {
  saved = finder.save()
  Finder.restore(long_book().join(" "), saved.duration_ms, saved)
}

type Spend = Int where 0 <= it <= 1_000_000

// It's for the word that's `percent` of the way through the book, or that time in the recording.
pub data Request {
  is_time: Bool,
  percent: Percent,
  total_ms: Spend,
  clip_ms: ClipLength,
  has_outage: Bool,
}

pub fn for_one_clip(is_time: Bool, percent: Percent) -> Request {
  Request { is_time, percent, total_ms: 15_000, clip_ms: 15_000, has_outage: false }
}

// Small allowances leave the most matches waiting.
pub fn brief(request: Request) -> Request {
  Request { ..request, total_ms: request.total_ms % 50_000, has_outage: false }
}

pub type Found = word(Position) | time(Place)
pub data Reply { found: Found, ending: Ending, requested_ms: Int }

pub fn ask(edit finder: Finder, edit studio: Studio, request: Request) -> Reply {
  word = finder.word_count() * request.percent / 100
  time_ms = studio.duration_ms * request.percent / 100
  allowance = Allowance { total_ms: request.total_ms, clip_ms: request.clip_ms }
  if request.has_outage { Transcriber.transcribe.answer_next(:unavailable) }
  with Transcriber = edit studio {
    if request.is_time {
      answer = finder.locate_time(time_ms, allowance)
      Reply { found: :time(answer.place), ending: answer.ending, requested_ms: answer.requested_ms }
    } else {
      answer = finder.locate(word, allowance)
      Reply {
        found: :word(answer.position),
        ending: answer.ending,
        requested_ms: answer.requested_ms,
      }
    }
  }
}
