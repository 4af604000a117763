// A passage that's read twice mustn't be placed by how each copy happens to be printed.

import ../findmypage { Allowance, ClipLength, Transcriber }
import ./helpers/answers { confirmed_ms, has_time, has_word }
import ./helpers/inputs { Percent, Seed }
import ./helpers/requests { three_minutes }
import ./helpers/studio { Studio, story }
import ./helpers/tape { Tape, with_refrain }

// Words 36,000 to 36,099 are a copy of words 30,000 to 30,099.
fn read_twice() -> Tape { with_refrain(at: 36_000, size: 100) }

test "a copy that prints two numbers in digits isn't taken for the one that spells them out" {
  var tape = read_twice()
  tape.book[30_045] = "7"
  tape.book[30_050] = "12"
  var finder = tape.finder(), fresh = copy finder
  with Transcriber = tape {
    expect has_time(finder.locate(30_048, three_minutes).position, 12_019_200)
    expect has_time(finder.locate(36_048, three_minutes).position, 14_419_200)
    expect confirmed_ms(finder.locate(33_000, three_minutes)) == 13_200_000
    expect has_word(fresh.locate_time(12_019_200, three_minutes).place, 30_048)
  }
}

test "a copy with a caption that isn't read isn't taken for the one without" {
  var tape = read_twice()
  caption: List<Text> = ["the", "ferry", "at", "dusk"]
  tape.book = tape.book[..30_050] + caption + tape.book[30_050..]
  var finder = tape.finder()
  with Transcriber = tape {
    expect has_time(finder.locate(30_045, three_minutes).position, 12_018_000)
    expect has_time(finder.locate(36_049, three_minutes).position, 14_418_000)
  }
}

type PassageWords = Int where 20 <= it <= 200
type Apart = Int where 1 <= it <= 12
type CaptionWords = Int where 1 <= it <= 4

// How one copy is printed. Two of its words may be `changed` or `missing`.
type Difference = changed(Apart) | missing(Apart) | caption(CaptionWords)

test "no anchor is at the wrong copy, wherever one is printed a little differently" (
  seed: Seed,
  size: PassageWords,
  difference: Difference,
  percent: Percent,
  is_misheard: Bool,
  clip_ms: ClipLength,
) {
  passage = story(-1 - seed, size)
  at = (size - 13) * percent / 100
  var printed = copy passage
  match difference {
    :changed(apart) => for word in [at, at + apart] { printed[word] = "7" }
    :missing(apart) => for word in [at + apart, at] { printed.remove(word) }
    :caption(count) => for _ in 0..count { printed.insert(at, "figure") }
  }

  // The copies are close enough that either could be where the pace puts a clip.
  between = story(seed + 1, 300)
  is_first = each(true, false)
  copies = if is_first { printed + between + passage } else { passage + between + printed }
  var studio = Studio.new(story(seed, 600) + copies + story(seed + 2, 600), seed)
  studio.has_lucky_mistakes = false
  if not is_misheard { studio.error_rate = 0.0 }

  // The narrator says the same at both.
  (odd, plain) = if is_first { (600, 900 + printed.size) } else { (900 + size, 600) }
  studio.read(0, odd)
  from_ms = studio.duration_ms
  studio.quote(plain, plain + size)
  to_ms = studio.duration_ms
  studio.read(odd + printed.size, 1200 + copies.size)

  var finder = studio.finder()
  allowance = Allowance { total_ms: 3 * clip_ms, clip_ms }
  with Transcriber = edit studio {
    _ = finder.locate_time(from_ms + (to_ms - from_ms) * (at + 4) / size, allowance)
    _ = finder.locate(odd + at, allowance)
  }

  for anchor in finder.trusted_anchors() {
    (earliest_ms, latest_ms) = match studio.true_ms.get(anchor.word) {
      some(true_ms) => (true_ms, true_ms)
      none => (from_ms, to_ms)
    }

    expect earliest_ms - 1000 <= anchor.time_ms <= latest_ms + 1000
  }
}
