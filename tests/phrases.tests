// What an announcer says may be in the book too, and mustn't be taken for it in any language.

import random
import ../findmypage { Allowance, ClipLength, Transcriber }
import ./helpers/answers { confirmed_ms, has_word, passage }
import ./helpers/inputs { Percent, Seed }
import ./helpers/requests { no_limit, three_minutes }
import ./helpers/tape { Tape }

fn characters(text: Str) -> List<Text> { text.chars.map(char => "{char}") }

// Returns characters at random from the `choices` that begin at code point `first`.
fn any_characters(seed: Int, count: Size, first: Int, choices: Int) -> List<Text> {
  var rng = random.new(seed)
  List.filled_by(count, _ => "{Char.of(u32(first + rng.below(choices))) else never}")
}

fn kanji(seed: Int, count: Size) -> List<Text> { any_characters(seed, count, 0x4e00, 2000) }
fn hiragana(seed: Int, count: Size) -> List<Text> { any_characters(seed, count, 0x3041, 86) }
fn katakana(seed: Int, count: Size) -> List<Text> { any_characters(seed, count, 0x30a1, 86) }

// A character takes 150 ms, which is three of these.
const beat_ms = 50

fn as_beats(said: [Text]) -> List<Text> { said.flat_map(char => [char, "", ""]) }

fn without_spaces(take book: List<Text>, take beats: List<Text>) -> Tape {
  Tape { book, beats, beat_ms, has_spaces: false }
}

// There's a break of 35 seconds before `second_half`, with an announcement 15 seconds in.
fn broadcast(book: [Text], second_half: Size, announcement: [Text]) -> Tape {
  var interval = List<Text>.filled(15_000 / beat_ms, "") + as_beats(announcement)
  interval.grow_to(35_000 / beat_ms, "")
  without_spaces(book, as_beats(book[..second_half]) + interval + as_beats(book[second_half..]))
}

fn with_thanks() -> Tape {
  book = kanji(0, 150_000) + characters("ありがとうございました") + kanji(1, 89_989)
  thanks = characters("これで前半を終わります。お聞きいただき、ありがとうございました。")
  broadcast(book, 120_000, thanks.filter(char => char != "。" and char != "、"))
}

test "an announcer's thanks in Japanese don't mislead a search for a word" {
  set_time_limit(120s)
  tape = with_thanks()
  var finder = tape.finder()
  with Transcriber = tape {
    expect confirmed_ms(finder.locate(120_000, three_minutes)) == 18_035_000
    expect confirmed_ms(finder.locate(150_005, three_minutes)) == 22_535_750
    expect confirmed_ms(finder.locate(135_000, three_minutes)) == 20_285_000
    expect finder.locate_time(20_285_000, no_limit).place is :confirmed(found)
      and found.word == 135_000
  }
}

test "a time in those thanks has the word before the break" {
  set_time_limit(120s)
  tape = with_thanks()
  var finder = tape.finder()
  answer = with Transcriber = tape { finder.locate_time(18_018_450, three_minutes) }
  expect has_word(answer.place, 119_999)
  expect not finder.trusted_anchors().any(anchor => anchor.word == 150_005)
}

test "the shortest clips still confirm a word in Japanese" {
  tape = with_thanks()
  var finder = tape.finder()
  short_clips = Allowance { total_ms: 180_000, clip_ms: 5000 }
  answer = with Transcriber = tape { finder.locate(60_000, short_clips) }
  expect confirmed_ms(answer) == 9_000_000
}

test "a time in a text with no spaces is confirmed by one clip, and its word has a byte offset" {
  book = kanji(0, 240_000)
  tape = without_spaces(book, as_beats(book))
  var finder = tape.finder()
  answer = with Transcriber = tape { finder.locate_time(9_000_000, three_minutes) }
  expect answer.place == :confirmed(passage(59_993, 60_000, 60_006))
  expect answer.requested_ms == 15_000
  expect finder.offset_of(60_000) == 180_000 and finder.word_from(180_001) == 60_001
}

type FewKanji = Int where 0 <= it < 14

test "no phrase of under 14 Chinese characters, 24 kana or a mix in proportion is an anchor" (
  seed: Seed,
  kanji_count: FewKanji,
  is_katakana: Bool,
  percent: Percent,
  clip_ms: ClipLength,
) {
  // It has as many kana as it can.
  kana_count = (24 * (14 - kanji_count) - 1) / 14
  kana = if is_katakana { katakana(seed, kana_count) } else { hiragana(seed, kana_count) }
  var phrase = kanji(seed + 1, kanji_count) + kana, rng = random.new(seed)
  rng.shuffle(edit phrase)

  // Anywhere in the book will do, but for beside the break.
  var book = kanji(seed + 2, 3000)
  at = 25 * percent + if percent < 50 { 0 } else { 500 }
  book = book[..at] + phrase + book[at..]
  tape = broadcast(book, second_half: 1500, announcement: phrase)
  var finder = tape.finder()
  allowance = Allowance { total_ms: 180_000, clip_ms }
  with Transcriber = tape {
    _ = finder.locate_time(241_500, allowance)
    _ = finder.locate(at + 4, allowance)
  }

  expect not finder.trusted_anchors().is_empty()
  for anchor in finder.trusted_anchors() {
    expect anchor.time_ms == 150 * anchor.word + if anchor.word < 1500 { 0 } else { 35_000 }
  }
}
