import ./anchors { Millis }
import ./book { Book }
import ./tests/helpers/samples { numbered_book }
import ./transcript { Clip, HeardWord }

const refrain = "row on my friends row on for the tide will not wait for us"
const first_verse = "at dusk the old ferry left the north pier with nine sheep and one lamp"
const second_verse = "by midnight a fog had hidden every star and both the shores"
const song = "{first_verse} {refrain} {second_verse} {refrain} and so they came home"

// Matches a clip that has a word every 100 ms, and returns the words that it anchors.
fn anchored(text: Str, clip: Str) -> List<Size>? {
  book = Book.new(text)
  said = clip.split(' ').list()
  heard = List.filled_by(said.size, at => HeardWord { text: said[at], offset_ms: 100 * at })
  transcript = Transcript.new(book, Clip { start_ms: 0, length_ms: 60_000 }, heard)
  Match.find(transcript, book).map(found => found.anchors.map(anchor => anchor.word))
}

test "a clip anchors the words that were heard right in runs" {
  expect anchored(song, "at dusk the old fairy left the north pier with mine sheep und one lamp")
    == [0, 1, 2, 3, 5, 6, 7, 8, 9]
}

test "eight words heard right are enough to match, and three in a row to be anchors" {
  expect anchored(song, "at dusk the old ferry left the north")?.size == 8
  expect anchored(song, "at dusk the old ferry left the north bier with nine sheep")?.last() == 11
  expect anchored(song, "at dusk the old ferry left the north bier with nine")?.last() == 7
}

test "it takes 14 Chinese characters, 24 kana or a mix in proportion to match" {
  enough = each(
    "床 前 明 月 光 疑 是 地 上 霜 举 头 望 山",
    "い ろ は に ほ へ と ち り ぬ る を ワ カ ヨ タ レ ソ ツ ネ ナ ラ ム ー",
    "床 前 明 月 光 疑 是 い ろ は に ほ へ と ち り ぬ る を",
    "at dusk the old 床 前 明 月 光 疑 是",
  )
  text = "{second_verse} {enough} {refrain}"
  (one_less, _) = enough.cut_last(' ')
  expect anchored(text, enough)?.first() == 12
  expect anchored(text, one_less) is none
}

test "eight words heard right aren't enough if there's a mistake among them" {
  expect anchored(song, "at dusk the old fairy left the north pier") is none
  expect anchored(song, "at dusk the old fairy left the north pier with")?.size == 9
}

test "a polite formula matches nothing in Japanese or Chinese" {
  formula = each(
    "お聞きいただき、ありがとうございました。",
    "どうぞよろしくお願いいたします。",
    "感谢您的收听，我们下期再见。",
  )
  said = formula.chars.map(char => "{char}").join(" ")
  expect anchored("{first_verse} {formula} {second_verse}", said) is none
}

test "a repeated word is anchored if both copies were heard" {
  text = "{first_verse} far too far {second_verse}"
  words = anchored(text, "{first_verse} far to far {second_verse}") else panic("it's one passage")
  expect words.has(15) and words.has(17)
}

test "a word at either end of a clip isn't anchored if the book repeats it just beyond" {
  text = "{first_verse} no no {second_verse}"
  expect anchored(text, "{first_verse} no")?.last() == 14
  expect anchored(text, "no {second_verse}")?.first() == 17
}

test "a repeated word isn't anchored if either copy could be the one that was dropped" {
  (printed, heard) = each(("no no no", "no no"), ("far too far", "far"))
  text = "{first_verse} {printed} {second_verse}"
  expect anchored(text, text)?.size == 30

  words = anchored(text, "{first_verse} {heard} {second_verse}") else panic("it's one passage")
  expect words.size == 27 and not words.any(word => word is 15..=17)
}

test "a short phrase or other speech matches nothing" {
  expect anchored(song, "welcome back at dusk the old ferry left the studio") is none
  expect anchored(song, "this recording is in the public domain and read by a volunteer") is none
  expect anchored(song, "") is none
}

test "a refrain matches nothing, however it's misheard" {
  expect anchored(song, refrain) is none
  expect anchored(song, "row on my friend row on for the tide will not wait for us") is none
}

test "a refrain matches once four words beside it say which one it is" {
  expect anchored(song, "both the shores {refrain}") is none
  expect anchored(song, "and both the shores {refrain}")?.first() == 37
  expect anchored(song, "sheep and one lamp {refrain}")?.first() == 11
}

test "a chant that overlaps its own repeats matches nothing" {
  chant = each("ho ", "heave ho ", "heave away ho ")
  expect anchored("{first_verse} {chant.repeat(11)}{second_verse}", chant.repeat(10)) is none
}

test "a transcript whose clock jumps back matches nothing" {
  ids = List.filled_by(12, at => at)
  times: List<Millis?> = ids.map(at => some(100 * (at % 6)))
  expect Match.find(Transcript { ids, times }, numbered_book(12)) is none
}

test "two stray words aren't anchored just because the word after the pause has no time" {
  var ids = List.filled_by(12, at => at)
  ids.insert(3, -1)
  var times: List<Millis?> = [0, 300, none, none]
  for at in 0..9 { times.push(3000 + 300 * at) }
  expect Match.find(Transcript { ids, times }, numbered_book(12))?.first().word == 3
}

type Slip = keep | keep_too | mishear | drop | add

test "no clip of a passage that's printed twice matches, whatever its mistakes" (
  slips: List<Slip>,
) {
  var clip = ""
  for at, word in "{first_verse} {second_verse}".split(' ').list() {
    clip.add(match slips.get(at) else :keep {
      :keep | :keep_too => "{word} "
      :mishear => "fog "
      :drop => ""
      :add => "the {word} "
    })
  }

  gap = "la ".repeat(40)
  passage = "{gap}{first_verse} {second_verse} {gap}"
  expect anchored(passage.repeat(2), clip) is none
}
