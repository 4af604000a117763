fn keys(text: Str) -> Text { split(text).map(word => word.key).join(" ") }

test "case and punctuation don't count" {
  expect keys("“Well—who's THERE?” said the ferry-man.") == "well whos there said the ferry man"
  expect keys("don’t") == keys("'Don't'")
  expect keys("Chapter 12") == "chapter 12"
  expect split(" * * * … '' ").is_empty()
}

test "accents, ligatures and soft hyphens don't count" {
  expect keys("Café cafe\u{301} ﬁne har\u{ad}bor Straße") == "cafe cafe fine harbor strasse"
}

test "vowel points and Turkish capitals don't count either" {
  (printed, heard) =
    each(("בְּרֵאשִׁית בָּרָא", "בראשית ברא"), ("ذَهَبَ الوَلَـدُ", "ذهب الولد"), ("IŞIK İçin", "ışık için"))

  expect keys(printed) == keys(heard)
}

// These blocks run from Latin through Greek, Cyrillic and Hebrew to Arabic.
fn early_chars() -> List<Char> {
  List.filled_by(0x700, code => Char.of(u32(code))).filter_map(char => char)
}

test "no letter's capital changes a word" {
  for char in early_chars().filter(unicode.is_letter) {
    expect keys(unicode.upper("a{char}a")) == keys("a{char}a")
  }
}

test "no accent or point changes a word" {
  for char in early_chars().filter(char => unicode.category(char) is :nonspacing_mark) {
    expect keys("a{char}a") == "aa"
  }
}

test "other scripts have words too" {
  expect keys("Война и мир") == "воина и мир"
  expect keys("हिन्दी भाषा") == "हिन्दी भाषा"
  expect keys("吾輩はcatである。") == "吾 輩 は cat で あ る"
}

test "a voiced kana is one word, however it's encoded" {
  expect keys("か\u{3099}き") == "が き"
  expect keys("ｶﾞｷ ﾊﾟﾝ") == "ガ キ パ ン"
}

test "zeros, repeat marks and long vowels are Chinese or Japanese characters too" {
  expect keys("二〇〇〇年") == "二 〇 〇 〇 年"
  expect keys("人々2") == "人 々 2"
  expect keys("スーーパｰman") == "ス ー ー パ ー man"
}

test "a word starts at its first letter" {
  expect split("“Oh, é no").map(word => word.start) == [3, 7, 10]
}

test "words are counted as they were when a server saved its anchors" {
  expect keys("3.5 or 1,000 a_b x² o‘clock &c. Ⅻ ½ $9 well…so a\u{200b}b \u{301}a")
    == "3 5 or 1 000 a b x o clock c xii 9 well so ab a"
}

test "words start in order, inside the text" (text: Text) {
  words = split(text)
  expect words.all(word => word.start < text.size)
  for at in 1..words.size { expect words[at - 1].start < words[at].start }
}
