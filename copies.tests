// A passage that's read twice mustn't be placed by how each copy happens to be printed.

import ./findmypage { Answer, Transcriber }
import ./locate_time { Tape, has_word, three_minutes }
import ./memory { confirmed_ms }
import ./studio { long_book }

// Words 36,000 to 36,099 are a copy of words 30,000 to 30,099.
fn read_twice() -> Tape {
  words = long_book()
  Tape { beats: words[..36_000] + words[30_000..30_100] + words[36_100..] }
}

fn has_time(answer: Answer, time_ms: Size) -> Bool {
  match answer.position {
    :confirmed(timing) | :estimate(timing) => timing.earliest_ms <= time_ms <= timing.latest_ms
  }
}

test "a copy that prints two numbers in digits isn't taken for the one that spells them out" {
  tape = read_twice()
  var book = copy tape.beats
  book[30_045] = "7"
  book[30_050] = "12"
  var finder = tape.finder(book), fresh = copy finder
  with Transcriber = tape {
    expect has_time(finder.locate(30_048, three_minutes), 12_019_200)
    expect has_time(finder.locate(36_048, three_minutes), 14_419_200)
    expect confirmed_ms(finder.locate(33_000, three_minutes)) == 13_200_000
    expect has_word(fresh.locate_time(12_019_200, three_minutes), 30_048)
  }
}

test "a copy with a caption that isn't read isn't taken for the one without" {
  tape = read_twice()
  caption: List<Text> = ["the", "ferry", "at", "dusk"]
  var finder = tape.finder(tape.beats[..30_050] + caption + tape.beats[30_050..])
  with Transcriber = tape {
    expect has_time(finder.locate(30_045, three_minutes), 12_018_000)
    expect has_time(finder.locate(36_049, three_minutes), 14_418_000)
  }
}
