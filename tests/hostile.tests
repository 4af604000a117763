// Whatever a transcriber says, and however odd the numbers, a search has to end in good order.

import ../anchors { Millis }
import ../findmypage { Allowance, Finder, Transcriber }
import ../transcript { Clip, HeardWord }

type Word = Int where 0 <= it < 200
type Gap = Int where -100 <= it <= 600

// A `passage` is 20 words of the book, from anywhere in it and at any speed.
type Reply = passage(Word, Gap) | noise(List<HeardWord>) | outage

type Liar { replies: List<Reply>, asked: List<Clip> = [] }

Liar is Transcriber {
  fn transcribe(edit self, clip: Clip) -> Transcriber.transcribe {
    @asked.push(clip)
    match @replies.pop() else :noise([]) {
      :passage(from, gap_ms) => {
        :heard(List.filled_by(20, at => HeardWord { text: "w{from + at}", offset_ms: at * gap_ms }))
      }
      :noise(words) => :heard(words)
      :outage => :unavailable
    }
  }
}

// A `time` is that many 199ths of the way through the recording.
type Goal = word(Word) | time(Word)

fn survives(duration_ms: Millis, requests: [(Goal, Allowance)], replies: [Reply]) {
  text = List.filled_by(200, at => "w{at}").join(" ")
  var finder = Finder.new(text, duration_ms)
  var liar = Liar { replies }
  for (goal, allowance) in requests {
    liar.asked.clear()
    requested_ms = with Transcriber = edit liar {
      match goal {
        :word(word) => finder.locate(word, allowance).requested_ms
        :time(share) => {
          time_ms = duration_ms.mul_div(share, 199, :floor) else never
          finder.locate_time(time_ms, allowance).requested_ms
        }
      }
    }

    expect liar.asked.sum(clip => clip.length_ms) == requested_ms
    expect requested_ms <= allowance.total_ms
    expect liar.asked.all(clip => clip.start_ms <= duration_ms - clip.length_ms)
    expect Set.of(liar.asked.map(clip => clip.start_ms)).size == liar.asked.size

    expect Finder.restore(text, duration_ms, finder.save()).save() == finder.save()

    anchors = finder.trusted_anchors()
    for at in 1..anchors.size {
      expect anchors[at - 1].word < anchors[at].word
      expect anchors[at - 1].time_ms < anchors[at].time_ms
    }
  }
}

type SomeAudio = Int where it >= 1

test "any replies, with any duration and allowances" (
  duration_ms: SomeAudio,
  requests: [(Goal, Allowance); 3],
  replies: List<Reply>,
) {
  survives(duration_ms, requests, replies)
}

test "passages at any time, with no limit on audio" (
  goals: [Goal; 3],
  passages: List<(Word, Gap)>,
) {
  requests = goals.map(goal => (goal, Allowance { total_ms: Int.max_value() }))
  replies: List<Reply> = passages.map(((from, gap_ms)) => Reply.passage(from, gap_ms))
  survives(each(80_000, 3_600_000, Int.max_value()), requests, replies)
}

fn misled(duration_ms: Millis, words: [Word], passages: [(Word, Gap)]) -> Finder {
  var finder = Finder.new(List.filled_by(200, at => "w{at}").join(" "), duration_ms)
  var liar = Liar { replies: passages.map(((from, gap_ms)) => Reply.passage(from, gap_ms)) }
  for word in words {
    _ = with Transcriber = edit liar { finder.locate(word, Allowance { total_ms: 30_000 }) }
  }

  finder
}

test "a finder keeps what it has, whatever another was told" (
  words: [Word; 6],
  passages: [(Word, Gap); 12],
) {
  duration_ms = each(80_000, 3_600_000)
  var finder = misled(duration_ms, words[..3], passages[..6])
  (own, other) = (finder.save(), misled(duration_ms, words[3..], passages[6..]).save())
  finder.take_in(other)
  saved = finder.save()
  expect own.anchors.all(anchor => saved.anchors.has(anchor))
  expect Set.of(saved.heard) == Set.of(own.heard + other.heard)

  for again in [other, own, saved] { finder.take_in(again) }
  expect finder.save() == saved

  var fresh = misled(duration_ms, [], [])
  fresh.take_in(saved)
  expect fresh.save() == saved
}
