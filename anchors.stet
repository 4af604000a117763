// Keeps the places where a book and its recording are known to meet.

pub type Millis = Int where it >= 0

// The narrator starts to say the book's word number `word`, counted from 0, at `time_ms`.
pub data Anchor { word: Size, time_ms: Millis }

pub fn Anchor.precedes(self, other: Anchor) -> Bool {
  @word < other.word and @time_ms < other.time_ms
}

// The trusted anchors of a recording.
pub type Anchors {
  pub readonly word_count: Size,
  pub readonly duration_ms: Millis,
  pub readonly all: List<Anchor> = [],
}
  claim @word_count > 0 and @duration_ms > 0
  // **Order.**
  claim every i in 0..@all.size {
    every j in 0..i {
      @all[j].word < @all[i].word and @all[j].time_ms < @all[i].time_ms
    }
  }
  claim every anchor in @all { anchor.word < @word_count and anchor.time_ms < @duration_ms }

pub fn Anchors.new(word_count: Size, duration_ms: Millis) -> Anchors {
  require word_count > 0, duration_ms > 0

  Anchors { word_count, duration_ms }
}

pub spec fn Anchors.keeps(self, earlier: Anchors) -> Bool {
  @word_count == earlier.word_count
    and @duration_ms == earlier.duration_ms
    and every anchor in earlier.all { @all.has(anchor) }
}

// Returns the index in `all` of the first anchor at or after a word.
pub fn Anchors.index_from(self, word: Int) -> Size {
  claim result <= @all.size
  claim every i in 0..@all.size { (i < result) == (@all[i].word < word) }

  @all.partition_point(anchor => anchor.word < word)
}

// Returns whether an anchor is inside the book and the recording, and in order with every other.
pub fn Anchors.has_room_for(self, anchor: Anchor) -> Bool {
  claim result
    == (anchor.word < @word_count
      and anchor.time_ms < @duration_ms
      and every other in @all { other.precedes(anchor) or anchor.precedes(other) })

  at = @index_from(anchor.word)
  anchor.word < @word_count
    and anchor.time_ms < @duration_ms
    and (at == 0 or @all[at - 1].precedes(anchor))
    and (at == @all.size or anchor.precedes(@all[at]))
}

// Adds an anchor, unless it's outside the book or the recording, or out of order with another.
pub fn Anchors.add(edit self, anchor: Anchor) -> Bool {
  claim result
    == (anchor.word < @word_count
      and anchor.time_ms < @duration_ms
      and every other in old @all { other.precedes(anchor) or anchor.precedes(other) })

  // **Memory.**
  claim @keeps(old self)
  claim if result and every other in old @all { other.word < anchor.word } {
    @all == old @all + [anchor]
  }

  claim every other: Anchor {
    @all.has(other) == ((old @all).has(other) or (result and other == anchor))
  }

  if not @has_room_for(anchor) { return false }
  @all.insert(@index_from(anchor.word), anchor)
  true
}

// Adds each of another finder's anchors that there's room for.
pub fn Anchors.take_in(edit self, other: Anchors) {
  claim @keeps(old self)
  claim every anchor: Anchor {
    @all.has(anchor)
      == ((old @all).has(anchor) or (other.all.has(anchor) and (old self).has_room_for(anchor)))
  }

  // There may be too many to insert one at a time.
  gained = other.all.filter(anchor => @has_room_for(anchor))
  @all = (@all + gained).sorted_by(anchor => anchor.word)
}

// The nearest anchors on each side of a word. They're the same one if the word is an anchor.
pub data Bracket { lower: Anchor?, upper: Anchor? }

pub fn Anchors.around(self, word: Size) -> Bracket {
  claim if result.lower is some(lower) { @all.has(lower) and lower.word <= word }
  claim if result.upper is some(upper) { @all.has(upper) and upper.word >= word }
  claim every anchor in @all {
    if anchor.word <= word { result.lower is some(lower) and anchor.word <= lower.word }
  }

  claim every anchor in @all {
    if anchor.word >= word { result.upper is some(upper) and upper.word <= anchor.word }
  }

  Bracket { lower: @all.get(@index_from(word + 1) - 1), upper: @all.get(@index_from(word)) }
}

// Returns the last anchor that's at least `margin_ms` before a time, and the first that's more than
// that after it.
pub fn Anchors.around_time(self, time_ms: Millis, margin_ms: Millis = 0) -> Bracket {
  claim if result.lower is some(lower) { @all.has(lower) and lower.time_ms <= time_ms - margin_ms }
  claim if result.upper is some(upper) { @all.has(upper) and upper.time_ms > time_ms + margin_ms }
  claim every anchor in @all {
    if anchor.time_ms <= time_ms - margin_ms {
      result.lower is some(lower) and anchor.word <= lower.word
    }
  }

  claim every anchor in @all {
    if anchor.time_ms > time_ms + margin_ms {
      result.upper is some(upper) and upper.word <= anchor.word
    }
  }

  reached = @all.partition_point(anchor => anchor.time_ms <= time_ms - margin_ms)
  ahead = @all.partition_point(anchor => anchor.time_ms - margin_ms <= time_ms)
  Bracket { lower: @all.get(reached - 1), upper: @all.get(ahead) }
}

pub fn Anchors.limits_of(self, word: Size) -> (Anchor, Anchor) { @limits(@around(word)) }

pub fn Anchors.limits_at(self, time_ms: Millis) -> (Anchor, Anchor) {
  @limits(@around_time(time_ms, timing_margin_ms))
}

// Returns a bracket's anchors. Where there's none, the start or the end of both the book and the
// recording stands in for it.
pub fn Anchors.limits(self, bracket: Bracket) -> (Anchor, Anchor) {
  lower = bracket.lower else Anchor { word: 0, time_ms: 0 }
  upper = bracket.upper else Anchor { word: @word_count, time_ms: @duration_ms }
  (lower, upper)
}

// A stretch of the recording, including both ends.
pub data Span { from_ms: Millis, to_ms: Millis } where from_ms <= to_ms

pub fn Span.has(self, time_ms: Int) -> Bool { @from_ms <= time_ms <= @to_ms }

// How far a transcript's times may be from the truth.
pub const timing_margin_ms = 1000

// Returns the stretch in which a word has to be read, if the anchors are right.
pub fn Anchors.range_of(self, word: Size) -> Span {
  (lower, upper) = @limits_of(word)
  Span {
    from_ms: max(lower.time_ms - timing_margin_ms, 0),
    to_ms: upper.time_ms + min(timing_margin_ms, @duration_ms - upper.time_ms),
  }
}

// A transcriber may never get a certain word right, so anchors this close confirm those between.
const confirming_gap_words = 8
const confirming_gap_ms = 5000

pub fn Anchors.confirms(self, word: Size) -> Bool {
  bracket = @around(word)
  lower = bracket.lower else return false
  upper = bracket.upper else return false
  upper.word - lower.word <= confirming_gap_words
    and upper.time_ms - lower.time_ms <= confirming_gap_ms
}

// Returns the first and the last word that could be being read at a time, if the anchors are right.
pub fn Anchors.words_at(self, time_ms: Millis) -> (Size, Size) {
  (lower, upper) = @limits_at(time_ms)
  (lower.word, max(upper.word - 1, 0))
}

// A range of this many words is a line or two, which a reader takes in at a glance.
const confirming_range_words = 20

pub fn Anchors.confirms_time(self, time_ms: Millis) -> Bool {
  bracket = @around_time(time_ms, timing_margin_ms)
  (first, last) = @words_at(time_ms)
  last - first < confirming_range_words and (bracket.lower is not none or bracket.upper is not none)
}
