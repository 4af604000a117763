// Checks saved data, for both `restore` and `take_in`.

part of findmypage

// Returns what a finder had learned, unless it's for another book or recording, or can't be right.
fn unpack(saved: Saved, book: Book, duration_ms: Millis) -> (Anchors, Search) fails Problem {
  claim (fails :other_text) == (book.fingerprint != saved.fingerprint)
  claim (fails :other_recording)
    == (book.fingerprint == saved.fingerprint and duration_ms != saved.duration_ms)
  claim succeeds
    == (book.fingerprint == saved.fingerprint
      and duration_ms == saved.duration_ms
      and can_be_restored(saved, book.ids.size, duration_ms))
  claim if succeeds {
    (anchors, search) = result
    anchors.word_count == book.ids.size
      and anchors.duration_ms == duration_ms
      and anchors.all == saved.anchors
      and search.heard.all == saved.heard
      and search.waiting == saved.doubtful
  }

  if book.fingerprint != saved.fingerprint { fail :other_text }
  if duration_ms != saved.duration_ms { fail :other_recording }

  var anchors = no_anchors(book, duration_ms)
  for index, anchor in saved.anchors {
    invariant anchors.all == saved.anchors[..index]

    is_next = index == 0 or saved.anchors[index - 1].precedes(anchor)
    if not (is_next and anchors.add(anchor)) { fail :bad_anchor(index) }
  }

  var heard = Clips.new()
  for index, clip in saved.heard {
    invariant heard.all == saved.heard[..index]

    is_next = index == 0 or saved.heard[index - 1].precedes(clip)
    if not (is_next and can_be_requested(clip, duration_ms)) { fail :bad_clip(index) }
    heard.add(clip)
  }

  for index, waiting in saved.doubtful {
    if not can_wait(waiting, anchors) { fail :bad_match(index) }
  }

  (anchors, Search.new(heard, saved.doubtful))
}

fn can_be_requested(clip: Clip, duration_ms: Millis) -> Bool {
  min(shortest_clip_ms, duration_ms) <= clip.length_ms <= longest_clip_ms
    and clip.start_ms <= duration_ms - clip.length_ms
}

fn can_wait(waiting: WaitingMatch, anchors: Anchors) -> Bool {
  claim result
    == is_valid_waiting_match(waiting, anchors.all, anchors.word_count, anchors.duration_ms)

  words = waiting.found.anchors
  for at in 1..words.size {
    if not words[at - 1].precedes(words[at]) { return false }
  }

  waiting.sought_word < anchors.word_count
    and words.all(heard => heard.word < anchors.word_count and heard.time_ms < anchors.duration_ms)
    and trust.agrees(anchors, waiting.found)
}
