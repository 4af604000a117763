# Find my page in audio

A library for Rust servers that finds where a passage of a book is read in its recording. It guesses
from the reading pace, asks the server for the transcript of a short clip, matches that against the
book, and guesses again between the *anchors* that it has come to trust: words whose times it knows.
It returns a time and a range, and remembers the anchors for later requests.

## Try it
Build the crate, and run the small caller, which simulates a recording of any text file:

    stet release findmypage.stet --lib rust -o dist/rust
    cd hosts/rust
    cargo run -q -- ferry.txt "At dusk" "Marta told him" "hush and listen"

    "At dusk": 0:00:32 (0:00:31 to 0:00:33), confirmed, for 60 s of audio
    "Marta told him": 0:01:39 (0:01:38 to 0:01:40), confirmed, for 15 s of audio
    "hush and listen": 0:01:40 (0:01:39 to 0:01:41), confirmed, for 0 s of audio

`cargo test` there runs the caller's tests.

## Use it
Add `stet_findmypage = { path = "dist/rust" }` to your dependencies, and implement `Transcriber`:

```rust
use stet_findmypage::*;

struct Speech;

impl Transcriber for Speech {
    fn transcribe(&mut self, clip: Clip) -> Result<TranscriberTranscribe, stet::BoxError> {
        // `recognize` is yours. It returns HeardWords, timed from the start of the clip.
        Ok(match recognize(clip.start_ms, clip.length_ms) {
            Ok(words) => TranscriberTranscribe::Heard(words),
            Err(_) => TranscriberTranscribe::Unavailable,
        })
    }
}

fn listen_from(finder: &mut Finder, byte_offset: usize) -> Result<(), stet::Error<Problem>> {
    let word = finder.word_from(byte_offset)?;
    let three_minutes = Allowance::with_defaults(180_000); // in clips of 15 s
    match finder.locate(word, &three_minutes, &mut Speech)?.position {
        Position::Confirmed(at) => println!("play from {} ms", at.time_ms),
        Position::Estimate(at) => println!("between {} and {} ms", at.earliest_ms, at.latest_ms),
    }
    Ok(())
}
```

- `Finder::new(text, duration_ms)` makes the finder for one recording of one book. Keep it in a
  `Mutex`, for all members to share. `locate` blocks, so an async server calls it on a blocking thread.
- An answer also says how much audio was requested, and why the search ended.
- `recall(word)` answers from the anchors alone, at no cost.
- To keep the anchors over a restart, save `trusted_anchors()`, and pass them to `Finder::restore`
  with the same text and recording.
- **Answer `Unavailable` when transcription fails.** An `Err` ends the call and closes the finder.

On simulated four-hour recordings with 15% of the words misheard, a book's first request took about
five clips, and later ones two. In a book of 600,000 words, matching a clip takes about 70 ms.

## What's proved
- **Order.** Trusted anchors always increase in both word position and time, including restored ones.
- **No coin tosses.** A clip only matches if it fits one place better than every other place in the
  book, and a clip that doesn't match changes no anchor. "Fits" is the alignment score in fit.stet.
  Apart from any score, a clip whose words are in the book twice, exactly, never matches.
- **Allowance.** A search never requests more audio than its allowance, and reports just what it
  requested. No clip runs past the recording, and no other call requests audio.
- **Honest labels.** A position is confirmed exactly when its word is a trusted anchor, or is between
  two that are at most 8 words and 5 seconds apart. Every other position is an estimate.
- **Honest ranges.** The time is inside its range, and the range is inside the recording. Each end
  of the range is an end of the recording, or a second beyond an anchor on that side of the word. A
  confirmed range is at most 7 seconds wide.
- **Memory.** A search that returns has lost no anchor, and one for a confirmed word requests nothing.

## What's only tested
That the anchors are true to the recording, and that a search finds any: splitting text into words,
pairing a matched clip's words with their times, the guesses, and telling a quotation from the
reading. The tests use simulated recordings with introductions, teasers, interludes, refrains and
unread text, and a transcriber that lies. None uses real speech recognition.

Indexes and arithmetic are checked at run time. A bug there would end the call and close the finder.

A range is only as right as the anchors. A narrator who reads text out of its order can plant a wrong
one, if it's at a time when that text could well have been reached, or goes on for three minutes.
The cure is a new finder.

## Where things are
| File | What it does |
|-|-|
| findmypage.stet | The calls that Rust sees, and the loop that spends the allowance |
| search.stet, pace.stet | Choose the next clip |
| words.stet, book.stet, transcript.stet | Turn the book and the transcripts into comparable words |
| fit.stet, matching.stet | Find the one passage that a clip fits |
| trust.stet, anchors.stet | Decide which matches to keep, and keep them in order |
| hosts/rust/ | The caller and its tests |
