# Find my page in audio

A library for Rust servers that finds where a passage of a book is read in its recording. It guesses
from the reading pace, asks the server for the transcript of a short clip, matches that against the
book, and guesses again between the *anchors* that it has come to trust: words whose times it knows.
It returns a time and a range. It also finds the way back, from a time in the recording to the word
that's being read. It remembers the anchors, the clips that it has heard and the matches that still
wait for a witness, so asking again carries on, and no clip is paid for twice.

## Try it
Build the crate, and run the small caller, which simulates a recording of any text file:

    stet release findmypage.stet --lib rust -o dist/rust
    cd hosts/rust
    cargo run -q -- ferry.txt "At dusk" "Marta told him" "hush and listen"

    "At dusk": 0:00:32 (0:00:31 to 0:00:33), confirmed, for 60 s of audio
    "Marta told him": 0:01:39 (0:01:38 to 0:01:40), confirmed, for 15 s of audio
    "hush and listen": 0:01:40 (0:01:39 to 0:01:41), confirmed, for 0 s of audio

With `--at`, it takes a time and shows the text there:

    cargo run -q -- ferry.txt --at 0:01:40 "hush and listen"

    0:01:40: "told him to hush and listen, because each", word 198 (195 to 202), confirmed, for 15 s of audio
    "hush and listen": 0:01:40 (0:01:39 to 0:01:41), confirmed, for 0 s of audio

`cargo test` there runs the caller's tests.

## Use it
Add `stet_findmypage = { path = "dist/rust" }` to your dependencies, and implement `Transcriber`:

```rust
use stet_findmypage::*;

struct Speech;

impl Transcriber for Speech {
    fn transcribe(&mut self, clip: Clip) -> Result<TranscriberTranscribe, stet::BoxError> {
        // `recognize` is yours. It returns HeardWords, timed from the start of the clip.
        Ok(match recognize(clip.start_ms, clip.length_ms) {
            Ok(words) => TranscriberTranscribe::Heard(words),
            Err(_) => TranscriberTranscribe::Unavailable,
        })
    }
}

fn listen_from(finder: &mut Finder, byte_offset: usize) -> Result<(), stet::Error<Problem>> {
    let word = finder.word_from(byte_offset)?;
    let three_minutes = Allowance::with_defaults(180_000); // in clips of 15 s
    match finder.locate(word, &three_minutes, &mut Speech)?.position {
        Position::Confirmed(at) => println!("play from {} ms", at.time_ms),
        Position::Estimate(at) => println!("between {} and {} ms", at.earliest_ms, at.latest_ms),
    }
    Ok(())
}
```

- `Finder::new(text, duration_ms)` makes the finder for one recording of one book. Keep it in a
  `Mutex`, for all members to share. `locate` blocks, so an async server calls it on a blocking thread.
- An answer also says how much audio was requested, and why the search ended.
- `recall(word)` answers from the anchors alone, at no cost.
- Over a restart, store what `save()` returns, and pass it to `Finder::restore` with the text and the
  recording's length. It's plain data, and a crate that's built with `--serde` can serialize it.
- `restore` fails with `OtherText` if the words or their numbering differ, or else `OtherRecording` if
  the length does. Make a new finder then. Case, punctuation and line endings may differ, so long as
  the text gives the same words in the same order.
- `trusted_anchors()` lists the anchors. Such lists, which earlier versions saved, can't be restored.
- **Answer `Unavailable` when transcription fails.** An `Err` ends the call and closes the finder.

On simulated four-hour recordings with 15% of the words misheard, a book's first request took about
five clips, and later ones two, or one more near either end. If an answer ends with
`AllowanceSpent`, ask again to carry on. In a book of 600,000 words, matching a clip takes about
70 ms.

### The way back
```rust
/// Returns the byte offset at which to open the book.
fn read_from(finder: &mut Finder, time_ms: i64) -> Result<usize, stet::Error<Problem>> {
    let three_minutes = Allowance::with_defaults(180_000);
    let passage = match finder.locate_time(time_ms, &three_minutes, &mut Speech)?.place {
        Place::Confirmed(passage) => passage,
        Place::Estimate(passage) => {
            println!("somewhere in words {} to {}", passage.first_word, passage.last_word);
            passage
        }
    };
    finder.offset_of(passage.word)
}
```

- The word being read is the last one that the narrator has started. So in a pause or an interlude
  it's the word before, and in an introduction it's the first word. The range includes both its ends.
- A time after the recording's length fails with `OutsideRecording`.
- `recall_time(time_ms)` answers from the anchors alone, at no cost.
- `offset_of(word)` is in the text that the finder was made or restored with.
- Both kinds of request share all that a finder learns and saves.

With 15% of the words misheard, a new finder took one clip for a time in plain reading, away from the
ends. It took about 3 in a break of 20 seconds, 7 in one of a minute, and 17 in one of ten minutes.

### Two servers
Each server stores what it saves under its own name, so that neither overwrites the other's work. It
takes in the other's before a request, or on a timer:

```rust
/// `load` and `store` are yours, and keep one `Saved` for each server and recording.
fn serve(finder: &mut Finder, word: usize, us: &str, them: &str) -> Result<Answer, stet::Error<Problem>> {
    if let Some(theirs) = load(them) {
        match finder.take_in(&theirs) {
            // They may have another edition. The finder is as it was, and can still answer.
            Err(stet::Error::Failed(problem)) => eprintln!("not taking in {them}'s data: {problem}"),
            result => result?,
        }
    }
    let answer = finder.locate(word, &Allowance::with_defaults(180_000), &mut Speech)?;
    store(us, &finder.save()?);
    Ok(answer)
}
```

- `take_in` adds the other's anchors, heard clips and waiting matches, and requests no audio. A waiting
  match is trusted if either finder has its witness. `save` then includes all of it.
- It refuses what `restore` would, with the same `Problem`. Old data, or the finder's own, does no harm.
- Where the two disagree, a finder keeps its own anchors, and leaves out those that are out of order
  with them.
- Two servers can still pay for the same clip, if each asks before it has taken in the other's.

In simulation, two finders that took turns in this way paid just what one did for 1,000 requests.
Taking in 300,000 anchors took 0.2 s. With 8,000 waiting matches on each side, it took 2 to 4 s at
first, and 10 ms once there was nothing new.

## What's proved
These hold for every book, every mix of requests and taking in, and whatever a transcriber answers.
None of them says that an anchor is true to the recording. A wrong anchor gives wrong ranges, and can
give a wrong answer that's labeled confirmed (see Limits).
- **Order.** Trusted anchors always increase in both word position and time, including restored ones.
- **No coin tosses.** A search only takes anchors from a clip that fits one place in the book better
  than every other, by the score in fit.stet. A clip whose words are in the book twice, exactly, never
  matches. Leaving out a repeated phrase that's just part of a clip is only tested. `restore` and
  `take_in` don't check saved anchors or matches against the audio.
- **Near copies.** Say that a clip is all reading and is heard exactly, and that the book prints it with
  up to two words changed, or a caption of up to four words, or one changed word and a caption of two.
  Then it matches within five words of there or not at all, whatever copies the book has. Near copies
  with misheard or missing words are only tested.
- **No invented anchors.** The transcriber said each matched anchor's word at that very time, inside
  the clip. The word is within two clips' worth of words of where the matched place puts it.
- **Anchors come first.** A match that's over a second at odds with an anchor from before the call
  gives no anchors. Nor can it be a *witness*: a second match, which shows that another is the reading
  and not a quotation.
- **Allowance.** A search never requests more audio than its allowance, and reports just what it
  requested. No clip is too short, too long or past the recording, and no other call requests audio.
- **Paid once.** A clip is remembered just when its transcript has come, or it's heard in data that's
  restored or taken in. That very clip is never requested again.
- **Endings.** A search stops at the first `Unavailable`, and says so. It only says `AllowanceSpent`
  when under 5 seconds are left. It never says `NoClearMatch` before the finder has heard a clip.
- **Honest labels.** A word's position is confirmed exactly when the word is a trusted anchor, or is
  between two that are at most 8 words and 5 seconds apart. A time's place is confirmed exactly when
  its range has at most 20 words, and an anchor sets at least one end. Any other is an estimate.
- **Honest ranges.** A word's time is inside its range, and between the nearest anchors, so a word
  that's an anchor gets that anchor's time. The range runs a second beyond those anchors, or to the
  recording's end. A confirmed range is at most 7 seconds wide. So *if* the book is read in order
  and the anchors are right within a second, no range misses its word, and a confirmed time is at
  most 6 seconds off.
- **The way back.** A time's range runs from the last anchor that's at least a second before it, to
  the word before the first that's over a second after it, or else to that end of the book. So *if*
  the book is read in order and the anchors are right within a second, the range has the word that's
  being read, and a confirmed word is under 20 words off. A time is refused just when it's past the
  recording's length, and then costs nothing.
- **No going backward.** A time's word is in its range. It's never before an anchor that has been
  reached, and is before every other, unless it's the first word. An anchor's time gives that
  anchor's word, and with the same anchors, a later time never gives an earlier word.
- **Offsets.** Every word has a byte offset, which leads back to it. A word outside the book is refused.
- **Memory.** A call that returns has lost no anchor or heard clip, and a search for a confirmed
  word or time requests nothing. `trusted_anchors` returns the anchors. Restoring what `save` gave,
  with the same text and duration, always succeeds, and gives an identical finder.
- **The same book.** `restore` refuses a text whose fingerprint isn't the saved one, and otherwise a
  recording of another length, and says which. Beyond that, it accepts saved data just when it's in
  order and in bounds, and no saved anchor contradicts a waiting match.
- **Taking in.** `take_in` refuses just what `restore` would, for the same reason, and then changes
  nothing. Otherwise:
  - The finder gains every saved clip, and every saved anchor for a new word that's in order with its
    own. Any other new anchor is from a match that was waiting on one side.
  - A waiting match from either side only stops waiting if an anchor contradicts it, or if it has no
    more anchors to give.
  - Taking in the same data twice in a row, or what the finder has just saved, adds nothing more.
  - A new finder becomes the one that `restore` would make.
- **No panics.** No index, sum or contract can fail. That leaves running out of memory, and an `Err`
  from the transcriber. An argument outside its type, such as a negative allowance, is refused at
  run time.

## What's only tested
The proofs start from a text's words, and don't say that a search finds any anchor or that one is
true to the recording. So these are only tested:
- Splitting text into words, where each one starts, and which word any other byte offset leads to.
- That the fingerprint, a SHA-256 of the words, changes just when the words or their order do.
- That a short everyday phrase matches nothing, in Chinese and Japanese too.
- Which of a matched clip's words become anchors, and which of a transcript's times are believed.
- The guesses, the choice of clips, and where a time or a word falls between two anchors.
- That a search for a time finds the reading on either side of a break, and that any search finds a
  reading that fills a tenth of the recording.
- Telling a quotation from the reading: which matches have to wait, what counts as in step, and that
  such a match waits for its witness.
- That a search gives up by itself, and that asking again then costs nothing. Only the allowance is
  proved to limit its cost.
- That small allowances buy the clips that their total would, that a waiting match is kept and serves
  other words and times, and that requests stay quick after thousands of them.
- That `take_in` trusts a waiting match just when the two finders have its witness, that two finders
  that take turns pay what one would, and that old data still changes nothing after later requests.
- That a word which the other finder had confirmed is confirmed after `take_in`. That can fail for a
  word at the edge of a clip, if the two finders' transcripts differ by a few tenths of a second.

The tests use simulated recordings with introductions, teasers, interludes, refrains, near copies,
repeated titles, unread text and other stories, and a transcriber that lies or drops whole phrases.
Generated recordings check the range of every word that's read, and of times all through them. Other
tests check how often searches succeed and what they cost. None uses real speech recognition.

## Limits
A range is only as right as the anchors, and an anchor is never taken back. True matches that a wrong
one contradicts are refused, and the remedy is a new finder. Restoring keeps a wrong anchor that an
earlier version saved. These can plant one:
- Two passages that sound the same, but are printed too differently to count as a repeat. A clip has
  to fit one place better than any other by four words' worth. That covers two words that are changed
  or missing within one clip, or a caption of four words that isn't read. Words inside such copies may
  stay estimates. "23" for "twenty-three" counts as two words, and each Chinese or Japanese character
  as one. For more than that, give the finder the text as it's read.
- An announcement that has a long phrase from the book. A match takes at least 8 words heard right,
  14 Chinese characters (kanji), 24 kana, or a mix in proportion, such as 7 kanji and 12 kana. So
  お聞きいただき、ありがとうございました isn't enough. Clips of 5 seconds have little to spare.
- Text that's read out of its order: a teaser from the first pages just before the reading begins, a
  recap or a teaser in the middle of the book, or a quotation that lasts three minutes or a quarter of
  the text. Two quotations that are in step can also vouch for each other. A request for a time inside
  one of these goes straight to it, where a request for a word would only meet it by chance. A match
  in the middle of the book that's about where the pace puts it needs no witness, so a teaser between
  two chapters can be taken for the reading.
- A footnote that's read at its marker, or a quotation over half an hour into an introduction (or a
  tenth of the recording). A server can move such footnotes to their markers in the text, or leave
  them out, and can answer clips in a known introduction with an empty transcript.
- A mistake in a transcript that happens to be the book's next word, or an announcement that shares
  three words or characters with the text beside it. With 15% of words misheard, 1 of 15,000 simulated
  recordings got an anchor that was over a second off. The generated tests leave that kind of mistake
  out.
- A repeated phrase that's partly dropped, among other mistakes. That put an anchor up to five
  seconds off in 8 of 20,000 simulated repeats. The generated repeats have no misheard words.

`take_in` spreads a wrong anchor to any finder that has none against it, so replace both servers'
finders and what they've stored. Where two finders disagree, each keeps its own anchors but gains the
other's heard clips, so a place that only the other found there may stay an estimate.

No word is confirmed in Thai, or in other scripts without spaces apart from Chinese and Japanese, and
few are in an abridgment that has a cut every page. Cuts of whole chapters do no harm.

A word that's misheard in the recording's first or last seconds, which only one clip reaches, stays
an estimate unless longer clips are asked for.

A time in a break stays an estimate if about 20 words or more are left out there, such as front matter
that isn't read, or if the reading beside it is too short to have a witness. Finding that out took
about 8 clips in a short break, and 26 in a long introduction.

A word that isn't read stays an estimate, whose range ends where the search found the reading to stop.
With up to an hour of music or talk in its place, that took about 30 clips at either end of the book,
and 50 at most. In the middle, where there are two edges to find, it took about 45, and 80 at most.

A text that's just part of its recording is found if its reading fills an unbroken tenth of it, and
lasts two clips and 15 seconds. In ten hours, that took up to 37 clips for a word, and finding that the
text isn't read took 33, or up to 44 for a time. With 15% of words misheard, clips of 5 seconds missed
about one such reading in ten.

A clip that can never be transcribed blocks a search, since each retry asks for it again. After a few
tries, answer it with an empty transcript in place of `Unavailable`, and the search goes around it.

A chapter's heading often stays an estimate at the start of the break, though the first word after it
is confirmed, so ask for that word and start a few seconds early. A very short last chapter between
two breaks may stay an estimate too. Play from the start of its range, which is before it.

Transcript times in whole seconds give no anchors, and those clips still count as heard. Spread each
phrase's words evenly over its span, and replace any finder that has had such times.

A time in fast Japanese can stay an estimate that's just over 20 characters wide. Go by the width of
its range, and not just its label.

`restore` can't notice another recording of just the same length.

An `Err` from the transcriber closes the finder, and loses whatever wasn't saved.

## Where things are
| File | What it does |
|-|-|
| findmypage.stet, rules/ | The calls that Rust sees, and the rules that they keep |
| listen_for.stet, unpack.stet | Spend the allowance, and check saved data |
| next_clip.stet, tries*.stet, goal.stet, pace.stet | Choose the next clip |
| search.stet, clips.stet | Remember what has been heard |
| words.stet, book.stet, transcript.stet | Turn the book and the transcripts into comparable words |
| fit.stet, matching.stet, repeats.stet | Find the one passage that a clip fits, and its anchors |
| trust.stet, anchors.stet | Decide which matches to keep, and keep them in order |
| hosts/rust/ | The caller and its tests |
