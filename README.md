# Find my page in audio

This library lets a Rust server switch a member between reading a book and listening to it. It finds
the time in the recording at which a word is read, or the word that's being read at a time.

Transcribing a whole audiobook is costly, so the library asks your server for just a few short
*clips*. It guesses a place from the reading pace, matches that clip's transcript against the book,
and guesses again. These terms are used below:

- A *finder* holds one book, and all that has been learned about one recording of it.
- An *anchor* is a word whose time the finder trusts. Anchors narrow every later search.
- A match may be a quotation, as in an introduction, and not the reading itself. Such a match *waits*
  for a *witness*, which is an anchor or another match that shows the reading to carry on from there.
- Every answer has a range. It's *confirmed* if anchors are close to it, and is otherwise an *estimate*.

## Try it
Build the crate, and run the small caller, which simulates a recording of any text file. It takes
passages to find, and times after `--at`.

```sh
stet release findmypage.stet --lib rust -o dist/rust
cd hosts/rust
cargo run -q -- ferry.txt "At dusk" "Marta told him" --at 0:01:40
```

```text
"At dusk": 0:00:32 (0:00:31 to 0:00:33), confirmed, for 60 s of audio
"Marta told him": 0:01:39 (0:01:38 to 0:01:40), confirmed, for 15 s of audio
0:01:40: "told him to hush and listen, because each", word 198 (195 to 202), confirmed, for 0 s of audio
```

## Use it
Add `stet_findmypage = { path = "dist/rust" }` to your dependencies, and implement `Transcriber` with
your speech recognition. This is a whole program:

```rust
use stet_findmypage::*;

const BOOK: &str = "At dusk the old ferry left the north pier with nine sheep and one lamp on board.";

/// Stands in for speech recognition, and for a narrator who reads a word every 400 ms.
struct Speech;

impl Transcriber for Speech {
    fn transcribe(&mut self, clip: Clip) -> Result<TranscriberTranscribe, stet::BoxError> {
        // Each word is timed from the start of the clip.
        let heard = BOOK.split(' ').zip(0..).filter_map(|(text, at)| {
            let offset_ms = 400 * at - clip.start_ms;
            (0..clip.length_ms).contains(&offset_ms).then(|| HeardWord { text: text.into(), offset_ms })
        });
        Ok(TranscriberTranscribe::Heard(heard.collect()))
    }
}

fn main() -> Result<(), stet::Error<Problem>> {
    let recording_ms = 6800;
    let mut finder = Finder::new(BOOK, recording_ms)?;
    let three_minutes = Allowance::with_defaults(180_000);

    // A member stops reading at "nine sheep", and wants to listen from there.
    let word = finder.word_from(BOOK.find("nine").unwrap())?;
    let answer = finder.locate(word, &three_minutes, &mut Speech)?;
    let (Position::Confirmed(timing) | Position::Estimate(timing)) = answer.position;
    assert_eq!((timing.time_ms, answer.ending), (4000, Ending::Found));

    // They stop listening at 5.7 seconds, and want to read from there.
    let answer = finder.locate_time(5700, &three_minutes, &mut Speech)?;
    let (Place::Confirmed(passage) | Place::Estimate(passage)) = answer.place;
    assert_eq!(&BOOK[finder.offset_of(passage.word)?..], "lamp on board.");
    Ok(())
}
```

**Answer `Unavailable` when transcription fails.** An `Err` closes the finder, and loses whatever
wasn't saved. A transcript may have wrong words, but its times are taken to be right within a second.

Keep one finder for each recording, in a `Mutex` that all members share. A search blocks, so an async
server runs it on a blocking thread. `recall(word)` and `recall_time(time_ms)` answer from the anchors
alone, at no cost, and `trusted_anchors()` lists those.

An `Allowance` limits the audio of one request, and sets the length of its clips, which is from 5 to 60
seconds and 15 by default. Each answer reports the audio that it requested, so you can keep a longer
budget, and says why the search ended:

| Ending | What it means |
|-|-|
| `Found` | The answer is confirmed. |
| `AllowanceSpent` | Asking again carries on from where the search stopped. |
| `TranscriberUnavailable` | Asking again requests that clip again. |
| `NoClearMatch` | More audio isn't likely to help, and asking again costs nothing. |

The word that's being read at a time is the last one that the narrator has started. So in a pause it's
the word before, and in an introduction it's the first word. A range includes both of its ends. A
time after the recording's length fails with `OutsideRecording`.

### Restarts
Store what `save()` returns, and pass it to `Finder::restore` with the text and the recording's length.
It's plain data, which a crate that's built with `--serde` can serialize. The text's case, punctuation
and line endings may differ, and byte offsets are then in the new text. If its words differ, `restore`
fails with `OtherText`, and if the length does, with `OtherRecording`. Make a new finder then.

### Two servers
Have each server store what it saves under its own name, and pass the other's to `take_in` before a
request or on a timer. That adds the other's anchors, heard clips and waiting matches, and requests no
audio. Old data does no harm. It refuses what `restore` would, and the finder can then still answer.

## What it costs
These figures are from simulations, most of them with 15-second clips and 15% of the words misheard.

| Request | Clips |
|-|-|
| A word in a four-hour recording | About 5 at first and 2 later, or one more near either end |
| A time in plain reading, away from the ends | 1 |
| A time in a break of 20 seconds, a minute or ten minutes | About 3, 7 or 17 |
| A time in a short break or a long introduction, where text is left out | About 8 or 26 |
| An unread word at either end of the book, beside up to an hour of music or talk | About 30, and 50 at most |
| The same in the middle of the book | About 45, and 80 at most |
| A word of one story in a ten-hour collection | Up to 37 |
| A word or a time, if the text isn't read in those ten hours | 33, or up to 44 |

Matching a clip in a book of 600,000 words takes about 70 ms. Taking in 300,000 anchors takes 0.2 s, and
8,000 waiting matches on each side take 2 to 4 s, or 10 ms once nothing is new.

## What's proved
These hold for every book, every mix of requests and taking in, and whatever a transcriber answers.
None of them says that an anchor is true to the recording. NOTES.md has the exact rules.

- **Order.** Anchors always increase in both word position and time.
- **No coin tosses.** A search only takes anchors from a clip that fits one place in the book better
  than every other, so a clip that's in the book twice, word for word, never matches. The transcriber
  said each such anchor's word at that very time. A match that's over a second at odds with an anchor
  from before the call gives no anchors, and is no witness.
- **Near copies.** Say that a clip is all reading and is heard exactly, and that the book prints it
  with up to two words changed, a caption of up to four words, or one changed word and a caption of
  two. Then it matches within five words of there, or not at all.
- **Allowance.** A search stays within its allowance, and reports just what it requested. No clip is too
  short, too long or past the recording, and no other call requests audio.
- **Paid once.** A finder never requests the very same clip again once it has had the transcript, or has
  restored or taken in data in which that clip was heard.
- **Endings.** A search stops at the first `Unavailable`, and says so. It only says `AllowanceSpent`
  when under 5 seconds are left, and never says `NoClearMatch` before the finder has heard a clip.
- **Honest labels.** A word is confirmed exactly when it's an anchor, or is between two that are at most
  8 words and 5 seconds apart. A time is confirmed exactly when its range has at most 20 words, and an
  anchor sets at least one end.
- **Honest ranges** and **the way back.** A range is set by the nearest anchors, with a second to spare,
  and a confirmed word's is at most 7 seconds wide. So *if* the book is read in order and the anchors
  are right within a second, no range misses the truth, and a confirmed answer is at most 6 seconds or
  19 words off.
- **No going backward.** With the same anchors, a later time never gives an earlier word. An anchor's
  word gives its time, and its time gives its word.
- **Bounds.** A word is refused just when it's outside the book, and a time just when it's past the
  recording's length. Neither costs any audio. Every word has a byte offset, which leads back to it.
- **Memory.** A call that returns has lost no anchor or heard clip, and a confirmed word or time costs
  nothing to find again. Restoring what `save` gave, with the same text and length, gives an identical
  finder.
- **The same book.** Saved data is refused if its fingerprint of the text or its recording's length
  differs, if it's out of order or out of bounds, or if its anchors contradict one of its waiting
  matches. Any other is accepted, and isn't checked against the audio.
- **Taking in.** A finder gains every saved clip, and every saved anchor for a new word that's in order
  with its own. Any other new anchor is from a waiting match, which only stops waiting if an anchor
  contradicts it or it has no more to give. A refusal changes nothing, and nor does the same data a
  second time in a row. A new finder becomes the one that `restore` would make.
- **No panics.** No call panics, unless memory runs out. An argument outside its type, such as a
  negative allowance, is refused at run time.

## What's only tested
The tests use simulated recordings with introductions, teasers, music, refrains and unread text, and
transcribers that mishear or lie. None uses real speech recognition. Only they show:

- That a search finds its answer at all, that its anchors are true to the recording, and what it costs.
- That text is split into the right words, and that the fingerprint changes just when those do.
- That an everyday phrase, a repeat that's just part of a clip, or a near copy with misheard or missing
  words gives no wrong anchor. The same goes for which of a clip's words and times are believed.
- That a quotation waits for its witness, and that a waiting match serves later requests.
- That the guesses and the choice of clips are good ones, and that an estimate falls at a likely place
  in its range.
- That a search gives up by itself, that asking again then costs nothing, and that small allowances buy
  the clips that their total would.
- That two finders which take turns pay what one would, serve as each other's witnesses and keep each
  other's confirmed words, and that old data still changes nothing after later requests.
- That requests stay quick after thousands of them.

## Limits

### An answer is wrong, though it may be confirmed
A range is only as right as the anchors. A wrong anchor is never taken back, even by a restart, and true
matches that it contradicts are refused. `take_in` spreads it to any finder that has none against it. So
the remedy is to replace the finder on every server, along with what each has stored. These can plant
one:

- **Two passages sound the same, but are printed differently.** They only count as a repeat if they
  differ by up to two changed or missing words within a clip, or by a caption of four words. "23" for
  "twenty-three" counts as two words, and each Chinese or Japanese character as one. For more than that,
  give the finder the text as it's read.
- **An announcement has a long phrase from the book.** A match takes at least 8 words heard right, 14
  Chinese characters (kanji), 24 kana, or a mix in proportion, so an everyday phrase isn't enough.
- **Text is read out of its order.** That may be a teaser from the first pages just before the reading
  begins, a quotation that lasts three minutes or a quarter of the text, or two quotations that are in
  step with each other. It may also be a recap or a teaser in the middle of the book, where a match
  needs no witness if it's about where the pace puts it. A request for a time inside one goes straight
  to it, while a request for a word only meets it by chance.
- **A footnote is read at its marker.** Move such footnotes to their markers in the text, or leave them
  out.
- **A quotation comes late in an introduction,** after half an hour or a tenth of the recording. Answer
  clips in a known introduction with an empty transcript.
- **A mistake happens to fit the book.** A misheard word may be the book's next, or an announcement may
  share three words or characters with the text beside it. That put an anchor over a second off in 1 of
  15,000 simulated recordings. A repeated phrase that's partly dropped, among other mistakes, put one up
  to five seconds off in 8 of 20,000 repeats. The generated tests leave these mistakes out.
- **The recording is replaced by another of just the same length.** `restore` and `take_in` can't notice
  that.

### Some places stay estimates
- A word that isn't read gets an estimate of where it would have been, whose range ends where the search
  found the reading to stop.
- Words inside a repeated passage or a near copy may stay estimates.
- A chapter's heading often stays an estimate at the start of the break before it. Ask for the first
  word after the heading, and start a few seconds early.
- A very short last chapter between two breaks may stay an estimate. Play from the start of its range.
- A word that's misheard in the recording's first or last seconds stays an estimate, since only one clip
  reaches it. Ask for longer clips.
- A time in a break stays an estimate if about 20 words or more are left out there, such as front
  matter, or if the reading beside it is too short to have a witness.
- A time in fast Japanese can stay an estimate that's just over 20 characters wide. Go by the width of
  its range, and not just its label.

### Little or nothing is confirmed
- No word is confirmed in Thai, or in other scripts without spaces apart from Chinese and Japanese.
- Few words are confirmed in an abridgment that has a cut every page. Cuts of whole chapters do no harm.
- A text that's just part of its recording may be missed, unless its reading fills an unbroken tenth of
  it, and lasts two clips and 15 seconds.
- Clips of 5 seconds have few words to spare. With 15% misheard, they missed about one in ten of the
  readings that fill a tenth. Ask for longer clips.
- Transcript times in whole seconds give no anchors, and those clips still count as heard. Spread each
  phrase's words evenly over its span, and replace any finder that has had such times.

### A search can't go on
- A clip that can never be transcribed blocks a search, since each retry asks for it again. After a few
  tries, answer it with an empty transcript in place of `Unavailable`, and the search goes around it.
- After an `Err` from the transcriber, the finder is closed. Restore the last data that you saved.

### Two servers differ
- Both can pay for the same clip, if each asks before it has taken in the other's data.
- Where their anchors disagree, each finder keeps its own, and `take_in` reports nothing. It still gains
  the other's heard clips, so a place that only the other found there may stay an estimate.
- A word at the end of a clip, which the other had confirmed, may not be confirmed after `take_in` if
  their transcripts differ by a few tenths of a second.

## Where things are
To check a change, run `stet prove --thorough`, and then `stet test --thorough --scripts`.

| Files | What they do |
|-|-|
| findmypage.stet, rules/ | They have the calls that Rust sees, and state the rules that those keep. |
| listen_for.stet, unpack.stet | They spend the allowance, and check saved data. |
| next_clip.stet, tries*.stet, goal.stet, pace.stet | They choose where to listen next. |
| words.stet, book.stet, transcript.stet | They turn the book and the transcripts into comparable words. |
| fit.stet, matching.stet, repeats.stet | They find the one passage that a clip fits, and its anchors. |
| search.stet, clips.stet, trust.stet, anchors.stet | They remember what was heard, and decide what to trust. |
| *.tests | Each tests the module of the same name. |
| tests/ | These test whole requests. Any helper that two files use is in tests/helpers/. |
| hosts/rust/, test/hosts.sh | They have the small caller and its tests, and run this page's examples. |
