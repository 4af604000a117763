# Notes

## Open questions about the spec
- **Is it worth more audio to be safer from recaps and teasers?** A match is trusted by itself if
  it's about where the pace puts it, away from the ends. In simulated books with a recap before each
  chapter, nearly half got a wrong anchor within three requests, up to ten minutes off. Asking for a
  witness to every match cut that to an eighth, and three minutes, for 28% more audio in all books.
  Neither stops a teaser from the first 300 words, just before the reading, from being confirmed.
- **May a wrong anchor be taken back?** Never, for now, so the true matches that it contradicts are
  refused until the server makes a new finder. Letting them outvote it would weaken rule 6.
- **Should clips that gave no anchor be remembered?** They aren't, nor are doubtful matches. So an
  allowance that's too small to get past an introduction, or to reach a witness, pays for the same
  clips on every request. Remembering them would deny a misheard clip its second chance.
- **Are abridged recordings to be supported?** Cuts of whole chapters are. With a cut every hundred
  words or so, no two matches are in step, and most requests get an estimate.
- **Which languages are to be supported?** Thai, Lao, Khmer and Burmese aren't: a phrase without
  spaces counts as one word, and matches no transcript. Splitting it would renumber the words.
- **Does "two passages" mean anywhere in the book, or only between the nearest anchors?** It's
  taken to mean anywhere, which is the safer reading. So a place deep inside a refrain stays an
  estimate, even where the anchors around it leave only one of its copies.
- **Is the allowance for one request or for a whole book?** It's for one request. Each answer says
  how much audio was requested, so that a server can keep a longer budget of its own.
- **When is a position confirmed?** When its word is a trusted anchor, or lies between two that are
  at most 8 words and 5 seconds apart, since a transcriber may never get a certain name right.
- **Should saved anchors say which text and word numbering they're for?** They don't, so `restore`
  can't notice an edited text, or a change in how words are split. That's left to the server. With
  500 words added at the front of a book, a restored finder confirmed a time three minutes off.
- **Should an `Err` from the transcriber close the finder?** It does, and unsaved anchors are lost,
  since that's how a call from Rust is aborted. A wrapper in Rust could turn it into `Unavailable`.

## Rules that must always hold
1. **Order.** Trusted anchors always increase in both word position and time.
2. **No coin tosses.** A clip that fits two passages equally well never becomes an anchor. Every
   anchor that a search adds is a word that was heard, at that time, in a clip that matched.
3. **Allowance.** The total audio requested stays within the allowance.
4. **Honest labels.** A position that hasn't been confirmed is labeled an estimate.
5. **Honest ranges.** The time is inside its range, and the range is inside the recording and only
   as narrow as the trusted anchors make it. A word that's an anchor gets that anchor's time.
6. **Memory.** An anchor is never lost, and a place that has been confirmed costs nothing to find
   again. Saving and restoring a finder's anchors changes none of its answers.
7. **No panics.** No book, request or transcript makes a call panic, which would close the finder.

## Other rules
- Words are compared without case, accents, Hebrew or Arabic vowel points, or apostrophes, and a
  hyphen separates two words. Each Chinese or Japanese character is a word, along with any voicing
  mark. "12" and "twelve" differ, like any misheard word.
- A byte offset inside a word leads to the next word.
- A clip is 5 to 60 seconds long, or the whole of a shorter recording. The last clip of a search may
  be cut down to what's left of the allowance, but under 5 seconds of it goes unspent.
- A clip counts against the allowance even if the transcriber is unavailable. The search then ends,
  and isn't retried.
- A clip needs about eight words heard right to match, and about three more than any other passage
  would explain. Places up to five words apart are one passage, but a tie between them is refused.
- Only words heard right in a run of three or more timed words become anchors. A word has no time if
  that's outside its clip, out of order or under 50 ms from a neighbor's, and a transcript of over 20
  words a second is ignored. Spaces and punctuation are no neighbors.
- Words at either end of a run aren't anchored if the book has an unheard copy within three words
  beyond it, or if a pause cuts one or two of them off from the rest.
- Words aren't anchored if the book has an unheard copy of them nearby, and the transcript has a long
  enough silence for them to have been that copy.
- A transcript's times are taken to be right within a second. A match that disagrees with a trusted
  anchor by more is dropped, and the anchor stays.
- A match may be a quotation if it could only be reached by skipping text, or if the text on just one
  side of it would take twice its time and three minutes more. It's trusted once an anchor nearby is
  in step with it, or another clip three minutes away is (a quarter of a short recording).
- In a recording of half an hour or more, that also goes for a match in the first or last tenth (half
  an hour at most), unless there's an anchor nearer to that end. So a first request there takes two
  clips or more.
- Text that the narrator leaves out gives an estimate of where it would have been. A gap of under 8
  words can't be told from mishearing, and is confirmed.
- A search gives up when it has run out of promising clips, even with allowance left. It looks for
  witnesses to at most eight waiting matches at a time. Only anchors are remembered, so asking again
  for a word that can't be confirmed costs audio again.
