# Notes

## Rules that must always hold
These hold for any mix of requests for words, requests for times and taking in. The claims that state
a rule have its name in bold in their comments.

1. **Order.** Trusted anchors always increase in both word position and time.
2. **No coin tosses.** A clip that fits two passages equally well never becomes an anchor. Nor does a
   near copy or a short everyday phrase, within README.md's limits, give an anchor at the wrong place.
   Every anchor that a search adds is a word that was heard, at that time, in a clip that matched, in
   that request or an earlier one, by this finder or one whose data it took in.
3. **Allowance.** The total audio that a request asks for stays within its allowance.
4. **Honest labels.** A word's position is confirmed when the word is a trusted anchor, or lies
   between two that are at most 8 words and 5 seconds apart. A time's place is confirmed when its
   range has at most 20 words, and an anchor sets at least one end. Any other is labeled an estimate.
5. **Honest ranges.** A word's time is inside its range, which is inside the recording and only as
   narrow as the trusted anchors make it. A word that's an anchor gets that anchor's time.
6. **Memory.** An anchor or a heard clip is never lost, and a place that has been confirmed costs
   nothing to find again. Saving and restoring changes no later answer, and no clip that's requested.
7. **The same book.** What was saved is never restored or taken in for other words, or for a recording
   of another length. Taking in refuses just what restoring does, for the same reason.
8. **Paid once.** A finder never pays again for a clip whose transcript it has had, even an empty one,
   or for one that's heard in data that it took in.
9. **No panics.** No book, request or transcript makes a call panic, which would close the finder.
10. **The way back.** A time's range runs from the last anchor that's at least a second before it, to
    the word before the first that's over a second after it, or else to that end of the book. If the
    book is read in order and the anchors are right within a second, it has the word being read.
11. **No going backward.** A time's word is in its range. It's never before an anchor that has been
    reached, and is before every other, unless it's the first word. So an anchor's time gives that
    anchor's word. With the same anchors, a later time never gives an earlier word.
12. **Taking in.** It requests no audio, and a call that's refused leaves the finder as it was. Taking
    in the same data a second time, or what the finder has just saved, changes nothing. A new finder
    becomes the one that restoring would give.

## Other rules

### Words and answers
- Words are compared without case, accents, Hebrew or Arabic vowel points, or apostrophes, and a
  hyphen separates two words. Each Chinese or Japanese character is a word, along with any voicing
  mark. "12" and "twelve" differ, like any misheard word.
- A byte offset inside a word leads to the next word.
- Between anchors, a time's word is in proportion if the pace there is steady. If it isn't, the word
  is counted from the nearer anchor, but not past halfway to another.
- Unread text of under 8 words can't be told from mishearing, and is confirmed.

### Matching a clip
- A match needs both the least words heard right that README.md gives for each script, and a fit that's
  still worth eight words once its mistakes are taken off. It also has to beat every other passage by
  four words' worth, anywhere in the book, even where the anchors leave only one copy of a refrain.
  Places up to five words apart are one passage, but a tie between them is refused.
- Only words heard right in a run of three or more timed words become anchors. A word has no time if
  that's outside its clip, out of order or under 50 ms from a neighbor's, and a transcript of over 20
  words a second is ignored. Spaces and punctuation are no neighbors.
- Words aren't anchored if they could be a copy that wasn't heard. That goes for words at either end
  of a run that have one within three words beyond it, and for any that have one nearby, if the
  transcript has a long enough silence for it. Nor are one or two that a pause cuts off from their run.

### Waiting matches
- A match waits for a witness if it may be a quotation, which is so if:
  - it could only be reached by skipping text;
  - the text on just one side of it would take twice its time and three minutes more; or
  - it's in the first or last tenth (half an hour at most) of a recording of half an hour or more, and
    no anchor is nearer to that end.
- It waits until an anchor contradicts it, or it has a witness that's in step with it: an anchor nearby,
  or another match three minutes away. If it's less, a quarter of the recording will do, or of the time
  that the whole text would take at the match's pace.
- A search follows up at most eight at a time: those from requests for its own word, and then the
  nearest others. Its own, and those that span its word or time, come before the guesses, and the rest
  after them. A request for a time counts as one for the word that the anchors then gave for it.

### Choosing clips
- A search for a word tries its guesses, steps outward from the likeliest, and then closes in on where
  the reading stops on each side. Once 16 heard clips lie between its nearest anchors, it closes in
  straight after the likeliest guess.
- A search for a time listens there first. It then steps outward on both sides, and closes in on where
  the reading stops. Giving up on one time doesn't make the times near it free.
- While a finder has no anchor, neither search gives up until a clip has been heard in each twentieth of
  the recording. A recording of under 20 clips has a part for each clip.
- A clip isn't requested if a heard one is at least as long, and starts within a quarter of its own
  length. But one that misses the guessed time, or an end of the recording, doesn't stand in for one
  that has it. So a misheard word's second chance is a clip that starts elsewhere, or a longer one.
- A recording that's shorter than a clip is requested whole. The last clip of a search may be cut down
  to what's left of the allowance, but under 5 seconds of it goes unspent. A clip counts against the
  allowance even if the transcriber is unavailable.
- A search ends with no clear match when nothing promising is left unheard, whatever is left of its
  allowance. If what's left only pays for a shorter clip, it also ends so when no such clip is
  promising, though a full one may still be.
- Successive requests for one word or time, with one clip length and allowances that are multiples of
  it, request just the clips that one request with their total would.

### Saved data
- A negative number in saved data, or a match of under three words, is refused as an invalid argument.
- Taking in adds the other's anchors first, apart from any for a word that already has one. The other's
  waiting matches then count as the newest, and keep the word whose request paid for them, but one
  that's already waiting for the same word isn't added again. Each match from either side is judged by
  the anchors and matches of both. A search that had given up may then have new places to try.
