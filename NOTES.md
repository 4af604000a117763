# Notes

## Open questions about the spec
- **Is four words' worth enough for near copies?** It covers the ticket's differences and little more,
  so a year in digits, which is said as three words, can still win for the wrong copy. Covering more
  would refuse more clips in ordinary books, above all short ones, and beside true refrains.

## Rules that must always hold
1. **Order.** Trusted anchors always increase in both word position and time.
2. **No coin tosses.** A clip that fits two passages equally well never becomes an anchor. Nor does a
   near copy or a short everyday phrase, within README.md's limits, give an anchor at the wrong place.
   Every anchor that a search adds is a word that was heard, at that time, in a clip that matched, in
   that request or an earlier one, by this finder or one whose data it took in.
3. **Allowance.** The total audio requested stays within the allowance.
4. **Honest labels.** A word's position is confirmed when the word is a trusted anchor, or lies
   between two that are at most 8 words and 5 seconds apart. A time's place is confirmed when its
   range has at most 20 words, and an anchor sets at least one end. Any other is labeled an estimate.
5. **Honest ranges.** A word's time is inside its range, which is inside the recording and only as
   narrow as the trusted anchors make it. A word that's an anchor gets that anchor's time.
6. **Memory.** An anchor is never lost, and a place that has been confirmed costs nothing to find
   again. Saving and restoring changes no later answer, and no clip that's requested.
7. **The same book.** What was saved is never restored or taken in for other words, or for a recording
   of another length. Taking in refuses just what restoring does, for the same reason.
8. **Paid once.** A finder never pays again for a clip whose transcript it has had, even an empty one,
   or for one that's heard in data that it took in.
9. **No panics.** No book, request or transcript makes a call panic, which would close the finder.
10. **The way back.** A time's range runs from the last anchor that's at least a second before it, to
    the word before the first that's over a second after it, or else to that end of the book. If the
    book is read in order and the anchors are right within a second, it has the word being read.
11. **No going backward.** A time's word is in its range. It's never before an anchor that has been
    reached, and is before every other, unless it's the first word. So an anchor's time gives that
    anchor's word. With the same anchors, a later time never gives an earlier word.
12. **Taking in.** It requests no audio, and the finder loses none of its own anchors or heard clips.
    A call that's refused leaves the finder as it was. Taking in the same data a second time, or what
    the finder has just saved, changes nothing. A new finder becomes the one that restoring would give.

These hold for any mix of requests for words, requests for times and taking in, which share all that
a finder learns.

## Other rules
- "Two passages" means anywhere in the book, and not just between the nearest anchors. So a place
  deep inside a refrain stays an estimate, even where the anchors leave only one of its copies.
- The allowance is for one request. A server can keep a longer budget from what each answer reports.
- Words are compared without case, accents, Hebrew or Arabic vowel points, or apostrophes, and a
  hyphen separates two words. Each Chinese or Japanese character is a word, along with any voicing
  mark. "12" and "twelve" differ, like any misheard word.
- A byte offset inside a word leads to the next word. A word's own offset leads back to it.
- The word being read at a time is the last one that the narrator has started, or else the first.
- Between anchors, a time's word is in proportion if the pace there is steady. If it isn't, the word
  is counted from the nearer anchor, but not past halfway to another.
- A clip is 5 to 60 seconds long, or the whole of a shorter recording. The last clip of a search may
  be cut down to what's left of the allowance, but under 5 seconds of it goes unspent.
- A clip counts against the allowance even if the transcriber is unavailable. The search then ends,
  and the clip hasn't been heard, so a later request may ask for it again.
- A clip needs about eight words heard right to match, and four more than any other passage would
  explain. Places up to five words apart are one passage, but a tie between them is refused.
- Only words heard right in a run of three or more timed words become anchors. A word has no time if
  that's outside its clip, out of order or under 50 ms from a neighbor's, and a transcript of over 20
  words a second is ignored. Spaces and punctuation are no neighbors.
- Words at either end of a run aren't anchored if the book has an unheard copy within three words
  beyond it, or if a pause cuts one or two of them off from the rest.
- Words aren't anchored if the book has an unheard copy of them nearby, and the transcript has a long
  enough silence for them to have been that copy.
- A transcript's times are taken to be right within a second. A match that disagrees with a trusted
  anchor by more is dropped, and the anchor stays.
- A match is trusted with no witness if it's about where the pace puts it, away from the ends, whether
  a word or a time was asked for. Asking for a witness to every match would cost about 30% more audio,
  and leave as many wrong ranges.
- A match may be a quotation if it could only be reached by skipping text, or if the text on just one
  side of it would take twice its time and three minutes more. It's trusted once an anchor nearby is
  in step with it, or another clip three minutes away is. If it's less, a quarter of the recording will
  do, or of the time that the whole text would take at the match's pace.
- In a recording of half an hour or more, that also goes for a match in the first or last tenth (half
  an hour at most), unless there's an anchor nearer to that end. So a first request there takes two
  clips or more.
- Text that the narrator leaves out gives an estimate of where it would have been. A gap of under 8
  words can't be told from mishearing, and is confirmed.
- Successive requests for one word or time, with one clip length and allowances that are multiples of
  it, request just the clips that one request with their total would.
- A search for a time listens there first, unless a waiting match of its own or one that spans the
  time needs a witness. It then steps outward on both sides, and closes in on where the reading stops.
- A search for a word tries its guesses, steps outward from the likeliest, and then closes in on where
  the reading stops on each side. Once 16 heard clips lie between its nearest anchors, it closes in
  straight after the likeliest guess.
- While a finder has no anchor, a search for a word or a time doesn't give up until a clip has been
  heard in each twentieth of the recording. A recording of under 20 clips has a part for each clip.
- Giving up on one time doesn't make the times near it free. Each may pay for clips of its own.
- A clip isn't requested if a heard one is at least as long, and starts within a quarter of its own
  length. But one that misses the guessed time, or an end of the recording, doesn't stand in for one
  that has it. So a misheard word's second chance is a clip that starts elsewhere, or a longer one.
- A search ends with no clear match when nothing promising is left unheard, whatever is left of its
  allowance, and then asking again costs nothing. If what's left only pays for a shorter clip, it
  also ends so when no such clip is promising, though a full one may still be.
- A match waits for its witness until it's trusted or contradicted. A search follows up at most eight
  at a time: those from requests for its own word, and then the nearest others. Another word's match
  is followed up after the guesses, unless it spans the word. The same goes for a time, whose matches
  are saved under the word that the anchors then gave for it.
- Saved anchors, clips and waiting matches are refused if they're out of order or out of bounds, and
  so is a waiting match that a saved anchor contradicts. A negative number, or a match of under three
  words, is refused as an invalid argument.
- Taking in adds the other's anchors first. Then each waiting match, from either side, is trusted if
  an anchor or a match from either side is its witness, and dropped if an anchor contradicts it.
- Where two finders disagree, each keeps its own anchors. One that's out of order with them, or is
  for the same word, is left out. Taking in still succeeds, and reports nothing.
- Matches that are taken in count as the newest, and keep the word whose request paid for them. One
  that's already waiting here for the same word isn't added again.
- What's taken in may give a search that had given up new places to try, so asking again may pay.
