# Reviews

## 2027-01-07, at fc0c635
Two bugs, neither of them in `take_in`. "The book" below has 90,000 different words, numbered from 0.
It's read at one word every 400 ms and transcribed exactly, in 15-second clips. Each case starts with
a new finder, and a request allows 180 seconds unless it says otherwise.

### What was tried
All through a Rust caller that isn't committed:
- 2,000 generated recordings with introductions, afterwords, music, cut chapters and unread front and
  back matter. No anchor was wrong, and 13 of 26,000 words that were read stayed estimates.
- Collections of short pieces, a recording of part of a text, and real prose that's full of repeats
  (software licenses and a manual).
- Three finders on 500 recordings, mixing requests, restarts and old data. No clip was paid for twice,
  no confirmed word was lost, and nothing changed when data was taken in again.
- Damaged saved data, arguments out of range, extreme lengths, odd characters, transcripts with shifted
  times, two finders with 1,200 waiting matches each, and the commands in README.md.

### Bug 1: a repeated passage is confirmed at the wrong copy, if the copies are printed a little differently
**Input.** Words 36,000 to 36,099 are a copy of words 30,000 to 30,099, and the narrator says just the
same at both. But the first copy prints two numbers in digits (words 30,045 and 30,050), where the
second copy and the transcript spell them out. Request these words in order:

| Word | Really read at | The answer |
|-|-|-|
| 30,048 | 12,019,200 ms | An estimate, between 11,746,200 and 12,013,000 ms |
| 36,048 | 14,419,200 ms | **Confirmed at 12,019,200 ms**, for no audio |
| 33,000 | 13,200,000 ms | An estimate, between 12,010,600 and 12,013,000 ms, with no clear match |

A new finder that's asked for the time 12,019,200 ms confirms word 36,048, for one clip.

The same happens if the copies are spelled alike, but the first has a four-word caption or page header
that isn't read. Insert one before word 30,050, and request word 30,045. Word 36,049 is then confirmed
at 12,018,000 ms, though it's read at 14,418,000 ms.

**Right answer.** The true time, or an estimate whose range has it, as with one number in digits or a
three-word caption. SPEC.md says that the search allows for repeated phrases, and the clip sounds the
same at both places. The book is read in order and the transcript has no mistake, so none of
README.md's limits applies.

**Harm.** A member is sent 40 minutes away with a confirmed label, and the ranges of the 6,000 words
between the copies miss them. That lasts for good, and `take_in` passes it to the other server.

### Bug 2: a request for an unread word beside a long afterword buys the afterword piece by piece
**Input.** Words 0 to 79,999 are read, and the rest are endnotes that aren't. Music follows the reading.
Request an endnote's word, with no limit on audio:

| Music | Word | Clips | Audio | Of that, in the music |
|-|-|-|-|-|
| 10 min | 85,000 | 77 | 19 min | 16 min |
| 30 min | 87,000 | 132 | 33 min | 26 min |
| 60 min | 84,000 | 171 | 43 min | 30 min |

Each ends as an estimate with no clear match. With 180 seconds at a time, the second takes 11 requests,
and the first ten end with `AllowanceSpent`, which README.md says to follow by asking again. An hour of
talk in place of the music, with 15% of words misheard, took up to 300 clips. The start has the same
trouble: with 20 minutes of music, and words 0 to 1,999 unread, word 250 takes 100 clips.

**Right answer.** The same estimate, for a few dozen clips at most. SPEC.md asks for "a few short
transcripts", and README.md says that a search gives up well before a large allowance is spent. In
each recording in the table, a request for a time in the music finds the end of the reading in 23 to
27 clips. No allowance was exceeded.

### For the owner to decide
README.md or NOTES.md names each of these gaps, at least in general. Each was seen to hurt.
1. **Should a footnote that's read at its marker be allowed to spoil a chapter?** Read words 33,000 to
   33,059 just before word 30,000, and request word 30,030. Word 31,500 then gets a range that's ten
   minutes early, for good. It's "text that's read out of its order", but isn't among README.md's
   examples, and is likely to be commoner than they are.
2. **Should `take_in` report a disagreement?** Words 50,000 to 50,149 are also read as a teaser before
   word 45,000. B requests 18,030,000 ms and A finds word 47,000. B takes in A's data without
   complaint, and its range for word 47,000 is still 14 minutes early. The teaser is a settled limit,
   but this is when a server could learn that it needs the remedy. And a finder that had found word
   44,900, and rightly doubted the teaser, confirms it once it takes in B's data.
3. **Is a teaser from the first pages acceptable?** Read words 100 to 174 before word 0, and request word
   50. Its range is 0 to 1 s, though it's read at 50 s, and word 120 is confirmed 70 s early.
4. **Should a saved finder name its recording?** Data for another recording of the same length, whose
   reading starts a minute later, is taken in. Word 30,000 is then confirmed a minute off.
5. **Should an `Err` from the transcriber close the finder?** After one, even `save` fails.
6. **Is it enough that a word which the other found is nearly always free?** If A's transcripts are
   500 ms late and both request word 30,000, B confirms word 30,018. After taking in B's data, A pays
   a clip for it. With clips up to 400 ms off, that hit 20 of 330,000 confirmed words, and one of
   those stayed an estimate.
7. **Should a short last chapter be found?** With two minutes of music before the last 100 words, and
   ten after, word 89,950 stays an estimate that's two minutes early, with no limit on audio.
8. **Are abridgments wanted?** With 300 of every 900 words read, a finder had no anchor after 1,200
   one-clip requests, so every range was the whole recording.
