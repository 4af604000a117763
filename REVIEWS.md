# Reviews
Bugs 1 to 3 and gap 12 have since been fixed. The owner left the other gaps as they are.

## 2027-01-07, at fc0c635
Two bugs, neither of them in `take_in`. "The book" below has 90,000 different words, numbered from 0.
It's read at one word every 400 ms and transcribed exactly, in 15-second clips. Each case starts with
a new finder, and a request allows 180 seconds unless it says otherwise.

### What was tried
All through a Rust caller that isn't committed:
- 2,000 generated recordings with introductions, afterwords, music, cut chapters and unread front and
  back matter. No anchor was wrong, and 13 of 26,000 words that were read stayed estimates.
- Collections of short pieces, a recording of part of a text, and real prose that's full of repeats
  (software licenses and a manual).
- Three finders on 500 recordings, mixing requests, restarts and old data. No clip was paid for twice,
  no confirmed word was lost, and nothing changed when data was taken in again.
- Damaged saved data, arguments out of range, extreme lengths, odd characters, transcripts with shifted
  times, two finders with 1,200 waiting matches each, and the commands in README.md.

### Bug 1: a repeated passage is confirmed at the wrong copy, if the copies are printed a little differently
**Input.** Words 36,000 to 36,099 are a copy of words 30,000 to 30,099, and the narrator says just the
same at both. But the first copy prints two numbers in digits (words 30,045 and 30,050), where the
second copy and the transcript spell them out. Request these words in order:

| Word | Really read at | The answer |
|-|-|-|
| 30,048 | 12,019,200 ms | An estimate, between 11,746,200 and 12,013,000 ms |
| 36,048 | 14,419,200 ms | **Confirmed at 12,019,200 ms**, for no audio |
| 33,000 | 13,200,000 ms | An estimate, between 12,010,600 and 12,013,000 ms, with no clear match |

A new finder that's asked for the time 12,019,200 ms confirms word 36,048, for one clip.

The same happens if the copies are spelled alike, but the first has a four-word caption or page header
that isn't read. Insert one before word 30,050, and request word 30,045. Word 36,049 is then confirmed
at 12,018,000 ms, though it's read at 14,418,000 ms.

**Right answer.** The true time, or an estimate whose range has it, as with one number in digits or a
three-word caption. SPEC.md says that the search allows for repeated phrases, and the clip sounds the
same at both places. The book is read in order and the transcript has no mistake, so none of
README.md's limits applies.

**Harm.** A member is sent 40 minutes away with a confirmed label, and the ranges of the 6,000 words
between the copies miss them. That lasts for good, and `take_in` passes it to the other server.

### Bug 2: a request for an unread word beside a long afterword buys the afterword piece by piece
**Input.** Words 0 to 79,999 are read, and the rest are endnotes that aren't. Music follows the reading.
Request an endnote's word, with no limit on audio:

| Music | Word | Clips | Audio | Of that, in the music |
|-|-|-|-|-|
| 10 min | 85,000 | 77 | 19 min | 16 min |
| 30 min | 87,000 | 132 | 33 min | 26 min |
| 60 min | 84,000 | 171 | 43 min | 30 min |

Each ends as an estimate with no clear match. With 180 seconds at a time, the second takes 11 requests,
and the first ten end with `AllowanceSpent`, which README.md says to follow by asking again. An hour of
talk in place of the music, with 15% of words misheard, took up to 300 clips. The start has the same
trouble: with 20 minutes of music, and words 0 to 1,999 unread, word 250 takes 100 clips.

**Right answer.** The same estimate, for a few dozen clips at most. SPEC.md asks for "a few short
transcripts", and README.md says that a search gives up well before a large allowance is spent. In
each recording in the table, a request for a time in the music finds the end of the reading in 23 to
27 clips. No allowance was exceeded.

### For the owner to decide
README.md or NOTES.md names each of these gaps, at least in general. Each was seen to hurt.
1. **Should a footnote that's read at its marker be allowed to spoil a chapter?** Read words 33,000 to
   33,059 just before word 30,000, and request word 30,030. Word 31,500 then gets a range that's ten
   minutes early, for good. It's "text that's read out of its order", but isn't among README.md's
   examples, and is likely to be commoner than they are.
2. **Should `take_in` report a disagreement?** Words 50,000 to 50,149 are also read as a teaser before
   word 45,000. B requests 18,030,000 ms and A finds word 47,000. B takes in A's data without
   complaint, and its range for word 47,000 is still 14 minutes early. The teaser is a settled limit,
   but this is when a server could learn that it needs the remedy. And a finder that had found word
   44,900, and rightly doubted the teaser, confirms it once it takes in B's data.
3. **Is a teaser from the first pages acceptable?** Read words 100 to 174 before word 0, and request word
   50. Its range is 0 to 1 s, though it's read at 50 s, and word 120 is confirmed 70 s early.
4. **Should a saved finder name its recording?** Data for another recording of the same length, whose
   reading starts a minute later, is taken in. Word 30,000 is then confirmed a minute off.
5. **Should an `Err` from the transcriber close the finder?** After one, even `save` fails.
6. **Is it enough that a word which the other found is nearly always free?** If A's transcripts are
   500 ms late and both request word 30,000, B confirms word 30,018. After taking in B's data, A pays
   a clip for it. With clips up to 400 ms off, that hit 20 of 330,000 confirmed words, and one of
   those stayed an estimate.
7. **Should a short last chapter be found?** With two minutes of music before the last 100 words, and
   ten after, word 89,950 stays an estimate that's two minutes early, with no limit on audio.
8. **Are abridgments wanted?** With 300 of every 900 words read, a finder had no anchor after 1,200
   one-clip requests, so every range was the whole recording.

## 2027-01-07, second review, at 614c897
One new bug. The code hasn't changed, so bugs 1 and 2 are still open, and the numbers here carry on from
the review above. "The book" and the defaults are as they are there.

### What was tried
Only what that review didn't, through a Rust caller that isn't committed:
- A real book (Newton's *Opticks*), with pauses at its punctuation, a slow narrator, two narrators, chapter
  breaks, misheard words and clips of 5 to 60 seconds. No anchor was wrong after 5,376 requests.
- 1,800 generated cumulative tales, litanies, formulaic lists, plays whose speakers' names aren't read,
  numbered verses and bilingual readings, mixing clip lengths and restarts. No range missed its word.
- Japanese and Chinese, with a time for each character or for each spoken word.
- Chapter headings, unread pull quotes, a text that's only part of its recording, coarse times, and a
  transcriber that always fails at one spot.
- The Rust side: 100,000 finders at once, 3,000 threads with small stacks, and a transcriber that uses
  another finder or panics. Nothing leaked. A finder for the book takes about 11 MB. A panic closes
  just its own finder, as an `Err` does.
- The small caller, on odd arguments and on empty, doubled and CRLF files. `--serde` derives for all of
  `Saved`, but there was no serde here to compile it with.

Bug 2 isn't only at the ends. With ten minutes of music in place of words 40,000 to 40,499, a request
for one of those took 37 to 94 clips.

### Bug 3: in Japanese, an announcer's "thank you" is confirmed as a line of the book, 75 minutes away
**Input.** The text is 240,000 random kanji, except that words 150,000 to 150,010 are ありがとうございました
("thank you"). It's read in order at 150 ms a character, and transcribed exactly. There's a break of 35
seconds before word 120,000, which is music but for an announcement that starts 15 seconds in:
これで前半を終わります。お聞きいただき、ありがとうございました。("That ends the first half. Thank you for
listening.") Make these requests in order, the last with no limit on audio:

| Request | The truth | The answer |
|-|-|-|
| Word 120,000 | 18,035,000 ms | An estimate, between 17,998,850 and 18,018,700 ms, with no clear match |
| Word 150,005 | 22,535,750 ms | **Confirmed at 18,018,450 ms**, for no audio |
| Word 135,000 | 20,285,000 ms | An estimate, between 17,998,850 and 18,018,700 ms, with no clear match |
| 20,285,000 ms | Word 135,000 | **Confirmed as word 150,015** |

The answers are the same whether the announcement has a time for each character or for each spoken
word. A first request for a time in the announcement does the same harm, and so did one for every
tenth word from 119,930 to 120,050.

It isn't just this phrase. With one program's Japanese messages as the text and another's as the
recording, 8 of 100 clips matched, and one was trusted at once. The same two programs gave no match in
German or Chinese. Such messages are more formulaic than a novel, so that rate may be high.

**Right answer.** The true times, which it gives if the book doesn't have the phrase, or if the book and
the announcement are in English and share "thank you very much for listening". SPEC.md says that the
search allows for repeated phrases, and README.md offers Japanese. NOTES.md does count each character
as a word, but this is one everyday expression that takes under two seconds to say. Nothing is quoted or
read out of order, and the text that shares it isn't beside the announcement, so none of README.md's
limits applies.

**Harm.** The ranges of 30,000 characters, an eighth of the book, miss them by up to 75 minutes, and
members get wrong confirmed answers in both directions. That lasts for good, and `take_in` passes it on.

### For the owner to decide
Each of these follows from a rule in README.md or NOTES.md, and each was seen to hurt.

9. **Should a quotation in a long introduction be trusted?** Put 45 minutes of talk before the book, which
   quotes words 6,000 to 6,049 from minute 35, and request 2,110,000 ms. Word 6,025 is then confirmed 50
   minutes early, and the ranges of the first 6,000 words miss them, for good. At minute 25 it's rightly
   doubted. README.md doesn't say that the protection ends after half an hour, or a tenth of the recording.
10. **Should a search go around a clip that always fails?** Answer `Unavailable` for any clip that has
    595,000 ms, and request word 1,000, which is read three minutes earlier. Twenty requests each paid
    for the same witness clip, and the range was still the whole recording. Any other witness would do.
11. **Should the start of a chapter be confirmed?** It's a likely request. Let words 30,000 and 30,001 be
    "Chapter Eleven", with 20 seconds of music before them and a pause of 1.6 seconds after. Word 30,000
    takes 7 clips, and stays an estimate that's 20 seconds early. If the book prints "11" and the
    transcript spells it out, a heading after a break of just 3 seconds stayed an estimate, 29 times of 29.
12. **Should a story be found in an anthology's recording?** The text is 9,000 words, read in the first
    hour of ten. Word 7,657 ends with no clear match after 21 clips, 7.7 hours off, with the whole
    recording as its range. So did 9 of 20 first requests. A request for word 100 first would cure it.
13. **Should a server be told that its transcripts' times are no use?** If they're cut to whole seconds,
    which is "right within a second", word 30,000 takes 22 clips and gives no anchor. Those clips count as
    heard, so after the transcriber is mended, the request still gives up without listening.
14. **Is 20 words the right range for a time in Japanese?** At 8 characters a second, and a time for every
    three or so, 32 of 99 times in plain reading stayed estimates, with exact transcripts.
