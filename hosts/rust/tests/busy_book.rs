use std::time::{Duration, Instant};
use stet_findmypage::*;

const WORDS: usize = 90_000;

/// Reads the first 100 of every 300 words, at 400 ms a word. No two of its matches bear each other
/// out, so they all wait for a witness, which gives a finder the most to remember.
struct Abridged;

impl Transcriber for Abridged {
    fn transcribe(&mut self, clip: Clip) -> Result<TranscriberTranscribe, stet::BoxError> {
        let beats = (clip.start_ms + 399) / 400..(clip.start_ms + clip.length_ms + 399) / 400;
        let heard = beats.map(|beat| HeardWord {
            text: format!("w{}", beat / 100 * 300 + beat % 100),
            offset_ms: 400 * beat - clip.start_ms,
        });
        Ok(TranscriberTranscribe::Heard(heard.collect()))
    }
}

#[test]
fn requests_stay_quick_after_thousands_of_them() {
    let book: String = (0..WORDS).map(|word| format!("w{word} ")).collect();
    let duration_ms = 400 * WORDS as i64 / 3;
    let mut finder = Finder::new(&book, duration_ms).unwrap();
    let one_clip = Allowance::with_defaults(15_000);
    let mut times = Vec::new();
    for request in 0..2500 {
        let started = Instant::now();
        let answer = finder.locate(request * 7919 % WORDS, &one_clip, &mut Abridged).unwrap();
        if answer.requested_ms > 0 {
            times.push(started.elapsed());
        }
    }

    // The quickest of many requests says little about how busy the machine is.
    let quickest = |times: &[Duration]| *times.iter().min().unwrap();
    let (early, late) = (quickest(&times[..200]), quickest(&times[times.len() - 200..]));
    assert!(late < 4 * early, "{early:?} at first, and {late:?} in the end");

    let asked_by_time = (0..200).filter_map(|request| {
        let started = Instant::now();
        let answer = finder.locate_time(request * 59_999, &one_clip, &mut Abridged).unwrap();
        (answer.requested_ms > 0).then(|| started.elapsed())
    });
    let by_time = asked_by_time.min().unwrap();
    assert!(by_time < 4 * early, "{early:?} at first, and {by_time:?} for a time in the end");

    let saved = finder.save().unwrap();
    assert!(saved.doubtful.len() > 2000);
    assert_eq!(Finder::restore(&book, duration_ms, &saved).unwrap().save().unwrap(), saved);
}
