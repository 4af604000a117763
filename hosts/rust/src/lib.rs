//! Stands in for a server's recording and its speech recognition, so that no audio is needed.
use stet_findmypage::{stet::BoxError, Clip, HeardWord, Transcriber, TranscriberTranscribe};

/// Lets `cargo test` run the program in README.md.
#[cfg(doctest)]
#[doc = include_str!("../../../README.md")]
struct Readme;

const OPENING_MUSIC_MS: i64 = 20_000;
const INTRODUCTION: &str = "Welcome to another evening of stories from the members' library. \
    This one was recorded by a volunteer, who thanks you for listening. Settle in, and we'll begin.";

#[derive(Clone)]
struct Spoken {
    text: String,
    time_ms: i64,
    /// Where the word is in the book's text, if it's from the book.
    byte_offset: Option<usize>,
}

#[derive(Clone, Default)]
pub struct Recording {
    spoken: Vec<Spoken>,
    pub duration_ms: i64,
    /// What the server would have been billed for.
    pub billed_ms: i64,
}

impl Recording {
    pub fn of(book: &str) -> Self {
        let mut recording = Self { duration_ms: OPENING_MUSIC_MS, ..Self::default() };
        for word in INTRODUCTION.split_whitespace() {
            recording.say(word, None);
        }
        for word in book.split_whitespace() {
            recording.say(word, Some(word.as_ptr() as usize - book.as_ptr() as usize));
        }
        recording
    }

    /// Long words take longer to say, and sentences end in a pause.
    fn say(&mut self, word: &str, byte_offset: Option<usize>) {
        self.spoken.push(Spoken { text: word.into(), time_ms: self.duration_ms, byte_offset });
        let pause_ms = if word.ends_with(['.', '?', '!']) { 600 } else { 0 };
        self.duration_ms += 130 + 45 * word.chars().count() as i64 + pause_ms;
    }

    /// When the text at a byte offset is really read.
    pub fn true_ms(&self, byte_offset: usize) -> Option<i64> {
        let is_reached = |word: &&Spoken| word.byte_offset.is_some_and(|at| at <= byte_offset);
        self.spoken.iter().rfind(is_reached).map(|word| word.time_ms)
    }

    /// Where the text that's really being read at a time starts.
    pub fn true_offset(&self, time_ms: i64) -> usize {
        let started = self.spoken.iter().take_while(|word| word.time_ms <= time_ms);
        started.filter_map(|word| word.byte_offset).last().unwrap_or(0)
    }
}

impl Transcriber for Recording {
    /// Gets about one word in seven wrong, and always the same ones.
    fn transcribe(&mut self, clip: Clip) -> Result<TranscriberTranscribe, BoxError> {
        self.billed_ms += clip.length_ms;
        let span = clip.start_ms..clip.start_ms + clip.length_ms;
        let mut heard = Vec::new();
        for word in self.spoken.iter().filter(|word| span.contains(&word.time_ms)) {
            let luck = (word.time_ms as u64 + 1).wrapping_mul(0x9e37_79b9_7f4a_7c15) >> 40;
            let text = match luck % 21 {
                0 => continue,
                1 => "the".into(),
                2 => "um".into(),
                _ => word.text.to_lowercase(),
            };
            let offset_ms = word.time_ms - clip.start_ms + (luck % 100) as i64;
            heard.push(HeardWord { text, offset_ms });
        }
        Ok(TranscriberTranscribe::Heard(heard))
    }
}
