//! Finds passages of a text file in a simulated recording of it, and the text at times in it.
use caller::Recording;
use std::{env, error::Error, fs, process::ExitCode};
use stet_findmypage::{Allowance, Finder, Place, Position};

fn main() -> ExitCode {
    let Err(error) = run() else { return ExitCode::SUCCESS };
    eprintln!("{error}");
    ExitCode::FAILURE
}

const USAGE: &str = "usage: caller BOOK.txt [PASSAGE | --at H:MM:SS]...";
const ALLOWANCE: Allowance = Allowance { total_ms: 180_000, clip_ms: 15_000 };
const WORDS_SHOWN: usize = 8;

fn run() -> Result<(), Box<dyn Error>> {
    let mut args = env::args().skip(1);
    let path = args.next().ok_or(USAGE)?;
    let book = fs::read_to_string(&path).map_err(|error| format!("{path}: {error}"))?;
    let mut recording = Recording::of(&book);
    let mut finder = Finder::new(&book, recording.duration_ms)?;

    while let Some(arg) = args.next() {
        if arg == "--at" {
            show_time(&mut finder, &mut recording, &book, &args.next().ok_or(USAGE)?)?;
        } else {
            show_passage(&mut finder, &mut recording, &book, &arg)?;
        }
    }
    Ok(())
}

fn show_passage(
    finder: &mut Finder,
    recording: &mut Recording,
    book: &str,
    passage: &str,
) -> Result<(), Box<dyn Error>> {
    let offset = book.find(passage).ok_or(format!("{passage:?} isn't in the book"))?;
    let answer = finder.locate(finder.word_from(offset)?, &ALLOWANCE, recording)?;
    let (label, timing) = match answer.position {
        Position::Confirmed(timing) => ("confirmed".into(), timing),
        Position::Estimate(timing) => (format!("estimate ({:?})", answer.ending), timing),
    };
    println!(
        "{passage:?}: {} ({} to {}), {label}, for {} s of audio",
        clock(timing.time_ms),
        clock(timing.earliest_ms),
        clock(timing.latest_ms),
        answer.requested_ms / 1000,
    );
    Ok(())
}

fn show_time(
    finder: &mut Finder,
    recording: &mut Recording,
    book: &str,
    time: &str,
) -> Result<(), Box<dyn Error>> {
    let time_ms = parse_clock(time).ok_or(format!("{time:?} isn't a time, such as 0:01:39"))?;
    let answer = finder.locate_time(time_ms, &ALLOWANCE, recording)?;
    let (label, passage) = match answer.place {
        Place::Confirmed(passage) => ("confirmed".into(), passage),
        Place::Estimate(passage) => (format!("estimate ({:?})", answer.ending), passage),
    };

    // The end is a word's offset too, since a text may have no spaces to stop at.
    let next = passage.word + WORDS_SHOWN;
    let end = if next < finder.word_count()? { finder.offset_of(next)? } else { book.len() };
    let text: Vec<&str> = book[finder.offset_of(passage.word)?..end].split_whitespace().collect();
    println!(
        "{}: {:?}, word {} ({} to {}), {label}, for {} s of audio",
        clock(time_ms),
        text.join(" "),
        passage.word,
        passage.first_word,
        passage.last_word,
        answer.requested_ms / 1000,
    );
    Ok(())
}

/// Reads H:MM:SS, M:SS or a number of seconds.
fn parse_clock(time: &str) -> Option<i64> {
    let parts: Vec<u32> = time.split(':').map(|part| part.parse().ok()).collect::<Option<_>>()?;
    let is_clock = parts.len() <= 3 && parts[1..].iter().all(|&part| part < 60);
    is_clock.then(|| 1000 * parts.iter().fold(0, |seconds, &part| 60 * seconds + i64::from(part)))
}

fn clock(ms: i64) -> String {
    format!("{}:{:02}:{:02}", ms / 3_600_000, ms / 60_000 % 60, ms / 1000 % 60)
}
