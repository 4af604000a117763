//! Finds passages of a text file in a simulated recording of it.
use caller::Recording;
use std::{env, error::Error, fs, process::ExitCode};
use stet_findmypage::{Allowance, Finder, Position};

fn main() -> ExitCode {
    let Err(error) = run() else { return ExitCode::SUCCESS };
    eprintln!("{error}");
    ExitCode::FAILURE
}

fn run() -> Result<(), Box<dyn Error>> {
    let args: Vec<String> = env::args().skip(1).collect();
    let (path, passages) = args.split_first().ok_or("usage: caller BOOK.txt PASSAGE...")?;
    let book = fs::read_to_string(path).map_err(|error| format!("{path}: {error}"))?;
    let mut recording = Recording::of(&book);
    let mut finder = Finder::new(&book, recording.duration_ms)?;

    for passage in passages {
        let offset = book.find(passage).ok_or(format!("{passage:?} isn't in the book"))?;
        let word = finder.word_from(offset)?;
        let answer = finder.locate(word, &Allowance::with_defaults(180_000), &mut recording)?;
        let (label, timing) = match answer.position {
            Position::Confirmed(timing) => ("confirmed".into(), timing),
            Position::Estimate(timing) => (format!("estimate ({:?})", answer.ending), timing),
        };
        println!(
            "{passage:?}: {} ({} to {}), {label}, for {} s of audio",
            clock(timing.time_ms),
            clock(timing.earliest_ms),
            clock(timing.latest_ms),
            answer.requested_ms / 1000,
        );
    }
    Ok(())
}

fn clock(ms: i64) -> String {
    format!("{}:{:02}:{:02}", ms / 3_600_000, ms / 60_000 % 60, ms / 1000 % 60)
}
