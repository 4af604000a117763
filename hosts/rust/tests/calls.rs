use caller::Recording;
use std::{sync::Mutex, thread};
use stet_findmypage::*;

const BOOK: &str = include_str!("../ferry.txt");
const ALLOWANCE: Allowance = Allowance { total_ms: 180_000, clip_ms: 15_000 };

fn start() -> (Finder, Recording) {
    let recording = Recording::of(BOOK);
    (Finder::new(BOOK, recording.duration_ms).unwrap(), recording)
}

/// Finds a passage, and checks the answer against the true time and the bill.
fn find(finder: &mut Finder, recording: &mut Recording, offset: usize) -> Answer {
    let billed_before = recording.billed_ms;
    let answer = finder.locate(finder.word_from(offset).unwrap(), &ALLOWANCE, recording).unwrap();
    assert_eq!(answer.requested_ms, recording.billed_ms - billed_before);
    assert!(answer.requested_ms <= ALLOWANCE.total_ms);

    let (Position::Confirmed(timing) | Position::Estimate(timing)) = &answer.position;
    let true_ms = recording.true_ms(offset).unwrap();
    assert!((timing.earliest_ms..=timing.latest_ms).contains(&true_ms), "{answer:?} {true_ms}");
    answer
}

/// Finds the place at a time, and checks the answer against the true word and the bill.
fn open_at(finder: &mut Finder, recording: &mut Recording, time_ms: i64) -> TimeAnswer {
    let billed_before = recording.billed_ms;
    let answer = finder.locate_time(time_ms, &ALLOWANCE, recording).unwrap();
    assert_eq!(answer.requested_ms, recording.billed_ms - billed_before);
    assert!(answer.requested_ms <= ALLOWANCE.total_ms);

    let (Place::Confirmed(passage) | Place::Estimate(passage)) = &answer.place;
    let true_word = finder.word_from(recording.true_offset(time_ms)).unwrap();
    let range = passage.first_word..=passage.last_word;
    assert!(range.contains(&true_word), "{answer:?} {true_word}");
    answer
}

#[test]
fn a_passage_is_confirmed_and_then_remembered() {
    let (mut finder, mut recording) = start();
    let offset = BOOK.find("Marta told him").unwrap();
    let first = find(&mut finder, &mut recording, offset);
    assert!(matches!(first.position, Position::Confirmed(_)));
    assert_eq!(find(&mut finder, &mut recording, offset), Answer { requested_ms: 0, ..first });
}

#[test]
fn saved_anchors_outlive_a_restart_with_the_same_book() {
    let (mut finder, mut recording) = start();
    let offset = BOOK.find("Marta told him").unwrap();
    let first = find(&mut finder, &mut recording, offset);
    assert_eq!(first.ending, Ending::Found);
    let saved = finder.save().unwrap();
    drop(finder);

    let corrected = Finder::restore(&format!("Preface. {BOOK}"), recording.duration_ms, &saved);
    assert!(matches!(corrected, Err(stet::Error::Failed(Problem::OtherText))));
    let longer = Finder::restore(BOOK, recording.duration_ms + 1, &saved);
    assert!(matches!(longer, Err(stet::Error::Failed(Problem::OtherRecording))));

    let mut restored = Finder::restore(BOOK, recording.duration_ms, &saved).unwrap();
    assert_eq!(find(&mut restored, &mut recording, offset), Answer { requested_ms: 0, ..first });
}

#[test]
fn a_search_carries_on_over_restarts_a_clip_at_a_time() {
    let (mut at_once, mut recording) = start();
    let whole = at_once.locate(0, &ALLOWANCE, &mut recording).unwrap();
    assert!(whole.requested_ms > 15_000);

    let (finder, mut recording) = start();
    let mut saved = finder.save().unwrap();
    for _ in 0..12 {
        let mut finder = Finder::restore(BOOK, recording.duration_ms, &saved).unwrap();
        finder.locate(0, &Allowance::with_defaults(15_000), &mut recording).unwrap();
        saved = finder.save().unwrap();
    }
    assert_eq!(recording.billed_ms, whole.requested_ms);
    assert_eq!(saved, at_once.save().unwrap());

    saved.heard.reverse();
    let damaged = Finder::restore(BOOK, recording.duration_ms, &saved);
    assert!(matches!(damaged, Err(stet::Error::Failed(Problem::BadClip(1)))));
}

#[test]
fn every_word_of_the_story_is_inside_its_range() {
    for word in BOOK.split_whitespace() {
        let (mut finder, mut recording) = start();
        find(&mut finder, &mut recording, word.as_ptr() as usize - BOOK.as_ptr() as usize);
    }
}

#[test]
fn every_second_of_the_recording_has_its_word_inside_its_range() {
    for time_ms in (0..=start().1.duration_ms).step_by(1000) {
        let (mut finder, mut recording) = start();
        let first = open_at(&mut finder, &mut recording, time_ms);
        let mut restored =
            Finder::restore(BOOK, recording.duration_ms, &finder.save().unwrap()).unwrap();
        assert_eq!(restored.recall_time(time_ms).unwrap(), first.place);
        let again = open_at(&mut restored, &mut recording, time_ms);
        assert_eq!(again, TimeAnswer { requested_ms: 0, ..first });
    }
}

#[test]
fn the_middle_of_the_song_is_an_estimate_if_no_clip_reaches_the_prose() {
    let short_clips = Allowance { clip_ms: 8000, ..ALLOWANCE };
    for (offset, _) in BOOK.match_indices("the longest way across") {
        let (mut finder, mut recording) = start();
        let word = finder.word_from(offset).unwrap();
        let answer = finder.locate(word, &short_clips, &mut recording).unwrap();
        assert!(matches!(answer.position, Position::Estimate(_)), "{answer:?}");
    }
}

#[test]
fn members_who_ask_at_once_pay_for_one_search() {
    let offset = BOOK.find("Marta told him").unwrap();
    let (mut alone, mut recording) = start();
    let one_search_ms = find(&mut alone, &mut recording, offset).requested_ms;

    let shared = Mutex::new(start().0);
    let paid_ms: i64 = thread::scope(|scope| {
        let ask = || find(&mut shared.lock().unwrap(), &mut recording.clone(), offset);
        let members: Vec<_> = (0..8).map(|_| scope.spawn(ask)).collect();
        members.into_iter().map(|member| member.join().unwrap().requested_ms).sum()
    });
    assert_eq!(paid_ms, one_search_ms);
}

#[test]
fn readers_and_listeners_who_ask_at_once_pay_for_no_clip_twice() {
    let (finder, recording) = start();
    let shared = Mutex::new(finder);
    let ask = |member: i64| {
        let (finder, recording) = (&mut shared.lock().unwrap(), &mut recording.clone());
        match member % 2 {
            0 => find(finder, recording, 500 * (member as usize / 4)).requested_ms,
            _ => open_at(finder, recording, 40_000 * (member / 4)).requested_ms,
        }
    };
    let paid_ms: i64 = thread::scope(|scope| {
        let members: Vec<_> = (0..16).map(|member| scope.spawn(move || ask(member))).collect();
        members.into_iter().map(|member| member.join().unwrap()).sum()
    });
    let heard = shared.lock().unwrap().save().unwrap().heard;
    assert_eq!(paid_ms, heard.iter().map(|clip| clip.length_ms).sum());
}

#[test]
fn servers_that_take_in_each_others_data_at_once_lose_no_work() {
    let stored = [(); 2].map(|_| Mutex::new(start().0.save().unwrap()));
    let serve = |server: usize| {
        let (mut finder, mut recording) = start();
        let offsets = BOOK.match_indices(" the ").map(|(offset, _)| offset + 1);
        let mut found = Vec::new();
        for offset in offsets.skip(server).step_by(2) {
            let theirs = stored[1 - server].lock().unwrap().clone();
            finder.take_in(&theirs).unwrap();
            if find(&mut finder, &mut recording, offset).ending == Ending::Found {
                found.push(offset);
            }
            *stored[server].lock().unwrap() = finder.save().unwrap();
        }
        found
    };
    let found = thread::scope(|scope| {
        [0, 1].map(|server| scope.spawn(move || serve(server))).map(|server| server.join().unwrap())
    });

    let (mut restarted, mut recording) = start();
    for saved in &stored {
        restarted.take_in(&saved.lock().unwrap()).unwrap();
    }
    assert!(found.iter().all(|offsets| !offsets.is_empty()));
    for offset in found.concat() {
        assert_eq!(find(&mut restarted, &mut recording, offset).ending, Ending::Found);
    }
    assert_eq!(recording.billed_ms, 0);

    let longer = Finder::new(BOOK, recording.duration_ms + 1).unwrap().save().unwrap();
    let refused = restarted.take_in(&longer);
    assert!(matches!(refused, Err(stet::Error::Failed(Problem::OtherRecording))));
    assert!(restarted.recall(0).is_ok());
}

struct Down;

impl Transcriber for Down {
    fn transcribe(&mut self, _: Clip) -> Result<TranscriberTranscribe, stet::BoxError> {
        Ok(TranscriberTranscribe::Unavailable)
    }
}

#[test]
fn an_outage_gives_an_estimate_and_the_finder_still_works() {
    let (mut finder, mut recording) = start();
    let answer = finder.locate(200, &ALLOWANCE, &mut Down).unwrap();
    assert!(matches!(answer.position, Position::Estimate(_)));
    assert_eq!(answer.ending, Ending::TranscriberUnavailable);
    assert_eq!(finder.locate(200, &ALLOWANCE, &mut recording).unwrap().ending, Ending::Found);
}

struct Broken;

impl Transcriber for Broken {
    fn transcribe(&mut self, _: Clip) -> Result<TranscriberTranscribe, stet::BoxError> {
        Err("the disk is gone".into())
    }
}

#[test]
fn an_error_in_place_of_an_answer_closes_the_finder() {
    let (mut finder, _) = start();
    let Err(stet::Error::Call(error)) = finder.locate(200, &ALLOWANCE, &mut Broken) else {
        panic!("the error should come back")
    };
    assert!(error.handles_closed);
}

#[test]
fn bad_arguments_are_refused_and_cost_nothing() {
    let (mut finder, mut recording) = start();
    let outside = finder.locate(9999, &ALLOWANCE, &mut recording);
    assert!(matches!(outside, Err(stet::Error::Failed(Problem::OutsideBook))));
    let late = finder.locate_time(recording.duration_ms + 1, &ALLOWANCE, &mut recording);
    assert!(matches!(late, Err(stet::Error::Failed(Problem::OutsideRecording))));
    let negative = finder.locate_time(-1, &ALLOWANCE, &mut recording);
    assert!(matches!(negative, Err(stet::Error::Call(_))));
    for (total_ms, clip_ms) in [(-1, 15_000), (60_000, 4999), (60_000, 60_001)] {
        let refused = finder.locate(0, &Allowance { total_ms, clip_ms }, &mut recording);
        assert!(matches!(refused, Err(stet::Error::Call(_))));
    }
    assert_eq!(recording.billed_ms, 0);
    assert!(finder.recall(0).is_ok());
}
