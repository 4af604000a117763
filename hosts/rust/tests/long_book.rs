use caller::Recording;
use std::time::Instant;
use stet_findmypage::*;

/// Makes up a text in which a few words are very common and most are rare.
fn long_book(word_count: usize) -> String {
    let mut state = 1u64;
    let mut next_word = || {
        state = state.wrapping_mul(6364136223846793005).wrapping_add(1442695040888963407);
        let rank = ((state >> 40) as f64 / (1 << 24) as f64 * 10.0).exp() as u32;
        format!("w{rank}{} ", if (state >> 20) % 15 == 0 { "." } else { "" })
    };
    (0..word_count).map(|_| next_word()).collect()
}

#[test]
fn pages_are_found_in_a_book_as_long_as_war_and_peace() {
    let book = long_book(600_000);
    let mut recording = Recording::of(&book);
    let started = Instant::now();
    let mut finder = Finder::new(&book, recording.duration_ms).unwrap();
    println!("loaded in {:?}", started.elapsed());

    let starts: Vec<usize> = book.match_indices('w').map(|(offset, _)| offset).collect();
    for word in [300_000, 5, 599_990, 123_456, 300_400] {
        let started = Instant::now();
        let answer = finder.locate(word, &Allowance::with_defaults(120_000), &mut recording).unwrap();
        println!("word {word}: {} ms of audio in {:?}", answer.requested_ms, started.elapsed());
        let Position::Confirmed(timing) = answer.position else { panic!("{word}: {answer:?}") };
        assert!((timing.time_ms - recording.true_ms(starts[word]).unwrap()).abs() <= 1000);
    }

    let mut listeners = Finder::new(&book, recording.duration_ms).unwrap();
    for time_ms in [recording.duration_ms / 3, 10_000, recording.duration_ms] {
        let started = Instant::now();
        let allowance = Allowance::with_defaults(180_000);
        let answer = listeners.locate_time(time_ms, &allowance, &mut recording).unwrap();
        println!("{time_ms} ms: {} ms of audio in {:?}", answer.requested_ms, started.elapsed());
        let Place::Confirmed(passage) = answer.place else { panic!("{time_ms}: {answer:?}") };
        let offset_of = |word| listeners.offset_of(word).unwrap();
        let range = offset_of(passage.first_word)..=offset_of(passage.last_word);
        assert!(range.contains(&recording.true_offset(time_ms)));
    }

    let started = Instant::now();
    let restored = Finder::restore(&book, recording.duration_ms, &finder.save().unwrap()).unwrap();
    println!("restored in {:?}", started.elapsed());
    assert_eq!(restored.recall(123_456).unwrap(), finder.recall(123_456).unwrap());
}

#[test]
fn two_servers_that_take_turns_pay_what_one_would() {
    let book = long_book(30_000);
    let (mut one_bill, mut two_bills) = (Recording::of(&book), Recording::of(&book));
    let new_finder = || Finder::new(&book, two_bills.duration_ms).unwrap();
    let (mut alone, mut a, mut b) = (new_finder(), new_finder(), new_finder());
    let allowance = Allowance::with_defaults(180_000);
    for request in 0..300 {
        let word = request * 7919 % 30_000;
        std::mem::swap(&mut a, &mut b);
        a.take_in(&b.save().unwrap()).unwrap();
        let answer = a.locate(word, &allowance, &mut two_bills).unwrap();
        assert_eq!(answer, alone.locate(word, &allowance, &mut one_bill).unwrap());
    }
    assert_eq!(two_bills.billed_ms, one_bill.billed_ms);
}

#[test]
fn an_anchor_for_every_other_word_is_taken_in() {
    let book = long_book(600_000);
    let duration_ms = 400 * 600_000;
    let blank = Finder::new(&book, duration_ms).unwrap().save().unwrap();
    let half = |first: usize| {
        let words = (first..600_000).step_by(2);
        let anchors = words.map(|word| Anchor { word, time_ms: 400 * word as i64 });
        let starts = (5000 * first as i64..duration_ms).step_by(10_000);
        let heard = starts.map(|start_ms| Clip { start_ms, length_ms: 5000 });
        Saved { anchors: anchors.collect(), heard: heard.collect(), ..blank.clone() }
    };
    let (mut finder, other) = (Finder::restore(&book, duration_ms, &half(0)).unwrap(), half(1));
    let started = Instant::now();
    finder.take_in(&other).unwrap();
    println!("took in 300,000 anchors in {:?}", started.elapsed());
    let saved = finder.save().unwrap();
    assert_eq!((saved.anchors.len(), saved.heard.len()), (600_000, 48_000));
}

#[test]
fn thousands_of_waiting_matches_are_taken_in() {
    // The first 100 of every 300 words are read, so no match has a witness.
    let book = long_book(600_000);
    let duration_ms = 400 * 200_000;
    let blank = Finder::new(&book, duration_ms).unwrap().save().unwrap();
    let anchor = |beat: usize| Anchor { word: beat / 100 * 300 + beat % 100, time_ms: 400 * beat as i64 };
    let half = |first: usize| {
        let starts = (first..200_000).step_by(20).filter(|start| start % 100 <= 70);
        let doubtful = starts.map(|start| Doubtful {
            found: Match { anchors: (start..start + 30).map(anchor).collect() },
            sought_word: anchor(start).word,
        });
        Saved { doubtful: doubtful.collect(), ..blank.clone() }
    };
    let (own, other) = (half(0), half(10));
    let mut finder = Finder::restore(&book, duration_ms, &own).unwrap();
    for time in ["first", "second"] {
        let started = Instant::now();
        finder.take_in(&other).unwrap();
        println!("took in 8,000 matches a {time} time in {:?}", started.elapsed());
        assert!(finder.save().unwrap().doubtful == [&other.doubtful[..], &own.doubtful].concat());
    }

    // One anchor is the witness for the matches around it.
    let mut finder = Finder::restore(&book, duration_ms, &own).unwrap();
    let started = Instant::now();
    finder.take_in(&Saved { anchors: vec![anchor(100_000)], ..other }).unwrap();
    println!("took them in with an anchor in {:?}", started.elapsed());
    assert!(matches!(finder.recall(anchor(100_099).word).unwrap(), Position::Confirmed(_)));
}
