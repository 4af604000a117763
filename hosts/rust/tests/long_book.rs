use caller::Recording;
use std::time::Instant;
use stet_findmypage::*;

/// Makes up a text in which a few words are very common and most are rare.
fn long_book(word_count: usize) -> String {
    let mut state = 1u64;
    let mut next_word = || {
        state = state.wrapping_mul(6364136223846793005).wrapping_add(1442695040888963407);
        let rank = ((state >> 40) as f64 / (1 << 24) as f64 * 10.0).exp() as u32;
        format!("w{rank}{} ", if (state >> 20) % 15 == 0 { "." } else { "" })
    };
    (0..word_count).map(|_| next_word()).collect()
}

#[test]
fn pages_are_found_in_a_book_as_long_as_war_and_peace() {
    let book = long_book(600_000);
    let mut recording = Recording::of(&book);
    let started = Instant::now();
    let mut finder = Finder::new(&book, recording.duration_ms).unwrap();
    println!("loaded in {:?}", started.elapsed());

    let starts: Vec<usize> = book.match_indices('w').map(|(offset, _)| offset).collect();
    for word in [300_000, 5, 599_990, 123_456, 300_400] {
        let started = Instant::now();
        let answer = finder.locate(word, &Allowance::with_defaults(120_000), &mut recording).unwrap();
        println!("word {word}: {} ms of audio in {:?}", answer.requested_ms, started.elapsed());
        let Position::Confirmed(timing) = answer.position else { panic!("{word}: {answer:?}") };
        assert!((timing.time_ms - recording.true_ms(starts[word]).unwrap()).abs() <= 1000);
    }

    let mut listeners = Finder::new(&book, recording.duration_ms).unwrap();
    for time_ms in [recording.duration_ms / 3, 10_000, recording.duration_ms] {
        let started = Instant::now();
        let allowance = Allowance::with_defaults(180_000);
        let answer = listeners.locate_time(time_ms, &allowance, &mut recording).unwrap();
        println!("{time_ms} ms: {} ms of audio in {:?}", answer.requested_ms, started.elapsed());
        let Place::Confirmed(passage) = answer.place else { panic!("{time_ms}: {answer:?}") };
        let offset_of = |word| listeners.offset_of(word).unwrap();
        let range = offset_of(passage.first_word)..=offset_of(passage.last_word);
        assert!(range.contains(&recording.true_offset(time_ms)));
    }

    let started = Instant::now();
    let restored = Finder::restore(&book, recording.duration_ms, &finder.save().unwrap()).unwrap();
    println!("restored in {:?}", started.elapsed());
    assert_eq!(restored.recall(123_456).unwrap(), finder.recall(123_456).unwrap());
}
