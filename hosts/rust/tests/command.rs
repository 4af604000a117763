//! Runs the small caller as a user would.
use std::{fs, process::Command};

fn assert_refused(args: &[&str], message: &str) {
    let output = Command::new(env!("CARGO_BIN_EXE_caller")).args(args).output().unwrap();
    assert_eq!(String::from_utf8_lossy(&output.stdout), "");
    assert_eq!(String::from_utf8_lossy(&output.stderr), format!("{message}\n"));
    assert_eq!(output.status.code(), Some(1));
}

#[test]
fn a_file_with_no_words_is_refused() {
    let path = concat!(env!("CARGO_TARGET_TMPDIR"), "/stars.txt");
    fs::write(path, "* * *").unwrap();
    assert_refused(&[path], "the book has no words");
}

#[test]
fn a_bad_time_is_refused() {
    assert_refused(&["ferry.txt", "--at", "1:00:00"], "that time is outside the recording");
    assert_refused(&["ferry.txt", "--at", "1:75"], "\"1:75\" isn't a time, such as 0:01:39");
}

#[test]
fn a_passage_that_isnt_in_the_book_is_refused() {
    assert_refused(&["ferry.txt", "zebra"], "\"zebra\" isn't in the book");
}
