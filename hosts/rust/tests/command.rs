//! Runs the built importer.

use std::process::{Command, Output};

fn run(path: &str) -> Output {
    Command::new(env!("CARGO_BIN_EXE_importer")).arg(path).output().unwrap()
}

#[test]
fn prints_the_timelines_and_warnings_of_a_file() {
    let output = run("souk.txt");
    assert!(output.status.success());
    assert_eq!(String::from_utf8(output.stdout).unwrap(), include_str!("souk.expected"));
}

#[test]
fn names_a_file_that_it_cannot_open() {
    let output = run("missing.txt");
    assert_eq!(output.status.code(), Some(1));
    assert!(output.stderr.starts_with(b"missing.txt: "));
}
