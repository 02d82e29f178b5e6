//! Runs the built importer.

use std::io::Write;
use std::process::{Command, Output, Stdio};

fn run(args: &[&str]) -> Output {
    Command::new(env!("CARGO_BIN_EXE_importer")).args(args).output().unwrap()
}

/// Returns what's printed for a short transcript on standard input.
fn printed_for(text: &str, args: &[&str]) -> String {
    let mut command = Command::new(env!("CARGO_BIN_EXE_importer"));
    let mut child =
        command.args(args).stdin(Stdio::piped()).stdout(Stdio::piped()).spawn().unwrap();
    child.stdin.take().unwrap().write_all(text.as_bytes()).unwrap();
    let output = child.wait_with_output().unwrap();
    assert!(output.status.success());
    String::from_utf8(output.stdout).unwrap()
}

#[test]
fn prints_the_timelines_and_warnings_of_a_file() {
    let output = run(&["souk.txt"]);
    assert!(output.status.success());
    assert_eq!(String::from_utf8(output.stdout).unwrap(), include_str!("souk.expected"));
}

#[test]
fn the_readme_shows_what_is_printed() {
    let readme = include_str!("../../../README.md");
    let shown = [
        include_str!("../souk.txt"),
        include_str!("souk.expected"),
        include_str!("mshit.expected"),
    ];
    for text in shown {
        assert!(readme.contains(&format!("```text\n{text}```")), "{text}");
    }
}

#[test]
fn names_a_file_that_it_cannot_open() {
    let output = run(&["missing.txt"]);
    assert_eq!(output.status.code(), Some(1));
    assert!(output.stderr.starts_with(b"missing.txt: "));
}

#[test]
fn prints_only_its_usage_for_two_files() {
    let output = run(&["souk.txt", "mshit.txt"]);
    assert_eq!(output.status.code(), Some(1));
    let usage = "usage: importer [--lined-up] [--speaker NAME]... [--step MS] [FILE]\n";
    assert_eq!(String::from_utf8(output.stderr).unwrap(), usage);
    assert!(output.stdout.is_empty());
}

#[test]
fn takes_any_number_of_speakers_on_either_side_of_the_file() {
    let output =
        run(&["--speaker", "3ziz", "souk.txt", "--speaker", "Si Mo", "--speaker", "Amina"]);
    assert!(output.status.success());
    assert_eq!(String::from_utf8(output.stdout).unwrap(), include_str!("souk.expected"));
}

#[test]
fn reports_the_lines_of_a_speaker_who_is_not_listed() {
    let printed = String::from_utf8(run(&["--speaker", "Amina", "souk.txt"]).stdout).unwrap();
    assert!(printed.contains("  ?, from line 3: 3ziz: fin?\n"), "{printed}");
    assert!(printed.contains("  warning at 3:1: this line has no speaker\n"), "{printed}");
}

#[test]
fn names_the_first_speaker_that_could_never_be_read() {
    let output = run(&["--speaker", "Amina", "--speaker", "3ziz:", "--speaker", "[B]"]);
    assert_eq!(output.status.code(), Some(1));
    assert_eq!(output.stderr, b"\"3ziz:\" could never be read as a speaker's name\n");
}

#[test]
fn refuses_a_speaker_flag_with_no_name() {
    let output = run(&["souk.txt", "--speaker"]);
    assert_eq!(output.status.code(), Some(1));
    assert!(output.stderr.starts_with(b"usage: ") && output.stdout.is_empty());
}

#[test]
fn joins_lined_up_brackets_with_or_without_a_list() {
    let listed = ["--speaker", "A", "rbat.txt", "--lined-up", "--speaker", "B", "--speaker", "C"];
    for args in [&["--lined-up", "rbat.txt"][..], &listed] {
        let output = run(args);
        assert!(output.status.success());
        assert_eq!(String::from_utf8(output.stdout).unwrap(), include_str!("rbat.expected"));
    }
}

#[test]
fn pairs_brackets_by_their_order_unless_told_that_they_are_lined_up() {
    let printed = String::from_utf8(run(&["rbat.txt"]).stdout).unwrap();
    assert!(printed.contains("fin (overlap 2)\n"), "{printed}");
    assert!(printed.contains("  warning at 6:11: no other speaker has a bracket"), "{printed}");
}

#[test]
fn gives_estimates_in_multiples_of_a_step() {
    let output = run(&["--step", "40", "mshit.txt"]);
    assert!(output.status.success());
    assert_eq!(String::from_utf8(output.stdout).unwrap(), include_str!("mshit.expected"));
}

#[test]
fn takes_only_the_last_of_several_steps() {
    for first in ["1000", "0"] {
        let output = run(&["--step", first, "--step", "40", "mshit.txt"]);
        assert!(output.status.success());
        assert_eq!(String::from_utf8(output.stdout).unwrap(), include_str!("mshit.expected"));
    }
}

#[test]
fn takes_a_step_of_1_as_none() {
    let output = run(&["souk.txt", "--step", "1"]);
    assert_eq!(String::from_utf8(output.stdout).unwrap(), include_str!("souk.expected"));
}

#[test]
fn takes_a_step_for_lined_up_brackets_with_or_without_a_list() {
    let listed = ["--speaker", "A", "--speaker", "B", "--speaker", "C"];
    for speakers in [&[][..], &listed] {
        let output = run(&[&["--lined-up", "--step", "100", "rbat.txt"], speakers].concat());
        let printed = String::from_utf8(output.stdout).unwrap();
        assert!(printed.contains("0:12.200 - 0:14.800   fin (overlap 1)\n"), "{printed}");
    }
}

#[test]
fn refuses_a_step_that_is_missing_or_below_1_or_not_whole() {
    let cases: [(&[&str], &str); 5] = [
        (&["0"], "a step has to be at least 1 ms, and 0 isn't\n"),
        (&["-40"], "a step has to be at least 1 ms, and -40 isn't\n"),
        (&["2.5"], "\"2.5\" can't be read as whole milliseconds"),
        (&["--lined-up"], "\"--lined-up\" can't be read as whole milliseconds"),
        (&[], "usage: "),
    ];
    for (step, message) in cases {
        let output = run(&[&["mshit.txt", "--step"], step].concat());
        assert_eq!(output.status.code(), Some(1));
        assert!(output.stderr.starts_with(message.as_bytes()), "{output:?}");
        assert!(output.stdout.is_empty());
    }
}

#[test]
fn parts_a_word_from_its_times_late_in_a_recording() {
    let printed = printed_for("<1:40:00>\nA: 3likom 7na\n<1:40:02>", &["--step", "40"]);
    assert!(printed.contains("    100:00.000 - 100:01.320 3likom\n"), "{printed}");
    assert!(printed.contains("    100:01.320 - 100:02.000 7na\n"), "{printed}");

    let printed = printed_for("<1:39:59>\nA: 3likom 7na\n<1:40:01>", &[]);
    assert!(printed.contains("    99:59.000 - 100:00.333 3likom\n"), "{printed}");
}

// The words start at one column wherever the times leave room for that, and a space.
#[test]
fn parts_every_word_from_its_times_however_long_they_are() {
    let mut minutes: Vec<i64> = (0..15).map(|zeros| 10_i64.pow(zeros)).collect();
    minutes.push(0);
    for first in &minutes {
        for last in &minutes {
            let text = format!("A: 3afak <{first}:00> 3afak <{last}:00> 3afak");
            let printed = printed_for(&text, &[]);
            let lines: Vec<_> = printed.lines().filter_map(|it| it.strip_prefix("    ")).collect();
            assert_eq!(lines.len(), 3, "{printed}");
            for line in lines {
                let padded = line.strip_suffix("3afak").unwrap();
                assert_eq!(padded.len(), 22.max(padded.trim_end().len() + 1), "{line}");
            }
        }
    }
}
