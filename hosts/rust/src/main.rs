//! Prints the timelines of a transcript, which is the named file or else standard input. Each
//! `--speaker NAME` lists someone who is on the recording. `--lined-up` says that brackets which go
//! together are typed one under another. `--step MS` gives estimated times in multiples of that many
//! milliseconds.

use std::error::Error;
use std::ffi::OsStr;
use std::fs::File;
use std::io::{self, BufRead, BufReader, Write};
use std::path::PathBuf;
use std::process::ExitCode;

use importer::{feed, survey_notation};
use stet_overlap::{Reader, Stretch, Timing, Word};

const USAGE: &str = "usage: importer [--lined-up] [--speaker NAME]... [--step MS] [FILE]";

fn main() -> ExitCode {
    match run() {
        Ok(()) => ExitCode::SUCCESS,
        Err(error) => {
            eprintln!("{error}");
            ExitCode::FAILURE
        }
    }
}

fn run() -> Result<(), Box<dyn Error>> {
    let (mut speakers, mut paths) = (Vec::new(), Vec::new());
    let mut is_lined_up = false;
    let mut step = 1;
    let mut args = std::env::args_os().skip(1);
    while let Some(arg) = args.next() {
        if arg == "--speaker" {
            let name = args.next().ok_or(USAGE)?;
            speakers.push(name.into_string().map_err(|name| format!("{name:?} isn't UTF-8"))?);
        } else if arg == "--lined-up" {
            is_lined_up = true;
        } else if arg == "--step" {
            step = parse_step(&args.next().ok_or(USAGE)?)?;
        } else {
            paths.push(PathBuf::from(arg));
        }
    }

    let input: Box<dyn BufRead> = match &paths[..] {
        [] => Box::new(io::stdin().lock()),
        [path] => Box::new(BufReader::new(
            File::open(path).map_err(|error| format!("{}: {error}", path.display()))?,
        )),
        _ => return Err(USAGE.into()),
    };
    let reader = if is_lined_up {
        Reader::lined_up(&survey_notation(), &speakers)?
    } else {
        Reader::with_speakers(&survey_notation(), &speakers)?
    };
    feed(reader.with_step(step)?, input, print)
}

fn parse_step(text: &OsStr) -> Result<i64, String> {
    let parsed = text.to_string_lossy().parse();
    parsed.map_err(|error| format!("{text:?} can't be read as whole milliseconds: {error}"))
}

fn print(stretch: Stretch) -> Result<(), Box<dyn Error>> {
    let mut out = io::BufWriter::new(io::stdout().lock());
    let bound = |time: Option<i64>| time.map_or("?".into(), clock);
    writeln!(out, "stretch {} to {}", bound(stretch.start), bound(stretch.end))?;
    for timeline in &stretch.timelines {
        for turn in &timeline.turns {
            let speaker = timeline.speaker.as_deref().unwrap_or("?");
            writeln!(out, "  {speaker}, from line {}: {}", turn.first_line, turn.spelling()?)?;
            for word in &turn.words {
                writeln!(out, "    {:<21} {}", timing(&word.timing), with_overlaps(word))?;
            }
        }
    }
    for warning in &stretch.warnings {
        writeln!(out, "  warning at {warning}")?;
    }
    Ok(out.flush()?)
}

fn with_overlaps(word: &Word) -> String {
    let overlaps: String =
        word.overlaps.iter().map(|at| format!(" (overlap {})", at + 1)).collect();
    format!("{}{overlaps}", word.text)
}

fn timing(timing: &Timing) -> String {
    match timing {
        Timing::Estimated(time) => format!("{} - {}", clock(time.start), clock(time.end)),
        Timing::After(time) => format!("after {}", clock(*time)),
        Timing::Before(time) => format!("before {}", clock(*time)),
        Timing::Unknown => "unknown".into(),
        Timing::Impossible => "impossible".into(),
    }
}

fn clock(millis: i64) -> String {
    format!("{}:{:02}.{:03}", millis / 60_000, millis / 1000 % 60, millis % 1000)
}
