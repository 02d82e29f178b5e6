//! A small importer. It keeps the files and the notation, and the library does the reading.

use std::error::Error;
use std::io::BufRead;

use stet_overlap::{Brackets, Notation, Reader, Stretch};

/// The survey's marks. Everything else, such as 3, 7, 9 and ', is a letter.
pub fn survey_notation() -> Notation {
    let brackets = |open: &str, close: &str| Brackets { open: open.into(), close: close.into() };
    Notation {
        speaker_end: ":".into(),
        overlaps: vec![brackets("[", "]"), brackets("{", "}")],
        turn_breaks: "=".into(),
        turn_resumes: "=".into(),
        timestamp: brackets("<", ">"),
    }
}

/// Gives a transcript to the reader a line at a time, and hands over each stretch as soon as it's
/// closed. The caller makes the reader, and so chooses the speakers, the layout and the step.
pub fn feed(
    mut reader: Reader,
    mut input: impl BufRead,
    mut on_stretch: impl FnMut(Stretch) -> Result<(), Box<dyn Error>>,
) -> Result<(), Box<dyn Error>> {
    let mut line = String::new();
    for number in 1u64.. {
        line.clear();

        // Text that isn't UTF-8 is refused, since a guess at it would alter the spelling.
        if input.read_line(&mut line).map_err(|error| format!("line {number}: {error}"))? == 0 {
            break;
        }
        reader.push(&line)?.into_iter().try_for_each(&mut on_stretch)?;
    }
    reader.finish()?.into_iter().try_for_each(on_stretch)
}
