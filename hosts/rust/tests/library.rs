//! Calls the library as an importer would.

use importer::{feed, survey_notation};
use stet_overlap::{stet, BadNotation, BadStep, Place, Problem, Reader, Stretch, Timing, Warning};

fn survey_reader() -> Reader {
    Reader::new(&survey_notation()).unwrap()
}

fn read(reader: Reader, text: &str) -> Vec<Stretch> {
    let mut stretches = Vec::new();
    feed(reader, text.as_bytes(), |stretch| {
        stretches.push(stretch);
        Ok(())
    })
    .unwrap();
    stretches
}

#[test]
fn spelling_survives_in_both_scripts() {
    let stretches = read(survey_reader(), "أمينة: شْنُو كاين؟\n3ziz: wa::lo, l7am[dullah]");
    let [amina, aziz] = &stretches[0].timelines[..] else { panic!("{stretches:?}") };
    assert_eq!(amina.speaker.as_deref(), Some("أمينة"));
    assert_eq!(amina.turns[0].spelling().unwrap(), "شْنُو كاين؟");
    assert_eq!(aziz.turns[0].spelling().unwrap(), "wa::lo, l7amdullah");
}

#[test]
fn a_stretch_is_released_before_the_transcript_ends() {
    let mut reader = survey_reader();
    assert!(reader.push("<0:01>\nA: wah\n<0:").unwrap().is_empty());

    let released = reader.push("02>\nB: la").unwrap();
    assert_eq!(released.len(), 1);
    assert_eq!((released[0].start, released[0].end), (Some(1000), Some(2000)));
    assert_eq!(reader.finish().unwrap().len(), 1);
}

#[test]
fn an_ambiguous_notation_is_refused() {
    let mut notation = survey_notation();
    notation.turn_breaks = "]".into();
    let Err(stet::Error::Failed(why)) = Reader::new(&notation) else { panic!("it was accepted") };
    assert_eq!(why, BadNotation::RepeatedMark("]".into()));
}

#[test]
fn a_step_below_1_is_refused() {
    let reader = survey_reader();
    let Err(stet::Error::Failed(why)) = reader.with_step(0) else { panic!("it was accepted") };
    assert_eq!(why, BadStep { step: 0 });
}

#[test]
fn text_that_is_not_utf8_is_refused_at_its_line() {
    let text = b"A: wah\nB: caf\xe9\n";
    let error = feed(survey_reader(), &text[..], |_| Ok(())).unwrap_err();
    assert!(error.to_string().starts_with("line 2: "), "{error}");
}

#[test]
fn a_bracket_is_not_paired_across_a_closed_stretch() {
    let stretches = read(survey_reader(), "A: [wah]\n<0:05>\nB: [la]");
    let unpaired =
        |line| [Warning { place: Place { line, column: 4 }, problem: Problem::UnpairedBracket }];
    assert_eq!(stretches[0].warnings, unpaired(1));
    assert_eq!(stretches[1].warnings, unpaired(3));
}

// That's days of talk, all held at once.
#[test]
fn a_stretch_of_300_000_words_is_timed_in_order() {
    let talk = "A: mshit [l] ssou9=\nB: [fin?]\nA: =shrit 7out\n".repeat(50_000);
    let stretches = read(survey_reader(), &format!("<0:00>\n{talk}<40:00:00>"));

    let [stretch] = &stretches[..] else { panic!("not one stretch") };
    assert_eq!((stretch.overlaps.len(), stretch.warnings.len()), (50_000, 0));

    let mut now = 0;
    for word in stretch.timelines[0].turns.iter().flat_map(|turn| &turn.words) {
        let Timing::Estimated(time) = &word.timing else { panic!("{word:?}") };
        assert!(now <= time.start && time.start < time.end, "{word:?}");
        now = time.end;
    }
    assert_eq!(now, 40 * 3_600_000);
}

// Some 7,500 words share each step, and neither timestamp is a multiple.
#[test]
fn a_stretch_of_300_000_words_is_moved_to_a_step_in_order() {
    let talk = "A: mshit [l] ssou9=\nB: [fin?]\nA: =shrit 7out\n".repeat(50_000);
    let reader = survey_reader().with_step(3_600_000).unwrap();
    let stretches = read(reader, &format!("<0:01>\n{talk}<39:59:59>"));

    let [stretch] = &stretches[..] else { panic!("not one stretch") };
    let mut now = 3_600_000;
    for word in stretch.timelines[0].turns.iter().flat_map(|turn| &turn.words) {
        let Timing::Estimated(time) = &word.timing else { panic!("{word:?}") };
        assert!(now == time.start && [0, 3_600_000].contains(&(time.end - now)), "{word:?}");
        now = time.end;
    }
    assert_eq!(now, 39 * 3_600_000);
}

#[test]
fn an_overlap_of_100_000_voices_has_its_sides_in_order_and_one_time() {
    let names: Vec<String> = (0..100_000).map(|number| format!("{number:05}")).collect();
    let talk: String = names.iter().map(|name| format!("{name}: [wah]\n")).collect();
    let reader = Reader::lined_up(&survey_notation(), &[]).unwrap();
    let stretches = read(reader, &format!("<0:10>\n{talk}<0:20>"));

    let [stretch] = &stretches[..] else { panic!("not one stretch") };
    let [overlap] = &stretch.overlaps[..] else { panic!("not one overlap") };
    let sides = overlap.sides().unwrap();
    assert!(sides.iter().map(|side| side.speaker.as_ref().unwrap()).eq(&names));
    assert!(stretch.warnings.is_empty());
    for timeline in &stretch.timelines {
        let word = &timeline.turns[0].words[0];
        let Timing::Estimated(time) = &word.timing else { panic!("{word:?}") };
        assert_eq!((time.start, time.end, &word.overlaps[..]), (10_000, 20_000, &[0][..]));
    }
}
