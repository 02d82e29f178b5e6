import ./samples { survey, with_corners, with_overlap, with_timestamp }

// Shows letters as they are, and marks by their kinds.
fn shown(line: Str, notation: Notation = survey()) -> Text {
  tokens = split(line, 0, notation).filter(token => token.kind is not :space)
  tokens
    .map(token => match token.kind {
      :letters => "{line[token.start..token.end]}"
      else => "{token.kind}"
    })
    .join(" ")
}

test "digits and punctuation are letters" {
  line = "3afak 9ul-li wa::h l'7aj? l=dar <3 >> شْنُو"
  expect shown(line) == line
}

test "a bracket takes no digit from its word, and may fall inside one" {
  expect shown("[3afak] sa⌈la7⌉", with_corners())
    == "opens(0) 3afak closes(0) sa opens(1) la7 closes(1)"
}

test "the longest mark wins" {
  expect shown("[[a]] [b]", with_overlap("[[", "]]")) == "opens(2) a closes(2) opens(0) b closes(0)"
}

test "a bracket that the notation doesn't name is a letter" {
  expect shown("[a]", Notation { ..survey(), overlaps: [] }) == "[a]"
}

test "a timestamp can share its marks with an overlap" {
  expect shown("[0:05] [3]", with_timestamp("[", "]")) == "timestamp(5000) opens(0) 3 closes(0)"
}

test "a continuation mark only counts at the edge of the speech" {
  expect shown("=a = b=") == "resumes a = b breaks"
  expect shown("==a==") == "resumes =a= breaks"
  expect shown("[=a=] <0:01>") == "opens(0) resumes a breaks closes(0) timestamp(1000)"
  expect shown("=") == "resumes"

  notation = Notation { ..survey(), turn_breaks: "+", turn_resumes: "&" }
  expect shown("&a+", notation) == "resumes a breaks"
  expect shown("+a&", notation) == "+a&"
}

// Every text of up to three characters, from two that are both letters and parts of marks.
fn short_texts() -> List<Text> {
  letters: List<Text> = ["-", "ـ"]
  pairs = letters.flat_map(first => letters.map(second => first + second))
  letters + pairs + pairs.flat_map(pair => letters.map(last => pair + last))
}

test "any word comes back whole from between any two continuation marks" {
  for turn_resumes in short_texts() {
    for turn_breaks in short_texts() {
      notation = Notation { ..survey(), turn_breaks, turn_resumes }
      for word in short_texts() {
        expect shown("{turn_resumes}{word}{turn_breaks}", notation) == "resumes {word} breaks"
        expect shown("{turn_resumes}{word}a", notation) == "resumes {word}a"
        expect shown("a{word}{turn_breaks}", notation) == "a{word} breaks"
      }
    }
  }
}

test "of two continuation marks that would share a character, the longer one counts" {
  expect shown("==", Notation { ..survey(), turn_breaks: "==" }) == "breaks"
  expect shown("==", Notation { ..survey(), turn_resumes: "==" }) == "resumes"
}

test "an invisible character stays in its word, and hides no mark" {
  expect shown("\u{200f}=wa\u{200f}h=\u{200f}") == "invisible resumes wa\u{200f}h breaks invisible"
}

test "the tokens of any line spell that line" (line: Text) {
  expect split(line, 0, survey()).map(token => line[token.start..token.end]).join("") == line
}

test "a damaged timestamp takes the next closing mark, unless a bracket or a timestamp is first" {
  notation = with_timestamp("[", "]")
  expect shown("[10:30 f sba7] a]", notation) == "[10:30 f sba7] a closes(0)"
  expect shown("[0:75 \{a]", notation) == "[0:75 opens(1) a closes(0)"
  expect shown("[0:75 [0:05] a]", notation) == "[0:75 timestamp(5000) a closes(0)"
  expect shown("[0:75 [0:76] a]", notation) == "[0:75 [0:76] a closes(0)"
}

test "a longer bracket takes nothing from a damaged timestamp" {
  notation = Notation { ..with_overlap("[[", "]]"), timestamp: with_timestamp("[", "]").timestamp }
  expect shown("[[0:75]]", notation) == "opens(0) [0:75] closes(0)"
  expect shown("[[[0:75]]]", notation) == "opens(2) [0:75] closes(2)"
  expect shown("[[0:05]]", notation) == "opens(2) 0:05 closes(2)"
}

test "a continuation mark takes nothing from a damaged timestamp" {
  notation = with_timestamp("=", "=")
  expect shown("=0:75=", notation) == "=0:75="
  expect shown("==0:75==", notation) == "resumes =0:75= breaks"
}
