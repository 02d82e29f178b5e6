import ./samples { survey, with_corners, with_timestamp }

// Amina has spoken before.
fn opening(text: Str, notation: Notation = survey()) -> Opening {
  var known_names = Set<Text>()
  known_names.add("Amina")
  read(text, 1, notation, known_names, Set()).opening
}

test "a name comes before the first speaker mark" {
  expect opening("Si Driss : wa::h 3lash: hakka") == :named("Si Driss")
  expect opening("3ziz:") == :named("3ziz")
  expect opening("3ziz\twah", Notation { ..survey(), speaker_end: "\t" }) == :named("3ziz")
  expect opening("\u{feff}\u{200f}أمينة\u{200f}: واه") == :named("أمينة")
}

test "a timestamp may come before the name" {
  line = read("<0:05> B: wah", 1, survey(), Set(), Set())
  expect line.opening == :named("B")
  expect line.pieces.map(piece => piece.kind) == [:timestamp(5000), :space, :space, :letters]
}

test "a lengthened word isn't taken for a name" {
  expect opening(each("wa:h safi", "wa:: safi", "[wa: safi]", "wa <1.5> la: safi", ": wah"))
    == :nameless
  expect opening(each("  wa: safi", "\tsafi", "\u{200f} safi", "  Amina::")) == :indented
}

test "a known name may be indented, or have no space after it" {
  expect opening(each("  Amina: wah", "Amina:wah")) == :named("Amina")
}

test "a name may have a direction mark in it, but no other mark" {
  expect opening("Si \u{200f}Driss: wah") == :named("Si \u{200f}Driss")
  expect opening(each("wa]: safi", "=wa: safi", "wa=: safi")) == :nameless
  expect opening("l=7aj: safi") == :named("l=7aj")
}

test "a name has no timestamp that would be reported, and begins no damaged one" {
  // The mark "=<" is letters here, and takes a good timestamp's opening mark.
  expect opening("a=<1.5>: wah", Notation { ..survey(), turn_resumes: "=<" }) == :nameless
  expect opening("<0: wah") == :named("<0") and opening("<0: 12> wah") == :nameless
}

test "a name may have 200 characters, in any script" {
  name = each("a", "ش").repeat(200)
  expect opening("{name}: wah") == :named(name)
  expect opening("{name}a: wah") == :nameless
}

test "names are compared exactly" {
  var known_names = Set<Text>()
  known_names.add("amina")
  expect read(each("Amina:wah", "amin:wah"), 1, survey(), known_names, Set()).opening == :nameless
}

test "a damaged timestamp is found even if it begins with an overlap's bracket" {
  line = read("A: [0:75] [wah]", 1, with_timestamp("[", "]"), Set(), Set())
  expect line.damaged_timestamps == [Place { line: 1, column: 4 }]
}

test "a line without speech is silent" {
  expect opening(each("", " \r", "<0:05>", "  <0:05> <0:06>")) == :silent
}

test "columns count characters, and not bytes" {
  line = read("أمينة: ⌈واه⌉", 7, with_corners(), Set(), Set())
  expect line.pieces.map(piece => piece.place.column) == [7, 8, 9, 12]
  expect line.pieces.all(piece => piece.place.line == 7)
}

test "a position counts the name and the timestamps, by their width" {
  line = read("\u{200f}<0:05> Zine\u{301}b:\t[شْنُو] [ah]", 1, survey(), Set(), Set())
  opening = line.pieces.filter(piece => piece.kind is :opens(_))
  expect opening.map(piece => (piece.position, piece.place.column)) == [(16, 17), (22, 25)]
}
