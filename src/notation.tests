import ./samples { survey, with_overlap, with_timestamp }

test "notations whose marks can be told apart are accepted" {
  survey().validate()
  with_overlap("[[", "]]").validate()
  with_timestamp("[", "]").validate()
  with_timestamp("t:", "").validate()
  Notation { ..survey(), speaker_end: "\t", overlaps: [] }.validate()
}

test "an empty mark is refused" {
  expect with_overlap("(", "").validate() fails :empty_mark
  expect with_timestamp("", ">").validate() fails :empty_mark
  expect Notation { ..survey(), speaker_end: "" }.validate() fails :empty_mark
  expect Notation { ..survey(), turn_resumes: "" }.validate() fails :empty_mark
  expect Notation { ..survey(), turn_breaks: "" }.validate() fails :empty_mark
}

test "a mark that could never be found is refused" {
  expect with_overlap("( ", ")").validate() fails :space_in_mark("( ")
  expect Notation { ..survey(), speaker_end: ":\n" }.validate() fails :space_in_mark(":\n")
  expect with_timestamp("<", " >").validate() fails :space_in_mark(" >")
  expect with_timestamp("0", ">").validate() fails :mark_like_time("0")
  expect with_timestamp("<", ".>").validate() fails :mark_like_time(".>")
  expect with_timestamp("<", "\u{200e}>").validate() fails :mark_like_time("\u{200e}>")
}

test "a mark with two meanings is refused" {
  expect with_overlap("/", "/").validate() fails :repeated_mark("/")
  expect with_overlap("(", "]").validate() fails :repeated_mark("]")
  expect with_overlap("=", ")").validate() fails :repeated_mark("=")
  expect Notation { ..survey(), turn_resumes: "[" }.validate() fails :repeated_mark("[")
  expect Notation { ..survey(), turn_breaks: "]" }.validate() fails :repeated_mark("]")
}

test "a timestamp needs both of its marks" {
  expect survey().timestamp_at("<0:05>3afak") == (5000, 6)
  expect survey().timestamp_at(each("0:05>", "<0:05", "<0:05 >", "<3>", "<>")) is none
}

test "a timestamp with no closing mark takes no digit from the next word" {
  notation = with_timestamp("@", "")
  expect notation.timestamp_at(each("@0:01.5", "@0:01.5 3afak")) == (1500, 7)
  expect notation.timestamp_at("@0:01.53afak") is none
}
