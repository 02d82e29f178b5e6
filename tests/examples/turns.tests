// How words are spelled, and how the lines of an interrupted turn are joined.

import /overlap { Reader }
import /src/notation { Notation }
import /src/samples { survey }
import /tests/answers { read, reports, turns, words }

test "a word that a mark cuts in two is put back together" {
  expect read("A: sa[la]m [3li]kom").map(turns) == [["A1 salam 3likom"]]
}

test "a word goes on across a timestamp, whether or not that closes the stretch" {
  pieces = read("A: {each("", "[")}sa<0:01>lam <0:02>3likom").flat_map(words)
  expect pieces.map(word => (word.text, word.continues_word))
    == [("sa", false), ("lam", true), ("3likom", false)]
}

test "an interrupted turn is joined" {
  text = "A: mshit l=\nB: fin?=\nA: =ssou9=\nB: =ah\nA: =lbare7\nA: safi"
  expect read(text).map(turns) == [["A1 mshit l ssou9 lbare7", "A6 safi", "B2 fin? ah"]]
  expect read(text).flat_map(reports).is_empty()
}

test "a turn may break off after a word that ends as the mark begins" {
  notation = Notation { ..survey(), turn_breaks: "--", turn_resumes: "--" }
  expect read("A: mshit l---\nB: fin?\nA: --ssou9", Reader(notation)).map(turns)
    == [["A1 mshit l- ssou9", "B2 fin?"]]
}

test "a turn that goes on after a timestamp keeps its first line" {
  text = "A: mshit=\n<0:05>\nB: ah\nA: =lbare7"
  expect read(text).map(turns) == [["A1 mshit"], ["B3 ah", "A1 lbare7"]]
  expect read(text).flat_map(reports).is_empty()
}

test "an indented line resumes its turn with or without a mark" {
  text = "A: mshit=\n  {each("", "=")}lbare7\nA: safi"
  expect read(text).map(turns) == [["A1 mshit lbare7", "A3 safi"]]
  expect read(text).flat_map(reports).is_empty()
}

test "a continuation mark without its partner is reported, and joins nothing" {
  text = "A: wa7ed=\nB: =jouj\nA: tlata\nA: =rb3a="
  expect read(text).map(turns) == [["A1 wa7ed", "A3 tlata", "A4 rb3a", "B2 jouj"]]
  expect read(text).flat_map(reports)
    == ["1:9 never_resumed", "2:4 nothing_to_resume", "4:4 nothing_to_resume", "4:9 never_resumed"]
}
