import ./model { gaps_written }
import ./row { Gap }
import ./words { swapping, toggled }

// Each word is a change, as the keys that swap its pairs.
fn changes(words: Str) -> List<Change> { words.words().map(keys => swapping(keys)) }

test "a change lists the places that stay, and the first and last are supplied" {
  expect read_changes("14 4 36 3 1 2 5 34", 6) == changes("25 25 14 14 24 35 13 15")
  expect read_changes("5 1 3 125 2 4", 5) == changes("13 24 14 3 3 2")
}

test "x and - swap every pair, on an even number of bells only" {
  expect read_changes(each("x", "-"), 8) == changes("1357")
  expect read_changes(each("x1", "-1"), each(3, 5, 7)) fails :cross_on_odd_stage
}

test "dots or spaces separate changes, and are optional beside x or -" {
  text = each("x14.12x", "x.14.12.x", "- 14 12 -", "-14 12x", "  x14 . 12  x ")
  expect read_changes(text, 4) == changes("13 2 3 13")
}

test "each side of a comma is rung forwards and then backwards" {
  expect read_changes("x14,12", 4) == read_changes("x.14.x.12", 4)
  expect read_changes("3, 1.5.1.5.1", 5) == read_changes("3.1.5.1.5.1.5.1.5.1", 5)
}

test "blank notation has no changes" { expect read_changes(each("", "  "), 6).is_empty() }

test "anything else is refused" {
  expect read_changes("13", 6) fails :unpaired(1, 3)
  expect read_changes("41", 6) fails :not_rising(4, 1)
  expect read_changes("11", 6) fails :not_rising(1, 1)
  expect read_changes("7", 6) fails :no_such_place(7)
  expect read_changes("0", 6) fails :no_such_place(0)
  expect read_changes(each("123456", "2345"), 6) fails :swaps_nothing(_)
  expect read_changes(each("x1y", "X", "14\t12", "１４"), 6) fails :unexpected(_)
  expect read_changes("x16,12,14", 6) fails :second_comma
  expect read_changes(each("x16,", " ,12", ","), 6) fails :empty_side
  expect read_changes(each(".", ".14", "14.", "14..12", "14.,12"), 6) fails :stray_dot
}

fn compare_with_model(text: Str, stage: Stage) {
  if gaps_written(text, stage) is some(expected) {
    expect read_changes(text, stage) == expected.map(gaps => toggled(gaps.map(gap => Gap(gap))))
  } else {
    expect read_changes(text, stage) fails _
  }
}

test "every set of places is read as the model reads it" {
  stage = each(3..=8)
  var words: List<Text> = [""]
  for place in 0..=9 { words.append(words.map(word => "{word}{place}")) }
  for word in words { compare_with_model(word, stage) }
}

test "every short text is read as the model reads it" {
  stage = each(4, 5)
  var texts: List<Text> = [""]
  for _ in 0..5 {
    texts = texts.flat_map(text => "1245x-., ".char_list().map(char => "{text}{char}"))
    for text in texts { compare_with_model(text, stage) }
  }
}

test "any text is read as the model reads it" (text: Text, stage: Stage) {
  compare_with_model(text, stage)
}
