// The proofs take Unicode's word for what kind each character is, and leave case and accents to
// `name_key`. These tests cover that part, with lists that are written by hand.

import ../share/names

const direction_marks =
  "\u{61c}\u{200e}\u{200f}\u{202a}\u{202b}\u{202c}\u{202d}\u{202e}\u{2066}\u{2067}\u{2068}\u{2069}"

const others_unseen = "\u{1}\u{7f}\u{ad}\u{200b}\u{200c}\u{200d}\u{2060}\u{fe0f}\u{feff}"
const spaces = " \t\n\r\u{85}\u{a0}\u{1680}\u{2000}\u{2003}\u{2009}\u{2028}\u{202f}\u{205f}\u{3000}"

test "an invisible character is ignored, makes no gap, and isn't a number by itself" {
  for c in "{direction_marks}{others_unseen}".chars {
    expect key("{c}J{c}E{c}1{c}2 {c}3{c}") == "je12 3" and key("{c}") == ""
  }
}

test "a space of any kind counts between digits, and nowhere else" {
  for c in spaces.chars {
    expect key("{c}J{c}E{c}1{c}{c}2{c}.{c}3{c}") == "je1 2.3" and key("{c}") == ""
  }
}

test "digits match in Arabic, Persian, Devanagari and full width" {
  for zero in [0x660, 0x6f0, 0x966, 0xff10] {
    expect key(Text.from_chars(List.filled_by(10, i => Char(zero + i)))) == "0123456789"
  }
}

test "case and the way that an accent is typed make no difference" {
  expect key("ABCDEFGHIJKLMNOPQRSTUVWXYZ") == "abcdefghijklmnopqrstuvwxyz"
  expect key("ÄM 1") == key(each("äm1", "A\u{308}M 1", "a\u{200f}\u{308}m1"))
  expect key("ΣΑΣ 1") == key("σας 1") and key("أ 1") == key("ا\u{654} 1")
}

test "no two letters, digits or punctuation marks are taken for each other, or for nothing" {
  var keys = Set.of([key("1")])
  arabic = "ءآأؤإئابةتثجحخدذرزسشصضطظعغـفقكلمنهوىي\u{64e}،"
  for c in "abcdefghijklmnopqrstuvwxyz0123456789.,:;/\\-–_+#()'éèêä²½Ⅱ{arabic}".chars {
    expect keys.add(key("1{c}"))
  }
}

// Unicode has no invisible characters outside these two ranges.
test "a name ignores just the characters that a number ignores" {
  for (start, end) in [(0, 0x20000), (0xe0000, 0xe2000)] {
    for code in start..end {
      c = Char.of(code) else continue
      expect (names.key("1{c}2") == "12") == (key("1{c}2") == "12")
    }
  }
}
