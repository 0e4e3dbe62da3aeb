import unicode
import ../../src/rulers { RulerDetails }

// Each ruler comes after one whose name or spelling is easily taken for theirs.
const listed: [(Str, Str)] = [
  ("Seti I", "Sethos I"),
  ("Séti I", "Séthos I"),
  ("Ramesses II", "Ramses der Große II"),
  ("Ramesses I", "Ramses der Große I"),
  ("أحمس الأول الكبير", "Ahmose I the Great"),
  ("أحمس الأول", "Ahmose I"),
  ("Ptolemy I, Soter II", "بطليموس، سوتير الثاني"),
  ("Ptolemy I, Soter", "بطليموس، سوتير"),
]

table Gap  | text: Str {
  space    | " "
  wide     | "  "
  no_break | "\u{a0}"
  tab      | " \t"
  marked   | " \u{200e} "
}

table Edge   | text: Str {
  nothing    | ""
  space      | " "
  no_break   | "\u{a0}"
  thin       | "\u{2009}"
  order_mark | "\u{feff}"
  direction  | "\u{200f}"
  zero_width | "\u{200b}"
}

table Comma | text: Str {
  latin     | ","
  arabic    | "،"
}

type Place = Int where 0 <= it < 8

// These are the differences that NOTES.md says leave a name the same.
test "a ruler is offered first, however their name or spelling is typed" (
  place: Place,
  is_spelling: Bool,
  is_upper: Bool,
  is_decomposed: Bool,
  comma: Comma,
  gap: Gap,
  edge: Edge,
) {
  all = listed.map(((name, other)) => NamedRuler {
    name,
    details: RulerDetails { spellings: [other] },
  })

  (name, spelling) = listed[place]
  var typed = Text(if is_spelling { spelling } else { name })
  typed = typed.replace("،", ",").replace(",", comma.text)
  if is_decomposed {
    typed = typed.replace("é", "e\u{301}").replace("أ", "ا\u{654}")
  }

  if is_upper { typed = unicode.upper(typed) }
  expect matching(all, "{edge.text}{typed.replace(" ", gap.text)}{edge.text}").first() == name
}

test "of look-alikes, the one that's written as it was typed is first, or else the first listed" {
  all = ["Ay", "Ay II", "Ay\u{200f}", "\u{200f}"].map(name => NamedRuler {
    name,
    details: RulerDetails {},
  })

  expect matching(all, "Ay\u{200f}") == ["Ay\u{200f}", "Ay", "Ay II"]
  expect matching(all, each("Ay", "ay\u{200f}", "Ay\u{200e}")) == ["Ay", "Ay\u{200f}", "Ay II"]
  expect matching(all, "\u{200f}").first() == "\u{200f}"
  expect matching(all, each("", "\u{200e}")) == all.map(it => it.name)
}

test "a part of a name is matched with either comma, and without what's invisible" {
  all = [NamedRuler { name: "Ptole\u{200b}my I، Soter", details: RulerDetails {} }]
  expect matching(all, each("ptolemy i, s", "my\u{2060} I، So")).size == 1
}
