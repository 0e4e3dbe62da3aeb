// Which inventory numbers `key` treats as the same, in the terms of NOTES.md. None of this runs.
part of numbers

type Kind = space | digit(Int) | invisible | visible

spec fn kind_of(c: Char) -> Kind {
  if c.is_space() { return :space }
  if unicode.digit_value(c) is some(value) { return :digit(value) }
  if unicode.is_default_ignorable(c) or unicode.category(c) is :control {
    :invisible
  } else {
    :visible
  }
}

// What a character comes after, not counting invisible ones.
type Behind = digit | digit_and_gap | other

// The characters of a number that tell it from another.
spec fn what_counts(typed: [Char], behind: Behind) -> [Char] {
  c = typed.first() else return []
  rest = typed[1..]
  match kind_of(c) {
    :invisible => what_counts(rest, behind)
    :space => what_counts(rest, if behind is :other { :other } else { :digit_and_gap })
    :digit(value) => (if behind is :digit_and_gap { [' '] } else { [] })
      + [Char(0x30 + value)]
      + what_counts(rest, :digit)
    :visible => [c] + what_counts(rest, :other)
  }
}

// Returns whether `one` can be typed for `other` anywhere in a number, and leave it the same
// number.
spec fn are_alike(start: [Char], one: [Char], other: [Char], end: [Char], behind: Behind) -> Bool {
  what_counts(start + one + end, behind) == what_counts(start + other + end, behind)
}

pub proof fn invisible_characters_are_ignored(start: [Char], c: Char, end: [Char], behind: Behind) {
  require kind_of(c) is :invisible

  claim are_alike(start, [c], [], end, behind)
}

pub proof fn digits_of_any_script_match(
  start: [Char],
  c: Char,
  d: Char,
  end: [Char],
  behind: Behind,
) {
  require kind_of(c) is :digit(_) and kind_of(c) == kind_of(d)

  claim are_alike(start, [c], [d], end, behind)
}

pub proof fn all_gaps_match(start: [Char], s: Char, t: Char, end: [Char], behind: Behind) {
  require s.is_space() and t.is_space()

  claim are_alike(start, [s], [t], end, behind) and are_alike(start, [s, t], [s], end, behind)
}

pub proof fn a_gap_beside_a_letter_is_ignored(
  start: [Char],
  c: Char,
  s: Char,
  end: [Char],
  behind: Behind,
) {
  require kind_of(c) is :visible and s.is_space()

  claim are_alike(start, [c, s], [c], end, behind) and are_alike(start, [s, c], [c], end, behind)
}

pub proof fn a_gap_at_either_end_is_ignored(typed: [Char], s: Char, behind: Behind) {
  require s.is_space()

  claim what_counts([s] + typed, :other) == what_counts(typed, :other)
  claim what_counts(typed + [s], behind) == what_counts(typed, behind)
}

pub proof fn a_gap_between_digits_counts(
  start: [Char],
  c: Char,
  s: Char,
  d: Char,
  end: [Char],
  behind: Behind,
) {
  require kind_of(c) is :digit(_) and s.is_space() and kind_of(d) is :digit(_)

  claim what_counts(start + [c, s, d] + end, behind).size
    == what_counts(start + [c, d] + end, behind).size + 1
}

spec fn as_seen(c: Char) -> [Char] {
  match kind_of(c) {
    :digit(value) => [Char(0x30 + value)]
    :visible => [c]
    else => []
  }
}

// So nobody is refused a number because a letter, a digit or a punctuation mark was overlooked.
pub proof fn all_that_can_be_seen_counts(typed: [Char], behind: Behind) {
  claim what_counts(typed, behind).filter(c => c != ' ') == typed.flat_map(as_seen)
}
