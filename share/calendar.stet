// Calendar years as historians write them, where 1 CE comes straight after 1 BCE.

pub table Era | label: Str {
  bce         | "BCE"
  ce          | "CE"
}

// A year zero can't be written.
pub data Year { number: Int, era: Era } where number >= 1

pub fn bce(number: Int) -> Year { Year { number, era: :bce } }
pub fn ce(number: Int) -> Year { Year { number, era: :ce } }

// A year's place on a line that has no gap, so that years can be subtracted, sorted and drawn. 1 CE
// is at 1, and 1 BCE is at 0. People are never shown a position.
pub fn Year.position(self) -> Int {
  if @era is :ce { @number } else { 1 - @number }
}

pub fn Year.at(position: Int) -> Year {
  claim result.position() == position

  if position >= 1 { ce(position) } else { bce(1 - position) }
}

pub fn Year.plus(self, years: Int) -> Year { Year.at(@position() + years) }

pub fn Year.text(self) -> Text { "{@number} {@era.label}" }

// The years from `first` through `last`, which may be the same one.
pub data Span { first: Year, last: Year } where first.position() <= last.position()

pub fn Span.text(self) -> Text {
  if @first == @last { return @first.text() }
  if @first.era == @last.era {
    "{@first.number}–{@last.text()}"
  } else {
    "{@first.text()}–{@last.text()}"
  }
}

// ## The calendar as a person would explain it
// These don't use positions, so that they can judge the arithmetic that does.

pub spec fn is_next(year: Year, next: Year) -> Bool {
  match year.era {
    :ce => next.era is :ce and next.number == year.number + 1
    :bce if year.number == 1 => next.era is :ce and next.number == 1
    :bce => next.era is :bce and next.number == year.number - 1
  }
}

pub spec fn is_earlier(a: Year, b: Year) -> Bool {
  match (a.era, b.era) {
    (:bce, :bce) => a.number > b.number
    (:bce, :ce) => true
    (:ce, :bce) => false
    (:ce, :ce) => a.number < b.number
  }
}

pub proof fn positions_follow_the_calendar(a: Year, b: Year) {
  claim is_next(a, b) == (b.position() == a.position() + 1)
  claim is_earlier(a, b) == (a.position() < b.position())
  claim (a == b) == (a.position() == b.position())
}
