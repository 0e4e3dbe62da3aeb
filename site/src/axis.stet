// A line of years that drawings are laid along. Each year takes the same width, and there's no gap
// between 1 BCE and 1 CE.
import ../../share/calendar { Span, Year }

// These are years' positions, and `end` is the first that's left out.
pub data Axis { start: Int, end: Int } where start < end

const most_ticks = 6
const tick_steps = [1, 2, 5, 10, 20, 50, 100, 200, 500, 1000, 2000]

// Returns an axis that has all the spans, with a little room at each end.
pub fn Axis.around(spans: [Span]) -> Axis {
  first = spans.map(span => span.first.position()).min() else 0
  last = spans.map(span => span.last.position()).max() else 0
  margin = (last - first) / 25 + 1
  Axis { start: first - margin, end: last + 1 + margin }
}

fn Axis.percent(self, years: Int) -> F64 { F64(years) * 100.0 / F64(@end - @start) }

pub fn Axis.offset(self, year: Year) -> F64 { @percent(year.position() - @start) }

pub fn Axis.width(self, span: Span) -> F64 {
  @percent(span.last.position() - span.first.position() + 1)
}

// Returns the round years to label. 1 CE stands where a year zero would have been.
pub fn Axis.ticks(self) -> List<Year> {
  step = tick_steps.first_where(it => it * most_ticks >= @end - @start) else 5000
  var years = List<Year>()
  for position in @start..@end {
    year = Year.at(position)
    if year.number % step == 0 or (position == 1 and step > 2) { years.push(year) }
  }

  years
}

pub view Bar(axis: Axis, span: Span, ...span) {
  <span style.left="{axis.offset(span.first)}%" style.width="{axis.width(span)}%" ...></span>
}

// Each label is under the middle of its year. To save room, only the first in an era names it.
pub view Scale(axis: Axis) {
  live years = axis.ticks()

  <div class="scale" aria-hidden="true">
    for i, year in @years key i {
      <span style.left="{axis.offset(year) + axis.percent(1) / 2.0}%">
        if @years.get(i - 1)?.era == year.era { "{year.number}" } else { "{year.text()}" }
      </span>
    }
  </div>
}
