// Turning a year of a reign into a calendar year.
import ./calendar { Era, Span, Year }
import ./texts { Name }

pub type YearNumber = Int where 1 <= it <= 9999, "Enter a year from 1 to 9999. There is no year 0."

pub type RegnalYear = Int
  where 1 <= it <= 9999, "Enter a year from 1 to 9999. A reign begins with year 1."

pub type ReignLength = Int where 1 <= it <= 9999, "Enter a length from 1 to 9999 years."

// One ruler's reign, according to one chronology. `length` counts the last year, even if the ruler
// didn't see it out.
pub data Reign { start: YearNumber, era: Era = :bce, length: ReignLength }

// What a chronology consists of: a reign for each ruler that it lists, by their name.
pub type Reigns = Map<Text, Reign>

// What an inscription says. `year` is none if it names only the ruler, or if the year is lost.
pub data InscribedDate { ruler: Name, year: RegnalYear? = none }

pub fn InscribedDate.text(self) -> Text {
  if @year is some(year) { "Year {year} of {@ruler}" } else { "Reign of {@ruler}" }
}

// The year as a field or a cell has it, which is blank if there's none.
pub fn InscribedDate.year_text(self) -> Text { @year.map(it => "{it}") else "" }

// What one chronology makes of an inscribed date. `years_over` is how far the inscribed year lies
// beyond the reign's length.
pub data Dating { reign: Reign, span: Span, years_over: Int }

pub fn Dating.is_flagged(self) -> Bool { @years_over > 0 }

pub fn Reign.first_year(self) -> Year { Year { number: @start, era: @era } }

pub fn Reign.calendar_year(self, year: RegnalYear) -> Year { @first_year().plus(year - 1) }

pub fn Reign.span(self) -> Span { Span { first: @first_year(), last: @calendar_year(@length) } }

// Year 1 is the starting year, and each later year of the reign is the next on the calendar. That
// goes on past the reign's length, so no inscribed year is pulled back to fit.
pub proof fn regnal_years_follow_the_calendar(reign: Reign, year: RegnalYear, next: RegnalYear) {
  claim reign.calendar_year(1).number == reign.start and reign.calendar_year(1).era == reign.era
  claim reign.span().first == reign.calendar_year(1)
  claim reign.span().last == reign.calendar_year(reign.length)
  claim if next == year + 1 {
    calendar.is_next(reign.calendar_year(year), reign.calendar_year(next))
  }
}

// Returns which year of the reign a calendar year was, or none if it's outside the reign.
pub fn Reign.regnal_year(self, year: Year) -> RegnalYear? {
  claim if result is some(found) { found <= @length and @calendar_year(found) == year }
  claim (result is none)
    == (calendar.is_earlier(year, @span().first) or calendar.is_earlier(@span().last, year))

  counted = try RegnalYear.of(year.position() - @first_year().position() + 1)
  if counted <= @length { counted } else { none }
}

// Returns none if the chronology doesn't list the ruler. A date with no year spans the whole reign.
pub fn under(reigns: Reigns, date: InscribedDate) -> Dating? {
  claim result?.reign == reigns.get(date.ruler)
  claim if result is some(dated) {
    if date.year is some(year) {
      dated.span.first == dated.reign.calendar_year(year)
        and dated.span.last == dated.span.first
        and dated.is_flagged() == (year > dated.reign.length)
        and (if dated.is_flagged() { dated.reign.length + dated.years_over == year })
    } else {
      dated.span == dated.reign.span() and not dated.is_flagged()
    }
  }

  // Nobody is shown a year outside the reign without a warning.
  claim if result is some(dated) and not dated.is_flagged() {
    not calendar.is_earlier(dated.span.first, dated.reign.span().first)
      and not calendar.is_earlier(dated.reign.span().last, dated.span.last)
  }

  reign = try reigns.get(date.ruler)
  regnal_year = date.year else return Dating { reign, span: reign.span(), years_over: 0 }
  calendar_year = reign.calendar_year(regnal_year)
  Dating {
    reign,
    span: Span { first: calendar_year, last: calendar_year },
    years_over: max(0, regnal_year - reign.length),
  }
}
