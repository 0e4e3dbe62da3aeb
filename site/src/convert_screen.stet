// Converting a date in either direction, without entering an object.
import ../../share/calendar { Era }
import ../../share/dating { InscribedDate, RegnalYear, YearNumber }
import ../../share/digits { whole_number }
import ../../share/refusals
import ../../share/texts { Name }
import ../../src/readings { Throne }
import ./form_parts { Field }
import ./layout { Shell }
import ./parts { ChronologyName }
import ./reading_chart { ReadingChart }
import ./ruler_picker { RulerPicker }

view ConvertScreen() at "/convert" in Shell {
  <title>"Convert"</title>
  <header>
    <hgroup>
      <h1>"Convert a date"</h1>
      <p>"From a year of a reign to the calendar, or the other way. Nothing here is saved."</p>
    </hgroup>
  </header>
  <div class="halves"><FromReign/><FromCalendar/></div>
}

view FromReign() {
  var ruler = ""
  var typed_year = ""
  live year = RegnalYear.of(whole_number(@typed_year) else 0)
  live is_mistyped = @year is none and not @typed_year.is_blank()
  live preview =
    Server.readings.preview(Name.of(@ruler).map(name => InscribedDate { ruler: name, year: @year }))

  <section class="card">
    <h2>"Which calendar year?"</h2>
    <div class="fields">
      <RulerPicker text={@ruler} on.input={@ruler = value}/>
      <Field label="Year of the reign" inputmode="numeric" value={edit @typed_year}/>
    </div>
    if @is_mistyped {
      <p class="danger" role="status">{refusals.regnal_year}</p>
    } else if @preview is some(some(found)) {
      <ReadingChart ruler={found.date.ruler} all={found.readings}/>
    } else {
      <p class="muted">"Choose a ruler. Leave the year blank to see the whole reign."</p>
    }
  </section>
}

view FromCalendar() {
  var typed = ""
  var era = Era.bce
  live number = YearNumber.of(whole_number(@typed) else 0)
  live thrones = Server.readings.whose_reign(@number, @era)

  <section class="card">
    <h2>"In whose reign?"</h2>
    <div class="fields">
      <Field label="Calendar year" inputmode="numeric" value={edit @typed}/>
      <label>
        "Era"
        <select value={edit @era}>
          for choice in Era.all { <option value={choice}>{choice.label}</option> }
        </select>
      </label>
    </div>
    if @typed.is_blank() {
      <p class="muted">"Enter a year, to see who each chronology has on the throne."</p>
    } else if @number is none {
      <p class="danger" role="status">{refusals.year_number}</p>
    } else if @thrones is some(all) {
      <ThroneList all={all}/>
    }
  </section>
}

view ThroneList(all: [Throne]) {
  if all.is_empty() { <p class="empty">"There are no chronologies yet."</p> }
  <ul class="chart thrones">
    for index, throne in all {
      <li>
        <a href="/chronologies/{throne.chronology_id}">
          <ChronologyName name={throne.chronology} index={index}/>
        </a>
        <div>
          for reigning in throne.rulers {
            <strong class="year">"Year {reigning.year} of {reigning.ruler}"</strong>
          }
          if throne.rulers.is_empty() { <p class="muted">"Lists no reign in that year"</p> }
        </div>
      </li>
    }
  </ul>
}
