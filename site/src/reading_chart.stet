// One inscribed date under every chronology: its calendar year, and where that falls in the reign.
import icons { Icon }
import ../../share/dating { Dating }
import ../../src/readings { Reading }
import ./axis { Axis, Bar, Scale }
import ./parts { ChronologyName, ink }

pub view ReadingChart(ruler: Str, all: [Reading]) {
  live datings = all.filter_map(reading => reading.dating)
  live line = axis_for(@datings)

  if all.is_empty() {
    <p class="empty">"There are no chronologies yet, so this date has no calendar year."</p>
  }
  <ul class="chart">
    for index, reading in all {
      <li class="ink-{ink(index)}">
        <div>
          <a href="/chronologies/{reading.chronology_id}">
            <ChronologyName name={reading.chronology} index={index}/>
          </a>
          if reading.dating is some(dated) { <strong class="year">{dated.span.text()}</strong> }
        </div>
        if reading.dating is some(dated) {
          <ReignTrack line={@line} dated={dated}/>
        } else {
          <p class="muted">"Doesn't list {ruler}"</p>
        }
      </li>
    }
    if not @datings.is_empty() { <li class="scale-row"><Scale axis={@line}/></li> }
  </ul>
}

view ReignTrack(line: Axis, dated: Dating) {
  live reign = dated.reign.span()

  <div>
    <Track line={line} dated={dated}/>
    <p class="caption">
      <span>"Reigned {@reign.text()}, {dated.reign.length.with_noun("year", "years")}"</span>
      <Flag dated={dated}/>
    </p>
  </div>
}

pub fn axis_for(datings: [Dating]) -> Axis {
  Axis.around(datings.flat_map(dated => [dated.reign.span(), dated.span]))
}

// The reign as a pale bar, and the date as a mark, which is hollow if it's flagged.
pub view Track(line: Axis, dated: Dating) {
  <div class="track" aria-hidden="true">
    <Bar axis={line} span={dated.reign.span()} class="reign"/>
    <Bar axis={line} span={dated.span} class="mark" class.flagged={dated.is_flagged()}/>
  </div>
}

pub view Flag(dated: Dating) {
  if dated.is_flagged() {
    <span class="badge warning"><Icon name={icons.flag}/>{overrun(dated)}</span>
  }
}

pub fn overrun(dated: Dating) -> Text {
  "{dated.years_over.with_noun("year", "years")} beyond the reign"
}
