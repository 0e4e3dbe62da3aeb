// Where each chronology puts two objects, along one line of years.
import ../../share/calendar { Span }
import ../../share/dating { Dating }
import ../../src/comparisons { Comparison, Opinion }
import ./axis { Axis, Scale }
import ./parts { ChronologyName, ink }
import ./reading_chart { Flag, Track, axis_for }

pub view OpinionChart(comparison: Comparison) {
  live datings = comparison.opinions.flat_map(it => [it.first, it.second]).filter_map(it => it)
  live line = axis_for(@datings)

  if not @datings.is_empty() {
    <section class="card">
      <h2>"Under each chronology"</h2>
      <ul class="chart opinions">
        for index, opinion in comparison.opinions {
          <li class="ink-{ink(index)}">
            <div>
              <a href="/chronologies/{opinion.chronology_id}">
                <ChronologyName name={opinion.chronology} index={index}/>
              </a>
              <strong class="finding">{finding(opinion)}</strong>
            </div>
            <div>
              <Lane
                letter="A"
                line={@line}
                ruler={comparison.first.date.ruler}
                dated={opinion.first}
              />
              <Lane
                letter="B"
                line={@line}
                ruler={comparison.second.date.ruler}
                dated={opinion.second}
              />
            </div>
          </li>
        }
        <li class="scale-row"><div class="lane"><Scale axis={@line}/></div></li>
      </ul>
    </section>
  }
}

view Lane(letter: Str, line: Axis, ruler: Str, dated: Dating?) {
  <div class="lane">
    <p>
      <span class="letter">{letter}</span>
      if dated is some(known) { <span class="lane-year">{known.span.text()}</span> }
    </p>
    if dated is some(known) {
      <Track line={line} dated={known}/>
      <Flag dated={known}/>
    } else {
      <p class="muted">"Doesn't list {ruler}"</p>
    }
  </div>
}

fn finding(opinion: Opinion) -> Text {
  (some(order), some(first), some(second)) =
    (opinion.order, opinion.first, opinion.second) else return "No answer"
  match order {
    :earlier => "A first, by {gap(first.span, second.span)}"
    :later => "B first, by {gap(second.span, first.span)}"
    :same_year => "The same year"
    :overlapping => "Could be either"
  }
}

fn gap(earlier: Span, later: Span) -> Text {
  years = (later.first.position() - earlier.last.position()).with_noun("year", "years")
  if earlier.first == earlier.last and later.first == later.last {
    years
  } else {
    "at least {years}"
  }
}
