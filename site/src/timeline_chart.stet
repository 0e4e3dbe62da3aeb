// Each ruler's reign under every chronology, along one line of years.
import ../../share/dating { Reign }
import ../../src/timeline { Timeline }
import ./axis { Axis, Bar, Scale }
import ./parts { ChronologyName, ink }

pub view TimelineChart(drawn: Timeline, on.choose: Text) {
  live line = Axis.around(drawn.rows.flat_map(row => row.reigns.filter_map(it => it?.span())))

  <section class="card">
    <div class="row">
      <h2>"Side by side"</h2>
      <select class="end" aria-label="Dynasty" value={drawn.shown} on.change={on.choose(value)}>
        for dynasty in drawn.dynasties { <option value={dynasty}>{dynasty}</option> }
      </select>
    </div>
    <p class="row">
      for index, name in drawn.chronologies key index {
        <ChronologyName name={name} index={index}/>
      }
    </p>
    <ul class="chart timeline">
      for row in drawn.rows {
        <li>
          <span class="regnal">{row.ruler}</span>
          <div>
            for index, name in drawn.chronologies key index {
              <Strand
                line={@line}
                chronology={name}
                index={index}
                reign={row.reigns.get(index) else none}
              />
            }
          </div>
        </li>
      }
      <li class="scale-row"><div class="strand"><Scale axis={@line}/></div></li>
    </ul>
  </section>
}

view Strand(line: Axis, chronology: Str, index: Int, reign: Reign?) {
  <div class="strand ink-{ink(index)}" title={chronology}>
    <small>
      <span class="sr-only">"{chronology}: "</span>{reign?.span().text() else "Not listed"}
    </small>
    <div class="track" aria-hidden="true">
      if reign is some(listed) { <Bar axis={line} span={listed.span()} class="mark"/> }
    </div>
  </div>
}
