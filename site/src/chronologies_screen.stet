// The list of chronologies.
import icons { Icon }
import ../../src/account
import ../../src/chronologies { ListedChronology }
import ../../src/timeline
import ./chronology_forms { NewChronologyDialog }
import ./layout { Shell }
import ./mixed_text { comma_list }
import ./parts { ChronologyName }
import ./timeline_chart { TimelineChart }

view ChronologiesScreen(edit dynasty: Text = "") at "/chronologies" in Shell {
  live me = await Server.account.me()
  live listed = await Server.chronologies.list()
  live drawn = await Server.timeline.of(@dynasty)
  var is_adding = false

  <title>"Chronologies"</title>
  <header>
    <hgroup>
      <h1>"Chronologies"</h1>
      <p>"Each is one published view of when the reigns began and how long they lasted."</p>
    </hgroup>
    if @me.may.has(:research) {
      <button class="primary" on.click={@is_adding = true}>
        <Icon name={icons.plus}/>"Enter a chronology"
      </button>
    }
  </header>
  if @listed.is_empty() {
    <p class="empty">"There are no chronologies yet. A researcher can enter the first."</p>
  }
  <ul class="cards">
    for index, chronology in @listed { <ChronologyCard chronology={chronology} index={index}/> }
  </ul>
  if not @drawn.rows.is_empty() {
    <TimelineChart drawn={@drawn} on.choose={@dynasty = value}/>
  }
  if @is_adding {
    <NewChronologyDialog others={@listed} on.close={@is_adding = false}/>
  }
}

view ChronologyCard(chronology: ListedChronology, index: Int) {
  <li class="card chronology-card">
    <h2>
      <a href="/chronologies/{chronology.id}">
        <ChronologyName name={chronology.source.name} index={index}/>
      </a>
    </h2>
    <p class="citation" dir="auto">{chronology.source.citation}</p>
    <p class="muted">
      {chronology.reign_count.with_noun("reign", "reigns")}
      " · Maintained by {comma_list(chronology.maintainer_names)}"
    </p>
  </li>
}
