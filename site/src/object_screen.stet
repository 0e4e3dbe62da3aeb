// One object: what's inscribed on it, what each chronology makes of that, and who recorded it.
import calls
import icons { Icon }
import router
import widgets/dialog
import ../../share/record { Record }
import ../../src/comparisons { Disputes }
import ../../src/objects { ObjectPage }
import ../../src/shelves
import ./layout { Shell }
import ./mixed_text { comma_list, isolated }
import ./object_history { ObjectHistory }
import ./parts { Cartouche }
import ./reading_chart { ReadingChart }
import ./shelf_card { ShelfCard }

view ObjectScreen(id: Text) at "/objects/{id}" in Shell {
  live page = await Server.objects.get(id)
  live disputes = await Server.comparisons.disputes(id)
  live shelf = await Server.shelves.of(id)
  live recorded = @page.current.record

  <title>{comma_list([@recorded.number, @recorded.title])}</title>
  <header>
    <hgroup><h1><bdi>{@recorded.title}</bdi></h1><p><bdi>{@recorded.number}</bdi></p></hgroup>
    <ObjectButtons page={@page}/>
  </header>
  <div class="with-aside">
    <div class="stack">
      <Inscription recorded={@recorded}/>
      <section class="card">
        <h2>"Under each chronology"</h2>
        <ReadingChart ruler={@recorded.date.ruler} all={@page.readings}/>
      </section>
      if @disputes.total > 0 { <DisputeList id={id} disputes={@disputes}/> }
    </div>
    <aside class="stack">
      <Particulars recorded={@recorded}/>
      if @shelf is some(place) { <ShelfCard object_id={id} place={place}/> }
      <ObjectHistory versions={[@page.current] + @page.earlier}/>
    </aside>
  </div>
}

view Inscription(recorded: Record) {
  <section class="card inscription">
    <p class="eyebrow">"As inscribed"</p>
    <p class="inscribed">
      if recorded.date.year is some(year) { "Year {year} of " } else { "Reign of " }
      <Cartouche name={recorded.date.ruler}/>
    </p>
    if not recorded.wording.is_blank() {
      <p class="citation prose" dir="auto">{recorded.wording}</p>
    }
    if recorded.date.year is none {
      <p class="muted">"No year is recorded, so it may be from any year of the reign."</p>
    }
  </section>
}

view DisputeList(id: Str, disputes: Disputes) {
  <section class="card">
    <h2>"Before or after? It depends"</h2>
    <p class="muted">
      "The chronologies disagree about its order with {disputes.total.with_noun("object", "objects")}."
      if disputes.total > disputes.some_of_them.size { " These were the first to be entered." }
    </p>
    <ul class="list disputes">
      for other in disputes.some_of_them {
        <li>
          <div>
            <a href="/compare?first={id}&second={other.id}">
              {comma_list([other.number, other.title])}
            </a>
            <small>{other.date.text()}</small>
          </div>
        </li>
      }
    </ul>
  </section>
}

view Particulars(recorded: Record) {
  if not (recorded.findspot.is_blank() and recorded.note.is_blank()) {
    <dl class="card particulars">
      <Particular label="Findspot" text={recorded.findspot}/>
      <Particular label="Note" text={recorded.note}/>
    </dl>
  }
}

view Particular(label: Str, text: Str) {
  if not text.is_blank() {
    <div><dt class="eyebrow">{label}</dt><dd class="prose" dir="auto">{text}</dd></div>
  }
}

view ObjectButtons(page: ObjectPage) {
  live decision = calls.deciding_on(page.edition)

  <div class="row">
    <a class="button" href="/compare?first={page.edition.id}">
      <Icon name={icons.scale}/>"Compare with…"
    </a>
    if page.may_correct {
      <a class="button wide-only" href="/objects/new"><Icon name={icons.plus}/>"Enter another"</a>
      <a class="button" href="/objects/{page.edition.id}/correct">
        <Icon name={icons.pencil}/>"Correct"
      </a>
    }
    if page.may_delete {
      <button
        class="ghost"
        on.click={
          if await dialog.confirm(
            "Delete {isolated(page.current.record.number)}?",
            detail: "Its record and its history go for good.",
            accept: "Delete it",
            is_destructive: true,
          ) {
            await Server.objects.delete(@decision.seen)
            router.push("/")
          }
        }
      >
        <Icon name={icons.trash}/>"Delete"
      </button>
    }
  </div>
}
