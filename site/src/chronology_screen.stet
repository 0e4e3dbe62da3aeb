// One chronology, with its reigns and its history.
import calls
import icons { Icon }
import router
import widgets/dialog
import ../../src/chronologies { ChronologyPage, HistoryLine }
import ../../src/maintainers
import ../../src/reigns
import ./chronology_forms { SourceEditor }
import ./layout { Shell }
import ./maintainers_card { MaintainersCard }
import ./mixed_text { isolated }
import ./parts { Byline }
import ./reign_table { ReignTable }

view ChronologyScreen(id: Text) at "/chronologies/{id}" in Shell {
  live page = await Server.chronologies.get(id)
  live listed_reigns = await Server.reigns.list(id)
  live team = await Server.maintainers.team(id)
  live source = @page.listed.source

  <title>{@source.name}</title>
  <header>
    <hgroup>
      <h1><bdi>{@source.name}</bdi></h1>
      <p class="citation"><bdi>{@source.citation}</bdi></p>
    </hgroup>
    if @page.listed.may_edit { <ChronologyButtons page={@page}/> }
  </header>
  if not @source.note.is_blank() { <p class="prose" dir="auto">{@source.note}</p> }
  <div class="with-aside">
    <ReignTable id={id} listed={@listed_reigns} may_edit={@page.listed.may_edit}/>
    <aside class="stack">
      <MaintainersCard id={id} team={@team}/>
      <History id={id} latest={@page.history} total={@page.edition.revision}/>
    </aside>
  </div>
}

view ChronologyButtons(page: ChronologyPage) {
  live decision = calls.deciding_on(page.edition)
  var is_editing = false

  <div class="row">
    <button on.click={@is_editing = true}><Icon name={icons.pencil}/>"Edit description"</button>
    <button
      class="ghost"
      on.click={
        if await dialog.confirm(
          "Delete {page.listed.source.name}?",
          detail: "Its reigns and its history go for good. No object's record changes.",
          accept: "Delete it",
          is_destructive: true,
        ) {
          await Server.chronologies.delete(@decision.seen)
          router.push("/chronologies")
        }
      }
    >
      <Icon name={icons.trash}/>"Delete"
    </button>
  </div>
  if @is_editing {
    <SourceEditor chronology={page.listed} on.close={@is_editing = false}/>
  }
}

view History(id: Str, latest: [HistoryLine], total: Int) {
  // All that was shown when someone last read on. A line never changes, so these stay true.
  var kept: List<HistoryLine> = []
  live lines = joined(latest, @kept)

  fn read_on() {
    shown = copy @lines
    oldest = shown.last() else return
    @kept = shown + await Server.chronologies.history_before(id, oldest.id)
  }

  <section class="card">
    <h2>"History"</h2>
    <ol class="history">
      for line in @lines {
        <li>
          <p>{in_order(line.summary)}</p>
          <Byline author={line.author} made_at={line.made_at}/>
        </li>
      }
    </ol>
    if total > @lines.size {
      <p class="muted">"These are the latest {@lines.size} of {total}."</p>
      <div><button on.click={await read_on()}>"Show earlier changes"</button></div>
    }
  </section>
}

// Puts the changes that have been made since above the lines that were kept. If `latest` no longer
// reaches those, there could be a gap between them, so they're left out.
fn joined(latest: [HistoryLine], kept: [HistoryLine]) -> List<HistoryLine> {
  newer = latest.find_where(it => it.id == kept.first()?.id) else return latest
  latest[..newer] + kept
}

// A summary is saved as one text, in which a reign's years may follow a name and the last comma.
fn in_order(summary: Str) -> Text {
  (start, some(end)) = summary.cut_last(',') else return summary
  "{isolated(start)},{end}"
}
