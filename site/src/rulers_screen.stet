// The list of rulers.
import calls
import fields
import icons { Icon }
import extra/data_table { DataTable, Query }
import widgets/dialog
import ../../src/account
import ../../src/rulers { NamedRuler }
import ./layout { Shell }
import ./name_search { found_by }
import ./parts { RowButtons }
import ./ruler_forms { NewRulerDialog, RulerEditor }

data RulerRow { name: Text, spellings: Text, found_by: Text, dynasty: Text, objects: Int }

RulerRow is fields.Fields

view RulersScreen() at "/rulers" in Shell {
  live me = await Server.account.me()
  live listed = await Server.rulers.list()
  live counts = await Server.rulers.object_counts()
  live may_edit = @me.may.has(:edit_rulers)
  var query = Query {}
  live rows = @listed.map(ruler => RulerRow {
    name: ruler.name,
    spellings: ruler.details.spellings.join(", "),
    found_by: found_by(@query.search, [ruler.name] + ruler.details.spellings),
    dynasty: ruler.details.dynasty,
    objects: @counts.first_where(it => it.name == ruler.name)?.objects else 0,
  })

  live table =
    data_table.table(@rows, row => row.name, columns(@may_edit), @query, on.query: @query = value)
  var is_adding = false

  // The dialog isn't in the ruler's row, which someone else's change may move off the page.
  var edited_name: Text? = none
  live edited = @listed.first_where(it => it.name == @edited_name)

  // If they're removed, it mustn't come back with a new ruler of that name.
  task forget_removed {
    run while @edited is none

    @edited_name = none
  }

  <title>"Rulers"</title>
  <header>
    <hgroup>
      <h1>"Rulers"</h1>
      <p>"One list of names, which the catalog and every chronology share."</p>
    </hgroup>
    if @may_edit {
      <button class="primary" on.click={@is_adding = true}>
        <Icon name={icons.plus}/>"Add a ruler"
      </button>
    }
  </header>
  <div class="card table-card">
    <DataTable table={@table} label="Rulers" empty="No rulers have been listed yet.">
      view cell(row, field) {
        match field {
          "name" => if @listed.first_where(it => it.name == row.name) is some(ruler) {
            <RulerName ruler={ruler}/>
          }
          "objects" => <ObjectCount ruler={row.name} count={row.objects}/>
          "actions" => if @listed.first_where(it => it.name == row.name) is some(ruler) {
            <RulerButtons ruler={ruler} on.change={@edited_name = ruler.name}/>
          }
          else => "{@table.cell_text(row, field)}"
        }
      }
    </DataTable>
  </div>
  if @is_adding { <NewRulerDialog on.close={@is_adding = false}/> }
  if @edited is some(ruler) {
    <RulerEditor ruler={ruler} on.close={@edited_name = none}/>
  }
}

fn columns(may_edit: Bool) -> List<data_table.Column> {
  var all: List<data_table.Column> = [
    data_table.column("name", "Ruler", also_shows: ["spellings", "found_by"]),
    data_table.column("dynasty", "Dynasty", filter: true),
    data_table.column("objects", "Objects", searchable: false),
  ]

  if may_edit { all.push(data_table.actions_column("Changes", width: 96)) }
  all
}

// People copy spellings from here, so these get none of mixed_text's marks, which would be saved
// too.
view RulerName(ruler: NamedRuler) {
  <div>
    <strong>{ruler.name}</strong>
    <small class="under">
      for i, spelling in ruler.details.spellings key i {
        if i > 0 { " · " }
        <bdi>{spelling}</bdi>
      }
    </small>
  </div>
}

view ObjectCount(ruler: Str, count: Int) {
  live filter = Query {}.with_filter("date", ruler, true).filter

  if count == 0 {
    <span class="muted">"None"</span>
  } else {
    <a href="/?filter={@filter}">{count.with_noun("object", "objects")}</a>
  }
}

view RulerButtons(ruler: NamedRuler, on.change) {
  live decision = calls.deciding_on(ruler)

  <RowButtons
    name={ruler.name}
    on.change={on.change()}
    on.remove={
      if await dialog.confirm("Remove {ruler.name}?", accept: "Remove", is_destructive: true) {
        await Server.rulers.remove(@decision.seen)
      }
    }
  />
}
