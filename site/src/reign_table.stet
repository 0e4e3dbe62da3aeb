// A chronology's reigns.
import calls
import fields
import icons { Icon }
import extra/data_table { Query }
import widgets/dialog
import ../../share/calendar { Year }
import ../../src/reigns { RulersReign }
import ./name_search { found_by }
import ./parts { RowButtons }
import ./paste_dialog { PasteDialog }
import ./reign_forms { NewReignDialog, ReignEditor }

// `first` and `last` are the years' positions, so that their columns sort across the eras.
data ReignRow { ruler: Text, found_by: Text, first: Int, last: Int, length: Int }

ReignRow is fields.Fields

pub view ReignTable(id: Str, listed: [RulersReign], may_edit: Bool) {
  var query = Query {}
  live rows = listed.map(it => ReignRow {
    ruler: it.ruler,
    found_by: found_by(@query.search, [it.ruler]),
    first: it.reign.span().first.position(),
    last: it.reign.span().last.position(),
    length: it.reign.length,
  })

  live table =
    data_table.table(@rows, row => row.ruler, columns(may_edit), @query, on.query: @query = value)
  var is_adding = false
  var is_pasting = false

  // The dialog isn't in the reign's row, which someone else's change may move off the page.
  var edited_ruler: Text? = none
  live edited = listed.first_where(it => it.ruler == @edited_ruler)

  // If it's removed, the dialog mustn't come back with a new reign for that ruler.
  task forget_removed {
    run while @edited is none

    @edited_ruler = none
  }

  <div class="card table-card stack">
    <div class="row">
      <data_table.Search table={@table} label="Find a ruler"/>
      if may_edit {
        <button class="end" on.click={@is_pasting = true}>
          <Icon name={icons.clipboard_paste}/>"Paste reigns"
        </button>
        <button class="primary" on.click={@is_adding = true}>
          <Icon name={icons.plus}/>"Add a reign"
        </button>
      }
    </div>
    <data_table.Table table={@table} label="Reigns" empty="No reigns have been entered yet.">
      view cell(row, field) {
        match field {
          "ruler" => <strong>{row.ruler}</strong>
          "first" => "{Year.at(row.first).text()}"
          "last" => "{Year.at(row.last).text()}"
          "length" => "{row.length.with_noun("year", "years")}"
          else => if listed.first_where(it => it.ruler == row.ruler) is some(entry) {
            <ReignButtons id={id} entry={entry} on.change={@edited_ruler = entry.ruler}/>
          }
        }
      }
    </data_table.Table>
    <data_table.Footer table={@table}/>
  </div>
  if @is_pasting { <PasteDialog id={id} on.close={@is_pasting = false}/> }
  if @is_adding { <NewReignDialog id={id} on.close={@is_adding = false}/> }
  if @edited is some(entry) {
    <ReignEditor id={id} entry={entry} on.close={@edited_ruler = none}/>
  }
}

fn columns(may_edit: Bool) -> List<data_table.Column> {
  var all: List<data_table.Column> = [
    data_table.column("ruler", "Ruler", also_shows: ["found_by"]),
    data_table.column("first", "Year 1", searchable: false),
    data_table.column("last", "Last year", searchable: false),
    data_table.column("length", "Length", searchable: false),
  ]

  if may_edit { all.push(data_table.actions_column("Changes", width: 96)) }
  all
}

view ReignButtons(id: Str, entry: RulersReign, on.change) {
  live decision = calls.deciding_on(entry)

  <RowButtons
    name={entry.ruler}
    on.change={on.change()}
    on.remove={
      if await dialog.confirm(
        "Remove {entry.ruler} from this chronology?",
        accept: "Remove",
        is_destructive: true,
      ) {
        await Server.reigns.remove(id, @decision.seen)
      }
    }
  />
}
