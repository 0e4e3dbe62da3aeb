// What an import would do, with a tab for each kind of row.
import fields
import icons { Icon }
import extra/data_table
import widgets/tabs
import ../../share/register { Column }
import ../../src/importing { Finding, Line }
import ../../src/register_rows { UnlistedRuler }
import ./mixed_text { comma_list }
import ./parts { Quoted }

table Kind  | label: Str  | heading: Str   | if_none: Str {
  new       | "New"       | "Record"       | "No row is new."
  differs   | "Differs"   | "Changes"      | "No row differs from the catalog."
  unchanged | "Unchanged" | "Description"  | "No row is unchanged."
  mistake   | "Mistakes"  | "What's wrong" | "There are no mistakes."
}

table kind_of(finding: Finding) -> Kind {
  :new(_, _)        => :new
  :differs(_, _, _) => :differs
  :unchanged(_)     => :unchanged
  :mistake(_)       => :mistake
}

fn count(lines: [Line], kind: Kind) -> Int { lines.count(it => kind_of(it.finding) == kind) }

pub data Counts { new: Int, differing: Int, mistakes: Int }

pub fn counts_of(lines: [Line]) -> Counts {
  Counts {
    new: count(lines, :new),
    differing: count(lines, :differs),
    mistakes: count(lines, :mistake),
  }
}

// Returns a sentence on the rows that two previews of one file show differently, if there are any.
pub fn what_changed(before: [Line], after: [Line]) -> Text? {
  rows = List
    .filled_by(min(before.size, after.size), at => at)
    .filter(at => before[at] != after[at])
    .map(at => after[at].row_number)
  first = try rows.first()
  others = if rows.size > 1 { " and {(rows.size - 1).with_noun("other", "others")}" } else { "" }
  "That affects row {first}{others}."
}

pub view IgnoredColumns(headings: [Text]) {
  if not headings.is_empty() {
    named = headings.map(it => if it.is_empty() { Text("any with no heading") } else { it })
    <p class="muted ignored">"Ignored columns: {comma_list(named)}"</p>
  }
}

pub view UnlistedRulers(all: [UnlistedRuler], on.check) {
  if not all.is_empty() {
    <section class="card">
      <h2>"Not on the list of rulers"</h2>
      <ul class="list plan unlisted">
        for ruler in all {
          <li><div><bdi>{ruler.name}</bdi></div>{ruler.rows.with_noun("row", "rows")}</li>
        }
      </ul>
      <div class="row">
        <a href="/rulers" target="_blank">"Add a ruler or a spelling, in a new tab"</a>
        <button on.click={on.check()}>"Check the rulers again"</button>
      </div>
    </section>
  }
}

pub view Findings(lines: List<Line>) {
  var chosen: Kind? = none

  // Until a tab is chosen, the one that most needs reading is open.
  live kind = @chosen
    else [Kind.mistake, :new, :differs].first_where(it => count(lines, it) > 0)
    else Kind.unchanged

  <div class="card table-card stack findings">
    <tabs.Tabs
      id="kinds"
      aria-label="Kinds of row"
      items={Kind.all}
      selected={@kind}
      on.select={@chosen = value}
    >
      view label(it) {
        rows = count(lines, it)
        "{it.label} "
        <span class="badge" class.danger={it is :mistake and rows > 0}>{rows.with_commas()}</span>
      }
    </tabs.Tabs>
    <tabs.Panel id="kinds" class="stack">
      <LineTable key={@kind.name} lines={lines} kind={@kind}/>
    </tabs.Panel>
  </div>
}

// `at` is the line's position in the preview.
data Listed { at: Int, row_number: Int }

Listed is fields.Fields

view LineTable(lines: List<Line>, kind: Kind) {
  live rows = List
    .filled_by(lines.size, at => Listed { at, row_number: lines[at].row_number })
    .filter(it => kind_of(lines[it.at].finding) == kind)
  live columns = [
    data_table.column("row_number", "Row", sortable: false),
    data_table.column("number", "Number", sortable: false, cell_class: "wrap", has_data: false),
    data_table.column(
      "finding",
      kind.heading,
      sortable: false,
      cell_class: "wrap",
      has_data: false,
    ),
  ]

  live table = data_table.table(@rows, it => "{it.row_number}", @columns)

  <data_table.Table
    table={@table}
    label={kind.label}
    empty={kind.if_none}
    class.own-fields={kind is :new | :differs}
  >
    view cell(row, field) {
      line = lines.get(row.at) else return
      match field {
        "row_number" => "Row {line.row_number}"
        "number" => <bdi>{line.number}</bdi>
        else => <FindingCell finding={line.finding}/>
      }
    }
  </data_table.Table>
  <data_table.Footer table={@table}/>
}

view FindingCell(finding: Finding) {
  <div class="finding-cell">
    match finding {
      :new(item, flagged_by) => {
        <dl>
          for column in Column.all if column is not :number and not item.text(column).is_empty() {
            <div><dt>{column.heading}</dt><dd dir="auto">{item.text(column)}</dd></div>
          }
        </dl>
        <Flags chronologies={flagged_by}/>
      }
      :differs(title, changes, flagged_by) => {
        <bdi>{title}</bdi>
        <dl>
          for change in changes key change.column.name {
            <div>
              <dt>{change.column.heading}</dt>
              <dd>
                <Quoted text={change.was}/><span>" becomes "</span><Quoted text={change.now}/>
              </dd>
            </div>
          }
        </dl>
        <Flags chronologies={flagged_by}/>
      }
      :unchanged(title) => <bdi>{title}</bdi>
      :mistake(all) => <dl>
        for i, mistake in all key i {
          <div>
            <dt>{mistake.column?.heading else "The whole row"}</dt>
            <dd>
              if not mistake.cell.is_empty() { <Quoted text={mistake.cell}/> " " }
              <span class="danger">{mistake.reason}</span>
            </dd>
          </div>
        }
      </dl>
    }
  </div>
}

view Flags(chronologies: [Text]) {
  if not chronologies.is_empty() {
    <small class="under warning">
      <Icon name={icons.flag}/>"The year is beyond the reign under {comma_list(chronologies)}"
    </small>
  }
}
