// The first screen: every object, with a column for each chronology.
import icons { Icon }
import extra/data_table { Column, FilterOption, Query }
import ../../share/dating { Dating }
import ../../src/account
import ../../src/catalog { CatalogPage, CatalogRow, Heading }
import ../../src/samples
import ./layout { Shell }
import ./parts { ink }
import ./reading_chart { overrun }

view CatalogScreen(
  edit search: Text = "",
  edit filter: Text = "",
  edit sort: Text = "",
  edit page: Int = 1,
  edit page_size: Int = 25,
) at "/" in Shell {
  live me = await Server.account.me()
  live offers_samples = await Server.samples.is_offered()
  live shown = await Server.catalog.page(Query {
    search: @search,
    filter: @filter,
    sort: @sort,
    page: @page,
    page_size: @page_size,
  })

  live query = Query {
    search: @search,
    filter: @filter,
    sort: @sort,
    page: @page,
    page_size: @page_size,
  }

  live table = data_table.table(
    @shown.found.rows,
    row => row.id,
    columns(@shown),
    @query,
    default_sort: "number",
    server_total: @shown.found.total,
    is_loading: @shown.found.query != @query,
    on.query: (@search, @filter, @sort, @page, @page_size) = value.parts(),
  )

  <title>"Catalog"</title>
  <header>
    <hgroup>
      <h1>"Catalog"</h1>
      <p>"Each date as it's inscribed, and its calendar year under every chronology."</p>
    </hgroup>
    if @me.may.has(:catalog) {
      <a class="button" href="/objects/import"><Icon name={icons.upload}/>"Import"</a>
      <a class="button primary" href="/objects/new"><Icon name={icons.plus}/>"Enter an object"</a>
    }
  </header>
  if @offers_samples { <FirstSteps/> }
  <div class="card table-card stack">
    <data_table.Toolbar table={@table}>
      <a class="button ghost" href="/catalog.csv" download="catalog.csv">
        <Icon name={icons.download}/>"Download all"
      </a>
    </data_table.Toolbar>
    <data_table.Table table={@table} label="Objects" empty="No objects have been entered yet.">
      view cell(row, field) {
        <Cell row={row} field={field} headings={@shown.headings}/>
      }
      view header(index, column) {
        chronology_index = @shown.headings.find_where(it => it.id == column.field)
        <data_table.Header
          table={@table}
          index={index}
          column={column}
          class={if chronology_index is some(at) { "year-heading ink-{ink(at)}" }}
        />
      }
    </data_table.Table>
    <data_table.Footer table={@table}/>
  </div>
}

view FirstSteps() {
  <section class="card inscription">
    <h2>"A new storeroom"</h2>
    <p class="prose">
      "To begin, " <a href="/people">"invite your catalogers and researchers"</a>
      ". Or look around first, with three made-up chronologies and a few objects that you can delete later."
    </p>
    <div><button on.click={await Server.samples.load()}>"Load the samples"</button></div>
  </section>
}

fn columns(shown: CatalogPage) -> List<Column> {
  rulers = shown.rulers_with_objects.map(name => FilterOption { value: name, label: name })
  warnings = [
    FilterOption { value: "beyond", label: "Year is beyond the reign" },
    FilterOption { value: "unlisted", label: "A chronology lacks the ruler" },
  ]

  var all: List<Column> = [
    data_table.column("number", "Number"),
    data_table.column("title", "Object", cell_class: "wrap"),
    data_table.column("date", "Inscribed date", options: rulers),
  ]

  for heading in shown.headings {
    all.push(data_table.column(heading.id, heading.name, numeric: true))
  }

  all.push(
    data_table.column("warning", "Warnings", sortable: false, options: warnings, hidden: true)
  )
  all
}

view Cell(row: CatalogRow, field: Str, headings: [Heading]) {
  match field {
    "number" => <a class="row-link" href="/objects/{row.id}"><bdi>{row.number}</bdi></a>
    "title" => <bdi>{row.title}</bdi>
    "date" => <span class="regnal">{row.date.text()}</span>
    "warning" => "{warnings_about(row)}"
    else => if headings.find_where(it => it.id == field) is some(index) {
      <YearCell dated={row.datings.get(index) else none}/>
    }
  }
}

fn warnings_about(row: CatalogRow) -> Text {
  var found = List<Text>()
  if row.datings.any(it => it?.is_flagged() == true) { found.push("Beyond the reign") }
  if row.datings.any(it => it is none) { found.push("Ruler not listed") }
  found.join(", ")
}

view YearCell(dated: Dating?) {
  if dated is some(known) {
    <div>
      {known.span.text()}
      if known.is_flagged() {
        <small class="under warning"><Icon name={icons.flag}/>{overrun(known)}</small>
      }
    </div>
  } else {
    <span class="muted">"Not listed"</span>
  }
}
