import calls { Edit }
import extra/data_table { Query }
import server/scenarios { TestClient }
import ../share/record { Record }
import ./account { signed_in }
import ./catalog
import ./chronologies { add_chronology }
import ./main { play }
import ./objects { old_storeroom, stela }
import ./people { invited }
import ./rulers { RulerDetails, add_rulers }
import ./shelves
import ./state { look_alike_storeroom }

with scenarios

pub fn upload(bytes: [u8]) -> Upload<max_bytes> {
  Upload { client_file_name: "register.csv", client_content_type: "text/csv", bytes }
}

pub fn preview_of(client: TestClient, file: Str) -> Preview {
  client.send(Server.importing.preview(upload(file)))
}

// Returns each line of the preview in a few words.
fn findings(client: TestClient, file: Str) -> List<Text> {
  preview_of(client, file).lines.map(line => {
    words = match line.finding {
      :new(_, flagged_by) => ["new"] + flagged_by
      :differs(_, changed, flagged_by) =>
        changed.map(it => "{it.column.name} {it.was}>{it.now}") + flagged_by
      :unchanged(_) => ["unchanged"]
      :mistake(all) => all.map(it => "{it.column?.name else "row"}: {it.reason}")
    }

    "{line.row_number} {words.join(", ")}"
  })
}

pub const je_1 = Record { ..stela("JE 1", "Horemheb", 3), findspot: "Karnak", note: "Chipped" }

// Returns the cataloger who imports, the one who entered JE 1, and its id.
pub fn storeroom() -> (TestClient, TestClient, Text) {
  (admin, adel) = (signed_in("admin"), invited("adel", :cataloger))
  admin.send(Server.rulers.add("Horemheb", RulerDetails { spellings: ["Haremhab"] }))
  add_rulers(admin, ["Seti I"])
  _ = add_chronology(admin, "High", [("Horemheb", 1323, 28), ("Seti I", 1294, 15)])
  _ = add_chronology(admin, "Low", [("Horemheb", 1306, 14), ("Seti I", 1290, 11)])
  id = adel.send(Server.objects.add(je_1))
  _ = adel.send(Server.shelves.set(id, Edit.of("", "Shelf 4")))
  (invited("mona", :cataloger), adel, id)
}

pub const two_new = """
  ruler,NUMBER,Description,Year of the reign,Place,Material
  Haremhab,JE 2,"Graffito, in ink",٢٧,Shelf 9,Limestone
  ,,,,,
  Seti I,JE 3,خاتم
  """

pub const one_differing = "Number;Year of the reign;Note\nje١;4;"

pub const six_mistakes = """
  Number,Description,Ruler,Year of the reign,Note
  JE 4,Jar,Seti I,2,"Two
  lines"

  JE 5,Jar,Ramses II,5,
  JE 6,Jar,ramses ii,6,
  JE 7,Jar,Seti I,2[x],
  JE4,Jar,Seti I,2,
  JE 8,,Seti I,2,
  JE 9,Jar,Seti I,2,Chipped, and mended
  """

const je_2 = Record { ..stela("JE 2", "Horemheb", 27), title: "Graffito, in ink" }
const je_3 = Record { ..stela("JE 3", "Seti I", none), title: "خاتم" }

// ## The preview

test "a new row shows its record, and the chronologies that would flag it" {
  play(() => {
    shown = preview_of(storeroom().0, two_new)
    expect shown.lines.map(it => (it.row_number, it.finding)) == [
      (2, Finding.new(Item { record: je_2, place: "Shelf 9" }, ["Low"])),
      (4, Finding.new(Item { record: je_3, place: "" }, [])),
    ]
    expect shown.ignored_headings == ["Material"] and shown.unlisted_rulers.is_empty()
  })
}

test "a missing column leaves its field alone, and a blank cell empties it" {
  play(() => {
    mona = storeroom().0
    expect findings(mona, one_differing) == ["2 year 3>4, note Chipped>"]
    expect preview_of(mona, one_differing).lines[0].number == "JE 1"
    expect findings(mona, "Number\nje1") == ["2 unchanged"]
    expect findings(mona, "Number,Ruler,Year of the reign\nJE 1,HAREMHAB, ۳ ") == ["2 unchanged"]
    expect findings(mona, "Number,Year of the reign,Place\nJE 1") == ["2 year 3>, place Shelf 4>"]
    expect findings(mona, "Number,Year of the reign\nJE 1,29") == ["2 year 3>29, High, Low"]
    expect findings(mona, "Number,Description,Ruler,Wording,Findspot\nJE 1,Stela ,seti i,Y 3,Giza")
      == ["2 title Stela>Stela , ruler Horemheb>Seti I, wording >Y 3, findspot Karnak>Giza"]
  })
}

test "each mistake has its row, its column and its reason, and an unlisted ruler is named once" {
  play(() => {
    mona = storeroom().0
    expect findings(mona, six_mistakes) == [
      "2 new",
      "4 ruler: That isn't on the list of rulers.",
      "5 ruler: That isn't on the list of rulers.",
      "6 year: Enter a whole number from 1 to 9999, or leave it blank.",
      "7 number: Row 2 has this number too.",
      "8 title: Say what it is, in up to 200 characters.",
      "9 row: It has more cells than there are headings. Put a cell in quotation marks if it has a comma or a semicolon.",
    ]
    expect preview_of(mona, six_mistakes).unlisted_rulers
      == [UnlistedRuler { name: "Ramses II", rows: 2 }]
  })
}

fn bad_columns(client: TestClient, file: Str) -> List<List<Column>> {
  preview_of(client, file).lines.map(line => {
    if line.finding is :mistake(all) { all.filter_map(it => it.column) } else { [] }
  })
}

test "a row that would be refused by hand is a mistake in each of its bad columns" {
  play(() => {
    mona = storeroom().0
    headings = "Number,Description,Wording,Findspot,Note,Place,Ruler"
    sizes = [40, 200, 2_000, 200, 2_000, 200]
    (longest, too_long) = (sizes.map(it => "خ".repeat(it)), sizes.map(it => "خ".repeat(it + 1)))
    expect bad_columns(mona, "{headings}\n{longest.join(",")},Seti I\n{too_long.join(",")},Seti I")
      == [[], [:number, :title, :wording, :findspot, :note, :place]]
    expect findings(mona, "Number,Ruler\nJE 2,Seti I")
      == ["2 title: A new object needs this, and the file has no such column."]
    expect bad_columns(mona, "Number,Description,Ruler\n,a,Seti I\n\u{200f},a,Seti I\nJE 1, ,")
      == [[:number], [:number], [:title, :ruler]]
    for year in ["0", "10000", "-3", "+3", "3.0", "3 4", "3?", "III", "²", "9".repeat(30)] {
      expect bad_columns(mona, "Number,Year of the reign\nJE 1,{year}") == [[:year]]
    }
  })
}

test "a number can't be repeated in any form, even after a row that's a mistake" {
  play(() => {
    file =
      "Number,Description,Ruler\nJE 1,Stela,Horemheb\nje١,Stela,Horemheb\nA 1,,Teti\na1,Jar,Teti"
    mona = storeroom().0
    expect bad_columns(mona, file) == [[], [:number], [:title, :ruler], [:number, :ruler]]
    expect preview_of(mona, file).unlisted_rulers == [UnlistedRuler { name: "Teti", rows: 2 }]
  })
}

test "a twin's number has to be written exactly, and each twin may have a row" {
  play(data: old_storeroom, () => {
    file = "Number,Description\nJE62028,Ring\nJE 62028,Ring\nje 62028,Ring\nJE62028,Ring"
    expect findings(signed_in("admin"), file) == [
      "2 unchanged",
      "3 title Stela>Ring",
      "4 number: Several objects have this number. Write it exactly as the one that you mean has it.",
      "5 number: Row 2 has this number too.",
    ]
  })
}

test "an object with an invisible number can be moved but not corrected, and a blank isn't it" {
  play(data: old_storeroom, () => {
    admin = signed_in("admin")
    expect findings(admin, "Number,Place\n\u{200f},Bay 1") == ["2 place >Bay 1"]
    for number in ["\u{200f}", "\u{200e}", ""] {
      expect bad_columns(admin, "Number,Note\n{number},Worn") == [[:number]]
    }
  })
}

fn is_download_unchanged(client: TestClient) -> Bool {
  lines = preview_of(client, client.get("/catalog.csv").body).lines
  lines.size == client.send(Server.catalog.page(Query {})).found.total
    and lines.all(it => it.finding is :unchanged(_))
}

test "every row of a fresh download is unchanged, whatever its chronologies are called" {
  play(() => {
    ((mona, _, _), admin) = (storeroom(), signed_in("admin"))
    for name in ["Place", "Note", "Number", "007", "Number: years beyond the reign"] {
      _ = add_chronology(admin, name, [("Horemheb", 1300, 2)])
    }

    for record in [
      Record { ..stela("007", "Seti I", 2), title: "=1+1" },
      Record { ..stela("'007", "Seti I", none), title: "'Tis a stela", findspot: "'Ain Shams 2" },
      Record { ..stela(" A 1 ", "Seti I", 99), note: "It says \"no\",\nand\r\n\"yes\"; =2\r" },
    ] {
      _ = mona.send(Server.objects.add(record))
    }

    expect is_download_unchanged(mona)
  })
}

test "every row of an earlier release's download is unchanged" {
  play(data: if each(true, false) { old_storeroom } else { look_alike_storeroom }, () => {
    expect is_download_unchanged(signed_in("admin"))
  })
}

test "a reader or a researcher is refused a preview" {
  play(() => {
    _ = storeroom()
    expect preview_of(invited("omar", each(:reader, :researcher)), each("Number\nJE 1", "")) fails e
      and e.kind is :forbidden
  })
}
