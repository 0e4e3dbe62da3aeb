// What a preview says of each row.
import server/scenarios { TestClient }
import ./importing { Finding }
import ./main { play }
import ./helpers/registers {
  findings, je_2, je_3, one_differing, preview_of, six_mistakes, two_new,
}
import ./helpers/storerooms { old_storeroom, one_object, with_samples }
import ./helpers/users { signed_in }

with scenarios

test "a new row shows its record, and the chronologies that would flag it" {
  play(() => {
    shown = preview_of(one_object().0, two_new)
    expect shown.lines.map(it => (it.row_number, it.finding)) == [
      (2, Finding.new(Item { record: je_2, place: "Shelf 9" }, ["Low"])),
      (4, Finding.new(Item { record: je_3, place: "" }, [])),
    ]
    expect shown.ignored_headings == ["Material"] and shown.unlisted_rulers.is_empty()
  })
}

test "a missing column leaves its field alone, and a blank cell empties it" {
  play(() => {
    mona = one_object().0
    expect findings(mona, one_differing) == ["2 year 3>4, note Chipped>"]
    expect preview_of(mona, one_differing).lines[0].number == "JE 1"
    expect findings(mona, "Number\nje1") == ["2 unchanged"]
    expect findings(mona, "Number,Ruler,Year of the reign\nJE 1,HAREMHAB, ۳ ") == ["2 unchanged"]
    expect findings(mona, "Number,Year of the reign,Place\nJE 1") == ["2 year 3>, place Shelf 4>"]
    expect findings(mona, "Number,Year of the reign\nJE 1,29") == ["2 year 3>29, High, Low"]
    expect findings(mona, "Number,Description,Ruler,Wording,Findspot\nJE 1,Stela ,seti i,Y 3,Giza")
      == ["2 title Stela>Stela , ruler Horemheb>Seti I, wording >Y 3, findspot Karnak>Giza"]
  })
}

test "each mistake has its row, its column and its reason, and an unlisted ruler is named once" {
  play(() => {
    mona = one_object().0
    expect findings(mona, six_mistakes) == [
      "2 new",
      "4 ruler: That isn't on the list of rulers.",
      "5 ruler: That isn't on the list of rulers.",
      "6 year: Enter a whole number from 1 to 9999, or leave it blank.",
      "7 number: Row 2 has this number too.",
      "8 title: Say what it is, in up to 200 characters.",
      "9 row: It has more cells than there are headings. Put a cell in quotation marks if it has a comma or a semicolon.",
    ]
    expect preview_of(mona, six_mistakes).unlisted_rulers
      == [UnlistedRuler { name: "Ramses II", rows: 2 }]
  })
}

fn bad_columns(client: TestClient, file: Str) -> List<List<Column>> {
  preview_of(client, file).lines.map(line => {
    if line.finding is :mistake(all) { all.filter_map(it => it.column) } else { [] }
  })
}

test "a row that would be refused by hand is a mistake in each of its bad columns" {
  play(() => {
    mona = one_object().0
    headings = "Number,Description,Wording,Findspot,Note,Place,Ruler"
    sizes = [40, 200, 2_000, 200, 2_000, 200]
    (longest, too_long) = (sizes.map(it => "خ".repeat(it)), sizes.map(it => "خ".repeat(it + 1)))
    expect bad_columns(mona, "{headings}\n{longest.join(",")},Seti I\n{too_long.join(",")},Seti I")
      == [[], [:number, :title, :wording, :findspot, :note, :place]]
    expect findings(mona, "Number,Ruler\nJE 2,Seti I")
      == ["2 title: A new object needs this, and the file has no such column."]
    expect bad_columns(mona, "Number,Description,Ruler\n,a,Seti I\n\u{200f},a,Seti I\nJE 1, ,")
      == [[:number], [:number], [:title, :ruler]]
    for year in ["0", "10000", "-3", "+3", "3.0", "3 4", "3?", "III", "²", "9".repeat(30)] {
      expect bad_columns(mona, "Number,Year of the reign\nJE 1,{year}") == [[:year]]
    }
  })
}

test "a number can't be repeated in any form, even after a row that's a mistake" {
  play(() => {
    file =
      "Number,Description,Ruler\nJE 1,Stela,Horemheb\nje١,Stela,Horemheb\nA 1,,Teti\na1,Jar,Teti"
    mona = one_object().0
    expect bad_columns(mona, file) == [[], [:number], [:title, :ruler], [:number, :ruler]]
    expect preview_of(mona, file).unlisted_rulers == [UnlistedRuler { name: "Teti", rows: 2 }]
  })
}

test "a twin's number has to be written exactly, and each twin may have a row" {
  play(data: old_storeroom, () => {
    file = "Number,Description\nJE62028,Ring\nJE 62028,Ring\nje 62028,Ring\nJE62028,Ring"
    expect findings(signed_in("admin"), file) == [
      "2 unchanged",
      "3 title Stela>Ring",
      "4 number: Several objects have this number. Write it exactly as the one that you mean has it.",
      "5 number: Row 2 has this number too.",
    ]
  })
}

test "an object with an invisible number can be moved but not corrected, and a blank isn't it" {
  play(data: old_storeroom, () => {
    admin = signed_in("admin")
    expect findings(admin, "Number,Place\n\u{200f},Bay 1") == ["2 place >Bay 1"]
    for number in ["\u{200f}", "\u{200e}", ""] {
      expect bad_columns(admin, "Number,Note\n{number},Worn") == [[:number]]
    }
  })
}

// ## Which reasons a mistake has

test "each cell that's over its limit has its own reason, in the order of the columns" {
  play(() => {
    admin = with_samples()
    headings = "Number,Description,Ruler,Year of the reign,Wording,Findspot,Note,Place"
    too_long = [41, 201, 101, 2_001, 201, 2_001, 201].map(it => "a".repeat(it))
    row = (too_long[..3] + ["10000"] + too_long[3..]).join(",")
    expect preview_of(admin, "{headings}\n{row}").lines[0].finding is :mistake(all)
      and all.map(it => "{it.column?.heading else ""}: {it.reason}") == [
        "Number: Enter a number of up to 40 characters.",
        "Description: Say what it is, in up to 200 characters.",
        "Ruler: Enter a name of up to 100 characters.",
        "Year of the reign: Enter a whole number from 1 to 9999, or leave it blank.",
        "Wording: Keep this to 2,000 characters.",
        "Findspot: Keep this to 200 characters.",
        "Note: Keep this to 2,000 characters.",
        "Place: Keep this to 200 characters.",
      ]

    longest = too_long.map(it => Text(it[1..]))
    fitting = (longest[..2] + ["Ay", "9999"] + longest[3..]).join(",")
    expect preview_of(admin, "{headings}\n{fitting}").lines[0].finding is :new(_, _)
  })
}

test "only a row with a free number is told of the columns that a new object needs" {
  play(() => {
    needed = "A new object needs this, and the file has no such column."
    expect findings(with_samples(), "Number\nN 1\nSample 1\nn1") == [
      "2 title: {needed}, ruler: {needed}",
      "3 unchanged",
      "4 number: Row 2 has this number too., title: {needed}, ruler: {needed}",
    ]
  })
}

test "a number that's repeated and too long has just the first of those reasons" {
  play(() => {
    row = "{"a".repeat(41)},Jar,Ay"
    expect findings(with_samples(), "Number,Description,Ruler\n{row}\n{row}") == [
      "2 number: Enter a number of up to 40 characters.",
      "3 number: Row 2 has this number too.",
    ]
  })
}

test "an invisible number is only in the way of a correction whose cells are all good" {
  play(data: old_storeroom, () => {
    file = "Number,Year of the reign\n\u{200f},0\n\u{200f},9\n,0"
    bad_year = "year: Enter a whole number from 1 to 9999, or leave it blank."
    expect findings(signed_in("admin"), file) == [
      "2 {bad_year}",
      "3 number: Row 2 has this number too., "
        + "number: This object's number is invisible. Give it a number by hand before correcting it.",
      "4 number: Enter a number of up to 40 characters., {bad_year}",
    ]
  })
}
