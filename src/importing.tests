import calls { Edit }
import tasks
import test_tabs { BrowserTab, TabStorageArea, css }
import server/scenarios { TestClient, kill, start }
import ../share/record { InventoryNumber, Record, Title }
import ../share/texts { Label, Paragraph, ShortName }
import ./main { play }
import ./objects
import ./rulers { RulerDetails }
import ./shelves
import ./spreadsheet { downloaded, places, three_objects, without_places }
import ./helpers/cataloging { all_ids, all_numbers, correct, delete, move, object_id, stela, years }
import ./helpers/chance { awkward_pieces, pick }
import ./helpers/research { add_chronology, add_rulers }
import ./helpers/storerooms { look_alike_storeroom, old_storeroom, with_samples }
import ./helpers/users { invited, signed_in }

with scenarios

pub fn upload(bytes: [u8]) -> Upload<max_bytes> {
  Upload { client_file_name: "register.csv", client_content_type: "text/csv", bytes }
}

fn preview_of(client: TestClient, file: Str) -> Preview {
  client.send(Server.importing.preview(upload(file)))
}

// Returns each line of the preview in a few words.
fn findings(client: TestClient, file: Str) -> List<Text> {
  preview_of(client, file).lines.map(line => {
    words = match line.finding {
      :new(_, flagged_by) => ["new"] + flagged_by
      :differs(_, changed, flagged_by) =>
        changed.map(it => "{it.column.name} {it.was}>{it.now}") + flagged_by
      :unchanged(_) => ["unchanged"]
      :mistake(all) => all.map(it => "{it.column?.name else "row"}: {it.reason}")
    }

    "{line.row_number} {words.join(", ")}"
  })
}

const je_1 = Record { ..stela("JE 1", "Horemheb", 3), findspot: "Karnak", note: "Chipped" }

// Returns the cataloger who imports, the one who entered JE 1, and its id.
pub fn storeroom() -> (TestClient, TestClient, Text) {
  (admin, adel) = (signed_in("admin"), invited("adel", :cataloger))
  admin.send(Server.rulers.add("Horemheb", RulerDetails { spellings: ["Haremhab"] }))
  add_rulers(admin, ["Seti I"])
  _ = add_chronology(admin, "High", [("Horemheb", 1323, 28), ("Seti I", 1294, 15)])
  _ = add_chronology(admin, "Low", [("Horemheb", 1306, 14), ("Seti I", 1290, 11)])
  id = adel.send(Server.objects.add(je_1))
  move(adel, id, "Shelf 4")
  (invited("mona", :cataloger), adel, id)
}

const two_new = """
  ruler,NUMBER,Description,Year of the reign,Place,Material
  Haremhab,JE 2,"Graffito, in ink",٢٧,Shelf 9,Limestone
  ,,,,,
  Seti I,JE 3,خاتم
  """

const one_differing = "Number;Year of the reign;Note\nje١;4;"

const six_mistakes = """
  Number,Description,Ruler,Year of the reign,Note
  JE 4,Jar,Seti I,2,"Two
  lines"

  JE 5,Jar,Ramses II,5,
  JE 6,Jar,ramses ii,6,
  JE 7,Jar,Seti I,2[x],
  JE4,Jar,Seti I,2,
  JE 8,,Seti I,2,
  JE 9,Jar,Seti I,2,Chipped, and mended
  """

const je_2 = Record { ..stela("JE 2", "Horemheb", 27), title: "Graffito, in ink" }
const je_3 = Record { ..stela("JE 3", "Seti I", none), title: "خاتم" }

// ## The preview

test "a new row shows its record, and the chronologies that would flag it" {
  play(() => {
    shown = preview_of(storeroom().0, two_new)
    expect shown.lines.map(it => (it.row_number, it.finding)) == [
      (2, Finding.new(Item { record: je_2, place: "Shelf 9" }, ["Low"])),
      (4, Finding.new(Item { record: je_3, place: "" }, [])),
    ]
    expect shown.ignored_headings == ["Material"] and shown.unlisted_rulers.is_empty()
  })
}

test "a missing column leaves its field alone, and a blank cell empties it" {
  play(() => {
    mona = storeroom().0
    expect findings(mona, one_differing) == ["2 year 3>4, note Chipped>"]
    expect preview_of(mona, one_differing).lines[0].number == "JE 1"
    expect findings(mona, "Number\nje1") == ["2 unchanged"]
    expect findings(mona, "Number,Ruler,Year of the reign\nJE 1,HAREMHAB, ۳ ") == ["2 unchanged"]
    expect findings(mona, "Number,Year of the reign,Place\nJE 1") == ["2 year 3>, place Shelf 4>"]
    expect findings(mona, "Number,Year of the reign\nJE 1,29") == ["2 year 3>29, High, Low"]
    expect findings(mona, "Number,Description,Ruler,Wording,Findspot\nJE 1,Stela ,seti i,Y 3,Giza")
      == ["2 title Stela>Stela , ruler Horemheb>Seti I, wording >Y 3, findspot Karnak>Giza"]
  })
}

test "each mistake has its row, its column and its reason, and an unlisted ruler is named once" {
  play(() => {
    mona = storeroom().0
    expect findings(mona, six_mistakes) == [
      "2 new",
      "4 ruler: That isn't on the list of rulers.",
      "5 ruler: That isn't on the list of rulers.",
      "6 year: Enter a whole number from 1 to 9999, or leave it blank.",
      "7 number: Row 2 has this number too.",
      "8 title: Say what it is, in up to 200 characters.",
      "9 row: It has more cells than there are headings. Put a cell in quotation marks if it has a comma or a semicolon.",
    ]
    expect preview_of(mona, six_mistakes).unlisted_rulers
      == [UnlistedRuler { name: "Ramses II", rows: 2 }]
  })
}

fn bad_columns(client: TestClient, file: Str) -> List<List<Column>> {
  preview_of(client, file).lines.map(line => {
    if line.finding is :mistake(all) { all.filter_map(it => it.column) } else { [] }
  })
}

test "a row that would be refused by hand is a mistake in each of its bad columns" {
  play(() => {
    mona = storeroom().0
    headings = "Number,Description,Wording,Findspot,Note,Place,Ruler"
    sizes = [40, 200, 2_000, 200, 2_000, 200]
    (longest, too_long) = (sizes.map(it => "خ".repeat(it)), sizes.map(it => "خ".repeat(it + 1)))
    expect bad_columns(mona, "{headings}\n{longest.join(",")},Seti I\n{too_long.join(",")},Seti I")
      == [[], [:number, :title, :wording, :findspot, :note, :place]]
    expect findings(mona, "Number,Ruler\nJE 2,Seti I")
      == ["2 title: A new object needs this, and the file has no such column."]
    expect bad_columns(mona, "Number,Description,Ruler\n,a,Seti I\n\u{200f},a,Seti I\nJE 1, ,")
      == [[:number], [:number], [:title, :ruler]]
    for year in ["0", "10000", "-3", "+3", "3.0", "3 4", "3?", "III", "²", "9".repeat(30)] {
      expect bad_columns(mona, "Number,Year of the reign\nJE 1,{year}") == [[:year]]
    }
  })
}

test "a number can't be repeated in any form, even after a row that's a mistake" {
  play(() => {
    file =
      "Number,Description,Ruler\nJE 1,Stela,Horemheb\nje١,Stela,Horemheb\nA 1,,Teti\na1,Jar,Teti"
    mona = storeroom().0
    expect bad_columns(mona, file) == [[], [:number], [:title, :ruler], [:number, :ruler]]
    expect preview_of(mona, file).unlisted_rulers == [UnlistedRuler { name: "Teti", rows: 2 }]
  })
}

test "a twin's number has to be written exactly, and each twin may have a row" {
  play(data: old_storeroom, () => {
    file = "Number,Description\nJE62028,Ring\nJE 62028,Ring\nje 62028,Ring\nJE62028,Ring"
    expect findings(signed_in("admin"), file) == [
      "2 unchanged",
      "3 title Stela>Ring",
      "4 number: Several objects have this number. Write it exactly as the one that you mean has it.",
      "5 number: Row 2 has this number too.",
    ]
  })
}

test "an object with an invisible number can be moved but not corrected, and a blank isn't it" {
  play(data: old_storeroom, () => {
    admin = signed_in("admin")
    expect findings(admin, "Number,Place\n\u{200f},Bay 1") == ["2 place >Bay 1"]
    for number in ["\u{200f}", "\u{200e}", ""] {
      expect bad_columns(admin, "Number,Note\n{number},Worn") == [[:number]]
    }
  })
}

// Returns whether each row of the download is unchanged, and saving it leaves every object as it
// is.
pub fn is_download_unchanged(client: TestClient) -> Bool {
  (file, all) = (client.get("/catalog.csv").body, all_ids(client))
  at_first = all.map(id => client.send(Server.objects.get(id)))
  preview_of(client, file).lines.count(it => it.finding is :unchanged(_)) == all.size
    and client.send(saving(client, file, also_correct: true)) == tally(0, 0, all.size)
    and all.map(id => client.send(Server.objects.get(id))) == at_first
}

test "every row of a fresh download is unchanged, whatever its chronologies are called" {
  play(() => {
    ((mona, _, _), admin) = (storeroom(), signed_in("admin"))
    for name in ["Place", "Note", "Number", "007", "Number: years beyond the reign"] {
      _ = add_chronology(admin, name, [("Horemheb", 1300, 2)])
    }

    for record in [
      Record { ..stela("007", "Seti I", 2), title: "=1+1" },
      Record { ..stela("'007", "Seti I", none), title: "'Tis a stela", findspot: "'Ain Shams 2" },
      Record { ..stela(" A 1 ", "Seti I", 99), note: "It says \"no\",\nand\r\n\"yes\"; =2\r" },
    ] {
      _ = mona.send(Server.objects.add(record))
    }

    expect is_download_unchanged(mona)
  })
}

test "the Place column is told from a chronology's that comes straight after it" {
  play(() => {
    admin = signed_in("admin")
    add_rulers(admin, ["Ay"])
    name: ShortName = each("Place", "Place: years beyond the reign", "Note: years beyond the reign")
    _ = add_chronology(admin, name, [("Ay", 1339, 4)])
    move(admin, admin.send(Server.objects.add(stela("A1", "Ay", 7))), "Shelf 4")
    expect is_download_unchanged(admin)
    expect findings(admin, admin.get("/catalog.csv").body.replace("Shelf 4", "Shelf 7"))
      == ["2 place Shelf 4>Shelf 7, {name}"]
  })
}

fn awkward_text() -> Text {
  List.filled_by(Random.below(5), _ => pick(awkward_pieces)).join("")
}

test "a download of records and places that a spreadsheet would misread is unchanged" {
  play(() => {
    mona = storeroom().0
    for n in 0..150 {
      id = mona.send(Server.objects.add(Record {
        number: InventoryNumber.of("{awkward_text()}{1_000 + n}{awkward_text()}") else continue,
        title: Title.of(awkward_text()) else "Jar",
        date: je_1.date,
        wording: Paragraph.of(awkward_text()) else continue,
        findspot: Label.of(awkward_text()) else continue,
        note: Paragraph.of(awkward_text()) else continue,
      }))

      move(mona, id, Label.of(awkward_text()) else panic("it's short"))
    }

    expect all_ids(mona).size == 151 and is_download_unchanged(mona)
  })
}

test "every row of an earlier release's download is unchanged" {
  play(data: if each(true, false) { old_storeroom } else { look_alike_storeroom }, () => {
    admin = signed_in("admin")
    expect is_download_unchanged(admin)
    for id in all_ids(admin) {
      move(admin, id, Label.of("Box {id}") else panic("it's short"))
    }

    expect is_download_unchanged(admin)
  })
}

// ## Saving

// Previews a file now, and returns the call that saves what that showed.
pub fn saving(
  client: TestClient,
  file: Str,
  also_correct: Bool = false,
) -> calls.ExportCall<Tally> {
  shown = preview_of(client, file)
  seen = if also_correct { shown.with_corrections } else { shown.without_corrections }
  Server.importing.save(upload(file), also_correct, Seen.of(seen))
}

fn tally(entered: Int, corrected: Int, left_alone: Int) -> Tally {
  Tally { entered, corrected, left_alone }
}

test "new rows are entered as if they'd been typed, and are then unchanged" {
  play(() => {
    mona = storeroom().0
    expect mona.send(saving(mona, two_new)) == tally(2, 0, 0)
    (second, third) = (object_id(mona, "JE 2"), object_id(mona, "JE 3"))
    pages = [second, third].map(id => mona.send(Server.objects.get(id)))
    expect pages.map(it => it.current.record) == [je_2, je_3]
    expect pages.map(it => it.edition.place else "hidden") == ["Shelf 9", ""]
    expect pages.all(it => it.current.author == "mona" and it.earlier.is_empty())
    expect years(mona, second) == ["1297 BCE", "1280 BCE"]
    expect pages[0].readings[1].dating?.years_over == 13
    expect years(mona, third)[0] == "1294–1280 BCE"

    expect findings(mona, two_new) == ["2 unchanged", "4 unchanged"]
    expect mona.send(saving(mona, two_new, also_correct: true)) == tally(0, 0, 2)
    expect mona.send(Server.objects.get(second)) == pages[0]
    for id in [second, third] { delete(mona, id) }
    expect all_numbers(mona) == ["JE 1"]
  })
}

test "the file in README.md imports beside the samples" {
  play(() => {
    file = """
      Number,Description,Ruler,Year of the reign,Wording,Findspot,Note,Place
      JE 2,"Graffito, in ink",Horemheb,٢٧,"Year 27, day 9",Medinet Habu,,Shelf 9
      JE 3,خاتم,Seti I,,,,Only the cartouche survives,
      """
    admin = with_samples()
    expect admin.send(saving(admin, file)) == tally(2, 0, 0)
  })
}

test "a row that differs is only corrected if that's asked for, and keeps its history" {
  play(() => {
    (mona, _, id) = storeroom()
    at_first = mona.send(Server.objects.get(id))
    expect mona.send(saving(mona, one_differing)) == tally(0, 0, 1)
    expect mona.send(Server.objects.get(id)) == at_first

    expect mona.send(saving(mona, one_differing, also_correct: true)) == tally(0, 1, 0)
    page = mona.send(Server.objects.get(id))
    expect page.current.record == Record { ..stela("JE 1", "Horemheb", 4), findspot: "Karnak" }
    expect years(mona, id)[0] == "1320 BCE" and page.edition.place == "Shelf 4"
    expect page.current.author == "mona"
    expect page.earlier.map(it => (it.record, it.author)) == [(je_1, "adel")]
    expect delete(mona, id) fails e and e.kind is :forbidden
  })
}

test "nothing is saved while there's a mistake" {
  play(() => {
    mona = storeroom().0
    expect mona.send(saving(mona, six_mistakes, also_correct: each(true, false))) fails e
      and e.message == "Nothing can be saved while there's a mistake."
    expect all_ids(mona).size == 1 and mona.send(Server.rulers.list()).size == 2
  })
}

type Meddling = takes_number | renumbers | respells | corrects | moves | deletes | edits_chronology

// The file has a new row, and one that corrects JE 1 and moves it.
table is_in_the_way(meddling: Meddling, also_correct: Bool) -> Bool {
  :corrects or :moves | false => false
  :edits_chronology   | _     => false
  _                   | _     => true
}

test "a save is refused just when it would no longer do what was shown" {
  play(() => {
    ((mona, adel, id), admin) = (storeroom(), signed_in("admin"))
    file = "Number,Description,Ruler,Place\nJE 2,Jar,Haremhab,\nJE 1,Slab,Horemheb,Shelf 7"
    (meddling, also_correct) = (each(Meddling.all), each(true, false))
    call = saving(mona, file, also_correct: also_correct)
    match meddling {
      :takes_number => _ = adel.send(Server.objects.add(stela("JE2", "Seti I", 1)))
      :renumbers => _ = correct(adel, id, it => Record { ..it, number: "JE 9" })
      :respells => {
        change = Edit.of(RulerDetails { spellings: ["Haremhab"] }, RulerDetails {})
        _ = adel.send(Server.rulers.update("Horemheb", change))
      }
      :corrects => _ = correct(adel, id, it => Record { ..it, note: "Mended" })
      :moves => move(adel, id, "Shelf 5")
      :deletes => delete(adel, id)
      :edits_chronology => _ = add_chronology(admin, "Short", [("Horemheb", 1300, 1)])
    }

    if is_in_the_way(meddling, also_correct) {
      download = mona.get("/catalog.csv").body
      expect mona.send(call) fails e and e.code == "changed_elsewhere"
      expect mona.get("/catalog.csv").body == download
      expect mona.send(Server.shelves.of(id)) != "Shelf 7"
    } else {
      expect mona.send(call) == if also_correct { tally(1, 1, 0) } else { tally(1, 0, 1) }
    }
  })
}

test "work on other objects doesn't get in an import's way" {
  play(() => {
    (mona, adel, id) = storeroom()
    call = saving(mona, two_new, also_correct: each(true, false))
    _ = correct(adel, id, it => Record { ..it, note: "Mended" })
    _ = adel.send(Server.objects.add(stela("JE 4", "Seti I", 1)))
    expect mona.send(call) == tally(2, 0, 0)
  })
}

test "a row that was shown as unchanged never undoes a correction that came later" {
  play(() => {
    (mona, adel, id) = storeroom()
    call = saving(mona, "Number,Note\nJE 1,Chipped", also_correct: true)
    _ = correct(adel, id, it => Record { ..it, note: "Mended" })
    expect mona.send(call) fails e and e.code == "changed_elsewhere"
  })
}

test "one preview doesn't do for another file, or for corrections that weren't asked for" {
  play(() => {
    mona = storeroom().0
    for (shown, sent) in [
      (two_new, two_new.replace("Shelf 9", "")),
      (one_differing, one_differing),
    ] {
      seen = Seen.of(preview_of(mona, shown).without_corrections)
      expect mona.send(Server.importing.save(upload(sent), true, seen)) fails e
        and e.code == "changed_elsewhere"
    }
  })
}

test "of two catalogers who import one file at once, only one enters its objects" {
  play(() => {
    (mona, adel, _) = storeroom()
    clients = [mona, adel]
    saves = clients.map(client => saving(client, two_new))
    simulate(only: [], () => {
      replies = tasks.map_index(2, i => clients[i].post_call(saves[i]))
      expect replies.count(reply => reply.status() == 200) == 1
      expect replies.count(reply => reply.contains("changed_elsewhere")) == 1
    })

    expect all_numbers(clients[0]) == ["JE 1", "JE 2", "JE 3"]
  })
}

test "an import is saved once, even if it's sent again after the server is killed" {
  play(() => {
    mona = storeroom().0
    (same_call, call) = (mona.with_header("idempotency-key", "k1"), saving(mona, two_new))
    expect same_call.send(call) == tally(2, 0, 0)
    kill()
    start([])
    expect same_call.send(call) == tally(2, 0, 0) and all_ids(mona).size == 3
  })
}

test "an import is saved whole or not at all, whatever fails meanwhile" {
  play(() => {
    (mona, _, id) = storeroom()
    file = "Number,Description,Ruler,Place\nJE 2,Jar,Seti I,\nJE 1,Slab,Horemheb,Shelf 7\nJE 3,Jar,Seti I"
    call = saving(mona, file, also_correct: true)
    var is_accepted = false
    simulate(() => { is_accepted = mona.post_call(call).end is :status(200) })
    page = mona.send(Server.objects.get(id))
    saved = (all_ids(mona).size, Text(page.current.record.title), Text(page.edition.place else ""))
    expect saved == (3, "Slab", "Shelf 7") or (not is_accepted and saved == (1, "Stela", "Shelf 4"))
  })
}

test "a change of place adds no history, and a reader or a researcher can't tell or import" {
  play(() => {
    ((mona, _, id), omar) = (storeroom(), invited("omar", each(:reader, :researcher)))
    (file, told) = ("Number,Place\nJE 1,Shelf 7", omar.send(Server.objects.get(id)))
    (hers, his) = (mona.get("/catalog.csv").body, omar.get("/catalog.csv").body)
    expect findings(mona, file) == ["2 place Shelf 4>Shelf 7"]
    call = saving(mona, file, also_correct: true)
    expect preview_of(omar, each(file, "")) fails e and e.kind is :forbidden
    expect omar.send(call) fails e and e.kind is :forbidden

    expect mona.send(call) == tally(0, 1, 0) and mona.send(Server.shelves.of(id)) == "Shelf 7"
    expect omar.send(Server.objects.get(id)) == told and omar.get("/catalog.csv").body == his
    expect mona.get("/catalog.csv").body == hers.replace("Shelf 4", "Shelf 7")
  })
}

test "the download's own ' goes from a cell that has been edited, and any other stays" {
  play(() => {
    (mona, _, id) = storeroom()
    for (cell, imported) in [
      ("Damage:\n'- chipped\n- cracked", "Damage:\n- chipped\n- cracked"),
      ("'- chipped\n- worn", "- chipped\n- worn"),
      ("Room 3;'=A;=B", "Room 3;=A;=B"),
      ("'Ain Shams 2\n'- chipped", "'Ain Shams 2\n- chipped"),
      ("Damage:\n''- chipped\n- cracked", "Damage:\n'- chipped\n- cracked"),
      ("'007", "007"),
      ("'007 b", "'007 b"),
    ] {
      file = "Number,Note,Place\nJE 1,\"{cell}\",\"{cell}\""
      expect preview_of(mona, file).lines[0].finding is :differs(_, changed, _)
        and changed.map(it => it.now) == [imported, imported]
      _ = mona.send(saving(mona, file, also_correct: true))
      page = mona.send(Server.objects.get(id))
      expect page.current.record.note == imported and page.edition.place == imported
    }
  })
}

test "a typed ' is doubled where the download marks a cell, and comes back as it was" {
  play(() => {
    mona = storeroom().0
    notes: List<Paragraph> = ["Damage:\n'- chipped", "'Ain Shams 2\n- chipped", "Room 3;=A;=B"]
    for i, note in notes {
      _ = mona.send(Server.objects.add(Record { ..stela("SR {i}", "Seti I", 1), note }))
    }

    expect downloaded(mona)[2..].map(cells => cells[6])
      == ["Damage:\n''- chipped", "''Ain Shams 2\n'- chipped", "Room 3;'=A;'=B"]
    expect is_download_unchanged(mona)
  })
}

// ## Checking the shelves

test "a download that's sorted by place and mended moves just those objects, and adds no history" {
  play(() => {
    (mona, _, all) = three_objects()
    var sheet = downloaded(mona)
    sheet[1..].sort_by(cells => cells[7][..])
    expect sheet[1..].map(cells => cells[0]) == ["JE 3", "JE 1", "JE 2"]
    sheet[1][7] = "Safe"
    sheet[2][7] = "Shelf 7"

    file = sheet.map(cells => cells.join(",")).join("\r\n")
    expect findings(mona, file) == ["2 place >Safe", "3 place Shelf 4>Shelf 7", "4 unchanged"]
    expect mona.send(saving(mona, file, also_correct: true)) == tally(0, 2, 1)
    expect places(mona) == ["Shelf 7", "رف ٩", "Safe"]
    expect all.all(id => mona.send(Server.objects.get(id)).earlier.is_empty())
  })
}

test "an earlier release's download, or a reader's, leaves the places alone" {
  play(() => {
    mona = three_objects().0
    for file in [Text(without_places), invited("rana").get("/catalog.csv").body] {
      expect findings(mona, file) == ["2 unchanged", "3 unchanged", "4 unchanged"]
      expect mona.send(saving(mona, file, also_correct: true)) == tally(0, 0, 3)
      expect places(mona) == ["Shelf 4", "رف ٩", ""]
    }
  })
}

// ## Through the page

pub fn choose(tab: BrowserTab, file: [u8]) {
  tab.add_file("register.csv", "text/csv", file)
  tab.type(css("input[type=file]"), "register.csv")
}

fn counts(tab: BrowserTab) -> List<Text> { tab.texts(css("[role=tab]")) }
fn rows(tab: BrowserTab) -> List<Text> { tab.texts(css(".findings tbody tr")) }
fn alerts(tab: BrowserTab) -> List<Text> { tab.texts(css(".alert")) }

const tick = "Also correct the objects that differ"

test "a cataloger previews a file from the catalog, and saves it once" with test_tabs {
  play(() => {
    mona = storeroom().0
    tab = mona.open_tab("/")
    tab.click("Import")
    choose(tab, two_new)
    expect counts(tab) == ["New 2", "Differs 0", "Unchanged 0", "Mistakes 0"]
    expect tab.is_visible("Ignored columns: Material")
    expect rows(tab) == [
      "Row 2 JE 2 Description Graffito, in ink Ruler Horemheb Year of the reign 27 Place Shelf 9 "
        + "The year is beyond the reign under Low",
      "Row 4 JE 3 Description خاتم Ruler Seti I",
    ]

    tab.set_network(each(:ok, :lost_reply(1), :lost_request(1)))
    tab.click("Save the import")
    test_tabs.wait(2m)
    expect alerts(tab) == ["Saved: 2 entered, 0 corrected and 0 left alone."]
      and all_ids(mona).size == 3

    choose(tab, two_new)
    expect counts(tab) == ["New 0", "Differs 0", "Unchanged 2", "Mistakes 0"]
    expect rows(tab) == ["Row 2 JE 2 Graffito, in ink", "Row 4 JE 3 خاتم"]
  })
}

test "a row that differs is only corrected with the tick, which each file starts without"
    with test_tabs {
  play(() => {
    (mona, _, id) = storeroom()
    tab = mona.open_tab("/objects/import")
    choose(tab, one_differing)
    expect rows(tab)
      == ["Row 2 JE 1 Stela Year of the reign “3” becomes “4” Note “Chipped” becomes a blank"]
    tab.click(tick)
    expect tab.is_visible("This will enter 0, correct 1 and leave 0 alone.")
    match each(0..3) {
      0 => {}
      1 => tab.reload()
      else => {
        tab.click("Rulers")
        tab.back()
      }
    }

    choose(tab, one_differing)
    expect not tab.is_checked(tick)
    tab.click("Save the import")
    expect alerts(tab) == ["Saved: 0 entered, 0 corrected and 1 left alone."]
    expect years(mona, id)[0] == "1321 BCE"

    choose(tab, one_differing)
    tab.click(tick)
    tab.click("Save the import")
    expect alerts(tab) == ["Saved: 0 entered, 1 corrected and 0 left alone."]
    expect years(mona, id)[0] == "1320 BCE"
  })
}

test "quotation marks face inward, and Arabic between them runs from right to left" with test_tabs {
  play(() => {
    tab = storeroom().0.open_tab("/objects/import")
    tab.resize(each(390, 1200), 900)
    for title in ["خاتم", "خاتم من الذهب، ".repeat(12) + "مكسور."] {
      choose(tab, "Number,Description,Ruler\nJE 1,{title},Horemheb\nJE 4,Jar,Seti I")
      tab.click("Differs 1")
      expect tab.texts(css(".findings dd")) == ["“Stela” becomes “{title}”"]

      opening = tab.bounding_boxes(css(".quoted > span", text: "“"))
      closing = tab.bounding_boxes(css(".quoted > span", text: "”"))
      texts = tab.bounding_boxes(css(".quoted > bdi"))
      for i in 0..2 {
        expect (opening[i].x + opening[i].width - texts[i].x).abs() < 1.0
        expect (texts[i].x + texts[i].width - closing[i].x).abs() < 1.0
      }

      // Measuring has moved this test to Chromium, which alone works out a text's direction.
      expect tab.texts(css(".quoted > :dir(rtl)")) == [title]
      expect not tab.overflows_horizontally(css(".findings dd"))
    }
  })
}

// The table's style sheet draws a card's labels, so one can only be told by the room that it takes.
fn is_labeled(tab: BrowserTab) -> Bool {
  cell = tab.bounding_box(css(".findings td:last-child"))
  cell.height - tab.bounding_box(css(".finding-cell")).height > 10.0
}

test "on a phone, a new or differing row has no label above its own fields" with test_tabs {
  play(() => {
    tab = three_objects().0.open_tab("/objects/import")
    choose(
      tab,
      "Number,Description,Ruler\nJE 1,خاتم,Horemheb\nJE 4,Jar,Seti I\nJE 3,Ring,Seti I\nJE 5",
    )
    kinds: [(Str, Str, Bool)] = [
      ("New 1", "Record", false),
      ("Differs 1", "Changes", false),
      ("Unchanged 1", "Description", true),
      ("Mistakes 1", "What's wrong", true),
    ]

    for (kind, heading, has_label) in kinds {
      tab.click(kind)
      tab.resize(1200, 900)
      expect tab.texts(css(".findings thead th")) == ["Row", "Number", heading]
      tab.resize(390, 900)
      expect is_labeled(tab) == has_label
    }

    tab.click("New 1")
    expect rows(tab) == ["Row 3 JE 4 Description Jar Ruler Seti I"]
  })
}

test "mistakes are shown first, can't be saved, and go once their ruler is listed" with test_tabs {
  play(() => {
    mona = storeroom().0
    tab = mona.open_tab("/objects/import")
    choose(tab, six_mistakes)
    expect counts(tab) == ["New 1", "Differs 0", "Unchanged 0", "Mistakes 6"]
    expect rows(tab)[1..5] == [
      "Row 5 JE 6 Ruler “ramses ii” That isn't on the list of rulers.",
      "Row 6 JE 7 Year of the reign “2[x]” Enter a whole number from 1 to 9999, or leave it blank.",
      "Row 7 JE4 Number “JE4” Row 2 has this number too.",
      "Row 8 JE 8 Description Say what it is, in up to 200 characters.",
    ]
    expect tab.texts(css(".unlisted li")) == ["Ramses II 2 rows"]
    expect not tab.is_visible("Save the import")

    add_rulers(mona, ["Ramses II"])
    test_tabs.wait(2s)
    tab.click("Check the rulers again")
    expect counts(tab) == ["New 3", "Differs 0", "Unchanged 0", "Mistakes 4"]
    expect tab.count(css(".unlisted")) == 0
  })
}

test "a save that's no longer what was shown is explained, and previewed afresh" with test_tabs {
  play(() => {
    (mona, adel, id) = storeroom()
    tab = mona.open_tab("/objects/import")
    choose(tab, one_differing)
    tab.click(tick)
    _ = correct(adel, id, it => Record { ..it, note: "Mended" })
    tab.click("Save the import")
    expect alerts(tab) == [
      "Nothing was saved, since someone has changed these objects or their rulers. "
        + "That affects row 2. The preview now shows what the file would do.",
    ]
    expect rows(tab)[0].ends_with("Note “Mended” becomes a blank")
    expect years(mona, id)[0] == "1321 BCE"

    test_tabs.wait(1s)
    tab.click("Save the import")
    expect alerts(tab) == ["Saved: 0 entered, 1 corrected and 0 left alone."]
  })
}

test "a file that's refused says why, and takes the last one's preview away" with test_tabs {
  play(() => {
    tab = storeroom().0.open_tab("/objects/import")
    choose(tab, two_new)
    (file, reason): (Text, Text) = match each(0..3) {
      0 => ("PK\u{3}\u{4}", "That's a workbook, and not a CSV file.")
      1 => ("Number".pad_end(5_000_001), "That file has more than 5,000,000 bytes.")
      else => {
        tab.set_network(:offline)
        (two_new, "The server couldn't be reached.")
      }
    }

    choose(tab, file)
    test_tabs.wait(2m)
    expect alerts(tab).any(it => it.starts_with(reason)) and counts(tab).is_empty()
  })
}

test "every row of a long file can be reached" with test_tabs {
  play(() => {
    tab = storeroom().0.open_tab("/objects/import")
    objects = List.filled_by(260, n => "A {n},Jar,Seti I\n").join("")
    choose(tab, "Number,Description,Ruler\n{objects}JE 1,Stela,Horemheb")
    expect counts(tab) == ["New 260", "Differs 0", "Unchanged 1", "Mistakes 0"]
    tab.click("Page 11")
    expect rows(tab).last() == "Row 261 A 259 Description Jar Ruler Seti I"
    tab.click("Unchanged 1")
    expect rows(tab) == ["Row 262 JE 1 Stela"]
  })
}

test "the device keeps nothing of the file, even while its save is unanswered" with test_tabs {
  play(() => {
    tab = storeroom().0.open_tab("/objects/import")
    choose(tab, two_new)
    tab.set_network(:late_reply(20s))
    tab.click("Save the import")
    for area in TabStorageArea.all {
      kept = tab.stored_keys(area).map(key => tab.stored(area, key) else "").join("")
      expect not kept.contains("Shelf 9") and not kept.contains("Graffito")
    }
  })
}

test "a reader or a researcher isn't offered an import" with test_tabs {
  play(() => {
    tab = invited("omar", each(:reader, :researcher)).open_tab("/")
    expect tab.is_visible("Download all") and not tab.is_visible("Import")
    tab.visit("/objects/import")
    expect tab.texts(css("h1")) == ["Only catalogers can enter or change an object."]
    expect tab.count(css("input[type=file]")) == 0
  })
}
