// Downloading the catalog, and importing that file again.
import server/scenarios
import ../share/record { InventoryNumber, Record, Title }
import ../share/texts { Label, Paragraph, ShortName }
import ./main { play }
import ./objects
import ./helpers/cataloging { all_ids, move, stela }
import ./helpers/chance { awkward_pieces, pick }
import ./helpers/registers {
  downloaded, findings, is_download_unchanged, places, preview_of, saving, tally,
}
import ./helpers/research { add_chronology, add_rulers }
import ./helpers/storerooms {
  je_1, look_alike_storeroom, old_storeroom, one_object, three_objects, without_places,
}
import ./helpers/users { invited, signed_in }

with scenarios

// ## As it was downloaded

test "every row of a fresh download is unchanged, whatever its chronologies are called" {
  play(() => {
    ((mona, _, _), admin) = (one_object(), signed_in("admin"))
    for name in ["Place", "Note", "Number", "007", "Number: years beyond the reign"] {
      _ = add_chronology(admin, name, [("Horemheb", 1300, 2)])
    }

    for record in [
      Record { ..stela("007", "Seti I", 2), title: "=1+1" },
      Record { ..stela("'007", "Seti I", none), title: "'Tis a stela", findspot: "'Ain Shams 2" },
      Record { ..stela(" A 1 ", "Seti I", 99), note: "It says \"no\",\nand\r\n\"yes\"; =2\r" },
    ] {
      _ = mona.send(Server.objects.add(record))
    }

    expect is_download_unchanged(mona)
  })
}

test "the Place column is told from a chronology's that comes straight after it" {
  play(() => {
    admin = signed_in("admin")
    add_rulers(admin, ["Ay"])
    name: ShortName = each("Place", "Place: years beyond the reign", "Note: years beyond the reign")
    _ = add_chronology(admin, name, [("Ay", 1339, 4)])
    move(admin, admin.send(Server.objects.add(stela("A1", "Ay", 7))), "Shelf 4")
    expect is_download_unchanged(admin)
    expect findings(admin, admin.get("/catalog.csv").body.replace("Shelf 4", "Shelf 7"))
      == ["2 place Shelf 4>Shelf 7, {name}"]
  })
}

fn awkward_text() -> Text {
  List.filled_by(Random.below(5), _ => pick(awkward_pieces)).join("")
}

test "a download of records and places that a spreadsheet would misread is unchanged" {
  play(() => {
    mona = one_object().0
    for n in 0..150 {
      id = mona.send(Server.objects.add(Record {
        number: InventoryNumber.of("{awkward_text()}{1_000 + n}{awkward_text()}") else continue,
        title: Title.of(awkward_text()) else "Jar",
        date: je_1.date,
        wording: Paragraph.of(awkward_text()) else continue,
        findspot: Label.of(awkward_text()) else continue,
        note: Paragraph.of(awkward_text()) else continue,
      }))

      move(mona, id, Label.of(awkward_text()) else panic("it's short"))
    }

    expect all_ids(mona).size == 151 and is_download_unchanged(mona)
  })
}

test "every row of an earlier release's download is unchanged" {
  play(data: if each(true, false) { old_storeroom } else { look_alike_storeroom }, () => {
    admin = signed_in("admin")
    expect is_download_unchanged(admin)
    for id in all_ids(admin) {
      move(admin, id, Label.of("Box {id}") else panic("it's short"))
    }

    expect is_download_unchanged(admin)
  })
}

// ## The download's '

test "the download's own ' goes from a cell that has been edited, and any other stays" {
  play(() => {
    (mona, _, id) = one_object()
    for (cell, imported) in [
      ("Damage:\n'- chipped\n- cracked", "Damage:\n- chipped\n- cracked"),
      ("'- chipped\n- worn", "- chipped\n- worn"),
      ("Room 3;'=A;=B", "Room 3;=A;=B"),
      ("'Ain Shams 2\n'- chipped", "'Ain Shams 2\n- chipped"),
      ("Damage:\n''- chipped\n- cracked", "Damage:\n'- chipped\n- cracked"),
      ("'007", "007"),
      ("'007 b", "'007 b"),
    ] {
      file = "Number,Note,Place\nJE 1,\"{cell}\",\"{cell}\""
      expect preview_of(mona, file).lines[0].finding is :differs(_, changed, _)
        and changed.map(it => it.now) == [imported, imported]
      _ = mona.send(saving(mona, file, also_correct: true))
      page = mona.send(Server.objects.get(id))
      expect page.current.record.note == imported and page.edition.place == imported
    }
  })
}

test "a typed ' is doubled where the download marks a cell, and comes back as it was" {
  play(() => {
    mona = one_object().0
    notes: List<Paragraph> = ["Damage:\n'- chipped", "'Ain Shams 2\n- chipped", "Room 3;=A;=B"]
    for i, note in notes {
      _ = mona.send(Server.objects.add(Record { ..stela("SR {i}", "Seti I", 1), note }))
    }

    expect downloaded(mona)[2..].map(cells => cells[6])
      == ["Damage:\n''- chipped", "''Ain Shams 2\n'- chipped", "Room 3;'=A;'=B"]
    expect is_download_unchanged(mona)
  })
}

// ## Checking the shelves

test "a download that's sorted by place and mended moves just those objects, and adds no history" {
  play(() => {
    (mona, _, all) = three_objects()
    var sheet = downloaded(mona)
    sheet[1..].sort_by(cells => cells[7][..])
    expect sheet[1..].map(cells => cells[0]) == ["JE 3", "JE 1", "JE 2"]
    sheet[1][7] = "Safe"
    sheet[2][7] = "Shelf 7"

    file = sheet.map(cells => cells.join(",")).join("\r\n")
    expect findings(mona, file) == ["2 place >Safe", "3 place Shelf 4>Shelf 7", "4 unchanged"]
    expect mona.send(saving(mona, file, also_correct: true)) == tally(0, 2, 1)
    expect places(mona) == ["Shelf 7", "رف ٩", "Safe"]
    expect all.all(id => mona.send(Server.objects.get(id)).earlier.is_empty())
  })
}

test "an earlier release's download, or a reader's, leaves the places alone" {
  play(() => {
    mona = three_objects().0
    for file in [Text(without_places), invited("rana").get("/catalog.csv").body] {
      expect findings(mona, file) == ["2 unchanged", "3 unchanged", "4 unchanged"]
      expect mona.send(saving(mona, file, also_correct: true)) == tally(0, 0, 3)
      expect places(mona) == ["Shelf 4", "رف ٩", ""]
    }
  })
}
