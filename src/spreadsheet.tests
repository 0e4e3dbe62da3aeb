import calls { Edit, Seen }
import server/scenarios { TestClient, anonymous }
import ../share/dating { InscribedDate }
import ../share/roles { Role }
import ../share/texts { ShortName }
import ./main { play }
import ./objects
import ./people
import ./helpers/cataloging { all_ids, move, stela }
import ./helpers/registers { downloaded, places }
import ./helpers/research { add_chronology, add_rulers }
import ./helpers/storerooms {
  hanas_chronology, old_storeroom, one_object, three_objects, without_places,
}
import ./helpers/users { id_of, invited, signed_in }

test "the spreadsheet has each record, with its years and flags" with scenarios {
  play(() => {
    ((hana, _), mona) = (hanas_chronology(), invited("mona", :cataloger))
    _ = add_chronology(hana, "Low", [("Horemheb", 1306, 14)])
    _ = mona.send(Server.objects.add(stela("A10", "Horemheb", 27)))
    _ = mona.send(Server.objects.add(Record { ..stela("A9", "Ay", none), note: "=1+1" }))
    file = invited("rana").get("/catalog.csv").body
    expect csv.rows(file, ',').map(cells => cells.join("|")) == [
      "Number|Description|Ruler|Year of the reign|Wording|Findspot|Note|"
        + "High|High: years beyond the reign|Low|Low: years beyond the reign",
      "A9|Stela|Ay||||'=1+1|1339–1336 BCE||Not listed|",
      "A10|Stela|Horemheb|27||||1309 BCE||1280 BCE|13",
    ]
    expect anonymous().get("/catalog.csv").status() == 401
  })
}

test "a findspot such as 3-4 is marked as text, so that it isn't opened as a date" with scenarios {
  play(() => {
    (_, mona) = (hanas_chronology(), invited("mona", :cataloger))
    _ = mona.send(Server.objects.add(Record { ..stela("A1", "Ay", 2), findspot: "3-4" }))
    expect csv.rows(mona.get("/catalog.csv").body, ',')[1][5] == "'3-4"
  })
}

test "nothing that was typed is left for a spreadsheet to convert, and years stay numbers"
    with scenarios {
  play(() => {
    admin = signed_in("admin")
    typed: ShortName = each("3-4", "5/3/9", "007", "1E5", "1.10", "true")
    add_rulers(admin, [typed])
    _ = add_chronology(admin, typed, [(typed, 1339, 4)])
    date = InscribedDate { ruler: typed, year: 7 }
    _ = admin.send(Server.objects.add(Record {
      number: typed,
      title: typed,
      date,
      wording: typed,
      findspot: typed,
      note: typed,
    }))

    cells = csv.rows(admin.get("/catalog.csv").body, ',').flat_map(row => row)
    expect not cells.has(typed) and cells.count(cell => cell == "'{typed}") == 7
    expect cells.has("7") and cells.has("1333 BCE") and cells.has("3")
  })
}

// ## Places

const with_places = """
  Number,Description,Ruler,Year of the reign,Wording,Findspot,Note,Place,High,High: years beyond the reign,Low,Low: years beyond the reign
  JE 1,Stela,Horemheb,3,,Karnak,Chipped,Shelf 4,1321 BCE,,1304 BCE,
  JE 2,Graffito,Horemheb,27,,,,رف ٩,1297 BCE,,1280 BCE,13
  JE 3,Ring,Seti I,,,,,,1294–1280 BCE,,1290–1280 BCE,
  """

test "a cataloger's or an admin's download has each place, straight after the note" with scenarios {
  play(() => {
    for client in [three_objects().0, signed_in("admin")] {
      expect downloaded(client) == csv.rows(with_places, ',')
      reply = client.get("/catalog.csv")
      expect reply.header("content-disposition").contains("catalog.csv")
      expect reply.header("cache-control") == "private, no-store"
    }
  })
}

test "a reader's or a researcher's download has no Place column, even if they were a cataloger"
    with scenarios {
  play(() => {
    (mona, role) = (three_objects().0, each(Role.reader, Role.researcher))
    expect downloaded(invited("omar", role)) == csv.rows(without_places, ',')
    expect places(mona)[0] == "Shelf 4"
    signed_in("admin").send(Server.people.set_role(id_of("mona"), role))
    expect downloaded(mona) == csv.rows(without_places, ',')
  })
}

test "a place is as it's noted now, and isn't passed on with a deleted object's number"
    with scenarios {
  play(() => {
    (mona, adel, all) = three_objects()
    move(adel, all[0], "Shelf 7")
    move(adel, all[1], "")
    expect places(mona) == ["Shelf 7", "", ""]

    page = adel.send(Server.objects.get(all[0]))
    adel.send(Server.objects.delete(Seen.of(page.edition)))
    _ = adel.send(Server.objects.add(page.current.record))
    expect places(mona) == ["", "", ""]
  })
}

test "a place is one cell, and gets a ' just where any other would" with scenarios {
  play(() => {
    (mona, _, id) = one_object()
    cells: [(Label, Str)] = [
      ("3-4", "'3-4"),
      ("007", "'007"),
      ("=B2", "'=B2"),
      ("'Ain Shams annex", "'Ain Shams annex"),
      (`Bay 2, "top"`, `Bay 2, "top"`),
      ("12", "12"),
      (" ", " "),
    ]

    for (place, cell) in cells {
      move(mona, id, place)
      expect places(mona) == [cell]
    }
  })
}

test "twins each have their own place" with scenarios {
  play(data: old_storeroom, () => {
    admin = signed_in("admin")
    for id in all_ids(admin) {
      move(admin, id, "For {admin.send(Server.objects.get(id)).current.record.title}")
    }

    expect downloaded(admin)[1..].map(cells => "{cells[1]}: {cells[7]}").sorted()
      == ["Jar: For Jar", "Ring: For Ring", "Stela: For Stela"]
  })
}

test "downloading changes no object, history or place" with scenarios {
  play(() => {
    (mona, _, all) = three_objects()
    at_first = all.map(id => mona.send(Server.objects.get(id)))
    expect downloaded(mona) == downloaded(mona)
    expect all.map(id => mona.send(Server.objects.get(id))) == at_first
  })
}
