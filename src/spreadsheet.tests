import server/scenarios { anonymous }
import ../share/dating { InscribedDate }
import ../share/texts { ShortName }
import ./account { signed_in }
import ./chronologies { add_chronology, hanas_chronology }
import ./main { play }
import ./objects { stela }
import ./people { invited }
import ./rulers { add_rulers }

test "the spreadsheet has each record, with its years and flags" with scenarios {
  play(() => {
    ((hana, _), mona) = (hanas_chronology(), invited("mona", :cataloger))
    _ = add_chronology(hana, "Low", [("Horemheb", 1306, 14)])
    _ = mona.send(Server.objects.add(stela("A10", "Horemheb", 27)))
    _ = mona.send(Server.objects.add(Record { ..stela("A9", "Ay", none), note: "=1+1" }))
    file = invited("rana").get("/catalog.csv").body
    expect csv.rows(file, ',').map(cells => cells.join("|")) == [
      "Number|Description|Ruler|Year of the reign|Wording|Findspot|Note|"
        + "High|High: years beyond the reign|Low|Low: years beyond the reign",
      "A9|Stela|Ay||||'=1+1|1339–1336 BCE||Not listed|",
      "A10|Stela|Horemheb|27||||1309 BCE||1280 BCE|13",
    ]
    expect anonymous().get("/catalog.csv").status() == 401
  })
}

test "a findspot such as 3-4 is marked as text, so that it isn't opened as a date" with scenarios {
  play(() => {
    (_, mona) = (hanas_chronology(), invited("mona", :cataloger))
    _ = mona.send(Server.objects.add(Record { ..stela("A1", "Ay", 2), findspot: "3-4" }))
    expect csv.rows(mona.get("/catalog.csv").body, ',')[1][5] == "'3-4"
  })
}

test "nothing that was typed is left for a spreadsheet to convert, and years stay numbers"
    with scenarios {
  play(() => {
    admin = signed_in("admin")
    typed: ShortName = each("3-4", "5/3/9", "007", "1E5", "1.10", "true")
    add_rulers(admin, [typed])
    _ = add_chronology(admin, typed, [(typed, 1339, 4)])
    date = InscribedDate { ruler: typed, year: 7 }
    _ = admin.send(Server.objects.add(Record {
      number: typed,
      title: typed,
      date,
      wording: typed,
      findspot: typed,
      note: typed,
    }))

    cells = csv.rows(admin.get("/catalog.csv").body, ',').flat_map(row => row)
    expect not cells.has(typed) and cells.count(cell => cell == "'{typed}") == 7
    expect cells.has("7") and cells.has("1333 BCE") and cells.has("3")
  })
}
