import server/scenarios { anonymous }
import ./chronologies { add_chronology, hanas_chronology }
import ./main { play }
import ./objects { stela }
import ./people { invited }

test "the spreadsheet has each record, with its years and flags" with scenarios {
  play(() => {
    ((hana, _), mona) = (hanas_chronology(), invited("mona", :cataloger))
    _ = add_chronology(hana, "Low", [("Horemheb", 1306, 14)])
    _ = mona.send(Server.objects.add(stela("A10", "Horemheb", 27)))
    _ = mona.send(Server.objects.add(Record { ..stela("A9", "Ay", none), note: "=1+1" }))
    file = invited("rana").get("/catalog.csv").body
    expect csv.rows(file, ',').map(cells => cells.join("|")) == [
      "Number|Description|Ruler|Year of the reign|Wording|Findspot|Note|"
        + "High|High: years beyond the reign|Low|Low: years beyond the reign",
      "A9|Stela|Ay||||'=1+1|1339–1336 BCE||Not listed|",
      "A10|Stela|Horemheb|27||||1309 BCE||1280 BCE|13",
    ]
    expect anonymous().get("/catalog.csv").status() == 401
  })
}
