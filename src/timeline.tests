import test_tabs { css }
import server/scenarios
import ./main { play }
import ./helpers/cataloging { object_id }
import ./helpers/research { add_chronology, paste }
import ./helpers/storerooms { with_samples }
import ./chronologies
import ./rulers

with scenarios

test "the timeline shows one dynasty's reigns under every chronology" with test_tabs {
  play(() => {
    tab = with_samples().open_tab("/chronologies")
    expect tab.texts(css("option")) == ["Dynasty 18", "Dynasty 19", "Dynasty 25", "Roman"]
    expect tab.count(css(".timeline .regnal")) == 8
    tab.type("Dynasty", "Roman")
    expect tab.texts(css(".timeline .regnal")) == ["Augustus", "Tiberius"]
    expect tab.texts(css(".strand small"))[..4] == [
      "Sample High: 30 BCE–14 CE",
      "Sample Middle: 30 BCE–14 CE",
      "Sample Low: Not listed",
      "Sample High: 14–37 CE",
    ]
    expect tab.texts(css(".scale span")) == ["20 BCE", "1 CE", "20", "40"]
  })
}

test "a reign's bar is as long as the reign, and begins at its first year" with test_tabs {
  play(() => {
    tab = with_samples().open_tab("/chronologies?dynasty=Dynasty%2025")

    // Shabaka has 15 years from 716 BCE in the first, 15 from 721 in the second, and 16 from 705.
    bars = tab.bounding_boxes(css(".timeline .mark"))
    one_year = bars[0].width / 15.0
    expect ((bars[0].x - bars[1].x) / one_year).round() == 5.0
    expect ((bars[2].x - bars[0].x) / one_year).round() == 11.0
    expect (bars[2].width / one_year).round() == 16.0
  })
}

test "a pasted ruler with no dynasty is under Other rulers, and a listed one keeps theirs"
    with test_tabs {
  play(() => {
    admin = with_samples()
    low = copy admin.send(Server.chronologies.list())[2].id
    paste(admin, low, "Smenkhkare, 1323, 3\nAy, 1310, 4, Amarna")
    dynasties = Map.of(admin.send(Server.rulers.list()), it => (it.name, it.details.dynasty))
    expect dynasties["Ay"] == "Dynasty 18" and dynasties["Smenkhkare"] == ""

    tab = admin.open_tab("/chronologies")
    expect tab.texts(css("option"))
      == ["Dynasty 18", "Other rulers", "Dynasty 19", "Dynasty 25", "Roman"]
    tab.type("Dynasty", "Other rulers")
    expect tab.texts(css(".timeline .regnal")) == ["Smenkhkare"]
    expect tab.texts(css(".strand small"))
      == ["Sample High: Not listed", "Sample Middle: Not listed", "Sample Low: 1323–1321 BCE"]
    expect tab.texts(css(".strand:has(.mark) small")) == ["Sample Low: 1323–1321 BCE"]
  })
}

const style_sheet: Str = embed "../site/style.css"

test "six chronologies have six colors, and each has the same one on every screen" with test_tabs {
  play(() => {
    admin = with_samples()
    for name in ["D", "E", "F"] {
      _ = add_chronology(admin, name, [("Horemheb", 1320, 28), ("Seti I", 1290, 11)])
    }

    (seventh, eighth) = (object_id(admin, "Sample 7"), object_id(admin, "Sample 8"))
    tab = admin.open_tab("/")
    for (address, copies) in [
      ("/objects/{seventh}", 1),
      ("/compare?first={seventh}&second={eighth}", 1),
      ("/convert", 1),
      ("/chronologies", 2),  // on its card, and in the timeline's key
    ] {
      tab.visit(address)
      if address == "/convert" { tab.type("Calendar year", "1300") }
      for i, name in ["Sample High", "Sample Middle", "Sample Low", "D", "E", "F"] {
        expect tab.texts(css(".chronology-name.ink-{i + 1}")) == List.filled(copies, Text(name))
      }
    }
  })

  // A test can't read what color is drawn, so this reads the style sheet.
  colors =
    List.filled_by(6, i => Text(style_sheet.cut_text(".ink-{i + 1} ").1?.cut('\n').0 else ""))
  expect colors.all(color => color.contains("--ink:") and colors.count(it => it == color) == 1)
}
