import test_tabs { css }
import server/scenarios
import ./main { play }
import ./helpers/storerooms { with_samples }

with scenarios

test "the timeline shows one dynasty's reigns under every chronology" with test_tabs {
  play(() => {
    tab = with_samples().open_tab("/chronologies")
    expect tab.texts(css("option")) == ["Dynasty 18", "Dynasty 19", "Dynasty 25", "Roman"]
    expect tab.count(css(".timeline .regnal")) == 8
    tab.type("Dynasty", "Roman")
    expect tab.texts(css(".timeline .regnal")) == ["Augustus", "Tiberius"]
    expect tab.texts(css(".strand small"))[..4] == [
      "Sample High: 30 BCE–14 CE",
      "Sample Middle: 30 BCE–14 CE",
      "Sample Low: Not listed",
      "Sample High: 14–37 CE",
    ]
    expect tab.texts(css(".scale span")) == ["20 BCE", "1 CE", "20", "40"]
  })
}

test "a reign's bar is as long as the reign, and begins at its first year" with test_tabs {
  play(() => {
    tab = with_samples().open_tab("/chronologies?dynasty=Dynasty%2025")

    // Shabaka has 15 years from 716 BCE in the first, 15 from 721 in the second, and 16 from 705.
    bars = tab.bounding_boxes(css(".timeline .mark"))
    one_year = bars[0].width / 15.0
    expect ((bars[0].x - bars[1].x) / one_year).round() == 5.0
    expect ((bars[2].x - bars[0].x) / one_year).round() == 11.0
    expect (bars[2].width / one_year).round() == 16.0
  })
}
