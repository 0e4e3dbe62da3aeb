import test_tabs { css }
import server/scenarios
import ./main { play }
import ./helpers/storerooms { with_samples }

with scenarios

test "a year of a reign is converted under any of the ruler's spellings" with test_tabs {
  play(() => {
    tab = with_samples().open_tab("/convert")
    tab.type("Ruler", "ramses ii")
    expect tab.texts(css(".year")) == ["1290–1224 BCE", "1279–1213 BCE", "1279–1213 BCE"]
    tab.type("Year of the reign", "5")
    expect tab.texts(css(".year")) == ["1286 BCE", "1275 BCE", "1275 BCE"]
    tab.type("Year of the reign", each("0", "five"))
    expect tab.count(css(".year")) == 0
    expect tab.is_visible("Enter a year from 1 to 9999. A reign begins with year 1.")
  })
}

test "a calendar year is found in every reign that has it" with test_tabs {
  play(() => {
    tab = with_samples().open_tab("/convert")
    tab.type("Calendar year", each("1350", "١٣٥٠"))
    expect tab.texts(css(".thrones li")) == [
      "Sample High Year 37 of Amenhotep III Year 11 of Akhenaten",
      "Sample Middle Year 3 of Akhenaten",
      "Sample Low Year 27 of Amenhotep III",
    ]

    tab.type("Calendar year", "14")
    tab.type("Era", "CE")
    expect tab.texts(css(".thrones li"))[1..] == [
      "Sample Middle Year 44 of Augustus Year 1 of Tiberius",
      "Sample Low Lists no reign in that year",
    ]

    tab.type("Calendar year", "0")
    expect tab.is_visible("Enter a year from 1 to 9999. There is no year 0.")
  })
}

test "the first suggestion is the ruler whose whole name was typed, and not a longer one"
    with test_tabs {
  play(() => {
    tab = with_samples().open_tab("/convert")
    tab.type("Ruler", each("Ramesses I", "ramses i"))
    tab.press("down")
    tab.press("enter")
    expect tab.value("Ruler") == "Ramesses I"
  })
}

test "a year is converted if it has Persian digits, or was copied with a direction mark"
    with test_tabs {
  play(() => {
    tab = with_samples().open_tab("/convert")
    tab.type("Calendar year", each("۱۳۵۰", "١٣٥٠\u{200f}"))
    expect tab.texts(css(".thrones .year")).first() == "Year 37 of Amenhotep III"
  })
}

test "the picker knows a ruler whose name is typed with two spaces" with test_tabs {
  play(() => {
    tab = with_samples().open_tab("/convert")
    tab.type("Ruler", "Ramesses  I")
    expect not tab.is_visible("Nobody by that name. Add them under Rulers.")
    tab.press("down")
    tab.press("enter")
    expect tab.value("Ruler") == "Ramesses I"
  })
}
