// Importing through the page.
import test_tabs { BrowserTab, TabStorageArea, css }
import server/scenarios
import ../share/record { Record }
import ./main { play }
import ./helpers/cataloging { all_ids, correct, years }
import ./helpers/registers { choose, one_differing, six_mistakes, two_new }
import ./helpers/research { add_rulers }
import ./helpers/storerooms { one_object, three_objects, with_samples }
import ./helpers/users { invited }

with scenarios, test_tabs

fn counts(tab: BrowserTab) -> List<Text> { tab.texts(css("[role=tab]")) }
fn rows(tab: BrowserTab) -> List<Text> { tab.texts(css(".findings tbody tr")) }
fn alerts(tab: BrowserTab) -> List<Text> { tab.texts(css(".alert")) }

const tick = "Also correct the objects that differ"

test "a cataloger previews a file from the catalog, and saves it once" {
  play(() => {
    mona = one_object().0
    tab = mona.open_tab("/")
    tab.click("Import")
    choose(tab, two_new)
    expect counts(tab) == ["New 2", "Differs 0", "Unchanged 0", "Mistakes 0"]
    expect tab.is_visible("Ignored columns: Material")
    expect rows(tab) == [
      "Row 2 JE 2 Description Graffito, in ink Ruler Horemheb Year of the reign 27 Place Shelf 9 "
        + "The year is beyond the reign under Low",
      "Row 4 JE 3 Description خاتم Ruler Seti I",
    ]

    tab.set_network(each(:ok, :lost_reply(1), :lost_request(1)))
    tab.click("Save the import")
    test_tabs.wait(2m)
    expect alerts(tab) == ["Saved: 2 entered, 0 corrected and 0 left alone."]
      and all_ids(mona).size == 3

    choose(tab, two_new)
    expect counts(tab) == ["New 0", "Differs 0", "Unchanged 2", "Mistakes 0"]
    expect rows(tab) == ["Row 2 JE 2 Graffito, in ink", "Row 4 JE 3 خاتم"]
  })
}

test "a row that differs is only corrected with the tick, which each file starts without" {
  play(() => {
    (mona, _, id) = one_object()
    tab = mona.open_tab("/objects/import")
    choose(tab, one_differing)
    expect rows(tab)
      == ["Row 2 JE 1 Stela Year of the reign “3” becomes “4” Note “Chipped” becomes a blank"]
    tab.click(tick)
    expect tab.is_visible("This will enter 0, correct 1 and leave 0 alone.")
    match each(0..3) {
      0 => {}
      1 => tab.reload()
      else => {
        tab.click("Rulers")
        tab.back()
      }
    }

    choose(tab, one_differing)
    expect not tab.is_checked(tick)
    tab.click("Save the import")
    expect alerts(tab) == ["Saved: 0 entered, 0 corrected and 1 left alone."]
    expect years(mona, id)[0] == "1321 BCE"

    choose(tab, one_differing)
    tab.click(tick)
    tab.click("Save the import")
    expect alerts(tab) == ["Saved: 0 entered, 1 corrected and 0 left alone."]
    expect years(mona, id)[0] == "1320 BCE"
  })
}

test "quotation marks face inward, and Arabic between them runs from right to left" {
  play(() => {
    tab = one_object().0.open_tab("/objects/import")
    tab.resize(each(390, 1200), 900)
    for title in ["خاتم", "خاتم من الذهب، ".repeat(12) + "مكسور."] {
      choose(tab, "Number,Description,Ruler\nJE 1,{title},Horemheb\nJE 4,Jar,Seti I")
      tab.click("Differs 1")
      expect tab.texts(css(".findings dd")) == ["“Stela” becomes “{title}”"]

      opening = tab.bounding_boxes(css(".quoted > span", text: "“"))
      closing = tab.bounding_boxes(css(".quoted > span", text: "”"))
      texts = tab.bounding_boxes(css(".quoted > bdi"))
      for i in 0..2 {
        expect (opening[i].x + opening[i].width - texts[i].x).abs() < 1.0
        expect (texts[i].x + texts[i].width - closing[i].x).abs() < 1.0
      }

      // Measuring has moved this test to Chromium, which alone works out a text's direction.
      expect tab.texts(css(".quoted > :dir(rtl)")) == [title]
      expect not tab.overflows_horizontally(css(".findings dd"))
    }
  })
}

// The table's style sheet draws a card's labels, so one can only be told by the room that it takes.
fn is_labeled(tab: BrowserTab) -> Bool {
  cell = tab.bounding_box(css(".findings td:last-child"))
  cell.height - tab.bounding_box(css(".finding-cell")).height > 10.0
}

test "on a phone, a new or differing row has no label above its own fields" {
  play(() => {
    tab = three_objects().0.open_tab("/objects/import")
    choose(
      tab,
      "Number,Description,Ruler\nJE 1,خاتم,Horemheb\nJE 4,Jar,Seti I\nJE 3,Ring,Seti I\nJE 5",
    )
    kinds: [(Str, Str, Bool)] = [
      ("New 1", "Record", false),
      ("Differs 1", "Changes", false),
      ("Unchanged 1", "Description", true),
      ("Mistakes 1", "What's wrong", true),
    ]

    for (kind, heading, has_label) in kinds {
      tab.click(kind)
      tab.resize(1200, 900)
      expect tab.texts(css(".findings thead th")) == ["Row", "Number", heading]
      tab.resize(390, 900)
      expect is_labeled(tab) == has_label
    }

    tab.click("New 1")
    expect rows(tab) == ["Row 3 JE 4 Description Jar Ruler Seti I"]
  })
}

test "mistakes are shown first, can't be saved, and go once their ruler is listed" {
  play(() => {
    mona = one_object().0
    tab = mona.open_tab("/objects/import")
    choose(tab, six_mistakes)
    expect counts(tab) == ["New 1", "Differs 0", "Unchanged 0", "Mistakes 6"]
    expect rows(tab)[1..5] == [
      "Row 5 JE 6 Ruler “ramses ii” That isn't on the list of rulers.",
      "Row 6 JE 7 Year of the reign “2[x]” Enter a whole number from 1 to 9999, or leave it blank.",
      "Row 7 JE4 Number “JE4” Row 2 has this number too.",
      "Row 8 JE 8 Description Say what it is, in up to 200 characters.",
    ]
    expect tab.texts(css(".unlisted li")) == ["Ramses II 2 rows"]
    expect not tab.is_visible("Save the import")

    add_rulers(mona, ["Ramses II"])
    test_tabs.wait(2s)
    tab.click("Check the rulers again")
    expect counts(tab) == ["New 3", "Differs 0", "Unchanged 0", "Mistakes 4"]
    expect tab.count(css(".unlisted")) == 0
  })
}

test "a save that's no longer what was shown is explained, and previewed afresh" {
  play(() => {
    (mona, adel, id) = one_object()
    tab = mona.open_tab("/objects/import")
    choose(tab, one_differing)
    tab.click(tick)
    _ = correct(adel, id, it => Record { ..it, note: "Mended" })
    tab.click("Save the import")
    expect alerts(tab) == [
      "Nothing was saved, since someone has changed these objects or their rulers. "
        + "That affects row 2. The preview now shows what the file would do.",
    ]
    expect rows(tab)[0].ends_with("Note “Mended” becomes a blank")
    expect years(mona, id)[0] == "1321 BCE"

    test_tabs.wait(1s)
    tab.click("Save the import")
    expect alerts(tab) == ["Saved: 0 entered, 1 corrected and 0 left alone."]
  })
}

test "a file that's refused says why, and takes the last one's preview away" {
  play(() => {
    tab = one_object().0.open_tab("/objects/import")
    choose(tab, two_new)
    (file, reason): (Text, Text) = match each(0..3) {
      0 => ("PK\u{3}\u{4}", "That's a workbook, and not a CSV file.")
      1 => ("Number".pad_end(5_000_001), "That file has more than 5,000,000 bytes.")
      else => {
        tab.set_network(:offline)
        (two_new, "The server couldn't be reached.")
      }
    }

    choose(tab, file)
    test_tabs.wait(2m)
    expect alerts(tab).any(it => it.starts_with(reason)) and counts(tab).is_empty()
  })
}

test "every row of a long file can be reached" {
  play(() => {
    tab = one_object().0.open_tab("/objects/import")
    objects = List.filled_by(260, n => "A {n},Jar,Seti I\n").join("")
    choose(tab, "Number,Description,Ruler\n{objects}JE 1,Stela,Horemheb")
    expect counts(tab) == ["New 260", "Differs 0", "Unchanged 1", "Mistakes 0"]
    tab.click("Page 11")
    expect rows(tab).last() == "Row 261 A 259 Description Jar Ruler Seti I"
    tab.click("Unchanged 1")
    expect rows(tab) == ["Row 262 JE 1 Stela"]
  })
}

test "the device keeps nothing of the file, even while its save is unanswered" {
  play(() => {
    tab = one_object().0.open_tab("/objects/import")
    choose(tab, two_new)
    tab.set_network(:late_reply(20s))
    tab.click("Save the import")
    for area in TabStorageArea.all {
      kept = tab.stored_keys(area).map(key => tab.stored(area, key) else "").join("")
      expect not kept.contains("Shelf 9") and not kept.contains("Graffito")
    }
  })
}

test "a reader or a researcher isn't offered an import" {
  play(() => {
    tab = invited("omar", each(:reader, :researcher)).open_tab("/")
    expect tab.is_visible("Download all") and not tab.is_visible("Import")
    tab.visit("/objects/import")
    expect tab.texts(css("h1")) == ["Only catalogers can enter or change an object."]
    expect tab.count(css("input[type=file]")) == 0
  })
}

test "the screen says what a file needs, and a new row is told of each column that it lacks" {
  play(() => {
    tab = with_samples().open_tab("/objects/import")
    expect tab.is_visible(
      "Save the register as “CSV UTF-8”, with up to 10,000 objects. Its first row needs the heading Number, and may have Description, Ruler, Year of the reign, Wording, Findspot, Note and Place."
    )

    choose(tab, "Number\nN 1\nSample 1")
    expect counts(tab) == ["New 0", "Differs 0", "Unchanged 1", "Mistakes 1"]
    needed = "A new object needs this, and the file has no such column."
    expect rows(tab) == ["Row 2 N 1 Description {needed} Ruler {needed}"]
  })
}
