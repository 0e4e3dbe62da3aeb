// What a form that edits something saved shows, and what it changes.
import test_tabs { BrowserTab, css }
import server/scenarios { TestClient }
import ../share/record { Record }
import ./importing { is_download_unchanged, saving }
import ./main { play }
import ./objects { all_ids }
import ./samples { with_samples }
import ./shelves

with scenarios

// ## Line breaks

// Imports an object with this line break in five of its cells, and returns its id.
fn imported_with(admin: TestClient, line_break: Str) -> Text {
  row = `"TR 1⏎23","Stela⏎of Ptah",Horemheb,"Tomb 1⏎2 m down","Worn⏎Chipped","Shelf 4⏎12"`
  file = "Number,Description,Ruler,Findspot,Note,Place\n{row.replace("⏎", line_break)}"
  _ = admin.send(saving(admin, file))
  all_ids(admin).last() else panic("it was imported")
}

fn type_at_end(tab: BrowserTab, field: Str, text: Str) {
  tab.press_in(field, "end")
  tab.paste(field, text)
}

test "a form shows an imported line break as a space, and saves one only where it's edited"
    with test_tabs {
  play(() => {
    (admin, line_break) = (with_samples(), each("\n", "\r\n"))
    id = imported_with(admin, line_break)
    imported = admin.send(Server.objects.get(id)).current.record
    expect imported.findspot == "Tomb 1{line_break}2 m down"

    tab = admin.open_tab("/objects/{id}")
    tab.click("Set place")
    expect tab.value(css("input")) == "Shelf 4 12"
    type_at_end(tab, css("input"), " top")
    tab.click("Save")
    expect admin.send(Server.shelves.of(id)) == "Shelf 4 12 top"

    tab.click("Correct")
    expect ["Inventory number", "Description", "Findspot", "Note"].map(it => tab.value(it))
      == ["TR 1 23", "Stela of Ptah", "Tomb 1 2 m down", "Worn\nChipped"]
    type_at_end(tab, "Findspot", ", north")
    tab.click("Save")
    expect admin.send(Server.objects.get(id)).current.record
      == Record { ..imported, findspot: "Tomb 1 2 m down, north" }
  })
}

test "Save with nothing typed leaves every line break as it was imported" with test_tabs {
  play(() => {
    admin = with_samples()
    id = imported_with(admin, each("\n", "\r\n"))
    imported = admin.send(Server.objects.get(id))
    tab = admin.open_tab("/objects/{id}")
    for opening in ["Set place", "Correct"] {
      tab.click(opening)
      tab.click("Save")
      expect tab.count(css("form")) == 0
    }

    expect admin.send(Server.objects.get(id)) == imported and is_download_unchanged(admin)
  })
}
