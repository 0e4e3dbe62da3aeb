// What a form that edits something saved shows, and what it changes.
import calls { Edit }
import test_tabs { BrowserTab, css, role }
import server/scenarios { TestClient }
import ../share/record { Record }
import ../share/register { Column, Item }
import ./chronologies
import ./main { play }
import ./objects
import ./shelves
import ./helpers/cataloging { all_ids, object_id }
import ./helpers/chance { pick }
import ./helpers/registers { is_download_unchanged, saving }
import ./helpers/research { respell_ay, spellings_of_ay }
import ./helpers/storerooms { with_samples }
import ./helpers/users { invited }

with scenarios

// ## Line breaks

// Imports an object with this line break in five of its cells, and returns its id.
fn imported_with(admin: TestClient, line_break: Str) -> Text {
  row = `"TR 1⏎23","Stela⏎of Ptah",Horemheb,"Tomb 1⏎2 m down","Worn⏎Chipped","Shelf 4⏎12"`
  file = "Number,Description,Ruler,Findspot,Note,Place\n{row.replace("⏎", line_break)}"
  _ = admin.send(saving(admin, file))
  all_ids(admin).last() else panic("it was imported")
}

fn type_at_end(tab: BrowserTab, field: Str, text: Str) {
  tab.press_in(field, "end")
  tab.paste(field, text)
}

test "a form shows an imported line break as a space, and saves one only where it's edited"
    with test_tabs {
  play(() => {
    (admin, line_break) = (with_samples(), each("\n", "\r\n"))
    id = imported_with(admin, line_break)
    imported = admin.send(Server.objects.get(id)).current.record
    expect imported.findspot == "Tomb 1{line_break}2 m down"

    tab = admin.open_tab("/objects/{id}")
    tab.click("Set place")
    expect tab.value(css("input")) == "Shelf 4 12"
    type_at_end(tab, css("input"), " top")
    tab.click("Save")
    expect admin.send(Server.shelves.of(id)) == "Shelf 4 12 top"

    tab.click("Correct")
    expect ["Inventory number", "Description", "Findspot", "Note"].map(it => tab.value(it))
      == ["TR 1 23", "Stela of Ptah", "Tomb 1 2 m down", "Worn\nChipped"]
    type_at_end(tab, "Findspot", ", north")
    tab.click("Save")
    expect admin.send(Server.objects.get(id)).current.record
      == Record { ..imported, findspot: "Tomb 1 2 m down, north" }
  })
}

test "Save with nothing typed leaves every line break as it was imported" with test_tabs {
  play(() => {
    admin = with_samples()
    id = imported_with(admin, each("\n", "\r\n"))
    imported = admin.send(Server.objects.get(id))
    tab = admin.open_tab("/objects/{id}")
    for opening in ["Set place", "Correct"] {
      tab.click(opening)
      tab.click("Save")
      expect tab.count(css("form")) == 0
    }

    expect admin.send(Server.objects.get(id)) == imported and is_download_unchanged(admin)
  })
}

// What may stand between two words, and how a field of one line or of several shows it.
table Gap    | recorded: Str | in_line: Str | in_paragraph: Str {
  line_feed  | "\n"          | " "          | "\n"
  windows    | "\r\n"        | " "          | "\n"
  old_mac    | "\r"          | " "          | "\n"
  blank_line | "\r\n\n"      | "  "         | "\n\n"
  reversed   | "\n\r"        | "  "         | "\n\n"
  indented   | " \n\t"       | "  \t"       | " \n\t"
  spaces     | "  "          | "  "         | "  "
}

const text_fields: [(Column, Str)] = [
  (:number, "Inventory number"),
  (:title, "Description"),
  (:wording, "Wording of the date"),
  (:findspot, "Findspot"),
  (:note, "Note"),
  (:place, "Kept at"),
]

// Returns some text as it's recorded, and as this column's field should show it.
fn some_gapped_text(column: Column, start: Str) -> (Text, Text) {
  var recorded = "", shown = ""
  for word in [pick([start, "ب{start}"]), pick(["12", "رف"]), pick(["", "m down"])] {
    gap = pick(Gap.all)
    recorded.add("{gap.recorded}{word}")
    shown.add("{if column is :wording | :note { gap.in_paragraph } else { gap.in_line }}{word}")
  }

  (recorded, shown)
}

// This is one long scene, since a test's parameters would get only a few short ones.
test "whatever was imported, a field that's edited is saved as it's seen, and no other changes"
    with test_tabs {
  set_time_limit(2m)
  play(() => {
    admin = with_samples()
    tab = admin.open_tab("/")
    for n in 0..10 {
      texts = text_fields.map(((column, _)) => some_gapped_text(column, "A{n}"))
      headings = text_fields.map(((column, _)) => column.heading).join(",")
      cells = texts.map(((recorded, _)) => "\"{recorded}\"").join(",")
      _ = admin.send(saving(admin, "{headings},Ruler\n{cells},Ay"))
      id = all_ids(admin).last() else panic("it was imported")

      var expected = texts.map(((recorded, _)) => recorded)
      tab.visit("/objects/{id}/correct")
      for i, (column, label) in text_fields {
        if column is :place {
          if Random.below(2) == 0 { tab.reload() }  // The draft has to come back just as it was.
          tab.click("Save")
          tab.click("Set place")
        }

        field = role(:field, label)
        expect tab.value(field) == texts[i].1
        if Random.below(2) == 0 {
          tab.press_in(field, "x")
          expected[i] = tab.value(field)
          expect expected[i].replace("x", "") == texts[i].1 and expected[i] != texts[i].1
        }
      }

      tab.click("Save")
      page = admin.send(Server.objects.get(id))
      saved = Item { record: page.current.record, place: page.edition.place else "" }
      expect text_fields.map(((column, _)) => saved.text(column)) == expected
    }
  })
}

// ## A colleague's change

// Returns a phone on which Eje has been added to Ay, and not yet saved.
fn adding_eje(admin: TestClient) -> BrowserTab {
  tab = admin.open_tab("/rulers")
  tab.resize(390, 800)
  tab.click("Edit Ay")
  tab.type("Other spellings", "Eje,")
  tab
}

fn is_said(tab: BrowserTab, words: Str) -> Bool { tab.has_text(css("dialog"), words) }

test "a ruler's dialog shows a colleague's spellings before it asks whose to keep" with test_tabs {
  play(() => {
    (admin, mona) = (with_samples(), invited("mona", :cataloger))
    tab = adding_eje(admin)
    expect not is_said(tab, "while you were editing")
    respell_ay(mona, ["Aya", "آي", "Aye"])
    tab.click("Save")
    expect is_said(tab, "are now “Aya”, “آي”, “Aye”.")
    expect spellings_of_ay(mona) == ["Aya", "آي", "Aye"]
    expect not tab.overflows_horizontally(css("dialog"))

    if each(true, false) {
      tab.click("Use theirs")
      expect tab.texts(css(".chip > :first-child")) == ["Aya", "آي", "Aye"]
      return
    }

    tab.click("Keep mine")
    if each(true, false) {
      respell_ay(mona, ["Aya", "آي", "Aye", "Aja"])
      tab.click("Save")
      expect is_said(tab, "are now “Aya”, “آي”, “Aye”, “Aja”.")
      tab.click("Keep mine")
    }

    tab.click("Save")
    expect spellings_of_ay(mona) == ["Aya", "آي", "Eje"]
  })
}

test "a ruler's dialog says so if a colleague has removed every spelling" with test_tabs {
  play(() => {
    tab = adding_eje(with_samples())
    respell_ay(invited("mona", :cataloger), [])
    tab.click("Save")
    expect is_said(tab, "there are now none.") and tab.is_visible("Keep mine")
  })
}

// Every form that edits what a colleague can change too. `opening` is its button.
table EditForm | opening: Str {
  record       | "Correct"
  place        | "Set place"
  ruler        | "Edit Ay"
  reign        | "Edit Ay"
  source       | "Edit description"
}

// A form's field, what I enter there, and each thing that a colleague might.
data Clash { label: Text, mine: Text, theirs: List<Text> }

fn clash(label: Str, mine: Str, theirs: List<Text>) -> Clash { Clash { label, mine, theirs } }

// Returns a text of this many characters, whose news is at its very end.
fn ending_anew(size: Int) -> Text { "new".pad_start(size, 'a') }

fn clashes_in(form: EditForm) -> List<Clash> {
  (label, paragraph): (List<Text>, List<Text>) =
    (["رف ٩", ending_anew(200), ""], ["Worn", ending_anew(2_000), ""])
  match form {
    :record => [
      clash("Inventory number", "A 1", [ending_anew(40)]),
      clash("Description", "Jar", [ending_anew(200)]),
      clash("Ruler", "Ay", ["Seti I"]),
      clash("Year of the reign", "1", ["2", ""]),
      clash("Wording of the date", "Mine", paragraph),
      clash("Findspot", "Mine", label),
      clash("Note", "Mine", paragraph),
    ]
    :place => [clash("Kept at", "Mine", label)]
    :ruler => [clash("Dynasty or period", "Mine", label), clash("Other spellings", "Eje", ["Aye"])]
    :reign => [
      clash("Starting year", "1300", ["1301"]),
      clash("Era", "", []),  // There are only two, so two people who change it agree.
      clash("Length in years", "7", ["8"]),
    ]
    :source => [
      clash("Short name", "Mine", [ending_anew(30)]),
      clash("Citation", "Mine", paragraph),
      clash("Note", "Mine", paragraph),
    ]
  }
}

fn enter(tab: BrowserTab, label: Str, text: Str) {
  tab.type(role(:field, label), "")
  if not text.is_empty() { tab.paste(role(:field, label), text) }
  tab.press("tab")
}

test "every form shows the whole of a colleague's change before it offers to replace it"
    with test_tabs {
  set_time_limit(2m)
  play(() => {
    (admin, form) = (with_samples(), each(EditForm.all))
    address = match form {
      :record | :place => "/objects/{object_id(admin, "Sample 1")}"
      :ruler => "/rulers"
      :reign | :source => "/chronologies/{admin.send(Server.chronologies.list())[0].id}"
    }

    (my_tab, their_tab) = (admin.open_tab(address), admin.open_tab(address))
    for Clash { label, mine, theirs } in clashes_in(form) {
      for entry in theirs {
        for (tab, text) in [(copy my_tab, copy mine), (copy their_tab, copy entry)] {
          tab.click(form.opening)
          expect tab.count(css("form :is(input, textarea, select)")) == clashes_in(form).size
          enter(tab, label, text)
        }

        their_tab.click("Save")
        my_tab.click("Save")
        expect my_tab.is_visible("Keep mine")
        expect my_tab.has_text(css("form"), if entry.is_empty() { "a blank" } else { "“{entry}”" })
        my_tab.click("Cancel")
      }
    }
  })
}

// ## Text that's too long

// Returns the message that stands in the same box as a field.
fn reason_at(tab: BrowserTab, label: Str) -> Text {
  boxes = tab.texts(css("form div:has(> label):has(> .field-error)"))
  Text((boxes.filter_map(it => it.strip_prefix(label).map(Text)).first() else "").trim())
}

test "each of an object's fields refuses one letter too many, with its own reason" with test_tabs {
  play(() => {
    admin = with_samples()
    id = object_id(admin, "Sample 7")
    at_first = admin.send(Server.objects.get(id))
    limits: [(Str, Size, Str)] = [
      ("Inventory number", 40, "Enter a number of up to 40 characters."),
      ("Description", 200, "Say what it is, in up to 200 characters."),
      ("Wording of the date", 2_000, "Keep this to 2,000 characters."),
      ("Findspot", 200, "Keep this to 200 characters."),
      ("Note", 2_000, "Keep this to 2,000 characters."),
    ]

    tab = admin.open_tab("/objects/{id}/correct")
    for (label, limit, _) in limits { enter(tab, label, "a".repeat(limit + 1)) }
    tab.click("Save")
    for (label, _, reason) in limits { expect reason_at(tab, label) == reason }
    expect admin.send(Server.objects.get(id)) == at_first

    for (label, limit, _) in limits { enter(tab, label, "a".repeat(limit)) }
    tab.click("Save")
    saved = admin.send(Server.objects.get(id)).current.record
    expect [
      saved.number.size,
      saved.title.size,
      saved.wording.size,
      saved.findspot.size,
      saved.note.size,
    ] == limits.map(it => it.1)

    tab.click("Set place")
    enter(tab, "Kept at", "a".repeat(201))
    tab.click("Save")
    expect tab.texts(css(".field-error")) == ["Keep this to 200 characters."]
    expect admin.send(Server.shelves.of(id)) == ""
  })
}

test "a chronology's citation and note each refuse one letter too many" with test_tabs {
  play(() => {
    admin = with_samples()
    at_first = admin.send(Server.chronologies.list())
    tab = admin.open_tab("/chronologies/{at_first[0].id}")
    tab.click("Edit description")
    for label in ["Citation", "Note"] { enter(tab, label, "a".repeat(2_001)) }
    tab.click("Save")
    expect ["Citation", "Note"].all(it => reason_at(tab, it) == "Keep this to 2,000 characters.")
    expect admin.send(Server.chronologies.list()) == at_first
  })
}
