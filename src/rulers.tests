import tasks
import test_tabs { BrowserTab, css, role }
import unicode
import extra/data_table { Query }
import server/scenarios { TestClient }
import ../share/dating { InscribedDate, Reign }
import ../share/texts { ShortName }
import ./catalog
import ./comparisons
import ./chronologies { Source }
import ./main { play }
import ./objects
import ./pasting { PastedText }
import ./readings
import ./reigns
import ./helpers/cataloging { catalog_rows, object_id, stela }
import ./helpers/chance { pick }
import ./helpers/research { add_chronology, add_rulers }
import ./helpers/storerooms { high_and_low, with_samples }
import ./helpers/users { invited, signed_in }

with scenarios

test "a cataloger adds a ruler, finds them by another spelling, edits and removes them"
    with test_tabs {
  play(() => {
    mona = invited("mona", :cataloger)
    add_rulers(mona, ["Ay"])
    tab = mona.open_tab("/rulers")
    tab.click("Add a ruler")
    tab.type(css("[name=name]"), " Ramesses  II")
    tab.type("Other spellings", "Ramses II, رمسيس الثاني,")
    tab.click("Add ruler")
    expect tab.texts(css("tbody strong")) == ["Ay", "Ramesses II"]
    tab.type("Search", "رمسيس")
    expect tab.texts(css("tbody strong")) == ["Ramesses II"]

    tab.click("Edit Ramesses II")
    tab.type("Dynasty or period", "Dynasty 19")
    tab.click("Save")
    expect mona.send(Server.rulers.list())[1].details
      == RulerDetails { dynasty: "Dynasty 19", spellings: ["Ramses II", "رمسيس الثاني"] }

    tab.click("Remove Ramesses II")
    tab.click("Remove")
    expect mona.send(Server.rulers.list()).map(it => it.name) == ["Ay"]
  })
}

test "an Arabic comma separates two spellings" with test_tabs {
  play(() => {
    mona = invited("mona", :cataloger)
    tab = mona.open_tab("/rulers")
    tab.click("Add a ruler")
    tab.type(css("[name=name]"), "Teti")
    tab.type("Other spellings", "تتي، تيتي")
    tab.click("Add ruler")
    expect mona.send(Server.rulers.list())[0].details.spellings == ["تتي", "تيتي"]
  })
}

test "a ruler goes by each spelling that's typed, and by those that they had" with test_tabs {
  play(() => {
    mona = invited("mona", :cataloger)
    mona.send(Server.rulers.add("Teti", RulerDetails { spellings: ["تتي، الأول"] }))
    tab = mona.open_tab("/rulers")
    mark = each(",", "،", ";", "؛")
    tab.click("Edit Teti")
    tab.type("Other spellings", "Othoes{mark}تيتي {mark} Teti I{each("", mark)}")
    tab.click("Save")
    expect mona.send(Server.rulers.list())[0].details.spellings
      == ["تتي، الأول", "Othoes", "تيتي", "Teti I"]
  })
}

test "an edit that takes a spelling away saves just those that are left" {
  play(() => {
    mona = invited("mona", :cataloger)
    (both, one) =
      (RulerDetails { spellings: ["Haremhab", "Armais"] }, RulerDetails { spellings: ["Haremhab"] })
    mona.send(Server.rulers.add("Horemheb", both))
    expect mona.send(Server.rulers.update("Horemheb", Edit.of(both, one))) == one
    expect mona.send(Server.rulers.list())[0].details == one
    expect mona.send(Server.objects.add(stela("A1", "Armais", 1))) fails e
      and e.message == "Armais isn't on the list of rulers."
  })
}

test "a ruler's dialog stays open when someone else's new ruler moves them to the next page"
    with test_tabs {
  play(() => {
    mona = invited("mona", :cataloger)
    for i in 10..35 { add_rulers(mona, ["King {i}"]) }
    tab = mona.open_tab("/rulers")
    tab.click("Edit King 34")
    tab.type("Other spellings", "Last,")
    add_rulers(invited("hana", :researcher), ["Ay"])
    test_tabs.wait(5s)
    tab.click("Save")
    expect mona.send(Server.rulers.list()).last()?.details.spellings == ["Last"]
  })
}

test "a ruler's dialog closes for good if they're removed, and Cancel returns to its button"
    with test_tabs {
  play(() => {
    mona = invited("mona", :cataloger)
    add_rulers(mona, ["Ay"])
    tab = mona.open_tab("/rulers")
    tab.click("Edit Ay")
    tab.click("Cancel")
    expect tab.is_focused("Edit Ay")

    tab.click("Edit Ay")
    mona.send(Server.rulers.remove(Seen.of(mona.send(Server.rulers.list())[0])))
    test_tabs.wait(5s)
    add_rulers(mona, ["Ay"])
    test_tabs.wait(5s)
    expect tab.is_visible("Edit Ay") and tab.count(css("dialog")) == 0
  })
}

test "a ruler can't be listed twice, under any spelling" {
  play(() => {
    mona = invited("mona", :cataloger)
    mona.send(Server.rulers.add("Seti I", RulerDetails {
      spellings: ["Sethos I", "sethos i", "Seti I"],
    }))

    expect mona.send(Server.rulers.list())[0].details.spellings == ["Sethos I"]
    expect mona.send(Server.rulers.add(each("seti  i", "SETHOS I"), RulerDetails {})) fails e
      and e.message == "That ruler is already listed, as Seti I."
    expect mona.send(Server.rulers.add("Seti II", RulerDetails { spellings: ["Sethos I"] })) fails e
      and e.message == "“Sethos I” already means Seti I."
  })
}

test "of two people who add look-alike rulers at once, the second is told that they're listed" {
  play(() => {
    clients = [invited("mona", :cataloger), invited("hana", :researcher)]
    typed: [Name] = ["أحمس", "أحمس\u{200f}"]
    simulate(only: [], () => {
      replies =
        tasks.map_index(2, i => clients[i].post_call(Server.rulers.add(typed[i], RulerDetails {})))
      expect replies.count(reply => reply.status() == 200) == 1
      expect replies.count(reply => reply.contains("That ruler is already listed")) == 1
    })
  })
}

test "a ruler isn't edited or removed from a screen that's out of date" {
  play(() => {
    mona = invited("mona", :cataloger)
    add_rulers(mona, ["Ay"])
    seen = copy mona.send(Server.rulers.list())[0]
    editing =
      Server.rulers.update("Ay", Edit.of(seen.details, RulerDetails { dynasty: "Dynasty 19" }))
    _ = mona.send(Server.rulers.update("Ay", Edit.of(seen.details, RulerDetails {
      dynasty: "Amarna",
    })))

    expect mona.send(editing) fails e and e.code == "changed_elsewhere"
    expect mona.send(Server.rulers.remove(Seen.of(seen))) fails e and e.code == "changed_elsewhere"
  })
}

test "a reader sees the rulers, and is neither offered nor allowed a change" with test_tabs {
  play(() => {
    add_rulers(invited("mona", :cataloger), ["Ay"])
    rana = invited("rana")
    tab = rana.open_tab("/rulers")
    expect tab.texts(css("tbody strong")) == ["Ay"]
    expect not tab.is_visible("Add a ruler") and not tab.is_visible("Edit Ay")
    expect rana.send(Server.rulers.add("Teti", RulerDetails {})) fails e
      and e.message == "Only catalogers and researchers can change the list of rulers."
  })
}

test "a ruler's count of objects leads to them in the catalog" with test_tabs {
  play(() => {
    mona = invited("mona", :cataloger)
    add_rulers(mona, ["Ay", "Ptolemy I, Soter", "Teti"])
    for entered in [
      stela("A1", "Ptolemy I, Soter", 1), stela("A2", "Ay", 1), stela("A3", "Ptolemy I, Soter", 2),
    ] {
      _ = mona.send(Server.objects.add(entered))
    }

    tab = mona.open_tab("/rulers")
    expect tab.texts(css("tbody tr")) == ["Ay 1 object", "Ptolemy I, Soter 2 objects", "Teti None"]
    tab.click("2 objects")
    expect tab.texts(css(".row-link")) == ["A1", "A3"]
  })
}

// ## Names that look alike

test "a reign that's pasted with a direction mark after the name is the listed ruler's"
    with test_tabs {
  play(() => {
    (admin, _, low) = high_and_low()
    id = admin.send(Server.objects.add(stela("A1", "أحمس", 3)))
    tab = admin.open_tab("/chronologies/{low}")
    tab.click("Paste reigns")
    tab.type("Reigns to paste", "أحمس\u{200f}\t1539\t25")
    expect tab.texts(css(".plan li")) == ["أحمس, 1539–1515 BCE"]
    tab.click("Save 1 reign")
    expect admin.send(Server.rulers.list()).size == 3
    tab.visit("/objects/{id}")
    expect tab.texts(css(".year")) == ["1548 BCE", "1537 BCE"]
  })
}

test "a name that only looks new is taken for the listed one" {
  play(() => {
    (admin, _, _) = high_and_low()
    id = admin.send(Server.objects.add(stela("A1", "Ramesses \u{200e} I", 1)))
    expect admin.send(Server.objects.get(id)).current.record.date.ruler == "Ramesses I"
    expect admin.send(Server.chronologies.add(Source { name: "High\u{200f}" }, none)) fails e
      and e.message.starts_with("Another chronology is already called")
    add_rulers(admin, ["Ptolemy I, Soter"])
    expect admin.send(Server.rulers.add("Ptolemy I، Soter", RulerDetails {})) fails e
      and e.message == "That ruler is already listed, as Ptolemy I, Soter."
  })
}

test "a ruler can't be named with only a direction mark" {
  play(() => {
    expect invited("mona", :cataloger).send(Server.rulers.add("\u{200f}", RulerDetails {})) fails e
      and e.message == "Enter a name."
      and e.field == "name"
  })
}

const unseen: [Str] = [
  "\u{200e}",
  "\u{200f}",
  "\u{61c}",
  "\u{202b}",
  "\u{2069}",
  "\u{200b}",
  "\u{200c}",
  "\u{ad}",
  "\u{feff}",
  "\u{fe0f}",
  "\u{1}",
  "\u{7f}",
]

// Returns one of the many ways in which someone might type a name.
fn some_typing_of_name(name: Str) -> ShortName {
  var typed = Text(pick(["", pick(unseen), " {pick(unseen)} "]))
  for c in name.chars {
    match c {
      ' ' => typed.add(pick([" ", "\u{a0}", " {pick(unseen)} "]))
      ',' | '،' => typed.add(pick([",", "،"]))
      else => typed.push_char(pick([c, unicode.upper_char(c)]))
    }

    if Random.below(4) == 0 { typed.add(pick(unseen)) }
  }

  ShortName.of(typed) else panic("they're all short")
}

// Each has a ruler's name and another spelling.
const known_rulers: [(Str, Str)] = [("أحمس", "Ahmose"), ("Ay, II", "آي، ٢"), ("Ay II", "Éje")]

// This is one long scene, since a test's parameters would get only a few short ones.
test "however a name is typed, every call takes it for the one that's listed" {
  play(() => {
    admin = signed_in("admin")
    add_rulers(admin, ["Teti"])
    empty = add_chronology(admin, "Empty", [])
    for (name, spelling) in known_rulers {
      admin.send(Server.rulers.add(name, RulerDetails { spellings: [spelling] }))
      _ = add_chronology(admin, name, [])
    }

    for i in 0..60 {
      (name, spelling) = pick(known_rulers)
      typed = some_typing_of_name(pick([name, spelling]))
      id = admin.send(Server.objects.add(stela("A{i}", typed, 1)))
      expect admin.send(Server.objects.get(id)).current.record.date.ruler == name
      expect admin.send(Server.readings.preview(InscribedDate { ruler: typed }))?.date.ruler == name
      plan = admin.send(Server.pasting.preview(empty, "{typed}\t1300\t1"))
      expect plan.changes.map(it => (it.ruler, it.is_new_ruler)) == [(name, false)]
      admin.send(Server.reigns.add(empty, typed, Reign { start: 1300, length: 1 }))
      added = copy admin.send(Server.reigns.list(empty))[0]
      expect added.ruler == name
      admin.send(Server.reigns.remove(empty, Seen.of(added)))

      expect admin.send(Server.rulers.add(typed, RulerDetails {})) fails e
        and e.message == "That ruler is already listed, as {name}."
      claimed = RulerDetails { spellings: [typed] }
      for reply in [
        admin.post_call(Server.rulers.add("Pepi", claimed)),
        admin.post_call(Server.rulers.update("Teti", Edit.of(RulerDetails {}, claimed))),
      ] {
        expect reply.text_at("message").ends_with("already means {name}.")
      }

      source = Source { name: some_typing_of_name(name) }
      for reply in [
        admin.post_call(Server.chronologies.add(source, none)),
        admin.post_call(
          Server.chronologies.update(empty, Edit.of(Source { name: "Empty" }, source))
        ),
      ] {
        expect reply.text_at("message").starts_with("Another chronology is already called")
      }

      twice: PastedText =
        "{some_typing_of_name("Pepi, I")}\t2300\t1\n{some_typing_of_name("Pepi, I")}\t2200\t1"
      expect admin.send(Server.pasting.preview(empty, twice)).mistakes.map(it => it.line_number)
        == [2]
    }
  })
}

test "a new name with nothing visible is refused as blank, and such a spelling is dropped" {
  play(() => {
    (admin, high, _) = high_and_low()
    for mark in unseen {
      // A zero-width space alone isn't a ShortName, so that's refused before any of these calls.
      blank = pick([ShortName.of(mark), none]) else "{mark} \u{2003}\u{200f}"
      expect admin.send(Server.rulers.add(blank, RulerDetails {})) fails e
        and e.message == "Enter a name."
      expect admin.send(Server.pasting.preview(high, "{blank}\t1300\t1")).mistakes
          .map(it => it.reason)
        == ["Begin with a name of up to 100 characters."]
      source = Source { name: blank }
      for reply in [
        admin.post_call(Server.chronologies.add(source, none)),
        admin.post_call(Server.chronologies.update(high, Edit.of(Source { name: "High" }, source))),
      ] {
        expect reply.text_at("message") == "Enter a name of up to 30 characters."
        expect reply.text_at("field") == "name"
      }

      change = Edit.of(RulerDetails {}, RulerDetails { spellings: [blank] })
      expect admin.send(Server.rulers.update("Horemheb", change)).spellings == []
    }

    admin.send(Server.rulers.add("Ay", RulerDetails { spellings: ["\u{200f}", "Eje"] }))
    expect admin.send(Server.rulers.list())[0].details.spellings == ["Eje"]
  })
}

test "every search finds a ruler's name with either comma, and whatever is invisible in it"
    with test_tabs {
  play(() => {
    admin = signed_in("admin")
    forms: [Name] = [
      "Ptolemy I, Soter",
      "Ptolemy I، Soter",
      "Pto\u{200b}lemy \u{2060} I, Soter\u{1}",
    ]
    listed = each(forms)
    add_rulers(admin, [listed, "Ay"])
    id = add_chronology(admin, "High", [(listed, 305, 23), ("Ay", 1339, 4)])
    for i, ruler in [listed, "Ay"] { _ = admin.send(Server.objects.add(stela("A{i}", ruler, 1))) }
    (ruler_tab, reign_tab) = (admin.open_tab("/rulers"), admin.open_tab("/chronologies/{id}"))
    for typed in forms {
      search = "stela {typed}"
      expect admin.send(Server.catalog.page(Query { search })).found.rows.map(it => it.date.ruler)
        == [listed]
      expect admin.send(Server.comparisons.suggest(search)).map(it => it.date.ruler) == [listed]
      ruler_tab.type("Search", typed)
      reign_tab.type("Find a ruler", typed)
      for tab in [copy ruler_tab, copy reign_tab] {
        expect tab.count(css("tbody strong")) == 1 and tab.has_text(css("tbody"), "Soter")
      }
    }
  })
}

// ## Enter, where a ruler is typed

// Opens a new object's form, and fills it in as far as the ruler.
fn entering_jar(admin: TestClient, ruler: Str) -> BrowserTab {
  tab = admin.open_tab("/objects/new")
  tab.type("Inventory number", "SR 7")
  tab.type("Description", "Jar")
  tab.type("Ruler", ruler)
  tab
}

// Without the wait, the page would drop the second as a double press.
fn press_enter_twice(tab: BrowserTab) {
  tab.press("enter")
  test_tabs.wait(2s)
  tab.press("enter")
}

fn rulers_of_jars(admin: TestClient) -> List<Text> {
  catalog_rows(admin, search: "SR 7")
    .filter(it => it.number == "SR 7")
    .map(it => Text(it.date.ruler))
}

test "Enter doesn't file an object under a ruler whose name is only like the typed one"
    with test_tabs {
  play(() => {
    (admin, typed) = (with_samples(), each("Amenhotep I", "Thutmose I", "horem"))
    tab = entering_jar(admin, typed)
    press_enter_twice(tab)
    expect rulers_of_jars(admin) == []
    expect tab.value("Ruler") == typed and tab.is_visible("{typed} isn't on the list of rulers.")
  })
}

test "Enter doesn't convert a year of Thutmose II, or save his reign, as one of Thutmose III"
    with test_tabs {
  play(() => {
    admin = with_samples()
    tab = admin.open_tab("/convert")
    tab.type("Ruler", "Thutmose II")
    tab.press("enter")
    expect tab.value("Ruler") == "Thutmose II" and tab.count(css(".year")) == 0

    id = add_chronology(admin, "Empty", [])
    tab.visit("/chronologies/{id}")
    tab.click("Add a reign")
    tab.type("Starting year", "1492")
    tab.type("Length in years", "13")
    tab.type(css("[name=ruler]"), "Thutmose II")
    press_enter_twice(tab)
    expect admin.send(Server.reigns.list(id)) == []
    expect tab.is_visible("Thutmose II isn't on the list of rulers.")
  })
}

test "Enter saves an object under the ruler whose whole name or spelling was typed" with test_tabs {
  play(() => {
    admin = with_samples()
    (typed, listed) = each(("amenhotep iv", "Akhenaten"), ("Ramesses I", "Ramesses I"))
    entering_jar(admin, typed).press("enter")
    expect rulers_of_jars(admin) == [listed]
  })
}

test "a suggestion is picked by the arrows and Enter, or by a click, and that saves nothing"
    with test_tabs {
  play(() => {
    admin = with_samples()
    tab = entering_jar(admin, "horem")
    if each(true, false) {
      tab.press("down")
      tab.press("enter")
    } else {
      tab.click(role(:option, "Horemheb"))
    }

    expect tab.value("Ruler") == "Horemheb" and rulers_of_jars(admin) == []
  })
}

// The server is proved to save the ruler whom this field means, so the field is all that's left.
// Its form lacks something else here, so that Enter never sends it.
test "a ruler's field only ever has what was typed, or a suggestion that was moved to"
    with test_tabs {
  set_time_limit(2m)
  play(() => {
    admin = with_samples()
    known = admin.send(Server.rulers.list()).flat_map(it => [it.name] + it.details.spellings)
    empty = add_chronology(admin, "Empty", [])
    tab = admin.open_tab(
      each(
        "/objects/new",
        "/objects/{object_id(admin, "Sample 1")}/correct",
        "/convert",
        "/chronologies/{empty}",
      )
    )
    if tab.is_visible("Add a reign") { tab.click("Add a reign") }
    if tab.is_visible("Description") { tab.type("Description", "") }

    field = css("[role=combobox]")
    for _ in 0..25 {
      letters = pick(known).chars.list()
      typed = Text.from_chars(letters[..letters.size - Random.below(min(3, letters.size))])
      tab.type(field, typed)
      var meant = copy typed
      match Random.below(4) {
        0 => {
          for _ in 0..=Random.below(3) { tab.press(pick(["down", "up"])) }
          if tab.texts(css("[role=option][aria-selected=true]")) is [moved_to] { meant = moved_to }
        }
        1 => tab.hover(css("[role=option]:first-child"))
        2 => {
          tab.press("down")
          tab.press("x")
          tab.press("backspace")
        }
        else => tab.press(pick(["home", "end", "left"]))
      }

      tab.press("enter")
      expect tab.value(field) == meant
    }
  })
}
