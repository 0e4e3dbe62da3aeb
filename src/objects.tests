import tasks
import test_tabs { css }
import unicode
import extra/data_table { Query }
import server/scenarios { TestClient, anonymous, kill, start }
import ../share/dating { InscribedDate, RegnalYear, Reign }
import ../share/record { InventoryNumber, Title }
import ./catalog
import ./comparisons
import ./chronologies
import ./main { play }
import ./reigns
import ./rulers
import ./helpers/cataloging { all_ids, correct, delete, object_id, stela, years }
import ./helpers/chance { pick }
import ./helpers/research { add_chronology, add_rulers }
import ./helpers/storerooms { hanas_chronology, old_storeroom, with_samples }
import ./helpers/users { invited, signed_in }

with scenarios

test "an object is dated under every chronology, and flagged by those that end too soon" {
  play(() => {
    ((hana, _), mona) = (hanas_chronology(), invited("mona", :cataloger))
    _ = add_chronology(hana, "Low", [("Horemheb", 1306, 14)])
    _ = add_chronology(hana, "Late", [("Ay", 1310, 4)])
    id = mona.send(Server.objects.add(stela("A1", "horemheb", 27)))
    page = mona.send(Server.objects.get(id))
    expect page.current.record == stela("A1", "Horemheb", 27)
    expect years(mona, id) == ["1309 BCE", "1280 BCE", "none"]
    expect page.readings.map(it => it.dating?.years_over else -1) == [0, 13, -1]
  })
}

test "editing or deleting a chronology moves an object's year, and leaves its record alone" {
  play(() => {
    ((hana, high), mona) = (hanas_chronology(), invited("mona", :cataloger))
    id = mona.send(Server.objects.add(stela("A1", "Ay", 4)))
    recorded = mona.send(Server.objects.get(id)).current
    shorter = Edit.of(Reign { start: 1339, length: 4 }, Reign { start: 1320, length: 2 })
    _ = hana.send(Server.reigns.update(high, "Ay", shorter))
    expect years(mona, id) == ["1317 BCE"]
    hana.send(Server.chronologies.delete(Seen.of(hana.send(Server.chronologies.get(high)).edition)))
    page = mona.send(Server.objects.get(id))
    expect page.current == recorded and page.earlier.is_empty() and page.readings.is_empty()
    expect hana.send(Server.rulers.remove(Seen.of(hana.send(Server.rulers.list())[0]))) fails e
      and e.message == "Ay can't be removed, since the catalog has 1 object of that reign."
  })
}

test "only catalogers enter or correct objects, and a stranger can't see one" {
  play(() => {
    (_, mona) = (hanas_chronology(), invited("mona", :cataloger))
    id = mona.send(Server.objects.add(stela("A1", "Ay", 4)))
    other = invited("omar", each(:reader, :researcher))
    page = other.send(Server.objects.get(id))
    expect not page.may_correct and not page.may_delete
    expect correct(other, id, _ => stela("A1", "Ay", 3)) fails e and e.kind is :forbidden
    expect other.send(Server.objects.add(stela("A2", "Ay", 1))) fails e and e.kind is :forbidden
    expect other.send(Server.objects.delete(Seen.of(page.edition))) fails e and e.kind is :forbidden
    expect anonymous().send(Server.objects.get(id)) fails e and e.kind is :signed_out
  })
}

test "any cataloger can correct an object, but only its first one or an admin can delete it" {
  play(() => {
    (_, mona, adel) = (hanas_chronology(), invited("mona", :cataloger), invited("adel", :cataloger))
    id = mona.send(Server.objects.add(stela("A1", "Ay", 4)))
    stale = mona.send(Server.objects.get(id)).edition
    _ = correct(adel, id, _ => stela("A1", "Ay", 3))
    page = adel.send(Server.objects.get(id))
    expect page.earlier.map(it => it.record) == [stela("A1", "Ay", 4)] and not page.may_delete
    expect adel.send(Server.objects.delete(Seen.of(page.edition))) fails e and e.kind is :forbidden
    expect mona.send(Server.objects.delete(Seen.of(stale))) fails e
      and e.code == "changed_elsewhere"
    signed_in(each("mona", "admin")).send(Server.objects.delete(Seen.of(page.edition)))
    expect mona.send(Server.objects.get(id)) fails e
      and e.message == "That object has been deleted."
  })
}

test "of two catalogers who use one number at once, the second is told whose it is" {
  play(() => {
    _ = hanas_chronology()
    clients = [invited("mona", :cataloger), invited("adel", :cataloger)]
    records = [stela("SR 1", "Ay", 1), stela(each("sr  1 ", "SR١"), "Ay", 2)]
    simulate(only: [], () => {
      replies = tasks.map_index(2, i => clients[i].post_call(Server.objects.add(records[i])))
      expect replies.count(reply => reply.status() == 200) == 1
      expect replies.count(reply => reply.contains("That's the number of")) == 1
    })
  })
}

test "an object is saved once, even if it's sent again after the server is killed" {
  play(() => {
    (_, mona) = (hanas_chronology(), invited("mona", :cataloger))
    same_call = mona.with_header("idempotency-key", "k1")
    id = same_call.send(Server.objects.add(stela("A1", "Ay", 4)))
    kill()
    start([])
    expect same_call.send(Server.objects.add(stela("A1", "Ay", 4))) == id
    expect years(mona, id) == ["1336 BCE"]
  })
}

test "a year zero is refused even if the page is bypassed" {
  play(() => {
    ((hana, id), mona) = (hanas_chronology(), invited("mona", :cataloger))
    for (year, is_allowed) in [(0, false), (-1, false), (1, true)] {
      object = `{"typed":{"number":"A1","title":"Jar","date":{"ruler":"Ay","year":YEAR}}}`
      reign = `{"id":"ID","ruler":"Seti I","reign":{"start":YEAR,"length":3}}`.replace("ID", id)
      for (client, path, body) in [
        (copy mona, "objects/add", object),
        (copy hana, "reigns/add", reign),
      ] {
        keyed = client.with_header("idempotency-key", "year{year}")
        reply = keyed.post("/_calls/{path}", body.replace("YEAR", "{year}"))
        expect (reply.status() == 200) == is_allowed
      }
    }
  })
}

// ## Inventory numbers

// Returns what's said at the number's field, or none if the call is accepted.
fn objection<T: Owned>(call: fn() -> T fails calls.CallError) -> Text? {
  _ = call() catch e {
    expect e.kind is :invalid and e.field == "number"
    return e.message
  }

  none
}

fn entering(client: TestClient, number: InventoryNumber, title: Title = "Stela") -> Text? {
  objection(() => client.send(Server.objects.add(Record { ..stela(number, "Ay", 1), title })))
}

fn renumbering(client: TestClient, id: Str, number: InventoryNumber) -> Text? {
  objection(() => correct(client, id, it => Record { ..it, number }))
}

test "a number that's taken is refused however it's typed, when entering or correcting" {
  play(() => {
    (_, mona) = (hanas_chronology(), invited("mona", :cataloger))
    expect entering(mona, "JE 62028", "Ring") is none
    other = mona.send(Server.objects.add(stela("JE 1", "Ay", 1)))
    for number in ["je62028", "JE62028", "JE ٦٢٠٢٨", "JE 62028\u{200f}"] {
      expect entering(mona, number) == "That's the number of “Ring”."
      expect renumbering(mona, other, number) == "That's the number of “Ring”."
    }
  })
}

test "a number with nothing visible in it is refused as blank" {
  play(() => {
    (_, mona) = (hanas_chronology(), invited("mona", :cataloger))
    id = mona.send(Server.objects.add(stela("JE 1", "Ay", 1)))
    for number in ["\u{200f}", " \u{61c}\u{a0}\u{2067}\u{2069}", "\u{ad}", "\u{1}"] {
      expect entering(mona, number) == "Enter a number of up to 40 characters."
      expect renumbering(mona, id, number) == "Enter a number of up to 40 characters."
    }
  })
}

test "punctuation counts in a number, and so does a gap between digits, however wide" {
  play(() => {
    (_, mona) = (hanas_chronology(), invited("mona", :cataloger))
    expect entering(mona, "TR 1 23", "Ring") is none
    for number in ["TR 12 3", "TR 123", "TR 1.23"] { expect entering(mona, number) is none }
    expect entering(mona, "tr1   23") == "That's the number of “Ring”."
  })
}

test "an object's own number can be retyped, and its history keeps the old form" {
  play(() => {
    (_, mona) = (hanas_chronology(), invited("mona", :cataloger))
    id = mona.send(Server.objects.add(stela("JE 62028", "Ay", 1)))
    expect renumbering(mona, id, "JE62028") is none
    page = mona.send(Server.objects.get(id))
    expect page.current.record.number == "JE62028"
    expect page.earlier.map(it => it.record.number) == ["JE 62028"]
  })
}

// The objects in `old_storeroom`.
const old_records: [Record] = [
  stela("JE 62028", "Ay", 1),
  Record { ..stela("JE62028", "Ay", 2), title: "Ring" },
  Record { ..stela("\u{200f}", "Ay", 3), title: "Jar" },
]

test "a storeroom that has twins opens as it was, and either can be corrected or deleted" {
  play(data: old_storeroom, () => {
    admin = signed_in("admin")
    ids = all_ids(admin)
    pages = ids.map(id => admin.send(Server.objects.get(id)))
    expect pages.map(it => it.current.record) == old_records
    expect pages.all(it => it.earlier.is_empty())
    expect entering(admin, "je 62028") is not none

    twin = each(0, 1)
    if each(true, false) {
      expect renumbering(admin, ids[twin], "JE 62029") is none
    } else {
      admin.send(Server.objects.delete(Seen.of(pages[twin].edition)))
    }

    kill()
    start([])
    expect admin.send(Server.objects.get(ids[1 - twin])).current == pages[1 - twin].current
  })
}

test "a twin keeps its number while it's corrected, but can't be given another form of it" {
  play(data: old_storeroom, () => {
    admin = signed_in("admin")
    ids = all_ids(admin)
    for i in 0..2 {
      expect correct(admin, ids[i], it => Record { ..it, note: "Has a twin." })
        == Record { ..old_records[i], note: "Has a twin." }
    }

    expect renumbering(admin, ids[0], "JE62028") == "That's the number of “Ring”."
    expect renumbering(admin, ids[1], "je62028") == "That's the number of “Stela”."
    expect renumbering(admin, ids[2], "\u{200f}") == "Enter a number of up to 40 characters."
    expect renumbering(admin, ids[2], "JE 1") is none
  })
}

test "a search finds both twins, and the picker starts with the one that was typed" {
  play(data: old_storeroom, () => {
    admin = signed_in("admin")
    expect admin.send(Server.catalog.page(Query { search: "je٦٢٠٢٨" })).found.total == 2
    expect admin.send(Server.comparisons.suggest("JE 62028")).map(it => it.title)
      == ["Stela", "Ring"]
    expect admin.send(Server.comparisons.suggest("JE62028")).map(it => it.title)
      == ["Ring", "Stela"]
  })
}

// No two of these are the same number. Each space is a gap between digits.
const distinct_numbers: [Str] = ["je1 20", "je12 0", "je120", "je1.20", "é345", "e345", "ب6789"]

const spaces: [Str] = [" ", "  ", "\t", "\u{a0}", "\u{2003}", "\u{202f}"]
const marks: [Str] = ["\u{200e}", "\u{200f}", "\u{61c}", "\u{202b}", "\u{202c}", "\u{2067}"]

// Returns one of the many ways in which someone might type a number.
fn some_typing_of_number(number: Str) -> InventoryNumber {
  var typed = "", follows_digit = false
  for c in number.chars {
    if Random.below(3) == 0 { typed.add(pick(marks)) }
    if Random.below(3) == 0 and not (follows_digit and c.is_digit()) { typed.add(pick(spaces)) }
    if c.to_digit(10) is some(value) {
      typed.push_char(Char(pick([0x30, 0x660, 0x6f0]) + value))  // Latin, Arabic or Eastern Arabic
    } else if c == ' ' {
      typed.add(pick(spaces))
    } else {
      typed.push_char(pick([c, unicode.upper_char(c)]))
    }

    follows_digit = c.is_digit()
  }

  InventoryNumber.of(typed + pick(["", pick(spaces), pick(marks)])) else panic("they're all short")
}

// This is one long scene, since a test's parameters would get only a few short ones.
test "however numbers are typed, each has one object, which a search finds" {
  play(() => {
    admin = signed_in("admin")
    add_rulers(admin, ["Ay"])
    var holders = Map<Text, (Text, Text)>()  // for each number, its object's id and what was typed
    for _ in 0..150 {
      (number, other) = (pick(distinct_numbers), pick(distinct_numbers))
      typed = some_typing_of_number(number)
      if copy holders.get(other) is some((id, _)) and Random.below(3) > 0 {
        is_free = number == other or not holders.has(number)
        expect (renumbering(admin, id, typed) is none) == is_free
        if is_free {
          _ = holders.swap_remove(other)
          holders[number] = (id, typed)
        }
      } else if holders.has(number) {
        expect entering(admin, typed) == "That's the number of “Stela”."
      } else {
        holders[number] = (admin.send(Server.objects.add(stela(typed, "Ay", 1))), typed)
      }

      (holder, search) = (copy holders[number], some_typing_of_number(number))
      found = admin.send(Server.catalog.page(Query { search })).found.rows
      expect found.any(row => (row.id, row.number) == holder)
      expect admin.send(Server.comparisons.suggest(search)).first()?.id == holder.0
      if Random.below(4) == 0 {
        delete(admin, holder.0)
        _ = holders.swap_remove(number)
      }
    }
  })
}

// ## Through the page

test "a cataloger is warned of a year beyond the reign, and saves it as it's inscribed"
    with test_tabs {
  play(() => {
    ((hana, _), mona) = (hanas_chronology(), invited("mona", :cataloger))
    _ = add_chronology(hana, "Low", [("Horemheb", 1306, 14)])
    _ = add_chronology(hana, "Late", [])
    tab = mona.open_tab("/objects/new")
    tab.type("Inventory number", "SR 7")
    tab.type("Description", "Graffito")
    tab.type("Ruler", "horem")
    tab.press("down")
    tab.press("enter")
    tab.type("Year of the reign", "15")
    expect tab.texts(css(".year")) == ["1321 BCE", "1292 BCE"]
    expect tab.is_visible(
      "If that's what the object says, save it. It's flagged, and never altered."
    )

    tab.set_network(each(:ok, :lost_reply(1)))
    tab.click("Add to the catalog")
    test_tabs.wait(45s)
    expect tab.texts(css(".inscribed")) == ["Year 15 of Horemheb"]
    expect tab.texts(css(".year")) == ["1321 BCE", "1292 BCE"]
    expect tab.texts(css(".chart .ink-2 .badge")) == ["1 year beyond the reign"]
    expect tab.count(css(".badge")) == 1 and tab.is_visible("Doesn't list Horemheb")
    expect tab.is_visible("Reigned 1306–1293 BCE, 14 years")
  })
}

test "a cataloger's mistakes are explained at their fields" with test_tabs {
  play(() => {
    (_, mona) = (hanas_chronology(), invited("mona", :cataloger))
    _ = mona.send(Server.objects.add(stela("A1", "Ay", 4)))
    tab = mona.open_tab("/objects/new")
    tab.type("Inventory number", "a1")
    tab.type("Description", "Jar")
    tab.type("Ruler", "Teti")
    tab.type("Year of the reign", "0")
    tab.click("Add to the catalog")
    expect tab.texts(css(".field-error"))
      == ["Enter a year from 1 to 9999. A reign begins with year 1."]
    tab.type("Year of the reign", "")
    tab.click("Add to the catalog")
    expect tab.texts(css(".field-error")) == ["That's the number of “Stela”."]
    tab.type("Inventory number", "A2")
    tab.click("Add to the catalog")
    expect tab.texts(css(".field-error")) == ["Teti isn't on the list of rulers."]
    tab.type("Ruler", "Ay")
    tab.click("Add to the catalog")
    expect tab.texts(css(".inscribed, .year")) == ["Reign of Ay", "1339–1336 BCE"]
  })
}

test "a number that only looks new, or looks blank, is explained at its field" with test_tabs {
  play(() => {
    (_, mona) = (hanas_chronology(), invited("mona", :cataloger))
    _ = mona.send(Server.objects.add(stela("JE 62028", "Ay", 4)))
    tab = mona.open_tab("/objects/new")
    tab.type("Description", "Jar")
    tab.type("Ruler", "Ay")
    for (number, message) in [
      ("JE ٦٢٠٢٨", "That's the number of “Stela”."),
      ("\u{200f}", "Enter a number of up to 40 characters."),
    ] {
      tab.type("Inventory number", number)
      tab.click("Add to the catalog")
      expect tab.texts(css(".field-error")) == [message]
    }

    tab.type("Inventory number", "je٦٢٠٢٩")
    tab.click("Add to the catalog")
    expect tab.texts(css("hgroup p")) == ["je٦٢٠٢٩"]
  })
}

test "two catalogers correct one object, and the second is asked before replacing the first"
    with test_tabs {
  play(() => {
    (_, mona, adel) = (hanas_chronology(), invited("mona", :cataloger), invited("adel", :cataloger))
    id = mona.send(Server.objects.add(stela("A1", "Ay", 4)))
    (monas, adels) =
      (mona.open_tab("/objects/{id}/correct"), adel.open_tab("/objects/{id}/correct"))
    monas.type("Year of the reign", "3")
    adels.type("Year of the reign", "2")
    adels.type("Findspot", "Akhmim")
    monas.click("Save")
    adels.click("Save")
    expect adels.has_text(css("body"), "while you were editing") and years(mona, id) == ["1337 BCE"]

    adels.click("Keep mine")
    adels.click("Save")
    expect adels.texts(css(".history p")) == [
      "Date: “Year 3 of Ay” became “Year 2 of Ay”",
      "Findspot: a blank became “Akhmim”",
      "Date: “Year 4 of Ay” became “Year 3 of Ay”",
      "Entered as Year 4 of Ay",
    ]
    expect adels.texts(css(".history small")).map(it => Text(it.cut(',').0))
      == ["adel", "mona", "mona"]
    expect not adels.is_visible("Delete")

    monas.reload()
    monas.click("Delete")
    monas.click("Delete it")
    expect mona.send(Server.objects.get(id)) fails e and e.kind is :not_found
  })
}

test "a correction of every field is one entry in the history, with a line for each"
    with test_tabs {
  play(() => {
    admin = with_samples()
    tab = admin.open_tab("/objects/{object_id(admin, "Sample 7")}/correct")
    for (label, text) in [
      ("Inventory number", "JE 7"),
      ("Description", "Graffito"),
      ("Ruler", "Ay"),
      ("Year of the reign", ""),
      ("Wording of the date", ""),
      ("Findspot", "Thebes"),
      ("Note", "Worn"),
    ] {
      tab.type(label, text)
    }

    tab.click("Save")
    expect tab.count(css(".history li")) == 2
    expect tab.texts(css(".history p")) == [
      "Number: “Sample 7” became “JE 7”",
      "Description: “Ink graffito from a statue” became “Graffito”",
      "Date: “Year 27 of Horemheb” became “Reign of Ay”",
      "Wording: “Year 27, first month of Shemu, day 9” became a blank",
      "Findspot: “Medinet Habu” became “Thebes”",
      "Note: a blank became “Worn”",
      "Entered as Year 27 of Horemheb",
    ]
  })
}

test "a half-entered object is still there after going to add its ruler" with test_tabs {
  play(() => {
    tab = invited("mona", :cataloger).open_tab("/objects/new")
    tab.type("Inventory number", "SR 7")
    tab.type("Description", "Graffito")
    tab.type("Ruler", "Teti")
    tab.click("Rulers")
    tab.click("Add a ruler")
    tab.type(css("[name=name]"), "Teti")
    tab.click("Add ruler")
    tab.back()
    expect tab.value("Inventory number") == "SR 7"
    tab.click("Add to the catalog")
    expect tab.texts(css("h1, .inscribed")) == ["Graffito", "Reign of Teti"]
  })
}

const record_fields: [(Str, Str)] = [
  ("Inventory number", "SR 7"),
  ("Description", "Graffito"),
  ("Ruler", "Horemheb"),
  ("Year of the reign", "27"),
  ("Wording of the date", "Year 27,\nday 9"),
  ("Findspot", "Medinet Habu"),
  ("Note", "Worn."),
]

type Leaving = reload | back | link | cancel | save

test "every field of an entry or a correction is kept until it's saved or canceled" with test_tabs {
  set_time_limit(2m)
  play(() => {
    ((_, _), mona, is_new) = (hanas_chronology(), invited("mona", :cataloger), each(true, false))
    id = mona.send(Server.objects.add(stela("A1", "Ay", 4)))
    tab = mona.open_tab("/objects/{id}")
    (opening, saving) = if is_new {
      ("Enter another", "Add to the catalog")
    } else {
      ("Correct", "Save")
    }

    tab.click(opening)
    at_first = record_fields.map(((label, _)) => tab.value(label))
    for (label, text) in record_fields { tab.type(label, text) }

    leaving = each(Leaving.all)
    match leaving {
      :reload => tab.reload()
      :back => {
        tab.click("Rulers")
        tab.back()
      }
      :link | :cancel | :save => {
        tab.click(
          if leaving is :link { "Rulers" } else if leaving is :save { saving } else { "Cancel" }
        )
        tab.visit("/objects/{id}")
        tab.click(opening)
      }
    }

    is_cleared = leaving is :cancel or (leaving is :save and is_new)
    expect record_fields.map(((label, _)) => tab.value(label))
      == if is_cleared { at_first } else { record_fields.map(((_, text)) => Text(text)) }
  })
}

test "a correction that was kept doesn't replace one that was saved meanwhile" with test_tabs {
  play(() => {
    (_, mona, adel) = (hanas_chronology(), invited("mona", :cataloger), invited("adel", :cataloger))
    id = mona.send(Server.objects.add(stela("A1", "Ay", 4)))
    tab = mona.open_tab("/objects/{id}/correct")
    tab.type("Year of the reign", "3")
    tab.click("Rulers")
    _ = correct(adel, id, _ => stela("A1", "Ay", 2))
    tab.visit("/objects/{id}/correct")
    expect tab.value("Year of the reign") == "3"
    tab.click("Save")
    expect tab.is_visible("Keep mine") and years(mona, id) == ["1338 BCE"]
  })
}

test "a history gives the day and the time of each change, with no need to hover" with test_tabs {
  play(() => {
    ((_, high), mona) = (hanas_chronology(), invited("mona", :cataloger))
    id = mona.send(Server.objects.add(stela("A1", "Ay", 4)))
    lines =
      mona.open_tab(each("/objects/{id}", "/chronologies/{high}")).texts(css(".history small"))
    expect not lines.is_empty() and lines.all(it => it.contains("Mar 1, 2027, 9:00"))
  })
}

test "an object can be entered in Arabic" with test_tabs {
  play(() => {
    tab = with_samples().open_tab("/objects/new")
    tab.type("Inventory number", "١٢")
    tab.type("Description", "لوحة")
    tab.type("Ruler", "حورمحب")
    tab.type("Year of the reign", "٣")
    tab.click("Add to the catalog")
    expect tab.texts(css("h1, .inscribed")) == ["لوحة", "Year 3 of Horemheb"]
    tab.click("Enter another")
    expect ["Inventory number", "Ruler", "Year of the reign"].all(field => tab.value(field) == "")
  })
}

test "an object's mark is drawn at its year, even beyond the end of the reign" with test_tabs {
  play(() => {
    (_, mona) = (hanas_chronology(), invited("mona", :cataloger))
    tab = mona.open_tab("/objects/{mona.send(Server.objects.add(stela("A1", "Ay", 7)))}")
    (reign, mark) =
      (tab.bounding_box(css(".track .reign")), tab.bounding_box(css(".track .flagged")))
    expect (reign.width / mark.width).round() == 4.0
    expect ((mark.x - reign.x) / mark.width).round() == 6.0
  })
}
