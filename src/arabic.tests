// How Arabic is drawn among the English of every screen.
import calls { Edit }
import test_tabs { BrowserTab, css }
import server/scenarios
import ../share/record { InventoryNumber, Record }
import ./account
import ./main { play }
import ./objects
import ./rulers { RulerDetails }
import ./helpers/cataloging { correct, object_id, stela }
import ./helpers/chance { pick }
import ./helpers/registers { choose, downloaded }
import ./helpers/research { add_chronology }
import ./helpers/storerooms { with_samples }
import ./helpers/users { signed_in }

with scenarios, test_tabs

// Returns each piece of the screen where Arabic runs straight into a comma. A browser would carry
// on from right to left there, through any digits or Arabic that follow.
fn run_ons(tab: BrowserTab) -> List<Text> {
  (tab.texts(css("body")) + [tab.title()]).flat_map(text => {
    pieces = text.split(',').list().map(piece => Text(piece))
    pieces[..pieces.size - 1].filter(it => it.chars.list().last() is some('\u{600}'..='\u{6ff}'))
  })
}

test "on every screen, Arabic text is set apart from what follows it" {
  play(() => {
    admin = signed_in("admin")
    _ = admin.send(Server.account.rename(Edit.of("Admin", "منى")))
    admin.send(Server.rulers.add("آي", RulerDetails {
      dynasty: "العمارنة",
      spellings: ["أي", "إي"],
    }))

    admin.send(Server.rulers.add("حورمحب", RulerDetails {}))
    high = add_chronology(admin, "العالي", [("آي", 1339, 4), ("حورمحب", 1335, 27)])
    for name in ["الأوسط", "المنخفض", "الأدنى"] {
      _ = add_chronology(admin, name, [("آي", 1310, 9), ("حورمحب", 1308, 27)])
    }

    a = admin.send(Server.objects.add(Record { ..stela("١٢", "آي", 4), title: "لوحة" }))
    b = admin.send(Server.objects.add(Record { ..stela("ق ١٣", "حورمحب", 1), title: "خاتم" }))
    tab = admin.open_tab("/")
    for address in [
      "/", "/objects/{a}", "/objects/{a}/correct", "/compare?first={a}&second={b}", "/rulers",
      "/people", "/chronologies", "/chronologies/{high}",
    ] {
      tab.visit(address)
      expect run_ons(tab) == []
    }

    tab.click("Paste reigns")
    tab.type("Reigns to paste", "آي\t1339\t5")
    expect tab.texts(css(".plan bdi")) == ["آي"]
    tab.visit("/objects/import")
    choose(
      tab,
      "Number,Description,Ruler,Year of the reign,المادة,الحجم\n١٢,لوحة,آي,١٠\n١٤,إناء,آي,١٠",
    )
    for kind in ["New 1", "Differs 1"] {
      tab.click(kind)
      expect tab.count(css(".findings .warning")) == 1 and run_ons(tab) == []
    }

    tab.visit("/compare")
    tab.type("Object A", "لوحة")
    expect tab.count(css("[role=option]")) == 1 and run_ons(tab) == []
  })
}

// ## The direction of an inventory number

// Returns how often the page has this text with nothing to set it apart from what's around it. A
// browser runs text that is set apart in the direction of its first letter.
fn loose_copies(tab: BrowserTab, text: Str) -> Int {
  shown = (tab.texts(css("body")) + [tab.title()]).join("\n")
  expect shown.contains(text)
  unmarked = shown.replace("\u{2068}{text}\u{2069}", "").split_text(text).list().size - 1
  unmarked - tab.texts(css("bdi", text: text)).size
}

test "a number runs from right to left just if its first letter is Arabic" {
  set_time_limit(2m)
  play(() => {
    admin = with_samples()
    tab = admin.open_tab("/")
    tab.resize(each(1280, 390), 800)
    arabic: List<InventoryNumber> = ["12/ب/3", "12 ب", "ب 12", "12 ب 3", "ب 3 12"]
    for number in arabic + ["JE 12/3", "12 3"] {
      id = admin.send(Server.objects.add(stela(number, "Ay", 1)))

      // A spreadsheet would take 12 3 for a number, so the download marks it, as it does 007.
      cell = if number == "12 3" { "'12 3" } else { "{number}" }
      expect downloaded(admin).any(cells => cells[0] == cell)
      is_arabic = arabic.has(number)

      // Measuring moves this test to Chromium, which alone works out a text's direction.
      tab.visit("/")
      expect not tab.overflows_horizontally(css("html"))
      expect tab.texts(css(".row-link :dir(rtl)")) == if is_arabic { [Text(number)] } else { [] }

      tab.visit("/objects/{id}/correct")
      expect tab.value("Inventory number") == number
      expect (tab.count(css("input:dir(rtl)")) == 1) == is_arabic
      expect not is_arabic or loose_copies(tab, number) == 0

      tab.visit("/compare?first={id}&second={object_id(admin, "Sample 1")}")
      expect not is_arabic or loose_copies(tab, number) == 0

      tab.visit("/objects/{id}")
      tab.click("Delete")
      expect not is_arabic or loose_copies(tab, number) == 0
      tab.click("Delete it")
    }
  })
}

test "on every screen, a number with any Arabic in it is set apart" {
  set_time_limit(2m)
  play(() => {
    admin = with_samples()
    tab = admin.open_tab("/")
    for n in 1..=4 {
      var parts: List<Text> = ["{n}9", pick(["3", "٣", "JE"])]
      parts.insert(Random.below(3), pick(["ب", "ق.م"]))
      number = InventoryNumber.of(parts.join(pick(["/", " ", "-", ", "]))) else panic("it's short")

      // A colleague gives an object this number while it's being corrected here.
      id = admin.send(Server.objects.add(stela("A{n}", "Akhenaten", 5)))
      tab.visit("/objects/{id}/correct")
      tab.type("Inventory number", "B{n}")
      _ = correct(admin, id, it => Record { ..it, number })
      tab.click("Save")
      expect tab.is_visible("Keep mine") and loose_copies(tab, number) == 0
      tab.click("Use theirs")
      expect tab.attribute("Inventory number", "dir") == "auto"

      // The order of Sample 3 and this object is disputed, and Sample 1 is earlier.
      for address in [
        "/",
        "/objects/{object_id(admin, "Sample 3")}",
        "/compare?first={id}&second={object_id(admin, "Sample 1")}",
        "/objects/{id}",
      ] {
        tab.visit(address)
        expect loose_copies(tab, number) == 0
      }

      tab.click("Set place")
      expect tab.attribute(css("input"), "dir") == "auto"  // A place can be numbered like that too.
      tab.click("Delete")
      expect loose_copies(tab, number) == 0

      tab.visit("/compare")
      tab.type("Object A", number)
      expect loose_copies(tab, number) == 0 and tab.attribute("Object A", "dir") == "auto"

      tab.visit("/objects/import")
      for (written, rest) in [
        (Text(number), "Stela,Akhenaten"),              // unchanged
        (Text(number), "Jar,Ay"),                       // differs
        ("{number}0", "Jar,Ay"),                        // new
        (Text(number), "Jar,Ay\n\"{number}\",Jar,Ay"),  // a mistake
      ] {
        choose(tab, "Number,Description,Ruler\n\"{written}\",{rest}")
        expect loose_copies(tab, written) == 0
      }
    }
  })
}
