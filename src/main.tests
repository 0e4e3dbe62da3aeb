// Scenes run the real main on a simulated network, disk and clock.
import calls { Edit }
import test_tabs { BrowserTab, css }
import server/scenarios
import ../share/record { Record }
import ./chronologies { add_chronology }
import ./importing { choose, storeroom }
import ./objects { stela }
import ./rulers { RulerDetails }
import ./account { signed_in }                // so that stet eval has it
import ./samples { sample_id, with_samples }  // so that stet eval has them
import ./people { invited }                   // so that stet eval has it

// Starts the server and runs a scene. Put any settings that the server needs here, as in "LIMIT=5".
// `data` has the files that its data folder starts with.
pub fn play(data: [(Str, [u8])] = [], scene: fn()) {
  settings: [Str] = [
    "ADMIN_EMAIL=admin@example.com",
    "ADMIN_PASSWORD=a-password",
    "SMTP={scenarios.mail_relay_address("smtp")}",
    "MAIL_FROM=app@example.com",
    "SITE_URL=https://app.example",
  ]

  paths = data.map(file => "data/{file.0}")
  files = List.filled_by(data.size, i => (paths[i][..], data[i].1))
  scenarios.run(main, settings: settings, files: files, scene)
}

// Returns each piece of the screen where Arabic runs straight into a comma. A browser would carry
// on from right to left there, through any digits or Arabic that follow.
fn run_ons(tab: BrowserTab) -> List<Text> {
  (tab.texts(css("body")) + [tab.title()]).flat_map(text => {
    pieces = text.split(',').list().map(piece => Text(piece))
    pieces[..pieces.size - 1].filter(it => it.chars.list().last() is some('\u{600}'..='\u{6ff}'))
  })
}

test "on every screen, Arabic text is set apart from what follows it" with scenarios, test_tabs {
  play(() => {
    admin = signed_in("admin")
    _ = admin.send(Server.account.rename(Edit.of("Admin", "منى")))
    admin.send(Server.rulers.add("آي", RulerDetails {
      dynasty: "العمارنة",
      spellings: ["أي", "إي"],
    }))

    admin.send(Server.rulers.add("حورمحب", RulerDetails {}))
    high = add_chronology(admin, "العالي", [("آي", 1339, 4), ("حورمحب", 1335, 27)])
    for name in ["الأوسط", "المنخفض", "الأدنى"] {
      _ = add_chronology(admin, name, [("آي", 1310, 9), ("حورمحب", 1308, 27)])
    }

    a = admin.send(Server.objects.add(Record { ..stela("١٢", "آي", 4), title: "لوحة" }))
    b = admin.send(Server.objects.add(Record { ..stela("ق ١٣", "حورمحب", 1), title: "خاتم" }))
    tab = admin.open_tab("/")
    for address in [
      "/", "/objects/{a}", "/objects/{a}/correct", "/compare?first={a}&second={b}", "/rulers",
      "/people", "/chronologies", "/chronologies/{high}",
    ] {
      tab.visit(address)
      expect run_ons(tab) == []
    }

    tab.click("Paste reigns")
    tab.type("Reigns to paste", "آي\t1339\t5")
    expect tab.texts(css(".plan bdi")) == ["آي"]
    tab.visit("/objects/import")
    choose(
      tab,
      "Number,Description,Ruler,Year of the reign,المادة,الحجم\n١٢,لوحة,آي,١٠\n١٤,إناء,آي,١٠",
    )
    for kind in ["New 1", "Differs 1"] {
      tab.click(kind)
      expect tab.count(css(".findings .warning")) == 1 and run_ons(tab) == []
    }

    tab.visit("/compare")
    tab.type("Object A", "لوحة")
    expect tab.count(css("[role=option]")) == 1 and run_ons(tab) == []
  })
}
