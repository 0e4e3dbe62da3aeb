// Saving an import.
import calls { Edit }
import tasks
import server/scenarios { kill, start }
import ../share/record { Record }
import ./main { play }
import ./objects
import ./rulers { RulerDetails }
import ./shelves
import ./helpers/cataloging { all_ids, all_numbers, correct, delete, move, object_id, stela, years }
import ./helpers/registers {
  findings, je_2, je_3, one_differing, preview_of, saving, six_mistakes, tally, two_new, upload,
}
import ./helpers/research { add_chronology }
import ./helpers/storerooms { je_1, one_object, with_samples }
import ./helpers/users { invited, signed_in }

with scenarios

test "new rows are entered as if they'd been typed, and are then unchanged" {
  play(() => {
    mona = one_object().0
    expect mona.send(saving(mona, two_new)) == tally(2, 0, 0)
    (second, third) = (object_id(mona, "JE 2"), object_id(mona, "JE 3"))
    pages = [second, third].map(id => mona.send(Server.objects.get(id)))
    expect pages.map(it => it.current.record) == [je_2, je_3]
    expect pages.map(it => it.edition.place else "hidden") == ["Shelf 9", ""]
    expect pages.all(it => it.current.author == "mona" and it.earlier.is_empty())
    expect years(mona, second) == ["1297 BCE", "1280 BCE"]
    expect pages[0].readings[1].dating?.years_over == 13
    expect years(mona, third)[0] == "1294–1280 BCE"

    expect findings(mona, two_new) == ["2 unchanged", "4 unchanged"]
    expect mona.send(saving(mona, two_new, also_correct: true)) == tally(0, 0, 2)
    expect mona.send(Server.objects.get(second)) == pages[0]
    for id in [second, third] { delete(mona, id) }
    expect all_numbers(mona) == ["JE 1"]
  })
}

test "the file in README.md imports beside the samples" {
  play(() => {
    file = """
      Number,Description,Ruler,Year of the reign,Wording,Findspot,Note,Place
      JE 2,"Graffito, in ink",Horemheb,٢٧,"Year 27, day 9",Medinet Habu,,Shelf 9
      JE 3,خاتم,Seti I,,,,Only the cartouche survives,
      """
    admin = with_samples()
    expect admin.send(saving(admin, file)) == tally(2, 0, 0)
  })
}

test "a row that differs is only corrected if that's asked for, and keeps its history" {
  play(() => {
    (mona, _, id) = one_object()
    at_first = mona.send(Server.objects.get(id))
    expect mona.send(saving(mona, one_differing)) == tally(0, 0, 1)
    expect mona.send(Server.objects.get(id)) == at_first

    expect mona.send(saving(mona, one_differing, also_correct: true)) == tally(0, 1, 0)
    page = mona.send(Server.objects.get(id))
    expect page.current.record == Record { ..stela("JE 1", "Horemheb", 4), findspot: "Karnak" }
    expect years(mona, id)[0] == "1320 BCE" and page.edition.place == "Shelf 4"
    expect page.current.author == "mona"
    expect page.earlier.map(it => (it.record, it.author)) == [(je_1, "adel")]
    expect delete(mona, id) fails e and e.kind is :forbidden
  })
}

test "nothing is saved while there's a mistake" {
  play(() => {
    mona = one_object().0
    expect mona.send(saving(mona, six_mistakes, also_correct: each(true, false))) fails e
      and e.message == "Nothing can be saved while there's a mistake."
    expect all_ids(mona).size == 1 and mona.send(Server.rulers.list()).size == 2
  })
}

type Meddling = takes_number | renumbers | respells | corrects | moves | deletes | edits_chronology

// The file has a new row, and one that corrects JE 1 and moves it.
table is_in_the_way(meddling: Meddling, also_correct: Bool) -> Bool {
  :corrects or :moves | false => false
  :edits_chronology   | _     => false
  _                   | _     => true
}

test "a save is refused just when it would no longer do what was shown" {
  play(() => {
    ((mona, adel, id), admin) = (one_object(), signed_in("admin"))
    file = "Number,Description,Ruler,Place\nJE 2,Jar,Haremhab,\nJE 1,Slab,Horemheb,Shelf 7"
    (meddling, also_correct) = (each(Meddling.all), each(true, false))
    call = saving(mona, file, also_correct: also_correct)
    match meddling {
      :takes_number => _ = adel.send(Server.objects.add(stela("JE2", "Seti I", 1)))
      :renumbers => _ = correct(adel, id, it => Record { ..it, number: "JE 9" })
      :respells => {
        change = Edit.of(RulerDetails { spellings: ["Haremhab"] }, RulerDetails {})
        _ = adel.send(Server.rulers.update("Horemheb", change))
      }
      :corrects => _ = correct(adel, id, it => Record { ..it, note: "Mended" })
      :moves => move(adel, id, "Shelf 5")
      :deletes => delete(adel, id)
      :edits_chronology => _ = add_chronology(admin, "Short", [("Horemheb", 1300, 1)])
    }

    if is_in_the_way(meddling, also_correct) {
      download = mona.get("/catalog.csv").body
      expect mona.send(call) fails e and e.code == "changed_elsewhere"
      expect mona.get("/catalog.csv").body == download
      expect mona.send(Server.shelves.of(id)) != "Shelf 7"
    } else {
      expect mona.send(call) == if also_correct { tally(1, 1, 0) } else { tally(1, 0, 1) }
    }
  })
}

test "work on other objects doesn't get in an import's way" {
  play(() => {
    (mona, adel, id) = one_object()
    call = saving(mona, two_new, also_correct: each(true, false))
    _ = correct(adel, id, it => Record { ..it, note: "Mended" })
    _ = adel.send(Server.objects.add(stela("JE 4", "Seti I", 1)))
    expect mona.send(call) == tally(2, 0, 0)
  })
}

test "a row that was shown as unchanged never undoes a correction that came later" {
  play(() => {
    (mona, adel, id) = one_object()
    call = saving(mona, "Number,Note\nJE 1,Chipped", also_correct: true)
    _ = correct(adel, id, it => Record { ..it, note: "Mended" })
    expect mona.send(call) fails e and e.code == "changed_elsewhere"
  })
}

test "one preview doesn't do for another file, or for corrections that weren't asked for" {
  play(() => {
    mona = one_object().0
    for (shown, sent) in [
      (two_new, two_new.replace("Shelf 9", "")),
      (one_differing, one_differing),
    ] {
      seen = Seen.of(preview_of(mona, shown).without_corrections)
      expect mona.send(Server.importing.save(upload(sent), true, seen)) fails e
        and e.code == "changed_elsewhere"
    }
  })
}

test "of two catalogers who import one file at once, only one enters its objects" {
  play(() => {
    (mona, adel, _) = one_object()
    clients = [mona, adel]
    saves = clients.map(client => saving(client, two_new))
    simulate(only: [], () => {
      replies = tasks.map_index(2, i => clients[i].post_call(saves[i]))
      expect replies.count(reply => reply.status() == 200) == 1
      expect replies.count(reply => reply.contains("changed_elsewhere")) == 1
    })

    expect all_numbers(clients[0]) == ["JE 1", "JE 2", "JE 3"]
  })
}

test "an import is saved once, even if it's sent again after the server is killed" {
  play(() => {
    mona = one_object().0
    (same_call, call) = (mona.with_header("idempotency-key", "k1"), saving(mona, two_new))
    expect same_call.send(call) == tally(2, 0, 0)
    kill()
    start([])
    expect same_call.send(call) == tally(2, 0, 0) and all_ids(mona).size == 3
  })
}

test "an import is saved whole or not at all, whatever fails meanwhile" {
  play(() => {
    (mona, _, id) = one_object()
    file = "Number,Description,Ruler,Place\nJE 2,Jar,Seti I,\nJE 1,Slab,Horemheb,Shelf 7\nJE 3,Jar,Seti I"
    call = saving(mona, file, also_correct: true)
    var is_accepted = false
    simulate(() => { is_accepted = mona.post_call(call).end is :status(200) })
    page = mona.send(Server.objects.get(id))
    saved = (all_ids(mona).size, Text(page.current.record.title), Text(page.edition.place else ""))
    expect saved == (3, "Slab", "Shelf 7") or (not is_accepted and saved == (1, "Stela", "Shelf 4"))
  })
}

test "a change of place adds no history, and a reader or a researcher can't tell or import" {
  play(() => {
    ((mona, _, id), omar) = (one_object(), invited("omar", each(:reader, :researcher)))
    (file, told) = ("Number,Place\nJE 1,Shelf 7", omar.send(Server.objects.get(id)))
    (hers, his) = (mona.get("/catalog.csv").body, omar.get("/catalog.csv").body)
    expect findings(mona, file) == ["2 place Shelf 4>Shelf 7"]
    call = saving(mona, file, also_correct: true)
    expect preview_of(omar, each(file, "")) fails e and e.kind is :forbidden
    expect omar.send(call) fails e and e.kind is :forbidden

    expect mona.send(call) == tally(0, 1, 0) and mona.send(Server.shelves.of(id)) == "Shelf 7"
    expect omar.send(Server.objects.get(id)) == told and omar.get("/catalog.csv").body == his
    expect mona.get("/catalog.csv").body == hers.replace("Shelf 4", "Shelf 7")
  })
}
