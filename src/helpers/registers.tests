// Importing a register, and downloading one.
import calls { Seen, Upload }
import csv
import test_tabs { BrowserTab, css }
import server/scenarios { TestClient }
import ../../share/record { Record }
import ../../share/register { max_bytes }
import ../importing { Preview, Tally }
import ../objects
import ./cataloging { all_ids, stela }

pub fn upload(bytes: [u8]) -> Upload<max_bytes> {
  Upload { client_file_name: "register.csv", client_content_type: "text/csv", bytes }
}

pub fn preview_of(client: TestClient, file: Str) -> Preview {
  client.send(Server.importing.preview(upload(file)))
}

// Returns each line of the preview in a few words.
pub fn findings(client: TestClient, file: Str) -> List<Text> {
  preview_of(client, file).lines.map(line => {
    words = match line.finding {
      :new(_, flagged_by) => ["new"] + flagged_by
      :differs(_, changed, flagged_by) =>
        changed.map(it => "{it.column.name} {it.was}>{it.now}") + flagged_by
      :unchanged(_) => ["unchanged"]
      :mistake(all) => all.map(it => "{it.column?.name else "row"}: {it.reason}")
    }

    "{line.row_number} {words.join(", ")}"
  })
}

// Previews a file now, and returns the call that saves what that showed.
pub fn saving(
  client: TestClient,
  file: Str,
  also_correct: Bool = false,
) -> calls.ExportCall<Tally> {
  shown = preview_of(client, file)
  seen = if also_correct { shown.with_corrections } else { shown.without_corrections }
  Server.importing.save(upload(file), also_correct, Seen.of(seen))
}

pub fn tally(entered: Int, corrected: Int, left_alone: Int) -> Tally {
  Tally { entered, corrected, left_alone }
}

// Chooses a file on the import screen.
pub fn choose(tab: BrowserTab, file: [u8]) {
  tab.add_file("register.csv", "text/csv", file)
  tab.type(css("input[type=file]"), "register.csv")
}

pub fn downloaded(client: TestClient) -> List<List<Text>> {
  csv.rows(client.get("/catalog.csv").body, ',')
}

pub fn places(client: TestClient) -> List<Text> { downloaded(client)[1..].map(cells => cells[7]) }

// Returns whether each row of the download is unchanged, and saving it leaves every object as it
// is.
pub fn is_download_unchanged(client: TestClient) -> Bool {
  (file, all) = (client.get("/catalog.csv").body, all_ids(client))
  at_first = all.map(id => client.send(Server.objects.get(id)))
  preview_of(client, file).lines.count(it => it.finding is :unchanged(_)) == all.size
    and client.send(saving(client, file, also_correct: true)) == tally(0, 0, all.size)
    and all.map(id => client.send(Server.objects.get(id))) == at_first
}

// ## Files to import into `one_object`

pub const two_new = """
  ruler,NUMBER,Description,Year of the reign,Place,Material
  Haremhab,JE 2,"Graffito, in ink",٢٧,Shelf 9,Limestone
  ,,,,,
  Seti I,JE 3,خاتم
  """

// The records of `two_new`.
pub const je_2 = Record { ..stela("JE 2", "Horemheb", 27), title: "Graffito, in ink" }
pub const je_3 = Record { ..stela("JE 3", "Seti I", none), title: "خاتم" }

pub const one_differing = "Number;Year of the reign;Note\nje١;4;"

pub const six_mistakes = """
  Number,Description,Ruler,Year of the reign,Note
  JE 4,Jar,Seti I,2,"Two
  lines"

  JE 5,Jar,Ramses II,5,
  JE 6,Jar,ramses ii,6,
  JE 7,Jar,Seti I,2[x],
  JE4,Jar,Seti I,2,
  JE 8,,Seti I,2,
  JE 9,Jar,Seti I,2,Chipped, and mended
  """
