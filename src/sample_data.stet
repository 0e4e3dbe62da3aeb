// Reads the files in samples/. They have made-up objects, and three chronologies that imitate real
// disputes without quoting any scholar.
import csv
import ../share/calendar { Era }
import ../share/dating { InscribedDate, RegnalYear, Reign, ReignLength, Reigns, YearNumber }
import ../share/record { InventoryNumber, Record, Title }
import ../share/texts { Label, Name, Paragraph, ShortName }

const rulers_file: Str = embed "samples/rulers.csv"
const chronologies_file: Str = embed "samples/chronologies.csv"
const reigns_file: Str = embed "samples/reigns.csv"
const objects_file: Str = embed "samples/objects.csv"

pub const citation = "A sample for trying the app. Don't cite its dates."

// `spellings` has semicolons between them.
pub data RulerRow { name: Name, dynasty: Label, spellings: Text }
pub data ChronologyRow { name: ShortName, note: Paragraph }
data ReignRow { chronology: Text, ruler: Name, start: YearNumber, era: Era, length: ReignLength }

data ObjectRow {
  number: InventoryNumber,
  title: Title,
  ruler: Name,
  year: RegnalYear?,
  wording: Paragraph,
  findspot: Label,
}

RulerRow is csv.Csv
ChronologyRow is csv.Csv
ReignRow is csv.Csv
ObjectRow is csv.Csv

fn rows_of<T: csv.Csv + Owned>(file: Str) -> List<T> {
  csv.decode<T>(file, ',') catch _ { panic("a sample file is malformed") }
}

// These are read at build time, so a mistake in a file stops the build.
pub const rulers = rows_of<RulerRow>(rulers_file)
pub const chronologies = rows_of<ChronologyRow>(chronologies_file)
pub const objects = rows_of<ObjectRow>(objects_file).map(record_of)
const reign_rows = rows_of<ReignRow>(reigns_file)

pub fn reigns(chronology: Str) -> Reigns {
  rows = reign_rows.filter(row => row.chronology == chronology)
  Map.of(
    rows,
    row => (Text(row.ruler), Reign { start: row.start, era: row.era, length: row.length }),
  )
}

fn record_of(row: ObjectRow) -> Record {
  ObjectRow { number, title, ruler, year, wording, findspot } = row
  Record { number, title, date: InscribedDate { ruler, year }, wording, findspot }
}
