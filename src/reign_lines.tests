test "a line may have commas or tabs, and a dynasty" {
  seti = ReignLine { ruler: "Seti I", reign: Reign { start: 1290, length: 12 }, dynasty: "" }
  expect read(each("Seti I,1290,12", " Seti  I , 1290 B.C. , 12,", "Seti I\t1290 bce\t12\t\t"))
    == seti
  expect read("Seti I، ١٢٩٠، ١٢") == seti
  expect read("Seti I\t1290\t12\tDynasty 19, early").dynasty == "Dynasty 19, early"
  expect read("Tiberius, {each("14 CE", "AD 14", "14 ad")}, 24").reign
    == Reign { start: 14, era: :ce, length: 24 }
}

test "a year of one digit is only refused if the line could mean something else" {
  expect read(each("Ay,1,290", "Ay,1,290,Roman", "Ay,1 BCE,290,12")).reign
    == Reign { start: 1, length: 290 }
  expect read("Ay,1,29,12").reign == Reign { start: 1, length: 29 }
}

test "nothing that's doubtful is guessed at" {
  year = each("0", "-1278", "c. 1290", "1290–1279", "1.290", "1,290", "10000", "1290 BP", "")
  expect read("Seti I\t{year}\t12") fails Unreadable { .. }
  expect read(
    each("Ay, 1310, 0", "Ay, 1310, 4.5", "Ay, 1310", ", 1310, 4", "a, 1, 2, b, c")
  ) fails Unreadable { .. }
}

test "any reign is read back as it's written" (reign: Reign) {
  expect read("Ay, {reign.first_year().text()}, {reign.length}").reign == reign
}

table Word | text: Str {
  latin    | "Seti"
  arabic   | "سيتي"
  numeral  | "19"
  listed   | "I,"
  paused   | "الأول،"
  quoted   | "“Soter”;"
}

type Words = List<Word> where 1 <= it.size <= 4

fn phrase(words: [Word]) -> Text { words.map(it => it.text).join(" ") }

test "a spreadsheet's cells are read as they're written" (
  ruler: Words,
  reign: Reign,
  dynasty: Words,
) {
  line = read("{phrase(ruler)}\t{reign.first_year().text()}\t{reign.length}\t{phrase(dynasty)}")
  expect (line.ruler, line.reign, line.dynasty) == (phrase(ruler), reign, phrase(dynasty))
}

test "however a line is punctuated, it gives its own reign or is refused" (reign: Reign) {
  for separator in ["\t", ",", ", ", "، "] {
    for year in [reign.start.with_commas(), reign.start.with_commas().replace(",", "،")] {
      for era in if reign.era is :bce { ["", " BCE"] } else { [" CE", " AD"] } {
        line = read("Ay{separator}{year}{era}{separator}{reign.length}") catch _ {
          expect reign.start >= 1_000
          continue
        }

        expect line == ReignLine { ruler: "Ay", reign, dynasty: "" }
      }
    }
  }
}
