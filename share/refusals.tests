import ./dating { ReignLength }

// Returns the largest number in a sentence.
fn limit_in(sentence: Str) -> Int {
  numbers = sentence.replace(",", "").replace(".", "").words().list().filter_map(it => it.to_int())
  numbers.max() else panic("it has a number")
}

fn gives_limit(sentence: Str, fits: fn(Int) -> Bool) -> Bool {
  fits(limit_in(sentence)) and not fits(limit_in(sentence) + 1)
}

fn letters(count: Int) -> Text { "خ".repeat(count) }

test "each refusal gives the limit that its type really has" {
  expect gives_limit(inventory_number, n => InventoryNumber.of(letters(n)) is not none)
  expect gives_limit(title, n => Title.of(letters(n)) is not none)
  expect gives_limit(each(name, pasted_name), n => Name.of(letters(n)) is not none)
  expect gives_limit(short_name, n => ShortName.of(letters(n)) is not none)
  expect gives_limit(label, n => Label.of(letters(n)) is not none)
  expect gives_limit(paragraph, n => Paragraph.of(letters(n)) is not none)
  expect gives_limit(each(regnal_year, imported_year), n => RegnalYear.of(n) is not none)
  expect gives_limit(year_number, n => YearNumber.of(n) is not none)
  expect gives_limit(pasted_length, n => ReignLength.of(n) is not none)
}
