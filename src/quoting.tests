// How a sentence that quotes a text is drawn. These tests measure it, and so run in Chromium.
import calls { Edit }
import test_tabs { BoundingBox, BrowserTab, css }
import server/scenarios { TestClient }
import ../share/record { Record }
import ../share/texts { Paragraph }
import ./chronologies { Source }
import ./main { play }
import ./helpers/cataloging { correct, object_id }
import ./helpers/chance { pick }
import ./helpers/registers { choose }
import ./helpers/research { respell_ay }
import ./helpers/storerooms { with_samples }

with scenarios, test_tabs

// In pixels, to the nearest half, in both a form and a preview.
const line_height = 18.5
const space_width = 3.5

fn lines_in(height: F64) -> Int { (height / line_height).round().to_int_clamped(-999, 999) }

// Returns how many lines below the last line of `earlier` the first line of `later` is.
fn lines_down(earlier: BoundingBox, later: BoundingBox) -> Int {
  lines_in(later.y - (earlier.y + earlier.height)) + 1
}

// Selects a sentence's own words, and each quoted text and its two marks.
fn pieces_of(sentence: Str) -> Text {
  css("{sentence} > span:not(.quoted), {sentence} > .quoted > *")
}

// Expects each piece of a sentence to begin below the one before it, or else on its last line and
// to its right.
fn expect_in_order(tab: BrowserTab, sentence: Str) {
  boxes = tab.bounding_boxes(pieces_of(sentence))
  for i in 1..boxes.size {
    (earlier, later) = (boxes[i - 1], boxes[i])
    expect lines_down(earlier, later) >= 0

    // A piece of several lines has one box around them all, which doesn't say where they end.
    if lines_down(earlier, later) == 0 and lines_in(max(earlier.height, later.height)) == 1 {
      expect later.x > earlier.x + earlier.width - 1.0
    }
  }

  expect not tab.overflows_horizontally(css(sentence))
}

// Counts from each opening mark to its closing one, since a text's own box leaves out an empty
// line.
fn lines_of_quotes(tab: BrowserTab, sentence: Str) -> List<Int> {
  marks = tab.bounding_boxes(css("{sentence} > .quoted > span"))
  List.filled_by(marks.size / 2, i => lines_down(marks[2 * i], marks[2 * i + 1]) + 1)
}

fn expect_right_to_left(tab: BrowserTab, sentence: Str, is_arabic: Bool) {
  expect tab.count(css("{sentence} > .quoted > bdi:dir({if is_arabic { "ltr" } else { "rtl" }})"))
    == 0
  expect tab.count(css("{sentence} > .quoted > span:dir(rtl)")) == 0  // A mark would be mirrored.
}

type Noted = object | chronology

// Returns a tab in which a note has been typed, and not yet saved.
fn typing_a_note(admin: TestClient, noted: Noted) -> BrowserTab {
  tab = admin.open_tab(match noted {
    :object => "/objects/{object_id(admin, "Sample 7")}"
    :chronology => "/chronologies/{admin.send(Server.chronologies.list())[0].id}"
  })

  tab.click(if noted is :object { "Correct" } else { "Edit description" })
  tab.type("Note", "Mine")
  tab
}

fn save_note(client: TestClient, noted: Noted, note: Paragraph) {
  match noted {
    :object => _ = correct(client, object_id(client, "Sample 7"), it => Record { ..it, note })
    :chronology => {
      listed = client.send(Server.chronologies.list())[0]
      change = Edit.of(listed.source, Source { ..listed.source, note })
      _ = client.send(Server.chronologies.update(listed.id, change))
    }
  }
}

const their_change = ".field-error + .theirs"
const previewed_change = ".findings dd"

test "a colleague's note of several lines is read in order, before the buttons" {
  set_time_limit(2m)
  play(() => {
    (admin, noted) = (with_samples(), each(Noted.all))
    tab = typing_a_note(admin, noted)
    notes: [(Paragraph, Int, Bool)] = [
      ("Worn\nChipped\nMended", 3, false), ("مكسور\nمرمم", 2, true),
    ]
    for (note, lines, is_arabic) in notes {
      save_note(admin, noted, note)
      tab.click("Save")
      for width in [1280, 390] {
        tab.resize(width, 900)
        expect tab.texts(pieces_of(their_change))
          == ["This changed to", "“", note.replace("\n", " "), "”", "while you were editing."]
        expect_in_order(tab, their_change)
        expect lines_of_quotes(tab, their_change) == [lines]
        expect_right_to_left(tab, their_change, is_arabic)
        sentence = tab.bounding_box(css(their_change))
        expect ["Keep mine", "Use theirs"].all(it => lines_down(sentence, tab.bounding_box(it)) > 0)
      }

      tab.click("Keep mine")
    }
  })
}

test "a previewed change to a note is read in order, and a short one stays on one line" {
  set_time_limit(2m)
  play(() => {
    admin = with_samples()
    tab = admin.open_tab("/objects/import")
    changes: [(Paragraph, Str, [Int], Bool)] = [
      ("Worn\nChipped\nMended", "Worn\nCracked", [3, 2], false),
      ("", "Worn\nCracked", [2], false),
      ("Chipped", "Worn", [1, 1], false),
      ("مكسور\nمرمم", "مكسور\nمشقوق", [2, 2], true),
      ("", "مكسور\nمرمم", [2], true),
    ]

    for (was, now, lines, is_arabic) in changes {
      save_note(admin, :object, was)
      choose(tab, "Number,Note\nSample 7,\"{now}\"")
      before = if was.is_empty() { "a blank" } else { "“{was}”" }
      for width in [1280, 390] {
        tab.resize(width, 900)
        expect tab.texts(css(previewed_change)) == ["{before} becomes “{now}”".replace("\n", " ")]
        expect_in_order(tab, previewed_change)
        expect lines_of_quotes(tab, previewed_change) == lines
        expect_right_to_left(tab, previewed_change, is_arabic)
        if was == "Chipped" {
          expect lines_in(tab.bounding_box(css(previewed_change)).height) == 1
        }
      }
    }
  })
}

// ## Any text, in any sentence

// Returns a line in either script or both, which may be too long for the screen.
fn some_line(most_words: Int) -> Text {
  words: [Str] = pick([["Worn", "(rim),"], ["مكسور", "مرمم،"], ["12", "رف"], ["Worn", "مكسور"]])
  List.filled_by(pick([1, 2, most_words]), _ => pick(words)).join(pick([" ", " ", ""]))
}

fn some_paragraph() -> Paragraph {
  lines = List.filled_by(pick([1, 1, 2, 3]), _ => some_line(40))
  Paragraph.of(lines.join(pick(["\n", "\r\n", "\n\n"]))) else panic("it's short")
}

fn some_width() -> Int { pick([390, 1280, 320 + Random.below(900)]) }

fn expect_quoted(tab: BrowserTab, sentence: Str, texts: [Text]) {
  expect tab.texts(css("{sentence} bdi")) == texts.map(it => it.words().list().join(" "))
  expect_in_order(tab, sentence)
  for i, lines in lines_of_quotes(tab, sentence) { expect lines >= texts[i].lines().size }
}

// These are long scenes, since a test's parameters would get only a few short ones.
test "whatever a colleague saved, a form quotes all of it in order, at any width" {
  set_time_limit(2m)
  play(() => {
    (admin, noted) = (with_samples(), each(Noted.all))
    tab = typing_a_note(admin, noted)
    for n in 0..8 {
      // Stet's own sentence quotes a short Latin line, and has no parts to measure.
      note = Paragraph.of("{some_paragraph()} ب{n}") else panic("it's short")
      save_note(admin, noted, note)
      tab.resize(some_width(), 900)
      tab.click("Save")
      expect_quoted(tab, their_change, [note])
      tab.click("Keep mine")
    }
  })
}

test "whatever spellings a colleague saved, a ruler's dialog quotes them in order, at any width" {
  set_time_limit(2m)
  play(() => {
    admin = with_samples()
    tab = admin.open_tab("/rulers")
    tab.click("Edit Ay")
    tab.type("Other spellings", "Eje,")
    for _ in 0..5 {
      spellings = List.filled_by(4, i => "{some_line(14)}{i}")
      respell_ay(admin, spellings)
      tab.resize(some_width(), 900)
      tab.click("Save")
      expect_quoted(tab, their_change, spellings)
      tab.click("Keep mine")
    }
  })
}

// Returns a file that has these cells in one column, for Sample 1 and those after it.
fn file_of(heading: Str, cells: [Text]) -> Text {
  rows = List.filled_by(cells.size, i => "Sample {i + 1},\"{cells[i]}\"")
  "Number,{heading}\n{rows.join("\n")}"
}

fn in_previewed_row(i: Int) -> Text { ".findings tbody tr:nth-child({i + 1}) dd" }

test "whatever a file has, its preview quotes each change and mistake in order, at any width" {
  set_time_limit(2m)
  play(() => {
    admin = with_samples()
    was = List.filled_by(13, _ => Text(some_paragraph()))
    now = List.filled_by(13, _ => "{some_paragraph()}.")
    tab = admin.open_tab("/objects/import")
    choose(tab, file_of("Note", was))
    tab.click("Also correct the objects that differ")
    tab.click("Save the import")
    for width in [1280, 390, some_width()] {
      tab.resize(width, 900)
      choose(tab, file_of("Note", now))
      for i in 0..13 { expect_quoted(tab, in_previewed_row(i), [was[i], now[i]]) }
      choose(tab, file_of("Year of the reign", now))
      for i, cell in now {
        // A cell that's a mistake may be as long as the file, so the server only sends its start.
        start = if cell.size > 160 { "{cell.first_bytes(160)}…" } else { copy cell }
        expect_quoted(tab, in_previewed_row(i), [start])
      }
    }
  })
}

// ## Line breaks and spaces

test "a preview shows a line break that's a lone CR, or that ends an Arabic note" {
  play(() => {
    tab = with_samples().open_tab("/objects/import")
    choose(tab, file_of("Note", ["Worn\rChipped", "مكسور\n"]))
    expect lines_of_quotes(tab, previewed_change) == [2, 2]
  })
}

test "a form shows the spaces in a colleague's short note" {
  play(() => {
    admin = with_samples()
    tab = typing_a_note(admin, :object)
    save_note(admin, :object, "Worn    out")
    tab.click("Save")
    spaced = tab.bounding_box(css("{their_change} bdi")).width
    tab.click("Keep mine")
    save_note(admin, :object, "Worn  out")
    tab.click("Save")
    expect tab.bounding_box(css("{their_change} bdi")).width < spaced
  })
}

// The room that a quoted text takes.
data Room { lines: Int, width: F64 }

fn room_in(tab: BrowserTab, sentence: Str) -> Room {
  expect_in_order(tab, sentence)
  Room {
    lines: lines_of_quotes(tab, sentence)[0],
    width: tab.bounding_box(css("{sentence} bdi")).width,
  }
}

// Has a preview and a form quote a word with `gap` before it, after it, and between two of it.
fn rooms_with(
  admin: TestClient,
  preview: BrowserTab,
  form: BrowserTab,
  word: Str,
  gap: Str,
) -> List<Room> {
  notes: List<Text> = ["{gap}{word}", "{word}{gap}", "{word}{gap}{word}"]
  choose(preview, file_of("Note", notes))
  var rooms = List<Room>()
  for i, note in notes {
    save_note(admin, :object, Paragraph.of(note) else panic("it's short"))
    form.click("Save")
    rooms += [room_in(preview, in_previewed_row(i)), room_in(form, their_change)]
    form.click("Keep mine")
  }

  rooms
}

test "every line break and space takes its room, wherever it stands in a quoted text" {
  set_time_limit(2m)
  play(() => {
    (admin, word) = (with_samples(), each("Worn", "ورد"))
    (preview, form) = (admin.open_tab("/objects/import"), typing_a_note(admin, :object))
    for (gap, lines) in [("\n", 2), ("\r\n", 2), ("\r", 2), ("\n\r", 3)] {
      expect rooms_with(admin, preview, form, word, gap).all(it => it.lines == lines)
    }

    two = rooms_with(admin, preview, form, word, "  ")
    for i, five in rooms_with(admin, preview, form, word, "     ") {
      expect five.lines == 1 and ((five.width - two[i].width) / space_width).round() == 3.0
    }
  })
}
