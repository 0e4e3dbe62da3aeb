// Who entered an object, and what each correction replaced.
import ../../share/record { Record }
import ../../src/objects { Version }
import ./mixed_text { isolated }
import ./parts { Byline }

// `versions` has the newest first.
pub view ObjectHistory(versions: [Version]) {
  <section class="card">
    <h2>"History"</h2>
    <ol class="history">
      for i, version in versions key versions.size - i {
        <li>
          if versions.get(i + 1) is some(previous) {
            for line in differences(previous.record, version.record) { <p>{line}</p> }
          } else {
            <p>"Entered as {version.record.date.text()}"</p>
          }
          <Byline author={version.author} made_at={version.made_at}/>
        </li>
      }
    </ol>
  </section>
}

fn differences(was: Record, now: Record) -> List<Text> {
  (old_parts, new_parts) = (parts_of(was), parts_of(now))
  var lines = List<Text>()
  for i, (label, text) in old_parts {
    if text != new_parts[i].1 {
      lines.push("{label}: {quoted(text)} became {quoted(new_parts[i].1)}")
    }
  }

  lines
}

fn parts_of(whole: Record) -> List<(Text, Text)> {
  Record { number, title, date, wording, findspot, note } = whole
  [
    ("Number", number),
    ("Description", title),
    ("Date", date.text()),
    ("Wording", wording),
    ("Findspot", findspot),
    ("Note", note),
  ]
}

fn quoted(text: Str) -> Text {
  if text.is_empty() { "a blank" } else { "“{isolated(text)}”" }
}
