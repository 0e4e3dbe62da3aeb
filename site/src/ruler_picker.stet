// Choosing a ruler by typing any of their spellings.
import text_search
import widgets/combobox { Combobox }
import ../../share/names
import ../../src/rulers { NamedRuler }

const most_options = 50

// `on.input` is given what's typed or picked. The server decides whom that means. No suggestion
// starts out active, since the first may be another king: "Thutmose I" finds Thutmose III.
pub view RulerPicker(text: Str, on.input: Text, ...Combobox) {
  live listed = Server.rulers.list()

  <div>
    <label>
      "Ruler"
      <Combobox
        text={text}
        options={matching(@listed else [], text)}
        mode={:suggest}
        no_options="Nobody by that name. Add them under Rulers."
        on.input={on.input(value)}
        on.pick={on.input(value)}
        ...
      >
        view row(name) { {name} }
      </Combobox>
    </label>
  </div>
}

// Whoever the server would take the name for comes first, so that "Seti I" is above Seti II.
fn matching(all: [NamedRuler], typed: Str) -> List<Text> {
  (words, key) = (names.plain(typed), names.key(typed))
  meant = all
    .filter(ruler => {
      ruler.name == typed
        or (not key.is_empty() and known_as(ruler).any(it => names.key(it) == key))
    })
    .sorted_by(ruler => ruler.name != typed)
  others = all.filter(ruler => {
    not meant.has(ruler) and known_as(ruler).any(it => text_search.contains(names.plain(it), words))
  })

  var found = (meant + others).map(ruler => ruler.name)
  found.truncate(most_options)
  found
}

fn known_as(ruler: NamedRuler) -> List<Text> { [ruler.name] + ruler.details.spellings }
