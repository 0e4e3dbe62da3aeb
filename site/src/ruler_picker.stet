// Choosing a ruler by typing any of their spellings.
import text_search
import widgets/combobox { Combobox }
import ../../src/rulers { NamedRuler }

const most_options = 50

// `on.input` is given what's typed or picked. The server decides whom that means.
pub view RulerPicker(text: Str, on.input: Text, ...Combobox) {
  live listed = Server.rulers.list()

  <div>
    <label>
      "Ruler"
      <Combobox
        text={text}
        options={matching(@listed else [], text)}
        mode={:auto_highlight}
        no_options="Nobody by that name. Add them under Rulers."
        on.input={on.input(value)}
        on.pick={on.input(value)}
        ...
      >
        view row(name) { {name} }
      </Combobox>
    </label>
  </div>
}

// An exact match comes first, so that Enter after "Seti I" doesn't pick Seti II.
fn matching(all: [NamedRuler], typed: Str) -> List<Text> {
  words = typed.trim()
  var found = all.filter(ruler => {
    text_search.contains(ruler.name, words)
      or ruler.details.spellings.any(it => text_search.contains(it, words))
  })

  found.sort_by(ruler => not goes_by(ruler, words))
  found.truncate(most_options)
  found.map(ruler => ruler.name)
}

fn goes_by(ruler: NamedRuler, name: Str) -> Bool {
  text_search.equals_no_case(ruler.name, name)
    or ruler.details.spellings.any(it => text_search.equals_no_case(it, name))
}
