// Choosing a ruler by typing any of their spellings.
import text_search
import widgets/combobox { Option }
import ../../src/rulers { NamedRuler }

const most_options = 50
const not_listed = "Choose a ruler from the list. If they're missing, add them under Rulers."

// For a form of named fields.
pub view RulerPicker(name: HtmlName, initial: Str = "") {
  var typed = ""
  live listed = Server.rulers.list()

  <div>
    <label>
      "Ruler"
      <combobox.SearchableSelect
        name={name}
        required
        mode={:auto_highlight}
        options={@listed.map(all => matching(all, @typed))}
        initial={option_for(initial)}
        not_an_option={not_listed}
        on.search={@typed = value}
      />
    </label>
  </div>
}

fn option_for(name: Str) -> Option? {
  if name.is_empty() { none } else { Option { value: name, label: name } }
}

// An exact match comes first, so that Enter after "Seti I" doesn't pick Seti II.
fn matching(all: [NamedRuler], typed: Str) -> List<Option> {
  words = typed.trim()
  var found = all.filter(ruler => {
    text_search.contains(ruler.name, words)
      or ruler.details.spellings.any(it => text_search.contains(it, words))
  })

  found.sort_by(ruler => not goes_by(ruler, words))
  found.truncate(most_options)
  found.filter_map(ruler => option_for(ruler.name))
}

fn goes_by(ruler: NamedRuler, name: Str) -> Bool {
  text_search.equals_no_case(ruler.name, name)
    or ruler.details.spellings.any(it => text_search.equals_no_case(it, name))
}
