// The dialogs that add a ruler and edit one.
import editing { Draft }
import widgets/combobox
import widgets/dialog
import ../../src/rulers { NamedRuler, RulerDetails }
import ./form_parts { Field, FormButtons }
import ./theirs { TheirSpellings }

pub view NewRulerDialog(on.close) {
  var draft = Draft<RulerDetails>.blank()

  <dialog.Dialog aria-label="Add a ruler" on.close={on.close()}>
    <h2>"Add a ruler"</h2>
    <form
      edits={edit @draft}
      key={1}
      on.submit={
        await Server.rulers.add(form)
        on.close()
      }
    >
      <div>
        <label>
          "Name"
          <input name="name" required autofocus autocomplete="off"/>
          <small>"Objects will be recorded under this name, so it can't be changed later."</small>
        </label>
      </div>
      <RulerFields ruler={edit @draft}/>
      <FormButtons save="Add ruler" on.cancel={on.close()}/>
    </form>
  </dialog.Dialog>
}

pub view RulerEditor(ruler: NamedRuler, on.close) {
  var draft = Draft.of(ruler.details)

  <dialog.Dialog aria-label="Edit a ruler" on.close={on.close()}>
    <h2>{ruler.name}</h2>
    <form
      edits={edit @draft}
      key={ruler.name}
      on.submit={
        await Server.rulers.update(ruler.name, form)
        on.close()
      }
    >
      <RulerFields ruler={edit @draft} saved={ruler.details}/>
      <FormButtons save="Save" on.cancel={on.close()}/>
    </form>
  </dialog.Dialog>
}

view RulerFields(edit ruler: Draft<RulerDetails>, saved: read RulerDetails? = none) {
  live chosen = @ruler.spellings.map(it => combobox.Option { value: it.text(), label: it.text() })

  <Field
    label="Dynasty or period"
    value={edit @ruler.dynasty}
    placeholder="Dynasty 18"
    saved={saved?.dynasty}
  />
  <div>
    <div class="field" form-part={edit @ruler.spellings}>
      <label for="spellings">"Other spellings"</label>
      <combobox.MultiSelect
        id="spellings"
        allows_custom={true}
        options={[]}
        chosen={@chosen}
        on.change={@ruler.spellings.set(spellings_in(value, @chosen))}
      />
      <small class="muted">
        "In any language, with commas between them. A search finds these too."
      </small>
    </div>
    if saved is some(details) { <TheirSpellings saved={details.spellings}/> }
  </div>
}

// The field ends a spelling at a Latin comma or semicolon, so this does the same for Arabic ones.
// Those that were there `before` are left whole.
fn spellings_in(chosen: [combobox.Option], before: [combobox.Option]) -> List<Text> {
  var spellings = List<Text>()
  for option in chosen {
    if before.has(option) {
      spellings.push(option.value)
      continue
    }

    for part in option.value.replace("؛", "،").split_text("،") {
      if not part.is_blank() and not spellings.has(part.trim()) { spellings.push(part.trim()) }
    }
  }

  spellings
}
