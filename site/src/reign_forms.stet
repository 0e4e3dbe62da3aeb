// The dialogs that add a reign to a chronology and edit one.
import editing { Draft }
import widgets/dialog
import ../../share/calendar { Era }
import ../../share/dating { Reign }
import ../../src/reigns { RulersReign }
import ./form_parts { Field, FormButtons }
import ./ruler_picker { RulerPicker }

pub view NewReignDialog(id: Str, on.close) {
  var draft = Draft<Reign>.blank()
  var ruler = ""

  <dialog.Dialog aria-label="Add a reign" on.close={on.close()}>
    <h2>"Add a reign"</h2>
    <form
      edits={edit @draft}
      key={id}
      on.submit={
        await Server.reigns.add(id, form)
        on.close()
      }
    >
      <RulerPicker name="ruler" text={@ruler} on.input={@ruler = value} required/>
      <ReignFields reign={edit @draft}/>
      <FormButtons save="Add reign" on.cancel={on.close()}/>
    </form>
  </dialog.Dialog>
}

pub view ReignEditor(id: Str, entry: RulersReign, on.close) {
  var draft = Draft.of(entry.reign)

  <dialog.Dialog aria-label="Edit a reign" on.close={on.close()}>
    <h2>{entry.ruler}</h2>
    <form
      edits={edit @draft}
      key={entry.ruler}
      on.submit={
        await Server.reigns.update(id, entry.ruler, form)
        on.close()
      }
    >
      <ReignFields reign={edit @draft}/>
      <FormButtons save="Save" on.cancel={on.close()}/>
    </form>
  </dialog.Dialog>
}

view ReignFields(edit reign: Draft<Reign>) {
  <div class="fields">
    <Field label="Starting year" inputmode="numeric" value={edit @reign.start} required/>
    <label>
      "Era"
      <select value={edit @reign.era}>
        for era in Era.all { <option value={era}>{era.label}</option> }
      </select>
    </label>
    <Field label="Length in years" inputmode="numeric" value={edit @reign.length} required/>
  </div>
  <p class="muted" role="status">
    if @reign.value() is some(typed) {
      "That's {typed.span().text()}. Objects dated after year {typed.length} will be flagged."
    } else {
      "The length counts the last year, even if the ruler didn't see it out."
    }
  </p>
}
