// The screens that enter an object and correct one.
import drafts
import editing { Draft }
import router
import ../../share/dating { InscribedDate }
import ../../share/record { Record }
import ../../src/objects
import ../../src/readings
import ./form_parts { Field, InventoryNumberField, LabelField, ParagraphField, TitleField }
import ./layout { Shell }
import ./mixed_text { isolated }
import ./reading_chart { ReadingChart }
import ./ruler_picker { RulerPicker }

view NewObjectScreen() at "/objects/new" in Shell {
  var draft = Draft<Record>.blank()

  <title>"Enter an object"</title>
  <header><h1>"Enter an object"</h1></header>
  <div class="halves">
    <form
      class="card"
      edits={edit @draft}
      key={1}
      on.submit={
        id = await Server.objects.add(form)
        router.push("/objects/{id}")
      }
    >
      <RecordFields typed={edit @draft}/>
      <drafts.Autosave name="new object"/>
      <footer>
        <button class="primary">"Add to the catalog"</button>
        <button
          type="button"
          on.click={
            form.reset()
            router.push("/")
          }
        >
          "Cancel"
        </button>
      </footer>
    </form>
    <Preview date={@draft.date.value()}/>
  </div>
}

view CorrectionScreen(id: Text) at "/objects/{id}/correct" in Shell {
  live page = await Server.objects.get(id)
  var draft = Draft.of(@page.current.record)

  <title>"Correct {isolated(@page.current.record.number)}"</title>
  <header>
    <hgroup>
      <h1>"Correct {isolated(@page.current.record.number)}"</h1>
      <p>"What it says now will stay in its history."</p>
    </hgroup>
  </header>
  <div class="halves">
    <form
      class="card"
      edits={edit @draft}
      key={id}
      on.submit={
        await Server.objects.correct(id, form)
        router.push("/objects/{id}")
      }
    >
      <RecordFields typed={edit @draft} saved={@page.current.record}/>
      <drafts.Autosave name="correction"/>
      <footer>
        <button class="primary">"Save"</button>
        <button
          type="button"
          on.click={
            form.reset()
            router.push("/objects/{id}")
          }
        >
          "Cancel"
        </button>
      </footer>
    </form>
    <Preview date={@draft.date.value()}/>
  </div>
}

view RecordFields(edit typed: Draft<Record>, saved: read Record? = none) {
  <InventoryNumberField
    label="Inventory number"
    part={edit @typed.number}
    saved={saved?.number}
    required
    autofocus
  />
  <TitleField label="Description" part={edit @typed.title} saved={saved?.title} required/>
  <div class="fields">
    <RulerPicker
      text={@typed.date.ruler.text()}
      on.input={editing.enter(edit @typed.date.ruler, value)}
      form-part={edit @typed.date.ruler}
    />
    <Field
      label="Year of the reign"
      inputmode="numeric"
      placeholder="Blank if it's lost"
      value={edit @typed.date.year}
      saved={saved?.date.year_text()}
    />
  </div>
  <ParagraphField
    label="Wording of the date"
    part={edit @typed.wording}
    saved={saved?.wording}
    placeholder="Year 5, third month of Shemu, day 9"
  />
  <LabelField label="Findspot" part={edit @typed.findspot} saved={saved?.findspot}/>
  <ParagraphField label="Note" part={edit @typed.note} saved={saved?.note}/>
}

view Preview(date: InscribedDate?) {
  live preview = Server.readings.preview(date)

  <section class="card">
    <h2>"Under each chronology"</h2>
    if @preview is some(some(found)) {
      <ReadingChart ruler={found.date.ruler} all={found.readings}/>
      if found.readings.any(it => it.dating?.is_flagged() == true) {
        <p class="alert">
          "If that's what the object says, save it. It's flagged, and never altered."
        </p>
      }
    } else {
      <p class="muted">"Choose a listed ruler, and the calendar years will appear here."</p>
    }
  </section>
}
