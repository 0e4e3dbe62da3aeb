// The dialogs that enter a chronology and edit its description.
import editing { Draft }
import router
import widgets/dialog
import ../../src/chronologies { ListedChronology, Source }
import ./form_parts { Field, FormButtons, ParagraphField }

pub view NewChronologyDialog(others: [ListedChronology], on.close) {
  var draft = Draft<Source>.blank()

  <dialog.Dialog aria-label="Enter a chronology" on.close={on.close()}>
    <h2>"Enter a chronology"</h2>
    <form
      edits={edit @draft}
      key={1}
      on.submit={
        id = await Server.chronologies.add(form)
        router.push("/chronologies/{id}")
      }
    >
      <SourceFields source={edit @draft}/>
      <label>
        "Start from"
        <select name="copy_of">
          <option value="">"An empty list"</option>
          for other in others {
            <option value={other.id}>"A copy of {other.source.name}"</option>
          }
        </select>
      </label>
      <FormButtons save="Create" on.cancel={on.close()}/>
    </form>
  </dialog.Dialog>
}

pub view SourceEditor(chronology: ListedChronology, on.close) {
  var draft = Draft.of(chronology.source)

  <dialog.Dialog aria-label="Edit the description" on.close={on.close()}>
    <h2>"Edit the description"</h2>
    <form
      edits={edit @draft}
      key={chronology.id}
      on.submit={
        await Server.chronologies.update(chronology.id, form)
        on.close()
      }
    >
      <SourceFields source={edit @draft} saved={chronology.source}/>
      <FormButtons save="Save" on.cancel={on.close()}/>
    </form>
  </dialog.Dialog>
}

view SourceFields(edit source: Draft<Source>, saved: read Source? = none) {
  <Field label="Short name" value={edit @source.name} placeholder="Author and year" required/>
  <ParagraphField label="Citation" part={edit @source.citation} saved={saved?.citation}/>
  <ParagraphField label="Note" part={edit @source.note} saved={saved?.note}/>
}
