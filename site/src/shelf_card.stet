// Where an object is kept, for those who may know.
import editing { Draft }
import icons { Icon }
import ../../share/texts { Label }
import ../../src/shelves
import ./form_parts { FormButtons, LabelField }

pub view ShelfCard(object_id: Str, place: Label) {
  var is_editing = false

  <section class="card">
    <p class="eyebrow">"Kept at"</p>
    if @is_editing {
      <ShelfForm object_id={object_id} place={place} on.close={@is_editing = false}/>
    } else {
      <div class="row">
        <span class="shelf" dir="auto">
          if place.is_blank() { "Not noted yet" } else { {place} }
        </span>
        <button class="small end" on.click={@is_editing = true}>"Set place"</button>
      </div>
    }
    <p class="caption"><Icon name={icons.lock}/>"Only catalogers and admins see this."</p>
  </section>
}

view ShelfForm(object_id: Str, place: Label, on.close) {
  var draft = Draft.of(place)

  <form
    edits={edit @draft}
    key={object_id}
    data-never-store=""
    on.submit={
      await Server.shelves.set(object_id, form)
      on.close()
    }
  >
    <LabelField
      label="Kept at"
      shows_label={false}
      part={edit @draft}
      saved={place}
      placeholder="Room 2, bay 4, box 17"
      autofocus
    />
    <FormButtons save="Save" on.cancel={on.close()}/>
  </form>
}
