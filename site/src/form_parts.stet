// The fields and the buttons of a form.
//
// If what's typed is refused, Stet puts the reason after the field's label, inside its div. `saved`
// is the text that the field would replace, so that a colleague's change to it can be shown. It's
// none in a form that adds something.
import editing { Draft }
import ../../share/record { InventoryNumber, Title }
import ../../share/texts { Label, Paragraph }
import ./line_breaks { on_one_line }
import ./theirs { TheirText }

// For a value that can't have a line break, such as a year or a password.
pub view Field(label: Str, saved: Str? = none, ...input) {
  <div><label>{label} <input .../></label><TheirText saved={saved.map(on_one_line)}/></div>
}

pub view ParagraphField(label: Str, edit part: Draft<Paragraph>, saved: Str?, ...textarea) {
  <div>
    <label>{label} <textarea dir="auto" value={edit @part} ...></textarea></label>
    <TheirText saved={saved}/>
  </div>
}

pub view FormButtons(save: Str, on.cancel) {
  <footer>
    <button class="primary">{save}</button>
    <button type="button" on.click={on.cancel()}>"Cancel"</button>
  </footer>
}

// ## A text of one line, in which an import may have put line breaks
// There's a view for each type of text, since Stet's views can't take a draft of just any type.

pub view InventoryNumberField(
  label: Str,
  edit part: Draft<InventoryNumber>,
  saved: Str?,
  ...LineField,
) {
  <LineField
    label={label}
    text={@part.text()}
    saved={saved}
    on.input={editing.enter(edit @part, value)}
    form-part={edit @part}
    ...
  />
}

pub view TitleField(label: Str, edit part: Draft<Title>, saved: Str?, ...LineField) {
  <LineField
    label={label}
    text={@part.text()}
    saved={saved}
    on.input={editing.enter(edit @part, value)}
    form-part={edit @part}
    ...
  />
}

pub view LabelField(
  label: Str,
  edit part: Draft<Label>,
  saved: Str?,
  shows_label: Bool = true,
  ...LineField,
) {
  <LineField
    label={label}
    shows_label={shows_label}
    text={@part.text()}
    saved={saved}
    on.input={editing.enter(edit @part, value)}
    form-part={edit @part}
    ...
  />
}

// This shows each line break as a space. The draft keeps them until the person edits the field.
view LineField(label: Str, text: Str, saved: Str?, shows_label: Bool = true, ...input) {
  <div>
    <Labeled label={label} is_shown={shows_label}>
      <input aria-label={if not shows_label { label }} dir="auto" value={on_one_line(text)} .../>
    </Labeled>
    <TheirText saved={saved.map(on_one_line)}/>
  </div>
}

view Labeled(label: Str, is_shown: Bool, children: view()) {
  if is_shown { <label>{label} children()</label> } else { children() }
}
