// Picking two objects, to see which came first.
import icons { Icon }
import widgets/combobox
import ../../src/comparisons { Mention }
import ./layout { Shell }
import ./mixed_text { comma_list }
import ./opinion_chart { OpinionChart }
import ./verdict_banner { VerdictBanner }

view CompareScreen(edit first: Text? = none, edit second: Text? = none) at "/compare" in Shell {
  live first_object = await Server.comparisons.picked(@first)
  live second_object = await Server.comparisons.picked(@second)
  live outcome = await Server.comparisons.compare(@first, @second)

  <title>"Compare"</title>
  <header>
    <hgroup>
      <h1>"Which came first?"</h1>
      <p>
        "See whether the order of two objects is agreed, or depends on whose chronology you follow."
      </p>
    </hgroup>
  </header>
  <div class="stack">
    <div class="halves pickers">
      <ObjectPicker letter="A" chosen={@first_object} on.pick={@first = value}/>
      <ObjectPicker letter="B" chosen={@second_object} on.pick={@second = value}/>
    </div>
    if @outcome is some(comparison) {
      if comparison.first.id == comparison.second.id {
        <p class="empty">"That's the same object twice. Pick a different one."</p>
      } else {
        <VerdictBanner comparison={comparison}/>
        <OpinionChart comparison={comparison}/>
      }
    } else {
      <p class="empty">"Pick two objects, and each chronology will give its answer here."</p>
    }
  </div>
}

view ObjectPicker(letter: Str, chosen: Mention?, on.pick: Text?) {
  <section class="card picker">
    <span class="letter">{letter}</span>
    if chosen is some(object) {
      <div>
        <a href="/objects/{object.id}">{comma_list([object.number, object.title])}</a>
        <p class="regnal">{object.date.text()}</p>
      </div>
      <button class="ghost icon" aria-label="Change object {letter}" on.click={on.pick(none)}>
        <Icon name={icons.x}/>
      </button>
    } else {
      <ObjectSearch label="Object {letter}" on.pick={on.pick(value)}/>
    }
  </section>
}

// When a field goes, Stet warns that its text may not have been saved, unless it's type="search".
// A Combobox can't be given that type, so this hangs the same list off an input of its own.
view ObjectSearch(label: Str, on.pick: Text) {
  var typed = ""
  live found = Server.comparisons.suggest(@typed)
  live list = combobox.choices(@found else [], mode: :auto_highlight, on.pick: on.pick(value.id))
  live no_options = if @found is none or @typed.is_empty() { "" } else { "No object matches that." }

  <input
    type="search"
    role="combobox"
    aria-label={label}
    aria-autocomplete="list"
    aria-expanded={@list.is_showing}
    aria-controls={@list.id}
    aria-activedescendant={@list.active_id}
    autocomplete="off"
    dir="auto"
    placeholder="Search by number, description or ruler"
    value={edit @typed}
    on.input={@list.start_over()}
    on.click={@list.open()}
    on.keydown={
      // Escape only closes the list, where a browser would also empty a search field.
      if not @list.press(event) and event.key == "Escape" { event.prevent_default() }
    }
    on.blur={@list.close()}
  />
  <combobox.Listbox list={@list} no_options={@no_options}>
    view row(object) {
      <div>
        {comma_list([object.number, object.title])}<small class="under">{object.date.text()}</small>
      </div>
    }
  </combobox.Listbox>
}
