// Small views that several screens use.
import icons { Icon }
import locale
import widgets/relative_time { RelativeTime }
import ./line_breaks { with_line_feeds }
import ./mixed_text { isolated }

// The quotation marks show a space at either end, which may be all that differs. They stand
// outside the text's own direction, since right to left they'd change sides and face outward.
pub view Quoted(text: Str) {
  if text.is_empty() {
    <span class="muted">"a blank"</span>
  } else {
    shown = with_line_feeds(text)
    <span class="quoted" class.several-lines={shown.has('\n')}>
      <span>"“"</span><bdi>{shown}</bdi><span>"”"</span>
    </span>
  }
}

// A name in the oval that enclosed a king's.
pub view Cartouche(name: Str) { <span class="cartouche" dir="auto">{name}</span> }

// Who made a change, and when. RelativeTime has the date too, but only for someone with a mouse.
pub view Byline(author: Str, made_at: Moment) {
  <small>
    "{isolated(author)}, " <RelativeTime at={made_at} is_past={true}/>
    " · {locale.date_time(made_at)}"
  </small>
}

// The buttons at the end of a table's row.
pub view RowButtons(name: Str, on.change, on.remove) {
  <div class="row-buttons">
    <button class="ghost icon small" aria-label="Edit {name}" on.click={on.change()}>
      <Icon name={icons.pencil}/>
    </button>
    <button class="ghost icon small" aria-label="Remove {name}" on.click={await on.remove()}>
      <Icon name={icons.trash}/>
    </button>
  </div>
}

// A chronology has the same color on every screen, which goes by its index in the list of them all.
pub fn ink(index: Int) -> Int { index % 6 + 1 }

pub view ChronologyName(name: Str, index: Int) {
  <span class="chronology-name ink-{ink(index)}" dir="auto">{name}</span>
}
