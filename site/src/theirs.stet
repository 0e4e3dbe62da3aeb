// Showing what a colleague has saved, before "Keep mine" can replace it.
//
// One of these stands straight after a field's label, as in form_parts.stet. The style sheet only
// shows it while Stet is asking about that field, and then instead of Stet's own sentence.
import ./mixed_text { isolated }
import ./parts { Quoted }

// `saved` is none in a form that adds something.
pub view TheirText(saved: Str?) {
  if saved is some(text) and not is_quoted_well(text) {
    <small class="theirs" role="alert">
      <span>"This changed to "</span><Quoted text={text}/><span>" while you were editing."</span>
    </small>
  }
}

pub view TheirSpellings(saved: [Text]) {
  <small class="theirs" role="alert">
    <span>
      "The spellings changed while you were editing, and "
      if saved.is_empty() { "there are now none" } else { "are now " }
    </span>
    for i, spelling in saved key i {
      if i > 0 { ", " }
      <Quoted text={spelling}/>
    }
    "."
  </small>
}

// Stet's sentence doesn't mention a blank, cuts a long text short, closes up its lines and its
// spaces, and doesn't set Arabic apart.
fn is_quoted_well(text: Str) -> Bool {
  not text.is_blank()
    and text.size <= 160
    and text.words().list().join(" ") == text
    and isolated(text) == text
}
