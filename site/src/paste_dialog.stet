// Pasting a list of reigns into a chronology.
import calls
import widgets/dialog
import ../../src/pasting { Change, PastedText, Plan }

pub view PasteDialog(id: Str, on.close) {
  var typed = ""
  live text = PastedText.of(@typed)

  <dialog.AlertDialog class="paste" aria-label="Paste reigns" on.close={on.close()}>
    <div class="paste-body">
      <h2>"Paste reigns"</h2>
      <p class="muted">
        "Give each reign a line, with the ruler, the starting year, the length and, if you like, the dynasty. Use commas, or copy the columns from a spreadsheet. A year with no era is BCE."
      </p>
      <textarea
        aria-label="Reigns to paste"
        placeholder="Seti I, 1290 BCE, 12, Dynasty 19"
        value={edit @typed}
        autofocus
      ></textarea>
      if @text is some(fitting) {
        <PlanPreview id={id} text={fitting} on.saved={on.close()}/>
      } else {
        <p class="danger">"That's too long. Paste it in parts."</p>
      }
      <button on.click={on.close()}>"Cancel"</button>
    </div>
  </dialog.AlertDialog>
}

view PlanPreview(id: Str, text: PastedText, on.saved) {
  live preview = Server.pasting.preview(id, text)

  if @preview is some(plan) {
    <PlanLines plan={plan}/>
    <SaveButton key={text} id={id} text={text} plan={plan} on.saved={on.saved()}/>
  }
}

view PlanLines(plan: Plan) {
  <ul class="list plan">
    for mistake in plan.mistakes key mistake.line_number {
      <li class="danger">"Line {mistake.line_number}: {mistake.reason}"</li>
    }
    for change in plan.changes key change.ruler { <ChangeLine change={change}/> }
    if plan.unchanged > 0 {
      <li class="muted">
        "{plan.unchanged.with_noun("reign is", "reigns are")} already the same."
      </li>
    }
  </ul>
}

view ChangeLine(change: Change) {
  <li>
    <div><bdi>{change.ruler}</bdi>", {change.reign.span().text()}"</div>
    if change.was is some(was) {
      <span class="badge warning">"Replaces {was.span().text()}"</span>
    }
    if change.is_new_ruler {
      <span class="badge primary">"New to the list of rulers"</span>
    }
  </li>
}

view SaveButton(id: Str, text: PastedText, plan: Plan, on.saved) {
  live decision = calls.deciding_on(plan)

  if plan.mistakes.is_empty() and not plan.changes.is_empty() {
    <button
      class="primary"
      on.click={
        await Server.pasting.save(id, text, @decision.seen)
        await on.saved()
      }
    >
      "Save {plan.changes.size.with_noun("reign", "reigns")}"
    </button>
  }
}
