// Importing a register: choosing its file, seeing what it would do, and saving it. The file is only
// held in this screen's memory.
import calls { Seen }
import icons { Icon }
import page { Files }
import uploads
import ../../share/register { Column, max_bytes, max_rows }
import ../../src/account
import ../../src/importing { Preview, Tally }
import ./import_preview { Findings, IgnoredColumns, UnlistedRulers, counts_of, what_changed }
import ./layout { Shell }

view ImportScreen() at "/objects/import" in Shell {
  live me = await Server.account.me()

  <title>"Import a spreadsheet"</title>
  if @me.may.has(:catalog) {
    <header>
      <hgroup>
        <h1>"Import a spreadsheet"</h1>
        <p>"You'll see what each row would do before anything is saved."</p>
      </hgroup>
    </header>
    <Importer/>
  } else {
    <h1>"Only catalogers can enter or change an object."</h1>
    <a href="/">"Go to the catalog"</a>
  }
}

type Stage = choosing | reading | previewing(File, Preview) | saved(Tally)

view Importer() {
  var stage = Stage.choosing
  var file_name = ""
  var also_correct = false
  var objection = ""

  action choose(chosen: File) {
    restart if running

    (@stage, @file_name, @also_correct, @objection) = (:reading, Files.name(chosen), false, "")
    if Files.size(chosen) > max_bytes {
      refuse(
        "That file has more than {max_bytes.with_commas()} bytes. Save it as “CSV UTF-8”, and if it's still too large, split it and import each part."
      )
      return
    }

    // A copy is sent, so that what's saved is what was previewed, even if the file is edited.
    bytes = await Files.read_bytes(chosen) else {
      refuse("That file couldn't be read. Choose it again.")
      return
    }

    await show(Files.from_bytes("register.csv", "text/csv", bytes))
  }

  fn refuse(reason: Str) { (@stage, @objection) = (:choosing, reason) }

  fn show(file: File) {
    shown = await Server.importing.preview(file) catch e {
      is_lost = e.kind is :uncertain | :unreachable
      refuse(
        if is_lost { "The server couldn't be reached. Choose the file again." } else { e.message }
      )
      return
    }

    @stage = :previewing(file, shown)
  }

  action save(file: File, shown: Preview) {
    skip if running

    @objection = ""

    // allow(unchecked-edit): no refresh changes a preview, which is only replaced after a press
    seen = Seen.of(if @also_correct { shown.with_corrections } else { shown.without_corrections })
    tally = await Server.importing.save(file, @also_correct, seen) catch e {
      if e.code != "changed_elsewhere" { fail e }
      await show(file)
      @objection = if @stage is :previewing(_, fresh) {
        rows = what_changed(shown.lines, fresh.lines).map(it => " {it}") else ""
        "{e.message}{rows} The preview now shows what the file would do."
      } else {
        "{e.message} {@objection}"
      }

      return
    }

    @stage = :saved(tally)
  }

  action look_again(file: File) {
    skip if running

    await show(file)
  }

  // No file can be chosen meanwhile, or a late reply could replace its preview.
  live is_busy = save.running or look_again.running

  <section class="card">
    <p class="prose">
      "Save the register as “CSV UTF-8”, with up to {max_rows.with_commas()} objects. Its first row needs the heading Number, and may have {other_headings()}."
    </p>
    <div class="row">
      <uploads.FileButton
        class.primary={@stage is :choosing}
        accept=".csv,text/csv"
        multiple={false}
        disabled={@is_busy}
        on.files={if value.first() is some(chosen) { choose(chosen) }}
      >
        <Icon name={icons.upload}/>"Choose a CSV file"
      </uploads.FileButton>
      <bdi class="muted file-name">{@file_name}</bdi>
    </div>
  </section>
  match @stage {
    :choosing => <Objection text={@objection}/>
    :reading => <p class="muted" role="status">"Reading the file…"</p>
    :previewing(file, shown) => {
      <IgnoredColumns headings={shown.ignored_headings}/>
      <UnlistedRulers all={shown.unlisted_rulers} on.check={look_again(file)}/>
      <Findings lines={shown.lines}/>
      <Objection text={@objection}/>
      <SaveCard
        shown={shown}
        also_correct={edit @also_correct}
        is_busy={@is_busy}
        on.save={save(file, shown)}
      />
    }
    :saved(tally) => {
      <p class="alert success" role="status">
        "Saved: {tally.entered.with_commas()} entered, {tally.corrected.with_commas()} corrected and {tally.left_alone.with_commas()} left alone."
      </p>
      <a href="/">"Go to the catalog"</a>
    }
  }
}

fn other_headings() -> Text {
  "{Column.all[1..Column.all.size - 1].map(it => it.heading).join(", ")} and {Column.place.heading}"
}

view Objection(text: Str) {
  if not text.is_empty() { <p class="alert danger" role="alert">{text}</p> }
}

view SaveCard(shown: Preview, edit also_correct: Bool, is_busy: Bool, on.save) {
  live counts = counts_of(shown.lines)

  <section class="card saving">
    if @counts.mistakes > 0 {
      <p>"Nothing can be saved while there's a mistake. Mend the file, and choose it again."</p>
    } else {
      if @counts.differing > 0 {
        <label>
          <input type="checkbox" checked={edit @also_correct} disabled={is_busy}/>
          "Also correct the objects that differ"
        </label>
        <p class="caption">
          "If this is an old copy of the register, that would undo your colleagues' work."
        </p>
      }
      corrected = if @also_correct { @counts.differing } else { 0 }
      <p>
        "This will enter {@counts.new.with_commas()}, correct {corrected.with_commas()} and leave {(shown.lines.size - @counts.new - corrected).with_commas()} alone."
      </p>
      <div>
        <button class="primary" disabled={is_busy} on.click={on.save()}>"Save the import"</button>
      </div>
    }
  </section>
}
