// Entering many reigns at once, from a published table or a spreadsheet. The researcher sees what
// each line would do, and then all of them are saved or none.
import calls { Seen }
import server/backend { Tx, User }
import ../share/dating { Reign, Reigns }
import ../share/names
import ../share/refusals
import ../share/texts { Label }
import ./access
import ./chronologies
import ./reign_lines
import ./reigns { saved_reign }
import ./rulers
import ./state { Ruler, State }

// The page sends the Plan back when it saves, so that has to fit in a request too.
pub type PastedText = Text
  where it.size <= 50_000 and it.lines().size <= 1_000, "That's too long. Paste it in parts."

// `ruler` is the name as it's listed, or as it will be. `was` is the reign that this replaces.
pub data Change { ruler: Text, reign: Reign, was: Reign?, is_new_ruler: Bool, dynasty: Label }

pub data Mistake { line_number: Int, reason: Text }

pub data Plan { changes: List<Change> = [], mistakes: List<Mistake> = [], unchanged: Int = 0 }

export query preview(user: User, db: State, id: Text, text: PastedText) -> Plan {
  plan_for(db, access.chronology_to_edit(db, user, id).reigns, text)
}

export mutation save(
  user: User,
  edit db: State,
  edit tx: Tx,
  id: Text,
  text: PastedText,
  seen: Seen<Plan>,
) {
  // A reign is only replaced if the preview showed it as it's saved, beside what replaces it.
  claim if succeeds {
    every ruler: Text {
      (was, now) = (saved_reign(old db, id, ruler), saved_reign(db, id, ruler))
      was == now or any shown in seen.value.changes {
        shown.ruler == ruler and shown.was == was and shown.reign == now
      }
    }
  }

  // Every line that the preview showed is saved, and each new ruler is listed with their dynasty.
  claim if succeeds {
    every shown in seen.value.changes {
      saved_reign(db, id, shown.ruler) == shown.reign
        and if shown.is_new_ruler { db.rulers.row(shown.ruler)?.dynasty == shown.dynasty }
    }
  }

  claim if succeeds { chronologies.changes_only_reigns(old db, db, id) }

  var chronology = access.chronology_to_edit(db, user, id)
  plan = plan_for(db, chronology.reigns, text)
  seen.check_unchanged(plan)
  if plan.mistakes.first() is some(mistake) {
    fail calls.invalid("Line {mistake.line_number}: {mistake.reason}")
  }

  if plan.changes.is_empty() { return }
  var reigns = copy chronology.reigns
  for change in plan.changes {
    reigns[change.ruler] = change.reign
    if change.is_new_ruler {
      db.rulers.insert(change.ruler, Ruler { dynasty: change.dynasty })
    }
  }

  chronology.reigns = reigns
  chronologies.save(edit db, edit tx, id, chronology, summary_of(plan))
}

fn plan_for(db: State, reigns: Reigns, text: Str) -> Plan {
  claim every change in result.changes { change.was == reigns.get(change.ruler) }
  claim every i, change in result.changes {
    every other in result.changes[..i] { other.ruler != change.ruler }
  }

  var plan = Plan {}, rulers_so_far = Set<Text>(), new_keys = Set<Text>()
  for index, typed in text.lines() {
    invariant every i, change in plan.changes {
      rulers_so_far.has(change.ruler)
        and every other in plan.changes[..i] { other.ruler != change.ruler }
    }

    if typed.is_blank() { continue }
    line_number = index + 1
    line = reign_lines.read(typed) catch unreadable {
      plan.mistakes.push(Mistake { line_number, reason: unreadable.reason })
      continue
    }

    listed = rulers.find(db, line.ruler)
    ruler = listed else line.ruler
    was = copy reigns.get(ruler)

    // Two look-alikes who are both listed may each have a line, but two new ones may not.
    is_repeated =
      not rulers_so_far.add(ruler) or (listed is none and not new_keys.add(names.key(ruler)))
    if listed is none and names.is_blank(ruler) {
      plan.mistakes.push(Mistake { line_number, reason: refusals.pasted_name })
    } else if is_repeated {
      plan.mistakes.push(Mistake { line_number, reason: "{ruler} is on an earlier line too." })
    } else if was == line.reign {
      plan.unchanged += 1
    } else {
      plan.changes.push(Change {
        ruler,
        reign: line.reign,
        was,
        is_new_ruler: listed is none,
        dynasty: line.dynasty,
      })
    }
  }

  plan
}

// The history names each reign that was replaced, so that it can be put back.
fn summary_of(plan: Plan) -> Text {
  var summary = "Pasted {plan.changes.size.with_noun("reign", "reigns")}"
  for change in plan.changes {
    was = change.was else continue
    summary += ". Changed {change.ruler} from {was.span().text()} to {change.reign.span().text()}"
  }

  summary
}
