// The answer to "Which came first?", in words.
import icons { Icon }
import ../../share/ordering { Order, Verdict }
import ../../src/comparisons { Comparison, Opinion }
import ./mixed_text { isolated }

pub view VerdictBanner(comparison: Comparison) {
  <section class="card verdict {tone(comparison.verdict)}" role="status">
    <h2>{headline(comparison)}</h2>
    for line in explanation(comparison) { <p>{line}</p> }
    if comparison.opinions.any(rests_on_flag) {
      <p class="caption">
        <Icon name={icons.flag}/>
        "This rests on a year beyond its reign's length, which is counted as it's inscribed."
      </p>
    }
  </section>
}

table tone(verdict: Verdict) -> Literal {
  :agreed(:overlapping) => "open"
  :agreed(_)            => "agreed"
  :disputed             => "disputed"
  else                  => "open"
}

fn headline(comparison: Comparison) -> Text {
  claim (result == "No chronology can put them in order")
    == (comparison.verdict is :unordered | :agreed(:overlapping))
  claim result.starts_with("Agreed")
    == (comparison.verdict is :agreed(:earlier | :later | :same_year))
  claim (result == "It depends on the chronology") == (comparison.verdict is :disputed)

  match comparison.verdict {
    :agreed(:overlapping) | :unordered => "No chronology can put them in order"
    :agreed(order) => "Agreed: {finding(comparison, order)}"
    :disputed => "It depends on the chronology"
    :one_source(_) => "Only one chronology dates both"
    :undated => "No chronology dates both"
  }
}

// Says who holds each view, and who has none.
fn explanation(comparison: Comparison) -> List<Text> {
  var lines = List<Text>()
  for order in Order.all {
    holders = names_of(comparison.opinions, order)
    if not holders.is_empty() {
      lines.push("Under {listed(holders)}, {finding(comparison, order)}.")
    }
  }

  silent = names_of(comparison.opinions, none)
  if not silent.is_empty() {
    verb = if silent.size == 1 { "doesn't" } else { "don't" }
    lines.push("{listed(silent)} {verb} date both.")
  }

  lines
}

fn finding(comparison: Comparison, order: Order) -> Text {
  (first, second) = (isolated(comparison.first.number), isolated(comparison.second.number))
  match order {
    :earlier => "{first} is earlier than {second}"
    :later => "{second} is earlier than {first}"
    :same_year => "they're from the same year"
    :overlapping => "either could be earlier, since a year is missing"
  }
}

fn names_of(opinions: [Opinion], order: Order?) -> List<Text> {
  opinions.filter(it => it.order == order).map(it => isolated(it.chronology))
}

fn listed(names: [Text]) -> Text {
  if names.size <= 2 { return names.join(" and ") }
  "{names[..names.size - 1].join(", ")} and {names[names.size - 1]}"
}

expect listed(["High", "Middle", "Low"]) == "High, Middle and Low"

fn rests_on_flag(opinion: Opinion) -> Bool {
  opinion.order is not none
    and (opinion.first?.is_flagged() == true or opinion.second?.is_flagged() == true)
}
