// Whether the chronologies agree about which of two inscribed dates came first.
import ./calendar { Span }
import ./dating { InscribedDate, Reigns }

// Where one chronology puts the first date in relation to the second. They're `overlapping` if one
// has no year, and the other may fall within its reign, as any year of the same ruler does.
pub type Order = earlier | later | same_year | overlapping

pub type Verdict =
  | undated            // No chronology lists both rulers.
  | one_source(Order)  // Just one does, so it has nobody to agree with.
  | agreed(Order)
  | unordered  // Some say the same year, and the rest that either could be earlier.
  | disputed

pub fn order_of(a: Span, b: Span) -> Order {
  claim (result is :earlier) == calendar.is_earlier(a.last, b.first)
  claim (result is :later) == calendar.is_earlier(b.last, a.first)
  claim (result is :same_year) == (a.first == a.last and a == b)

  if a.last.position() < b.first.position() { return :earlier }
  if b.last.position() < a.first.position() { return :later }
  if a.first == a.last and a == b { :same_year } else { :overlapping }
}

// Returns whether one date has no year, and the other is a year of the same ruler that the
// chronology flags.
spec fn is_left_open(reigns: Reigns, a: InscribedDate, b: InscribedDate) -> Bool {
  reign = reigns.get(a.ruler) else return false
  match (a.year, b.year) {
    (none, some(year)) | (some(year), none) => a.ruler == b.ruler and year > reign.length
    else => false
  }
}

// Returns none unless the chronology lists both rulers.
pub fn order_under(reigns: Reigns, a: InscribedDate, b: InscribedDate) -> Order? {
  claim if dating.under(reigns, a) is some(first) and dating.under(reigns, b) is some(second) {
    result
      == if is_left_open(reigns, a, b) { :overlapping } else { order_of(first.span, second.span) }
  } else {
    result is none
  }

  // An object with no year is never called earlier or later than another of the same ruler.
  claim if a.ruler == b.ruler and (a.year is none or b.year is none) {
    result is not some(:earlier | :later)
  }

  (first, second) = (try dating.under(reigns, a), try dating.under(reigns, b))

  // If the flagged year is right, the reign went on, and the object with no year may be later.
  if a.ruler == b.ruler
      and (a.year is none or b.year is none)
      and (first.is_flagged() or second.is_flagged()) {
    return :overlapping
  }

  order_of(first.span, second.span)
}

// `orders` has each chronology's answer. One that gives none has no say.
pub fn verdict_of(orders: [Order?]) -> Verdict {
  claim (result is :disputed) == (any x in orders {
    any y in orders { x is some(:earlier | :later) and y is not none and x != y }
  })

  claim (result is :unordered)
    == (orders.has(:same_year)
      and orders.has(:overlapping)
      and every given in orders { given is none | some(:same_year | :overlapping) })

  claim (result is :undated) == (every given in orders { given is none })
  claim (result is :one_source(_)) == (orders.count(it => it is not none) == 1)
  claim if result is :agreed(order) {
    orders.count(it => it == order) >= 2
      and every given in orders { given is none or given == order }
  }

  claim if result is :one_source(order) {
    orders.count(it => it == order) == 1
      and every given in orders { given is none or given == order }
  }

  some(some(order)) = orders.first_where(it => it is not none) else return :undated
  if orders.any(it => it is not none and it != order) {
    return if orders.any(it => it is some(:earlier | :later)) { :disputed } else { :unordered }
  }

  if orders.count(it => it == order) == 1 { :one_source(order) } else { :agreed(order) }
}

// Returns whether a chronology has all of `a` before all of `b`, or none unless it dates both.
spec fn puts_first(reigns: Reigns, a: InscribedDate, b: InscribedDate) -> Bool? {
  (first, second) = (try dating.under(reigns, a), try dating.under(reigns, b))
  calendar.is_earlier(first.span.last, second.span.first) and not is_left_open(reigns, a, b)
}

spec fn dates_both(reigns: Reigns, a: InscribedDate, b: InscribedDate) -> Bool {
  reigns.has(a.ruler) and reigns.has(b.ruler)
}

pub fn verdict(chronologies: [Reigns], a: InscribedDate, b: InscribedDate) -> Verdict {
  spec sources = chronologies.count(reigns => dates_both(reigns, a, b))
  claim (result is :undated) == (sources == 0)
  claim (result is :one_source(_)) == (sources == 1)
  claim if result is :one_source(order) {
    any reigns in chronologies { order_under(reigns, a, b) == order }
  }

  // An order is agreed exactly when two or more chronologies date both, and all of those give it.
  claim every order: Order {
    (result == :agreed(order))
      == (sources >= 2 and every reigns in chronologies {
        if dates_both(reigns, a, b) { order_under(reigns, a, b) == order }
      })
  }

  // These two are shown as "No chronology can put them in order". Two or more date both, none of
  // them puts either first, and they don't all say that it's the same year.
  claim (result is :unordered | :agreed(:overlapping))
    == (sources >= 2
      and (every reigns in chronologies {
        puts_first(reigns, a, b) != true and puts_first(reigns, b, a) != true
      })
      and any reigns in chronologies { order_under(reigns, a, b) == :overlapping })

  // It's `unordered` if some of them do say that.
  claim if result is :unordered {
    any reigns in chronologies { order_under(reigns, a, b) == :same_year }
  }

  // Nobody is told that either could be earlier when both years are known.
  claim if a.year is not none and b.year is not none {
    result is not :unordered | :agreed(:overlapping) | :one_source(:overlapping)
  }

  // One chronology puts an object first, and another that dates both doesn't.
  claim (result is :disputed) == (any one in chronologies {
    any other in chronologies {
      (puts_first(one, a, b) == true and puts_first(other, a, b) == false)
        or (puts_first(one, b, a) == true and puts_first(other, b, a) == false)
    }
  })

  // No date is in dispute with itself, so no object is.
  claim if a == b { result is not :disputed }

  // Nobody is told that an order is agreed while some chronology has it otherwise.
  claim if result is :agreed(order) {
    every reigns in chronologies {
      order_under(reigns, a, b) is none or order_under(reigns, a, b) == order
    }
  }

  // Nobody is told of a dispute over two objects of one ruler, or of their order if one has no
  // year.
  claim if a.ruler == b.ruler { result is not :disputed }
  claim if a.ruler == b.ruler and (a.year is none or b.year is none) {
    result is not :agreed(:earlier | :later) | :one_source(:earlier | :later)
  }

  orders = chronologies.map(reigns => order_under(reigns, a, b))
  prove orders.count(it => it is not none) == sources
  prove every i, reigns in chronologies {
    (orders[i] is not none) == dates_both(reigns, a, b)
      and puts_first(reigns, a, b) == orders[i].map(it => it is :earlier)
      and puts_first(reigns, b, a) == orders[i].map(it => it is :later)
  }

  verdict_of(orders)
}

pub table Order.reversed(self) -> Order {
  :earlier     => :later
  :later       => :earlier
  :same_year   => :same_year
  :overlapping => :overlapping
}

// It makes no difference which of the two dates is picked first.
pub proof fn swapping_reverses_the_order(a: Span, b: Span) {
  claim order_of(b, a) == order_of(a, b).reversed()
}

pub proof fn swapping_reverses_a_finding(reigns: Reigns, a: InscribedDate, b: InscribedDate) {
  claim order_under(reigns, b, a) == order_under(reigns, a, b).map(it => it.reversed())
}
