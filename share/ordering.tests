import ./dating { RegnalYear, Reign }

// Returns a chronology in which Ay reigns for ten years from 1300 BCE, and Teti from `teti_start`.
fn chronology(teti_start: dating.YearNumber?) -> Reigns {
  var reigns = Reigns()
  reigns["Ay"] = Reign { start: 1300, length: 10 }
  if teti_start is some(start) { reigns["Teti"] = Reign { start, length: 10 } }
  reigns
}

fn ay(year: RegnalYear?) -> InscribedDate { InscribedDate { ruler: "Ay", year } }
fn teti(year: RegnalYear?) -> InscribedDate { InscribedDate { ruler: "Teti", year } }

test "an order is agreed although the years differ" {
  both = [chronology(1290), chronology(1250)]
  expect verdict(both, ay(8), teti(2)) == :agreed(:earlier)
  expect verdict(both, teti(2), ay(8)) == :agreed(:later)
}

test "a coregency in one chronology makes the order depend on it" {
  expect verdict([chronology(1290), chronology(1298)], ay(8), teti(2)) is :disputed
}

test "a tie in one chronology isn't agreement with an order in another" {
  expect verdict([chronology(1294), chronology(1294)], ay(8), teti(2)) == :agreed(:same_year)
  expect verdict([chronology(1294), chronology(1290)], ay(8), teti(2)) is :disputed
}

test "a chronology that lacks a ruler has no say" {
  (silent, listed) = (chronology(none), chronology(1290))
  expect verdict([], ay(8), teti(2)) is :undated
  expect verdict([silent], ay(8), teti(2)) is :undated
  expect verdict([silent, listed], ay(8), teti(2)) == :one_source(:earlier)
  expect verdict([listed, silent, listed], ay(8), teti(2)) == :agreed(:earlier)
}

test "a flagged year is compared as it was inscribed" {
  expect order_under(chronology(1290), ay(15), teti(2)) == :later
}

test "a date with no year is only put in order with one outside its reign" {
  expect order_under(chronology(1290), ay(none), teti(1)) == :earlier
  expect order_under(chronology(1291), ay(none), teti(1)) == :overlapping
  expect order_under(chronology(1290), ay(none), ay(none)) == :overlapping
}

test "the same year in some chronologies and either order in the rest is no dispute" {
  expect verdict_of([:same_year, none, :overlapping]) is :unordered
  expect verdict_of([:overlapping, :same_year, each(:earlier, :later)]) is :disputed
  expect verdict_of([:overlapping, :overlapping]) == :agreed(:overlapping)
}

test "it takes two chronologies to say that none can put two dates in order" {
  (silent, listed) = (chronology(none), chronology(1295))
  expect verdict([listed, silent], ay(none), teti(2)) == :one_source(:overlapping)
  expect verdict([listed, silent, listed], ay(none), teti(2)) == :agreed(:overlapping)
}
