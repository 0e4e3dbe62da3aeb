import ./calendar { bce, ce }

fn augustus(year: RegnalYear?) -> Dating {
  var reigns = Reigns()
  reigns["Augustus"] = Reign { start: 30, length: 44 }
  under(reigns, InscribedDate { ruler: "Augustus", year }) else panic("he's listed")
}

test "a reign that crosses the eras has no year zero" {
  expect augustus(1).span.first == bce(30)
  expect augustus(30).span.first == bce(1)
  expect augustus(31).span.first == ce(1)
}

test "a reign's last year isn't flagged, and later ones are flagged and still counted" {
  expect augustus(44).span.text() == "14 CE" and not augustus(44).is_flagged()
  expect augustus(45).span.text() == "15 CE" and augustus(45).years_over == 1
  expect augustus(9999).span.text() == "9969 CE" and augustus(9999).years_over == 9955
}

test "a date with no year spans the reign" {
  expect augustus(none).span.text() == "30 BCE–14 CE" and not augustus(none).is_flagged()
}

test "a chronology that doesn't list the ruler gives no date" {
  expect under(Reigns(), InscribedDate { ruler: "Ay", year: 2 }) is none
}

test "a year of a reign is where counting off one year at a time ends up" (
  reign: Reign,
  year: RegnalYear,
) {
  var signed = if reign.era is :bce { -reign.start } else { Int(reign.start) }
  for _ in 1..year {
    signed += if signed == -1 { 2 } else { 1 }
  }

  expect reign.calendar_year(year) == if signed < 0 { bce(-signed) } else { ce(signed) }
}
