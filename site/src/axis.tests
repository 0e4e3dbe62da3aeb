import ../../share/calendar { bce, ce }

test "an axis has a margin around its spans, and gives each year the same width" {
  reign = Span { first: bce(1300), last: bce(1293) }
  eight_years = Axis.around([reign])
  expect eight_years.offset(reign.first) == 10.0 and eight_years.width(reign) == 80.0
}

test "an axis that crosses the eras has no room and no label for a year zero" {
  across = Axis.around([Span { first: bce(4), last: ce(4) }])
  expect across.offset(bce(1)) == 40.0 and across.offset(ce(1)) == 50.0
  labels = Axis.around([Span { first: bce(30), last: ce(14) }]).ticks().map(year => year.text())
  expect labels == ["30 BCE", "20 BCE", "10 BCE", "1 CE", "10 CE"]
}
