fn whole(number: Int) -> Value { :known(rounding.to_nearest(number * 1000, 1000)) }

fn fit_of(parts: [Value], total: Value, is_rate: Bool = false) -> Fit {
  var tally = Tally {}
  for part in parts { tally.add(part, false) }
  measure([total], [tally], [is_rate])
}

test "a match of long figures is better evidence than one of short figures" {
  expect fit_of([whole(2), whole(3)], whole(5)) == Fit { matches: 1, evidence: 2 }
  expect fit_of([whole(2100), whole(3400)], whole(5500)).evidence == 12
  expect fit_of([whole(2100), whole(3400)], whole(5501)).evidence == 10
}

expect fit_of([whole(0), whole(3400)], whole(3400)).evidence == 0

test "tells a near miss from a far one, and from an average" {
  expect fit_of([whole(100), whole(200)], whole(310)).is_near_miss()
  expect not fit_of([whole(100), whole(200)], whole(900)).is_near_miss()
  expect fit_of([whole(100), whole(200)], whole(160)).averages == 1
  expect fit_of([whole(100), whole(200)], whole(160), is_rate: true).shows_nothing()
}

test "unknown figures, blanks and zeros show nothing" {
  expect fit_of([whole(1), :unknown], whole(9)).shows_nothing()
  expect fit_of([:blank, :blank], whole(9)).shows_nothing()
  expect fit_of([whole(1), whole(2)], :blank).shows_nothing()
  expect fit_of([whole(0), whole(0)], whole(0)).shows_nothing()
}
