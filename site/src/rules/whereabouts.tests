import ./dates { day }

const hamra = Destination.courier(Address { street: "Rue Jeanne d'Arc", town: "Hamra" })
const ehden = Destination.post(Address { street: "Al Midan", town: "Ehden" })
const paris = Destination.airmail(Address { street: "4 rue Oberkampf", town: "Paris" }, "France")

test "a season can run over the new year, and includes its first and last months" {
  var reader = Whereabouts(hamra)
  reader.add_season(Season { first: 11, last: 2, to: paris })
  dates = ["2026-10-31", "2026-11-01", "2027-02-28", "2027-03-01"]
  expect dates.map(date => reader.destination_on(day(date))) == [hamra, paris, paris, hamra]
}

test "seasons may touch, but not overlap" {
  var reader = Whereabouts(hamra)
  reader.add_season(Season { first: 7, last: 8, to: ehden })
  expect reader.add_season(Season { first: 6, last: 9, to: paris }) fails :seasons_overlap
  expect reader.add_season(Season { first: 12, last: 7, to: paris }) fails :seasons_overlap
  reader.add_season(Season { first: 9, last: 6, to: paris })
  reader.remove_season(7)
  expect reader.destination_on(day("2027-07-15")) == hamra
}

test "a move takes effect on its day, and survives a correction of the present address" {
  today = day("2027-01-08")
  var reader = Whereabouts(hamra)
  reader.add_move(Move { from: day("2027-03-01"), to: paris })
  reader.add_move(Move { from: today, to: ehden })
  dates = ["2027-01-07", "2027-01-08", "2027-02-28", "2027-03-01"]
  expect dates.map(date => reader.home_on(day(date))) == [hamra, ehden, ehden, paris]
}

test "late news of a move leaves a more recent correction standing" {
  var reader = Whereabouts(hamra)
  reader.add_move(Move { from: day("2027-01-02"), to: ehden })
  reader.add_move(Move { from: day("2026-12-01"), to: paris })
  dates = ["2026-11-30", "2026-12-01", "2027-01-01", "2027-01-02", "2027-01-08"]
  expect dates.map(date => reader.home_on(day(date))) == [hamra, paris, paris, ehden, ehden]
}

test "in an older daybook, late news of a move overrides a more recent correction" {
  var reader = Whereabouts(hamra)
  reader.add_legacy_move(Move { from: day("2027-01-02"), to: ehden }, day("2027-01-02"))
  reader.add_legacy_move(Move { from: day("2026-12-01"), to: paris }, day("2027-01-08"))
  expect reader.home_on(day("2027-01-08")) == paris
}

test "only a move that's still to come can be canceled" {
  var reader = Whereabouts(:pickup(0))
  reader.add_move(Move { from: day("2027-03-01"), to: paris })
  expect reader.relies_on(0, day("2027-02-28")) and not reader.relies_on(0, day("2027-03-01"))
  expect reader.cancel_move(day("2027-03-01"), day("2027-03-01")) fails :unknown
  reader.cancel_move(day("2027-03-01"), day("2027-02-28"))
  expect reader.home_on(day("2027-04-01")) == :pickup(0)
}

test "a reader relies on the bookshop of a season, or of a coming move" {
  today = day("2027-01-08")
  var reader = Whereabouts(hamra)
  reader.add_season(Season { first: 7, last: 8, to: :pickup(0) })
  reader.add_move(Move { from: day("2027-03-01"), to: :pickup(1) })
  expect reader.relies_on(0, today) and reader.relies_on(1, today)
  expect not reader.relies_on(2, today)
}
