import ../rules/dates { day }

test "the sample shows a bit of everything, at any time of year" {
  today = from(day("2027-01-01"), 13 * each(0..29))
  register = shurfa(today).register
  mailing = register.mailing_on(5, register.schedule.issues[5].date, today)
  expect register.schedule.next() == 5
  expect mailing.paused.size == 1 and mailing.print_run().replacements == 1
  expect mailing.parcels.any(parcel => parcel.is_seasonal)
  expect mailing.parcels.any(parcel => not parcel.gift_cards.is_empty())
}
