import ../rules/dates { day }
import ../rules/sending

test "the sample shows a bit of everything, at any time of year" {
  today = from(day("2027-01-01"), 13 * each(0..29))
  register = shurfa(today).register
  mailing = register.mailing_on(5, register.schedule.issues[5].date, today)
  expect register.schedule.next() == 5
  expect mailing.paused.size == 1 and mailing.print_run().replacements == 1
  expect mailing.parcels.any(parcel => parcel.is_seasonal)
  expect mailing.parcels.any(parcel => not parcel.gift_cards.is_empty())

  expect register.shelves == [0, 4, 14, 14, 12]
  days = sending.days(register.sendings)
  expect days.map(day => day.copies) == [3, 1, 1]
  expect sending.renewal_notes(register.sendings, days[0].date).size == 1
}
