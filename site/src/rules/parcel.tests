import ./account { IssueCount }
import ./dates { day }
import ./pauses { Pause }
import ./person { Contact }
import ./whereabouts { Move, Season, Whereabouts }

const nour = 0
const aunt = 1
const friend = 2

fn reader_with(purchases: [(PersonId, IssueCount)]) -> Person {
  var person = Person { contact: Contact { name: "Nour" }, whereabouts: Whereabouts(:pickup(0)) }
  for (payer, issues) in purchases { person.account.buy(payer, issues, day("2027-01-01")) }
  person
}

fn parcel_for(person: Person, span: Span = 1, date: Str = "2027-02-01") -> Parcel? {
  pack(nour, person, 9, span, day(date), day(date))
}

expect parcel_for(reader_with([])) is none

expect parcel_for(reader_with([(nour, 1)]), span: 2)
  is some(Parcel { credits: 1, owed_after: 0, .. })

test "the renewal note goes to whoever paid last, once one issue or none is left" {
  expect parcel_for(reader_with([(nour, 3)])) is some(Parcel { renewal_payer: none, .. })
  expect parcel_for(reader_with([(nour, 2)]))?.renewal_payer == nour
  expect parcel_for(reader_with([(nour, 1), (aunt, 1)]))?.renewal_payer == aunt
  expect parcel_for(reader_with([(aunt, 1), (friend, 4)]))
    is some(Parcel { renewal_payer: none, .. })
}

test "a gift's card goes in its first copy, and one's own subscription has none" {
  var person = reader_with([(nour, 1), (aunt, 4)])
  var cards = List<Int>()
  for issue in 0..3 {
    cards.push(parcel_for(person)?.gift_cards.size else panic("Nour is owed a copy"))
    person.receive(issue, 1, day("2027-02-01"), day("2027-02-01"))
  }

  expect cards == [0, 1, 0]
}

test "a pause includes its first and last days" {
  var person = reader_with([(nour, 4)])
  february = Pause { from: day("2027-02-01"), until: day("2027-02-28") }
  person.apply(:add_pause(february), day("2027-01-08"))
  dates = ["2027-01-31", "2027-02-01", "2027-02-28", "2027-03-01"]
  expect dates.map(date => parcel_for(person, date: date) is none) == [false, true, true, false]
}

test "a lost last copy is replaced after the subscription has run out, with no second note" {
  var person = reader_with([(nour, 1)])
  person.receive(0, 1, day("2027-01-10"), day("2027-01-10"))
  person.account.mark(0, :lost, day("2027-01-20"))
  parcel = parcel_for(person) else panic("a replacement is owed")
  expect parcel.replacements == [0] and parcel.copies() == 1 and parcel.renewal_payer is none
  person.receive(1, 1, day("2027-02-01"), day("2027-02-01"))
  expect parcel_for(person) is none
}

test "a replacement alone follows its reader through a season and a move" {
  var person = reader_with([(nour, 1)])
  today = day("2027-01-10")
  person.receive(0, 1, today, today)
  person.apply(:mark_copy(0, :lost), today)
  person.apply(:add_season(Season { first: 7, last: 8, to: :pickup(1) }), today)
  person.apply(:add_move(Move { from: day("2027-08-01"), to: :pickup(2) }), today)

  dates = ["2027-06-30", "2027-07-01", "2027-08-31", "2027-09-01"]
  parcels = dates.filter_map(date => parcel_for(person, date: date))
  expect parcels.all(parcel => not parcel.has_new_issue())
  expect parcels.map(parcel => parcel.to) == [:pickup(0), :pickup(1), :pickup(1), :pickup(2)]
  expect parcels.map(parcel => parcel.is_seasonal) == [false, true, true, false]
}
