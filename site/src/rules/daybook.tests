import ./dates { day }
import ./mina { mina, nour }
import ./whereabouts { Address, Destination }

const today = day("2027-01-08")

// These tests pin the saved form of each kind of change. If a change to the rules made one read
// differently, that would rewrite the history in every publisher's browser too.
//
// This is a daybook from an early version. The kinds that came later have their own tests below.
const early_changes: List<Text> = [
  `{"set_up":[{"name":"Mina","spares":10},7]}`,
  `{"add_shop":{"name":"Waraq","address":"Hamra","sale_copies":0,"is_retired":false}}`,
  `{"edit_shop":[0,{"name":"Waraq","address":"Hamra","sale_copies":5,"is_retired":false}]}`,
  `{"add_reader":[{"name":"Nour"},{"pickup":0}]}`,
  `{"person":[0,{"set_contact":{"name":"Nour Haddad","email":"","phone":"03 123 456"}}]}`,
  `{"buy":{"reader":0,"payer":{"newcomer":{"name":"Teta"}},"issues":3,"message":"Mabrouk"}}`,
  `{"buy":{"reader":0,"payer":{"known":0},"issues":4}}`,
  `{"person":[0,{"refund":1}]}`,
  `{"person":[0,{"move":{"from":"2027-03-01","to":{"airmail":[{"street":"a","town":"b"},"Peru"]}}}]}`,
  `{"person":[0,{"cancel_move":"2027-03-01"}]}`,
  `{"person":[0,{"add_season":{"first":3,"last":3,"to":{"post":{"street":"c","town":"d"}}}}]}`,
  `{"person":[0,{"pause":{"from":"2027-01-01"}}]}`,
  `{"person":[0,"resume"]}`,
  `{"person":[0,{"set_pause":{"from":"2027-01-01"}}]}`,
  `{"person":[0,"end_pause"]}`,
  `{"plan_issue":["","2027-02-01"]}`,
  `{"plan_issue":["","2027-05-01"]}`,
  `{"drop_issue":1}`,
  `{"retitle_issue":[0,"Salt"]}`,
  `{"reschedule_issue":[0,"2027-02-20"]}`,
  `{"set_double":[0,true]}`,
  `{"close_issue":[0,"2027-03-02"]}`,
  `{"person":[0,{"remove_season":3}]}`,
  `{"person":[0,{"mark_copy":[0,"lost"]}]}`,
]

fn read(changes: [Text]) -> Daybook? {
  entries = changes.map(change => `{"date":"2027-01-08","change":` + change + `}`)
  json.try_decode<Daybook>(`{"is_sample":false,"entries":[` + entries.join(",") + `]}`)
}

fn example() -> Daybook { read(early_changes) else panic("the example is valid") }

test "a saved daybook goes on meaning what it did" {
  register = example().register
  account = register.people[0].account
  expect register.people.map(person => person.contact.name) == ["Nour Haddad", "Teta"]
  expect (account.bought(), account.fulfilled(), account.owed()) == (3, 2, 1)
  expect account.lost_issues() == [0] and register.schedule.label(0) == "No. 7–8"

  mailing = register.mailings[0]
  expect mailing.print_run().total() == 16
  expect mailing.parcels[0].to.method() == :post and mailing.parcels[0].renewal_payer == 1
  expect json.try_decode<Daybook>(json.encode(example())) == example()
}

test "an older daybook's pauses are forgotten as they were, so its closed issues stay the same" {
  closing: List<Text> = [`{"plan_issue":["","2027-01-05"]}`, `{"close_issue":[0,"2027-01-05"]}`]
  for (paused, ended, parcels) in [
    (`{"pause":{"from":"2027-01-01"}}`, `"resume"`, 1),
    (`{"pause":{"from":"2027-01-01"}}`, `{"pause":{"from":"2027-06-01"}}`, 1),
    (`{"set_pause":{"from":"2027-01-01"}}`, `"end_pause"`, 0),
    (`{"set_pause":{"from":"2027-01-01"}}`, `{"set_pause":{"from":"2027-06-01"}}`, 0),
  ] {
    var pauses = List<Text>()
    for change in [paused, ended] { pauses.push(`{"person":[0,` + change + `]}`) }
    expect read(early_changes[..6] + pauses + closing)?.register.mailings[0].parcels.size == parcels
  }
}

// Mina's backup, with these changes entered on March 1.
fn read_after_mina(changes: [Text]) -> Daybook {
  entries = mina().entries.map(entry => json.encode(entry))
    + changes.map(change => `{"date":"2027-03-01","change":` + change + `}`)

  backup = `{"is_sample":false,"entries":[` + entries.join(",") + `]}`
  daybook = json.try_decode<Daybook>(backup) else panic("it's valid")
  for change in changes { expect json.encode(daybook).contains(change) }
  daybook
}

test "an older daybook's move still erases a later one, and today's doesn't" {
  (kind, home) = each(
    (`"move"`, Destination.post(Address { street: "a", town: "Saida" })),
    (`"add_move"`, Destination.airmail(Address { street: "b", town: "Lyon" }, "France")),
  )
  register = read_after_mina([
    `{"person":[0,{`
      + kind
      + `:{"from":"2027-02-20","to":{"airmail":[{"street":"b","town":"Lyon"},"France"]}}}]}`,
    `{"person":[0,{`
      + kind
      + `:{"from":"2027-01-10","to":{"post":{"street":"a","town":"Saida"}}}}]}`,
    `{"mail_issue":[1,"2027-03-01"]}`,
  ]).register
  expect register.mailings[1].parcel_for(nour)?.to == home
  expect register.people[nour].whereabouts?.home_on(day("2027-03-01")) == home
}

test "an older daybook's past pause still cancels a later one, and today's doesn't" {
  (kind, figures) = each((`"set_pause"`, (4, 2, 2)), (`"add_pause"`, (4, 1, 3)))
  account = read_after_mina([
    `{"person":[0,{` + kind + `:{"from":"2027-02-10","until":"2027-02-25"}}]}`,
    `{"person":[0,{` + kind + `:{"from":"2026-12-01","until":"2026-12-15"}}]}`,
    `{"mail_issue":[1,"2027-02-20"]}`,
  ]).register.people[nour].account
  expect (account.bought(), account.fulfilled(), account.owed()) == figures
}

test "an older daybook's closing still uses what was recorded after its date" {
  plans: List<Text> = [`{"plan_issue":["","2027-01-05"]}`, `{"plan_issue":["","2027-01-06"]}`]
  first: List<Text> = [
    `{"close_issue":[0,"2027-01-05"]}`,
    `{"person":[0,{"mark_copy":[0,"lost"]}]}`,
  ]
  for (second, owed, copies) in [
    (`{"close_issue":[1,"2027-01-06"]}`, 1, 2),
    (`{"mail_issue":[1,"2027-01-06"]}`, 2, 0),
  ] {
    daybook = read(early_changes[..6] + plans + first + [second]) else panic("it's valid")
    expect daybook.register.people[0].account.owed() == owed
    expect daybook.register.mailings[1].parcels.sum(parcel => parcel.copies()) == copies
    expect json.encode(daybook).contains(second)
  }
}

test "an older daybook's replacements from spares come off the shelf, stopping at zero" {
  (times, left) = each((1, 9), (10, 0), (11, 0))
  var changes =
    early_changes[..6] + [`{"plan_issue":["","2027-01-08"]}`, `{"mail_issue":[0,"2027-01-08"]}`]
  for _ in 0..times {
    changes.push(`{"person":[0,{"mark_copy":[0,"lost"]}]}`)
    changes.push(`{"person":[0,{"mark_copy":[0,"replaced"]}]}`)
  }

  register = read(changes)?.register else panic("it's valid")
  expect register.shelves == [left] and register.people[0].account.owed() == 2
  expect register.sendings.is_empty()
}

test "the shelf's entries go on meaning what they did" {
  shelf_changes: List<Text> = [
    `{"plan_issue":["","2027-01-07"]}`,
    `{"plan_issue":["","2027-01-07"]}`,
    `{"mail_issue":[0,"2027-01-07"]}`,
    `{"mail_issue":[1,"2027-01-07"]}`,
    `{"count_shelf":[1,4]}`,
    `{"send_back_issue":[0,1]}`,
    `{"buy_and_send":[{"reader":0,"payer":{"known":0},"issues":4},0]}`,
    `{"person":[0,{"mark_copy":[1,"lost"]}]}`,
    `{"replace_from_spares":[0,1]}`,
  ]

  register = read(early_changes[..6] + shelf_changes)?.register else panic("it's valid")
  expect register.shelves == [9, 2] and register.people[0].account.owed() == 5
  expect register.sendings.map(it => "{it.parcel.issue} for {it.parcel.credits}")
    == ["1 for 1", "0 for 1", "1 for 0"]
}

test "a copy that turned up is saved as sent, and takes nothing from the shelf" {
  register = read_after_mina([
    `{"person":[0,{"mark_copy":[0,"lost"]}]}`,
    `{"person":[0,{"mark_copy":[0,"sent"]}]}`,
  ]).register
  expect register.people[nour].account.deliveries[0].fate == :sent and register.shelves == [10]
}

test "a correction goes on meaning what it did, and isn't read if it misstates the old number" {
  corrected = read(early_changes + [`{"person":[0,{"correct":[0,3,5]}]}`]) else panic("it's valid")
  account = corrected.register.people[0].account
  expect (account.bought(), account.fulfilled(), account.owed()) == (5, 2, 3)
  expect corrected.register.mailings == example().register.mailings
  for numbers in ["[0,4,5]", "[0,3,3]", "[0,3,1]", "[0,3,100]", "[1,4,5]", "[2,3,5]"] {
    expect read(early_changes + [`{"person":[0,{"correct":` + numbers + `}]}`]) is none
  }
}

test "a daybook that breaks a rule isn't read" {
  expect read(early_changes + [`{"close_issue":[0,"2027-03-02"]}`]) is none
  expect read(early_changes + [`{"buy":{"reader":9,"payer":{"known":0},"issues":4}}`]) is none
  expect read(early_changes + [`{"buy":{"reader":0,"payer":{"known":9},"issues":4}}`]) is none
  expect read(early_changes + [`{"buy":{"reader":0,"payer":{"known":0},"issues":-4}}`]) is none
  expect read(early_changes + [`{"count_shelf":[0,99999]}`])?.register.shelves == [99_999]
  for count in ["[0,-1]", "[0,100000]", "[1,5]"] {
    expect read(early_changes + [`{"count_shelf":` + count + `}`]) is none
  }
}

test "undo takes back the entry that it was offered for, and no other" {
  var daybook = example()
  daybook.record(:plan_issue("Rain", day("2027-06-01")), today)
  planned = daybook.bookmark()
  daybook.record(:mail_issue(1, day("2027-06-01")), today)
  closed = daybook.bookmark()
  expect not daybook.undo(planned)
  expect daybook.undo(closed)
  expect daybook.still_has(planned) and not daybook.still_has(closed)
  expect not daybook.undo(closed)
  expect daybook.undo(planned)
  expect daybook == example()
}
