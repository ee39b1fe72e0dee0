// Takes the daybook and the model through the same generated histories, and compares them.
import json
import time { Date }
import ../change { Change }
import ../dates { shifted }
import ../daybook { Daybook }
import ../forecast
import ../mailing { Mailing }
import ../refusal { Refusal }
import ../register { Register }
import ../sending { Sending }
import ./model { Model, Plan }
import ./papers {
  Papers, expected_day_lists, expected_day_notes, expected_forecast, expected_omissions,
  expected_papers, expected_sending, papers_of,
}
import ./publisher { Publisher, history_length }

type Pair {
  daybook: Daybook = Daybook(),
  model: Model = Model {},
  earlier: List<Model> = [],  // The model as it was before each entry, for undo.
  mailed: List<Papers> = [],  // What the model expected of each issue when it was closed.
  sent: List<Sending?> = [],  // What it expected each entry to take from the shelf.
}

// Both have to accept the change, or refuse it for the same reason, which is then returned.
fn Pair.record(edit self, change: Change, today: Date) -> Refusal? {
  next = @model.after(change, today) catch refusal {
    before = copy @daybook
    expect refusal_of(edit @daybook, change, today) == refusal and @daybook == before
    return refusal
  }

  if change is :mail_issue(id, date) | :legacy_close(id, date) {
    papers = expected_papers(@model, date, is_legacy: change is :legacy_close(_, _))
    expect forecast.if_changed(@daybook.register, change, id, today).map(papers_of) == papers
    @mailed.push(papers)
  }

  if change is :mail_issue(id, date) {
    expect omissions_named(@daybook.register, id, date, today) == expected_omissions(@model, date)
  }

  if change is :buy(order) {
    expect @daybook.register.issue_to_start_with(order.reader, today)
      == expected_offer(next, order.reader, today)
  }

  if change is :reschedule_issue(id, _) {
    papers = expected_forecast(next, today)[id - next.closed]
    expect forecast.if_changed(@daybook.register, change, id, today).map(papers_of) == papers
  }

  expect refusal_of(edit @daybook, change, today) is none
  if change is :person(id, _) {
    for days in -120..=30 {
      date = shifted(today, days)
      expect @daybook.register.people[id].is_paused(date) == next.members[id].is_paused(date)
    }
  }

  @sent.push(expected_sending(@model, change, today))
  @earlier.push(replace(edit @model, next))
  none
}

// The model is the one in which the purchase has been saved.
fn expected_offer(model: Model, reader: Size, today: Date) -> Size? {
  latest = try model.stock.keys().filter(issue => model.plans[issue].date <= today).max()
  _ = model.after(:send_back_issue(reader, latest), today) catch _ { return none }
  latest
}

// The copies and the replacements that the Close form says this date leaves out.
fn omissions_named(register: Register, id: Size, date: Date, today: Date) -> List<(Size, Size?)> {
  planned = forecast.upcoming(register, today)[0]
  closed = forecast.if_changed(register, :mail_issue(id, date), id, today) else panic("it's fair")
  var named = List<(Size, Size?)>()
  for (reader, effect) in forecast.effects(register.people, planned, closed) {
    match effect {
      :bought_later(_) => named.push((reader, none))
      :lost_later(issue, _) => named.push((reader, issue))
      :sits_out => expect register.people[reader].is_paused(date)
      :joins | :redirected(_) => {}
    }
  }

  named
}

fn refusal_of(edit daybook: Daybook, change: Change, today: Date) -> Refusal? {
  daybook.record(change, today) catch refusal { return refusal }
  none
}

fn Pair.undo(edit self) {
  bookmark = @daybook.bookmark()
  expect @daybook.undo(bookmark) == not @earlier.is_empty()
  if @earlier.pop() is some(model) { @model = model }
  @mailed.truncate(@model.closed)
  @sent.truncate(@earlier.size)
}

fn Pair.compare(self, today: Date) {
  register = @daybook.register
  compare_people(register, @model, today)
  compare_issues(register, @model)
  expect register.shops == @model.shops
  expect register.shelves.map(it => Int(it))
    == List.filled_by(@model.closed, id => @model.on_shelf(id))
  expect register.mailings.map(papers_of) == @mailed
  compare_sendings(register, @sent.filter_map(it => it))
  upcoming = forecast.upcoming(register, today)
  expect upcoming.map(papers_of) == expected_forecast(@model, today)
  for mailings in [register.mailings, upcoming] { compare_renewals(register, @model, mailings) }
  for copy_sent in register.sendings {
    parcel = copy_sent.parcel
    kept = @model.members[parcel.reader].closed_at_purchase.keys()
    expect register.has_renewed_since(parcel)
      == kept.any(purchase => purchase >= parcel.purchase_count)
  }
}

fn compare_sendings(register: Register, sent: [Sending]) {
  expect register.sendings == sent
  days = sending.days(register.sendings)
  expect days.reversed().map(day => day.date) == Set.of(sent.map(it => it.date)).keys()
  for day in days {
    that_day = sent.filter(it => it.date == day.date)
    expect day.copies == that_day.size
    expect sending.packing_lists(register.sendings, day.date) == expected_day_lists(that_day)
    expect sending.renewal_notes(register.sendings, day.date) == expected_day_notes(that_day)
  }
}

fn compare_renewals(register: Register, model: Model, mailings: [Mailing]) {
  for mailing in mailings {
    for parcel in mailing.parcels {
      purchases = model.members[parcel.reader].closed_at_purchase
      expect register.has_renewed_since(parcel)
        == purchases.any((_, closed) => closed > mailing.issue)
    }
  }
}

fn compare_people(register: Register, model: Model, today: Date) {
  expect register.people.map(person => person.contact.name) == model.members.map(it => it.name)
  for id, member in model.members {
    person = register.people[id]
    account = person.account
    expect (account.fulfilled(), account.owed()) == (member.used, member.tickets.size)
    expect account.bought() == member.used + member.tickets.size
    expect account.purchases.map(it => (it.payer, it.date, it.issues_before_refund(), it.used()))
      == member.receipts.map(it => (it.ticket.payer, it.ticket.bought_on, it.issues, it.spent))
    expect Map.of(account.deliveries, it => (it.issue, it.fate)) == member.copies
    is_over = (member.pause?.until else today) < today
    expect person.pauses.latest_from(today) == if is_over { none } else { member.pause }
    for date in member.moves.keys() + [today] {
      expect person.whereabouts?.home_on(date) == member.home(date)
    }
  }
}

fn compare_issues(register: Register, model: Model) {
  schedule = register.schedule
  plans =
    schedule.issues.map(it => Plan { title: it.title, date: it.date, is_double: it.is_double })
  expect plans == model.plans and schedule.closed == model.closed

  var number = model.first_number
  for id, plan in model.plans {
    printed = if plan.is_double { "No. {number}–{number + 1}" } else { "No. {number}" }
    expect schedule.label(id) == printed
    number += if plan.is_double { 2 } else { 1 }
  }
}

test "the daybook agrees with a plain model, through changes of every kind and undo" (seed: u32) {
  var publisher = Publisher(seed), pair = Pair {}
  for _ in 0..history_length {
    for _ in 0..publisher.regrets() { pair.undo() }
    change = publisher.next_change(pair.model)
    _ = pair.record(change, publisher.today)
    pair.compare(publisher.today)
  }

  expect json.try_decode<Daybook>(json.encode(pair.daybook)) == pair.daybook
}
