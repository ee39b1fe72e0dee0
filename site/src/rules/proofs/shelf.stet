// The terms in which the register's claims speak of the shelf and back issues.
part of register

// A back issue that a change sends, and how many issues it buys for the reader first.
spec data BackIssue { reader: PersonId, issue: IssueId, bought: Int }

spec fn back_issue_in(change: Change) -> BackIssue? {
  match change {
    :send_back_issue(reader, issue) => BackIssue { reader, issue, bought: 0 }
    :buy_and_send(order, issue) => BackIssue { reader: order.reader, issue, bought: order.issues }
    else => none
  }
}

// What can be drawn on today, counting issues that are bought today unless they have to wait.
spec fn usable_with(person: Person, bought: Int, today: Date) -> Int {
  purchases = person.account.purchases
  must_wait = purchases.any(p => p.left > 0 and p.date > today)
  usable(purchases, today) + if must_wait { 0 } else { bought }
}

// Whether its reader is in the register, and qualifies for it.
spec fn can_send_back_issue(register: Register, back: BackIssue, today: Date) -> Bool {
  person = register.people.get(back.reader) else return false
  qualifies_for(register, person, back.issue, back.bought, today)
}

// Whether someone could be sent that issue today, once they'd bought this many more.
spec fn qualifies_for(
  register: Register,
  person: Person,
  issue: IssueId,
  bought: Int,
  today: Date,
) -> Bool {
  mailing = register.mailings.get(issue) else return false
  person.is_reader()
    and not person.is_paused(today)
    and usable_with(person, bought, today) > 0
    and person.account.deliveries.all(delivery => delivery.issue != issue)
    and register.shelves[issue] > 0
    and mailing.date <= today
}

spec fn cost_of(register: Register, back: BackIssue, today: Date) -> Int {
  min(span_of(register, back.issue), usable_with(register.people[back.reader], back.bought, today))
}

// Whether it's that one copy, with its true figures, for the reader's address today.
spec fn is_parcel_of(parcel: Parcel, register: Register, back: BackIssue, today: Date) -> Bool {
  person = register.people[back.reader]
  parcel.reader == back.reader
    and parcel.issue == back.issue
    and parcel.replacements.is_empty()
    and parcel.credits == cost_of(register, back, today)
    and parcel.owed_after == owed_to(person) + back.bought - parcel.credits
    and is_addressed_to(parcel, person, today)
}

spec fn is_charged_for(parcel: Parcel, back: BackIssue) -> Bool {
  parcel.reader == back.reader and parcel.issue == back.issue and parcel.credits > 0
}

// Whether one copy has been added, which went today, and the others are as they were.
spec fn has_one_more(before: Register, after: [Sending], today: Date) -> Bool {
  last = after.last() else return false
  after == before.sendings + [last] and last.date == today and last.names_its_shop(before.shops)
}

// Whether the reader's last purchase has today's date and the order's payer, who is also the one
// that the last copy from the shelf asks to renew, if it leaves one issue or none.
spec fn is_paid_by(order: Order, before: Register, after: Register, today: Date) -> Bool {
  payer = if order.payer is :known(id) { id } else { before.people.size }
  purchase = after.people.get(order.reader)?.account.purchases.last() else return false
  parcel = after.sendings.last()?.parcel else return false
  purchase.date == today
    and purchase.payer == payer
    and (if order.payer is :newcomer(contact) { after.people.get(payer)?.contact == contact })
    and (if parcel.owed_after <= 1 {
      parcel.renewal_payer == payer
    } else {
      parcel.renewal_payer is none
    })
}

spec fn is_delivered(before: [Delivery], after: [Delivery], issue: IssueId) -> Bool {
  last = after.last() else return false
  after == before + [last] and last.issue == issue and last.fate == :sent
}

// What's on a closed issue's shelf after a change.
spec fn shelf_after(register: Register, change: Change, id: IssueId) -> Int {
  if change.is_legacy() { return shelf_after_legacy(register, change, id) }
  copies = register.shelves[id]
  match change {
    :count_shelf(issue, counted) if issue == id => counted
    :replace_from_spares(_, issue) | :send_back_issue(_, issue) | :buy_and_send(_, issue)
      if issue == id => copies - 1
    else => copies
  }
}
