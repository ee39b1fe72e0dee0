// What readers buy, and what they're owed.
part of register

// What someone is owed after a change. Delays, pauses, moves and lost copies never alter it.
spec fn owed_after(register: Register, change: Change, id: PersonId, today: Date) -> Int {
  if change.is_legacy() { return owed_after_legacy(register, change, id) }
  person = register.people[id]
  owed = owed_to(person)
  if back_issue_in(change) is some(back) and back.reader == id {
    return owed + back.bought - cost_of(register, back, today)
  }

  match change {
    :buy(order) if order.reader == id => owed + order.issues
    :person(who, person_change) if who == id => owed + issues_gained(person, person_change)
    :mail_issue(issue, date) if not person.is_paused(date) =>
      owed - charge_to(person, span_of(register, issue), date)
    else => owed
  }
}

fn Register.check_order(self, order: Order) {
  if @people.get(order.reader)?.is_reader() != true { fail Refusal.not_a_reader }
  if order.payer is :known(id) and id >= @people.size { fail Refusal.unknown }
}

fn Register.buy(edit self, order: Order, today: Date) {
  @check_order(order)
  payer = match order.payer {
    :known(id) => id
    :newcomer(contact) => {
      @people.push(Person { contact })
      @people.size - 1
    }
  }

  @people[order.reader].account.buy(payer, order.issues, today, message: order.message)
}

// Whether a purchase has been recorded for the reader since this parcel was packed, and hasn't all
// been refunded.
pub fn Register.has_renewed_since(self, parcel: Parcel) -> Bool {
  @people[parcel.reader].account.purchases[parcel.purchase_count..].any(p => p.issues > 0)
}
