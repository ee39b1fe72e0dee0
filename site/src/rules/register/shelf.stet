// The copies in stock of each closed issue, and the back issues that are sent from them.
part of register

// A back issue that a change sends, and how many issues it buys for the reader first.
spec data BackIssue { reader: PersonId, issue: IssueId, bought: Int }

spec fn back_issue_in(change: Change) -> BackIssue? {
  match change {
    :send_back_issue(reader, issue) => BackIssue { reader, issue, bought: 0 }
    :buy_and_send(order, issue) => BackIssue { reader: order.reader, issue, bought: order.issues }
    else => none
  }
}

// What can be drawn on today, counting issues that are bought today unless they have to wait.
spec fn usable_with(person: Person, bought: Int, today: Date) -> Int {
  purchases = person.account.purchases
  must_wait = purchases.any(p => p.left > 0 and p.date > today)
  usable(purchases, today) + if must_wait { 0 } else { bought }
}

// Whether its reader is in the register, and qualifies for it.
spec fn can_send_back_issue(register: Register, back: BackIssue, today: Date) -> Bool {
  person = register.people.get(back.reader) else return false
  qualifies_for(register, person, back.issue, back.bought, today)
}

// Whether someone could be sent that issue today, once they'd bought this many more.
spec fn qualifies_for(
  register: Register,
  person: Person,
  issue: IssueId,
  bought: Int,
  today: Date,
) -> Bool {
  mailing = register.mailings.get(issue) else return false
  person.is_reader()
    and not person.is_paused(today)
    and usable_with(person, bought, today) > 0
    and person.account.deliveries.all(delivery => delivery.issue != issue)
    and register.shelves[issue] > 0
    and mailing.date <= today
}

spec fn cost_of(register: Register, back: BackIssue, today: Date) -> Int {
  min(span_of(register, back.issue), usable_with(register.people[back.reader], back.bought, today))
}

// Whether it's that one copy, with its true figures, for the reader's address today.
spec fn is_parcel_of(parcel: Parcel, register: Register, back: BackIssue, today: Date) -> Bool {
  person = register.people[back.reader]
  parcel.reader == back.reader
    and parcel.issue == back.issue
    and parcel.replacements.is_empty()
    and parcel.credits == cost_of(register, back, today)
    and parcel.owed_after == owed_to(person) + back.bought - parcel.credits
    and is_addressed_to(parcel, person, today)
}

spec fn is_charged_for(parcel: Parcel, back: BackIssue) -> Bool {
  parcel.reader == back.reader and parcel.issue == back.issue and parcel.credits > 0
}

// Whether one copy has been added, which went today, and the others are as they were.
spec fn has_one_more(before: Register, after: [Sending], today: Date) -> Bool {
  last = after.last() else return false
  after == before.sendings + [last] and last.date == today and last.names_its_shop(before.shops)
}

// Whether the reader's last purchase has today's date and the order's payer, who is also the one
// that the last copy from the shelf asks to renew, if it leaves one issue or none.
spec fn is_paid_by(order: Order, before: Register, after: Register, today: Date) -> Bool {
  payer = if order.payer is :known(id) { id } else { before.people.size }
  purchase = after.people.get(order.reader)?.account.purchases.last() else return false
  parcel = after.sendings.last()?.parcel else return false
  purchase.date == today
    and purchase.payer == payer
    and (if order.payer is :newcomer(contact) { after.people.get(payer)?.contact == contact })
    and (if parcel.owed_after <= 1 {
      parcel.renewal_payer == payer
    } else {
      parcel.renewal_payer is none
    })
}

spec fn is_delivered(before: [Delivery], after: [Delivery], issue: IssueId) -> Bool {
  last = after.last() else return false
  after == before + [last] and last.issue == issue and last.fate == :sent
}

// What's on a closed issue's shelf after a change.
spec fn shelf_after(register: Register, change: Change, id: IssueId) -> Int {
  if change.is_legacy() { return shelf_after_legacy(register, change, id) }
  copies = register.shelves[id]
  match change {
    :count_shelf(issue, counted) if issue == id => counted
    :replace_from_spares(_, issue) | :send_back_issue(_, issue) | :buy_and_send(_, issue)
      if issue == id => copies - 1
    else => copies
  }
}

// What would go if the reader were sent this issue from the shelf today. It fails with the reason
// if that can't be done.
pub fn Register.back_issue_for(self, reader: PersonId, issue: IssueId, today: Date) -> Parcel {
  person = @people.get(reader) else fail Refusal.not_a_reader
  @check_back_issue(person, issue, today)
  pack_back_issue(reader, person, issue, @schedule.issues[issue].span(), today)
}

fn Register.check_back_issue(self, person: Person, issue: IssueId, today: Date) {
  claim succeeds == qualifies_for(self, person, issue, 0, today)

  if not person.is_reader() { fail Refusal.not_a_reader }
  if issue >= @mailings.size { fail Refusal.issue_open }
  if @mailings[issue].date > today { fail Refusal.not_mailed_yet }
  if person.account.has_been_sent(issue) { fail Refusal.already_sent }
  if person.is_paused(today) { fail Refusal.paused_today }
  if person.account.credits_for(1, today) == 0 { fail Refusal.nothing_to_draw_on }
  if @shelves[issue] == 0 { fail Refusal.shelf_empty }
}

fn Register.send_back_issue(edit self, reader: PersonId, issue: IssueId, today: Date) {
  spec back = BackIssue { reader, issue, bought: 0 }
  claim succeeds == can_send_back_issue(old self, back, today)
  claim if fails { identical(self, old self) }
  claim identical(self, Register {
    ..old self,
    people: @people,
    shelves: @shelves,
    sendings: @sendings,
  })

  claim if succeeds {
    parcel = @sendings[old @sendings.size].parcel
    has_one_more(old self, @sendings, today)
      and is_parcel_of(parcel, old self, back, today)
      and asks_the_right_payer(parcel, (old @people)[reader])
  }

  claim if succeeds {
    @shelves.size == old @shelves.size
      and every id, copies in old @shelves { @shelves[id] == copies - Int(id == issue) }
  }

  claim @people.size == old @people.size and every id, person in old @people {
    identical(@people[id], Person { ..person, account: @people[id].account })
      and (id == reader or identical(@people[id], person))
  }

  claim if succeeds {
    (was, now) = ((old @people)[reader], @people[reader])
    owed_to(now) == owed_to(was) - cost_of(old self, back, today)
      and is_delivered(was.account.deliveries, now.account.deliveries, issue)
      and keeps_origins(was.account.purchases, now.account.purchases)
      and now.account.purchases.size == was.account.purchases.size
  }

  parcel = @back_issue_for(reader, issue, today)
  @people[reader].account.deliver(issue, @schedule.issues[issue].span(), today)
  @take_from_shelf(parcel, today)
}

// The latest issue whose mailing date has come, if a purchase for this reader could start with it.
pub fn Register.issue_to_start_with(self, reader: PersonId, today: Date) -> IssueId? {
  spec latest = @mailings.find_last_where(mailing => mailing.date <= today)
  claim result is none or result == latest
  claim every bought: IssueCount {
    (result is not none)
      == (latest is some(issue)
        and can_send_back_issue(self, BackIssue { reader, issue, bought }, today))
  }

  issue = try @mailings.find_last_where(mailing => mailing.date <= today)
  @check_start(try @people.get(reader), issue, today) catch _ { return none }
  issue
}

// Whether the copy can go doesn't depend on who pays, or for how many issues.
fn Register.check_start(self, person: Person, issue: IssueId, today: Date) {
  claim succeeds == qualifies_for(self, person, issue, 1, today)

  var buyer = copy person
  buyer.account.buy(0, 1, today)
  @check_back_issue(buyer, issue, today)
}

// Both are checked first, so that a purchase is never saved without its copy.
fn Register.buy_and_send(edit self, order: Order, issue: IssueId, today: Date) {
  spec back = BackIssue { reader: order.reader, issue, bought: order.issues }
  spec has_no_payer = order.payer is :known(id) and id >= old @people.size
  claim succeeds == (can_send_back_issue(old self, back, today) and not has_no_payer)
  claim if fails { identical(self, old self) }
  claim if succeeds {
    has_one_more(old self, @sendings, today)
      and is_parcel_of(@sendings[old @sendings.size].parcel, old self, back, today)
  }

  claim if succeeds { is_paid_by(order, old self, self, today) }
  claim @people.size >= old @people.size and every id, person in old @people {
    keeps_origins(person.account.purchases, @people[id].account.purchases)
      and @people[id].pauses == person.pauses
      and (id == order.reader or identical(@people[id], person))
  }

  claim every id in old @people.size..@people.size {
    @people[id].account.purchases.is_empty() and @people[id].pauses == Pauses()
  }

  claim if succeeds {
    (was, now) = ((old @people)[order.reader], @people[order.reader])
    owed_to(now) == owed_to(was) + order.issues - cost_of(old self, back, today)
      and is_delivered(was.account.deliveries, now.account.deliveries, issue)
  }

  @check_order(order)
  @check_start(@people[order.reader], issue, today)
  @buy(order, today)
  @send_back_issue(order.reader, issue, today)
}

fn Register.take_from_shelf(edit self, take parcel: Parcel, today: Date) {
  proved require parcel.issue < @shelves.size and @shelves[parcel.issue] > 0
  proved require is_accounted_for(parcel, @people)

  @shelves[parcel.issue] -= 1
  @sendings.push(Sending(today, parcel, @shops))
}
