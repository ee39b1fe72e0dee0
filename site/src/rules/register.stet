// The whole register, and the one way to change it.
import time { Date }
import ./account {
  Delivery, IssueCount, Span, are_replaced, can_correct, is_corrected, is_marked, keeps_origins,
  no_cutoff, keeps_later_purchases, usable,
}
import ./change { Change, Magazine, Order, PersonChange }
import ./ids { IssueId, PersonId, ShopId }
import ./mailing { Mailing }
import ./parcel {
  Parcel, are_packed_for, asks_the_right_payer, is_addressed_to, is_replacement_for,
  replacement_copies, copies_due, copies_packed, new_copies, pack_all, pack_back_issue,
  pack_replacement, replacements_due,
}
import ./pauses { Pauses }
import ./person { Person, are_copies_after, charge_to, is_paused_after, issues_gained, owed_to }
import ./refusal { Refusal }
import ./schedule { Schedule }
import ./sending { Sending }
import ./shop { CopyCount, Shop }
import ./whereabouts { Whereabouts }

part proofs/shelf, legacy/register

pub type Register {
  pub readonly magazine: Magazine = Magazine { name: "Your magazine", spares: 0 },
  pub readonly people: List<Person> = [],
  pub readonly shops: List<Shop> = [],
  pub readonly schedule: Schedule = Schedule(),
  pub readonly mailings: List<Mailing> = [],
  pub readonly shelves: List<CopyCount> = [],  // The copies in stock of each closed issue.
  pub readonly sendings: List<Sending> = [],   // The copies that have left the shelves, in order.
}
  claim @mailings.size == @schedule.closed and @shelves.size == @schedule.closed
  // Nobody is charged for an issue that hasn't been closed.
  claim every person in @people {
    every delivery in person.account.deliveries { delivery.issue < @schedule.closed }
  }
  // Everyone who is owed an issue has somewhere to receive it.
  claim every person in @people { person.is_reader() or owed_to(person) == 0 }
  // So has everyone who could lose a copy.
  claim every person in @people { person.is_reader() or person.account.deliveries.is_empty() }
  // Every bookshop and payer that's named is in the register.
  claim every person in @people {
    if person.whereabouts is some(places) { places.are_known(@shops.size) }
  }
  claim every person in @people {
    every purchase in person.account.purchases { purchase.payer < @people.size }
  }
  // Every copy that was charged for, at a closing or from the shelf, is in its reader's account.
  claim every mailing in @mailings {
    every parcel in mailing.parcels { is_accounted_for(parcel, @people) }
  }
  claim every sending in @sendings { is_accounted_for(sending.parcel, @people) }

spec fn is_accounted_for(parcel: Parcel, people: [Person]) -> Bool {
  parcel.credits <= 0
    or (parcel.reader < people.size
      and people[parcel.reader].account.deliveries.any(it => it.issue == parcel.issue))
}

pub fn Register.new() -> Register { Register {} }

pub fn Register.name_of(self, id: PersonId) -> Str { @people[id].contact.name }

// Whether a purchase has been recorded for the reader since this parcel was packed, and hasn't all
// been refunded.
pub fn Register.has_renewed_since(self, parcel: Parcel) -> Bool {
  @people[parcel.reader].account.purchases[parcel.purchase_count..].any(p => p.issues > 0)
}

// Whether it's all that this register has to send with that issue on that date, and no more.
spec fn is_mailing_of(
  mailing: Mailing,
  register: Register,
  issue: IssueId,
  date: Date,
  cutoff: Date,
) -> Bool {
  is_double = register.schedule.issues.get(issue)?.is_double else return false
  mailing.issue == issue
    and mailing.date == date
    and mailing.shops == register.shops
    and mailing.spares == register.magazine.spares
    and are_packed_for(
      mailing.parcels,
      register.people,
      if is_double { 2 } else { 1 },
      date,
      cutoff,
    )
    and new_copies(mailing.parcels)
      == register.people.sum(person => copies_due(person, date, cutoff))
    and replacement_copies(mailing.parcels)
      == register.people.sum(person => replacements_due(person, date, cutoff))
}

// What would go out if the next issue were closed on this date.
pub fn Register.mailing_on(self, issue: IssueId, date: Date, cutoff: Date) -> Mailing {
  claim is_mailing_of(result, self, issue, date, cutoff)
  claim every id in 0..@people.size {
    copies_packed(result.parcels, id) == copies_due(@people[id], date, cutoff)
  }

  span = @schedule.issues[issue].span()
  var paused = List<PersonId>()
  for id, person in @people {
    if person.is_paused(date) and person.account.credits_for(span, cutoff) > 0 { paused.push(id) }
  }

  parcels = pack_all(@people, issue, span, date, cutoff)
  Mailing(issue, date, parcels, paused, @shops, @magazine.spares)
}

spec fn span_of(register: Register, issue: IssueId) -> Span {
  if register.schedule.issues[issue].is_double { 2 } else { 1 }
}

// An issue that a change closes. Purchases and losses count if they were recorded by the cutoff.
spec data Closing { issue: IssueId, date: Date, cutoff: Date }

spec fn closing_in(change: Change) -> Closing? {
  if change.is_legacy() { return closing_in_legacy(change) }
  if change is :mail_issue(issue, date) { Closing { issue, date, cutoff: date } } else { none }
}

// What someone is owed after a change. Delays, pauses, moves and lost copies never alter it.
spec fn owed_after(register: Register, change: Change, id: PersonId, today: Date) -> Int {
  if change.is_legacy() { return owed_after_legacy(register, change, id) }
  person = register.people[id]
  owed = owed_to(person)
  if back_issue_in(change) is some(back) and back.reader == id {
    return owed + back.bought - cost_of(register, back, today)
  }

  match change {
    :buy(order) if order.reader == id => owed + order.issues
    :person(who, person_change) if who == id => owed + issues_gained(person, person_change)
    :mail_issue(issue, date) if not person.is_paused(date) =>
      owed - charge_to(person, span_of(register, issue), date)
    else => owed
  }
}

// A copy's fate changes only when that very copy is marked, or a mailing replaces it.
spec fn are_fates_after(
  person: Person,
  change: Change,
  id: PersonId,
  today: Date,
  after: [Delivery],
) -> Bool {
  before = person.account.deliveries
  if back_issue_in(change) is some(back) and back.reader == id {
    return is_delivered(before, after, back.issue)
  }

  if closing_in(change) is some(closing) and not person.is_paused(closing.date) {
    return are_replaced(before, after, closing.cutoff)
      and every delivery in after { not delivery.is_lost_by(closing.cutoff) }
  }

  match change {
    :person(who, what) if who == id => are_copies_after(person, what, today, after)
    :replace_from_spares(who, issue) if who == id =>
      is_marked(before, after, issue, :replaced, today)
    else => after == before
  }
}

pub fn Register.apply(edit self, change: Change, today: Date) {
  claim if fails { identical(self, old self) }

  // Closing an issue adds the mailing that was due, and nothing else adds one.
  claim if succeeds and closing_in(change) is some(Closing { issue, date, cutoff }) {
    issue == old @mailings.size
      and @mailings.size == issue + 1
      and is_mailing_of(@mailings[issue], old self, issue, date, cutoff)
  } else {
    @mailings.size == old @mailings.size
  }

  // A shelf holds its spares, or its latest count, less the copies taken since.
  claim if succeeds {
    every id, copies in @shelves {
      copies
        == if id < old @shelves.size {
          shelf_after(old self, change, id)
        } else {
          @mailings[id].spares
        }
    }
  }

  // A back issue is refused for just the reasons in `can_send_back_issue`, or for a payer who isn't
  // known.
  claim if back_issue_in(change) is some(back) {
    has_no_payer =
      change is :buy_and_send(Order { payer: :known(id), .. }, _) and id >= old @people.size
    succeeds == (can_send_back_issue(old self, back, today) and not has_no_payer)
  }

  // Each copy that leaves the shelf is on today's paperwork, and nothing else changes any day's.
  claim if succeeds and back_issue_in(change) is some(back) {
    has_one_more(old self, @sendings, today)
      and is_parcel_of(@sendings[old @sendings.size].parcel, old self, back, today)
  }

  claim if succeeds and change is :replace_from_spares(reader, issue) {
    parcel = @sendings[old @sendings.size].parcel
    has_one_more(old self, @sendings, today)
      and parcel.reader == reader
      and is_replacement_for(parcel, (old @people)[reader], issue, today)
  }

  claim @sendings == old @sendings
    or change is :send_back_issue(_, _) | :buy_and_send(_, _) | :replace_from_spares(_, _)

  // A back issue that leaves one issue or none asks for a renewal, from whoever paid last.
  claim if succeeds and change is :send_back_issue(reader, _) {
    asks_the_right_payer(@sendings[old @sendings.size].parcel, (old @people)[reader])
  }

  claim if succeeds and change is :buy_and_send(order, _) {
    is_paid_by(order, old self, self, today)
  }

  // Nobody gets a back issue that's already on any paperwork as theirs.
  claim if succeeds and back_issue_in(change) is some(back) {
    every parcel in (old @mailings)[back.issue].parcels { not is_charged_for(parcel, back) }
  }

  claim if succeeds and back_issue_in(change) is some(back) {
    every sending in old @sendings { not is_charged_for(sending.parcel, back) }
  }

  // Only a copy that's lost is replaced from the shelf, and only if there's one to take.
  claim if change is :replace_from_spares(reader, issue) {
    is_lost = (old @people).get(reader) is some(person)
      and person.account.deliveries.any(it => it.issue == issue and it.fate == :lost)
    succeeds == (is_lost and (old @shelves)[issue] > 0)
  }

  // A correction is refused for just the reasons in `can_correct`, or for an unknown reader.
  claim if change is :person(reader, :correct(position, from, to)) {
    succeeds
      == ((old @people).get(reader) is some(person)
        and can_correct(person.account.purchases, position, from, to))
  }

  // It changes that one purchase, and nothing else in the register.
  claim if succeeds and change is :person(reader, :correct(position, _, to)) {
    identical(self, Register { ..old self, people: @people })
      and @people.size == old @people.size
      and is_corrected(
        (old @people)[reader].account.purchases,
        @people[reader].account.purchases,
        position,
        to,
      )
      and every id, person in old @people {
        identical(@people[id], Person { ..person, account: @people[id].account })
          and (id == reader or identical(@people[id], person))
      }
  }

  // So it never marks a note as renewed, which would stop the publisher from asking, or unmarks
  // one.
  claim if change is :person(_, :correct(_, _, _)) {
    every parcel: Parcel {
      if (old @people).get(parcel.reader) is some(person)
          and parcel.purchase_count <= person.account.purchases.size {
        @has_renewed_since(parcel) == old @has_renewed_since(parcel)
      }
    }
  }

  // No mailing is dated more than six calendar months ahead.
  claim if succeeds and change is :mail_issue(_, date) {
    months = (date.year - today.year) * 12 + date.month - today.month
    months < 6 or (months == 6 and date.day <= today.day)
  }

  // Nobody pays for a mailing with issues that they bought after it had gone.
  claim if change is :mail_issue(_, date) {
    every id, person in old @people {
      every at, purchase in person.account.purchases {
        purchase.date <= date or @people[id].account.purchases[at] == purchase
      }
    }
  }

  // Nor is a copy taken to be replaced by a mailing that went before it was lost.
  claim if change is :mail_issue(_, date) {
    every id, person in old @people {
      every at, delivery in person.account.deliveries {
        (delivery.marked_on else date) <= date or @people[id].account.deliveries[at] == delivery
      }
    }
  }

  // What has been mailed is never rewritten.
  claim @mailings.size >= old @mailings.size
  claim every issue, mailing in old @mailings { identical(@mailings[issue], mailing) }
  claim if succeeds {
    every id in 0..old @people.size {
      owed_to(@people[id]) == owed_after(old self, change, id, today)
    }
  }

  claim if succeeds {
    every id, person in old @people {
      are_fates_after(person, change, id, today, @people[id].account.deliveries)
    }
  }

  // Someone who is new has bought nothing, and has never been paused.
  claim every id in old @people.size..@people.size {
    @people[id].account.purchases.is_empty()
      and every date: Date { not @people[id].is_paused(date) }
  }

  // Nothing but their own pauses decides on which days someone is paused.
  claim if succeeds {
    every id, person in old @people {
      every date: Date {
        @people[id].is_paused(date)
          == if change is :person(who, what) and who == id {
            is_paused_after(person, what, today, date)
          } else {
            person.is_paused(date)
          }
      }
    }
  }

  // A purchase joins the end of the queue with today's date and its payer's name, and keeps both.
  claim if succeeds and change is :buy(order) {
    account = @people[order.reader].account
    account.purchases.last()?.date == today and match order.payer {
      :known(payer) => account.ends_with(payer)
      :newcomer(contact) =>
        account.ends_with(old @people.size) and @people[old @people.size].contact == contact
    }
  }

  claim every id, person in old @people {
    keeps_origins(person.account.purchases, @people[id].account.purchases)
  }

  if change.pickup_shop() is some(id) and @shops.get(id)?.is_retired != false {
    fail Refusal.no_such_shop
  }

  match change {
    :set_up(magazine, first_number) => {
      @schedule.start_at(first_number)
      @magazine = magazine
    }
    :add_reader(contact, home) => @people.push(Person { contact, whereabouts: Whereabouts(home) })
    :person(id, what) if not what.is_legacy() => @change_person(id, what, today)
    :buy(order) => @buy(order, today)
    :add_shop(shop) => @shops.push(shop)
    :edit_shop(id, shop) => @edit_shop(id, shop, today)
    :plan_issue(title, date) => @schedule.plan(title, date)
    :retitle_issue(id, title) => @schedule.retitle(id, title)
    :reschedule_issue(id, date) => @schedule.reschedule(id, date)
    :set_double(id, is_double) => @schedule.set_double(id, is_double)
    :drop_issue(id) => @schedule.drop(id)
    :mail_issue(_, date) if today.plus_months(6) is some(latest) and date > latest =>
      fail Refusal.mailed_too_far_ahead
    :mail_issue(id, date) => @close(id, date, date)
    :count_shelf(id, copies) => {
      if id >= @shelves.size { fail Refusal.issue_open }
      @shelves[id] = copies
    }
    :replace_from_spares(reader, issue) => @replace_from_spares(reader, issue, today)
    :send_back_issue(reader, issue) => @send_back_issue(reader, issue, today)
    :buy_and_send(order, issue) => @buy_and_send(order, issue, today)
    else => @apply_legacy(change, today)
  }
}

fn Register.change_person(edit self, id: PersonId, change: PersonChange, today: Date) {
  proved require if change.pickup_shop() is some(shop) { shop < @shops.size }

  if id >= @people.size { fail Refusal.unknown }
  @people[id].apply(change, today)
}

fn Register.check_order(self, order: Order) {
  if @people.get(order.reader)?.is_reader() != true { fail Refusal.not_a_reader }
  if order.payer is :known(id) and id >= @people.size { fail Refusal.unknown }
}

fn Register.buy(edit self, order: Order, today: Date) {
  @check_order(order)
  payer = match order.payer {
    :known(id) => id
    :newcomer(contact) => {
      @people.push(Person { contact })
      @people.size - 1
    }
  }

  @people[order.reader].account.buy(payer, order.issues, today, message: order.message)
}

fn Register.edit_shop(edit self, id: ShopId, shop: Shop, today: Date) {
  if id >= @shops.size { fail Refusal.unknown }
  if shop.is_retired and @people.any(person => person.relies_on(id, today)) {
    fail Refusal.shop_in_use
  }

  @shops[id] = shop
}

// What would go if the reader were sent this issue from the shelf today. It fails with the reason
// if that can't be done.
pub fn Register.back_issue_for(self, reader: PersonId, issue: IssueId, today: Date) -> Parcel {
  person = @people.get(reader) else fail Refusal.not_a_reader
  @check_back_issue(person, issue, today)
  pack_back_issue(reader, person, issue, @schedule.issues[issue].span(), today)
}

fn Register.check_back_issue(self, person: Person, issue: IssueId, today: Date) {
  claim succeeds == qualifies_for(self, person, issue, 0, today)

  if not person.is_reader() { fail Refusal.not_a_reader }
  if issue >= @mailings.size { fail Refusal.issue_open }
  if @mailings[issue].date > today { fail Refusal.not_mailed_yet }
  if person.account.has_been_sent(issue) { fail Refusal.already_sent }
  if person.is_paused(today) { fail Refusal.paused_today }
  if person.account.credits_for(1, today) == 0 { fail Refusal.nothing_to_draw_on }
  if @shelves[issue] == 0 { fail Refusal.shelf_empty }
}

fn Register.send_back_issue(edit self, reader: PersonId, issue: IssueId, today: Date) {
  spec back = BackIssue { reader, issue, bought: 0 }
  claim succeeds == can_send_back_issue(old self, back, today)
  claim if fails { identical(self, old self) }
  claim identical(self, Register {
    ..old self,
    people: @people,
    shelves: @shelves,
    sendings: @sendings,
  })

  claim if succeeds {
    parcel = @sendings[old @sendings.size].parcel
    has_one_more(old self, @sendings, today)
      and is_parcel_of(parcel, old self, back, today)
      and asks_the_right_payer(parcel, (old @people)[reader])
  }

  claim if succeeds {
    @shelves.size == old @shelves.size
      and every id, copies in old @shelves { @shelves[id] == copies - Int(id == issue) }
  }

  claim @people.size == old @people.size and every id, person in old @people {
    identical(@people[id], Person { ..person, account: @people[id].account })
      and (id == reader or identical(@people[id], person))
  }

  claim if succeeds {
    (was, now) = ((old @people)[reader], @people[reader])
    owed_to(now) == owed_to(was) - cost_of(old self, back, today)
      and is_delivered(was.account.deliveries, now.account.deliveries, issue)
      and keeps_origins(was.account.purchases, now.account.purchases)
      and now.account.purchases.size == was.account.purchases.size
  }

  parcel = @back_issue_for(reader, issue, today)
  @people[reader].account.deliver(issue, @schedule.issues[issue].span(), today)
  @take_from_shelf(parcel, today)
}

// The latest issue whose mailing date has come, if a purchase for this reader could start with it.
pub fn Register.issue_to_start_with(self, reader: PersonId, today: Date) -> IssueId? {
  spec latest = @mailings.find_last_where(mailing => mailing.date <= today)
  claim result is none or result == latest
  claim every bought: IssueCount {
    (result is not none)
      == (latest is some(issue)
        and can_send_back_issue(self, BackIssue { reader, issue, bought }, today))
  }

  issue = try @mailings.find_last_where(mailing => mailing.date <= today)
  @check_start(try @people.get(reader), issue, today) catch _ { return none }
  issue
}

// Whether the copy can go doesn't depend on who pays, or for how many issues.
fn Register.check_start(self, person: Person, issue: IssueId, today: Date) {
  claim succeeds == qualifies_for(self, person, issue, 1, today)

  var buyer = copy person
  buyer.account.buy(0, 1, today)
  @check_back_issue(buyer, issue, today)
}

// Both are checked first, so that a purchase is never saved without its copy.
fn Register.buy_and_send(edit self, order: Order, issue: IssueId, today: Date) {
  spec back = BackIssue { reader: order.reader, issue, bought: order.issues }
  spec has_no_payer = order.payer is :known(id) and id >= old @people.size
  claim succeeds == (can_send_back_issue(old self, back, today) and not has_no_payer)
  claim if fails { identical(self, old self) }
  claim if succeeds {
    has_one_more(old self, @sendings, today)
      and is_parcel_of(@sendings[old @sendings.size].parcel, old self, back, today)
  }

  claim if succeeds { is_paid_by(order, old self, self, today) }
  claim @people.size >= old @people.size and every id, person in old @people {
    keeps_origins(person.account.purchases, @people[id].account.purchases)
      and @people[id].pauses == person.pauses
      and (id == order.reader or identical(@people[id], person))
  }

  claim every id in old @people.size..@people.size {
    @people[id].account.purchases.is_empty() and @people[id].pauses == Pauses()
  }

  claim if succeeds {
    (was, now) = ((old @people)[order.reader], @people[order.reader])
    owed_to(now) == owed_to(was) + order.issues - cost_of(old self, back, today)
      and is_delivered(was.account.deliveries, now.account.deliveries, issue)
  }

  @check_order(order)
  @check_start(@people[order.reader], issue, today)
  @buy(order, today)
  @send_back_issue(order.reader, issue, today)
}

fn Register.replace_from_spares(edit self, reader: PersonId, issue: IssueId, today: Date) {
  claim @people.size == old @people.size and every id, person in old @people {
    identical(@people[id], Person { ..person, account: @people[id].account })
      and @people[id].account.purchases == person.account.purchases
      and (id == reader or identical(@people[id], person))
  }

  claim if succeeds {
    (was, now) = ((old @people)[reader].account, @people[reader].account)
    is_marked(was.deliveries, now.deliveries, issue, :replaced, today)
  }

  if reader >= @people.size { fail Refusal.unknown }
  if not @people[reader].account.deliveries.any(it => it.issue == issue and it.fate == :lost) {
    fail Refusal.copy_unchanged
  }

  if @shelves[issue] == 0 { fail Refusal.shelf_empty }
  parcel = pack_replacement(reader, @people[reader], issue, today)
  @people[reader].account.mark(issue, :replaced, today)
  @take_from_shelf(parcel, today)
}

fn Register.take_from_shelf(edit self, take parcel: Parcel, today: Date) {
  proved require parcel.issue < @shelves.size and @shelves[parcel.issue] > 0
  proved require is_accounted_for(parcel, @people)

  @shelves[parcel.issue] -= 1
  @sendings.push(Sending(today, parcel, @shops))
}

fn Register.close(edit self, issue: IssueId, date: Date, cutoff: Date) {
  claim if fails { identical(self, old self) }
  claim @sendings == old @sendings
  claim if succeeds {
    issue == old @mailings.size
      and @mailings.size == issue + 1
      and @shelves == old @shelves + [@magazine.spares]
      and @magazine == old @magazine
  }

  // The mailing has one copy for each reader who is due one, and none for anyone else.
  claim if succeeds {
    every id in 0..old @people.size {
      copies_packed(@mailings[issue].parcels, id) == copies_due((old @people)[id], date, cutoff)
    }
  }

  claim if succeeds {
    is_mailing_of(@mailings[issue], old self, issue, date, cutoff)
  }

  // The paperwork never disagrees with the accounts, and nobody is charged without a parcel.
  claim if succeeds {
    every parcel in @mailings[issue].parcels {
      parcel.owed_after == owed_to(@people[parcel.reader])
        and parcel.credits == owed_to((old @people)[parcel.reader]) - parcel.owed_after
    }
  }

  claim if succeeds {
    every id, person in old @people {
      owed_to(@people[id]) == owed_to(person) or copies_packed(@mailings[issue].parcels, id) == 1
    }
  }

  claim if succeeds {
    @people.size == old @people.size and every id, person in old @people {
      (was, now) = (person.account, @people[id].account)
      if person.is_paused(date) {
        now == was
      } else {
        owed_to(@people[id])
            == owed_to(person) - charge_to(person, span_of(old self, issue), cutoff)
          and keeps_later_purchases(was.purchases, now.purchases, cutoff)
          and are_replaced(was.deliveries, now.deliveries, cutoff)
          and every delivery in now.deliveries { not delivery.is_lost_by(cutoff) }
      }
    }
  }

  if issue >= @schedule.issues.size { fail Refusal.unknown }
  mailing = @mailing_on(issue, date, cutoff)
  @schedule.close(issue, date)
  span = @schedule.issues[issue].span()
  @mailings.push(mailing)
  @shelves.push(@magazine.spares)
  for edit person in @people { person.receive(issue, span, date, cutoff) }
}
