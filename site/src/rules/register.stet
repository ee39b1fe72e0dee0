// The whole register, and the one way to change it. Each subject has a part in register/, with the
// terms that its claims use and then its code.
import time { Date }
import ./account {
  Delivery, IssueCount, Span, are_replaced, can_correct, is_corrected, is_marked, keeps_origins,
  no_cutoff, keeps_later_purchases, usable,
}
import ./change { Change, Magazine, Order, PersonChange }
import ./ids { IssueId, PersonId, ShopId }
import ./mailing { Mailing }
import ./parcel {
  Parcel, are_packed_for, asks_the_right_payer, is_addressed_to, is_replacement_for,
  replacement_copies, copies_due, copies_packed, new_copies, pack_all, pack_back_issue,
  pack_replacement, replacements_due,
}
import ./pauses { Pauses }
import ./person { Person, are_copies_after, charge_to, is_paused_after, issues_gained, owed_to }
import ./refusal { Refusal }
import ./schedule { Schedule }
import ./sending { Sending }
import ./shop { CopyCount, Shop }
import ./whereabouts { Whereabouts }

part register/accounts, register/closing, register/copies, register/shelf, legacy/register

pub type Register {
  pub readonly magazine: Magazine = Magazine { name: "Your magazine", spares: 0 },
  pub readonly people: List<Person> = [],
  pub readonly shops: List<Shop> = [],
  pub readonly schedule: Schedule = Schedule(),
  pub readonly mailings: List<Mailing> = [],
  pub readonly shelves: List<CopyCount> = [],  // The copies in stock of each closed issue.
  pub readonly sendings: List<Sending> = [],   // The copies that have left the shelves, in order.
}
  claim @mailings.size == @schedule.closed and @shelves.size == @schedule.closed
  // Nobody is charged for an issue that hasn't been closed.
  claim every person in @people {
    every delivery in person.account.deliveries { delivery.issue < @schedule.closed }
  }
  // Everyone who is owed an issue has somewhere to receive it.
  claim every person in @people { person.is_reader() or owed_to(person) == 0 }
  // So has everyone who could lose a copy.
  claim every person in @people { person.is_reader() or person.account.deliveries.is_empty() }
  // Every bookshop and payer that's named is in the register.
  claim every person in @people {
    if person.whereabouts is some(places) { places.are_known(@shops.size) }
  }
  claim every person in @people {
    every purchase in person.account.purchases { purchase.payer < @people.size }
  }
  // Every copy that was charged for, at a closing or from the shelf, is in its reader's account.
  claim every mailing in @mailings {
    every parcel in mailing.parcels { is_accounted_for(parcel, @people) }
  }
  claim every sending in @sendings { is_accounted_for(sending.parcel, @people) }

spec fn is_accounted_for(parcel: Parcel, people: [Person]) -> Bool {
  parcel.credits <= 0
    or (parcel.reader < people.size
      and people[parcel.reader].account.deliveries.any(it => it.issue == parcel.issue))
}

pub fn Register.new() -> Register { Register {} }

pub fn Register.name_of(self, id: PersonId) -> Str { @people[id].contact.name }

pub fn Register.apply(edit self, change: Change, today: Date) {
  // --- History ---

  // A change that's refused alters nothing.
  claim if fails { identical(self, old self) }

  // What has been mailed is never rewritten.
  claim @mailings.size >= old @mailings.size
  claim every issue, mailing in old @mailings { identical(@mailings[issue], mailing) }

  // --- Accounts (register/accounts.stet) ---

  // What's owed changes only by purchases, refunds, corrections and the copies that are charged.
  claim if succeeds {
    every id in 0..old @people.size {
      owed_to(@people[id]) == owed_after(old self, change, id, today)
    }
  }

  // Someone who is new has bought nothing.
  claim every id in old @people.size..@people.size { @people[id].account.purchases.is_empty() }

  // A purchase joins the end of the queue with today's date and its payer's name, and keeps both.
  claim if succeeds and change is :buy(order) {
    account = @people[order.reader].account
    account.purchases.last()?.date == today and match order.payer {
      :known(payer) => account.ends_with(payer)
      :newcomer(contact) =>
        account.ends_with(old @people.size) and @people[old @people.size].contact == contact
    }
  }

  claim every id, person in old @people {
    keeps_origins(person.account.purchases, @people[id].account.purchases)
  }

  // --- Corrections (account.stet) ---

  // A correction is refused for just the reasons in `can_correct`, or for an unknown reader.
  claim if change is :person(reader, :correct(position, from, to)) {
    succeeds
      == ((old @people).get(reader) is some(person)
        and can_correct(person.account.purchases, position, from, to))
  }

  // It changes that one purchase, and nothing else in the register.
  claim if succeeds and change is :person(reader, :correct(position, _, to)) {
    identical(self, Register { ..old self, people: @people })
      and @people.size == old @people.size
      and is_corrected(
        (old @people)[reader].account.purchases,
        @people[reader].account.purchases,
        position,
        to,
      )
      and every id, person in old @people {
        identical(@people[id], Person { ..person, account: @people[id].account })
          and (id == reader or identical(@people[id], person))
      }
  }

  // So it never marks a note as renewed, which would stop the publisher from asking, or unmarks
  // one.
  claim if change is :person(_, :correct(_, _, _)) {
    every parcel: Parcel {
      if (old @people).get(parcel.reader) is some(person)
          and parcel.purchase_count <= person.account.purchases.size {
        @has_renewed_since(parcel) == old @has_renewed_since(parcel)
      }
    }
  }

  // --- Pauses (pauses.stet) ---

  // Nothing but their own pauses decides on which days someone is paused.
  claim if succeeds {
    every id, person in old @people {
      every date: Date {
        @people[id].is_paused(date)
          == if change is :person(who, what) and who == id {
            is_paused_after(person, what, today, date)
          } else {
            person.is_paused(date)
          }
      }
    }
  }

  // Someone who is new has never been paused.
  claim every id in old @people.size..@people.size {
    every date: Date { not @people[id].is_paused(date) }
  }

  // --- Closing (register/closing.stet) ---

  // Closing an issue adds the mailing that was due, and nothing else adds one.
  claim if succeeds and closing_in(change) is some(Closing { issue, date, cutoff }) {
    issue == old @mailings.size
      and @mailings.size == issue + 1
      and is_mailing_of(@mailings[issue], old self, issue, date, cutoff)
  } else {
    @mailings.size == old @mailings.size
  }

  // No mailing is dated more than six calendar months ahead.
  claim if succeeds and change is :mail_issue(_, date) {
    months = (date.year - today.year) * 12 + date.month - today.month
    months < 6 or (months == 6 and date.day <= today.day)
  }

  // Nobody pays for a mailing with issues that they bought after it had gone.
  claim if change is :mail_issue(_, date) {
    every id, person in old @people {
      every at, purchase in person.account.purchases {
        purchase.date <= date or @people[id].account.purchases[at] == purchase
      }
    }
  }

  // Nor is a copy taken to be replaced by a mailing that went before it was lost.
  claim if change is :mail_issue(_, date) {
    every id, person in old @people {
      every at, delivery in person.account.deliveries {
        (delivery.marked_on else date) <= date or @people[id].account.deliveries[at] == delivery
      }
    }
  }

  // --- Lost copies (register/copies.stet) ---

  // Nothing alters a copy's fate but news of that very copy, or its replacement.
  claim if succeeds {
    every id, person in old @people {
      are_fates_after(person, change, id, today, @people[id].account.deliveries)
    }
  }

  // Only a copy that's lost is replaced from the shelf, and only if there's one to take.
  claim if change is :replace_from_spares(reader, issue) {
    is_lost = (old @people).get(reader) is some(person)
      and person.account.deliveries.any(it => it.issue == issue and it.fate == :lost)
    succeeds == (is_lost and (old @shelves)[issue] > 0)
  }

  // --- The shelf and back issues (register/shelf.stet) ---

  // A shelf holds its spares, or its latest count, less the copies taken since.
  claim if succeeds {
    every id, copies in @shelves {
      copies
        == if id < old @shelves.size {
          shelf_after(old self, change, id)
        } else {
          @mailings[id].spares
        }
    }
  }

  // A back issue is refused for just the reasons in `can_send_back_issue`, or for an unknown payer.
  claim if back_issue_in(change) is some(back) {
    has_no_payer =
      change is :buy_and_send(Order { payer: :known(id), .. }, _) and id >= old @people.size
    succeeds == (can_send_back_issue(old self, back, today) and not has_no_payer)
  }

  // Nobody gets a back issue that's already on any paperwork as theirs.
  claim if succeeds and back_issue_in(change) is some(back) {
    every parcel in (old @mailings)[back.issue].parcels { not is_charged_for(parcel, back) }
  }

  claim if succeeds and back_issue_in(change) is some(back) {
    every sending in old @sendings { not is_charged_for(sending.parcel, back) }
  }

  // A back issue that leaves one issue or none asks for a renewal, from whoever paid last.
  claim if succeeds and change is :send_back_issue(reader, _) {
    asks_the_right_payer(@sendings[old @sendings.size].parcel, (old @people)[reader])
  }

  claim if succeeds and change is :buy_and_send(order, _) {
    is_paid_by(order, old self, self, today)
  }

  // --- A day's paperwork (register/shelf.stet) ---

  // Each copy that leaves the shelf is on today's paperwork, and nothing else changes any day's.
  claim if succeeds and back_issue_in(change) is some(back) {
    has_one_more(old self, @sendings, today)
      and is_parcel_of(@sendings[old @sendings.size].parcel, old self, back, today)
  }

  claim if succeeds and change is :replace_from_spares(reader, issue) {
    parcel = @sendings[old @sendings.size].parcel
    has_one_more(old self, @sendings, today)
      and parcel.reader == reader
      and is_replacement_for(parcel, (old @people)[reader], issue, today)
  }

  claim @sendings == old @sendings
    or change is :send_back_issue(_, _) | :buy_and_send(_, _) | :replace_from_spares(_, _)

  // --- The change itself ---

  if change.pickup_shop() is some(id) and @shops.get(id)?.is_retired != false {
    fail Refusal.no_such_shop
  }

  match change {
    :set_up(magazine, first_number) => {
      @schedule.start_at(first_number)
      @magazine = magazine
    }
    :add_reader(contact, home) => @people.push(Person { contact, whereabouts: Whereabouts(home) })
    :person(id, what) if not what.is_legacy() => @change_person(id, what, today)
    :buy(order) => @buy(order, today)
    :add_shop(shop) => @shops.push(shop)
    :edit_shop(id, shop) => @edit_shop(id, shop, today)
    :plan_issue(title, date) => @schedule.plan(title, date)
    :retitle_issue(id, title) => @schedule.retitle(id, title)
    :reschedule_issue(id, date) => @schedule.reschedule(id, date)
    :set_double(id, is_double) => @schedule.set_double(id, is_double)
    :drop_issue(id) => @schedule.drop(id)
    :mail_issue(_, date) if today.plus_months(6) is some(latest) and date > latest =>
      fail Refusal.mailed_too_far_ahead
    :mail_issue(id, date) => @close(id, date, date)
    :count_shelf(id, copies) => {
      if id >= @shelves.size { fail Refusal.issue_open }
      @shelves[id] = copies
    }
    :replace_from_spares(reader, issue) => @replace_from_spares(reader, issue, today)
    :send_back_issue(reader, issue) => @send_back_issue(reader, issue, today)
    :buy_and_send(order, issue) => @buy_and_send(order, issue, today)
    else => @apply_legacy(change, today)
  }
}

fn Register.change_person(edit self, id: PersonId, change: PersonChange, today: Date) {
  proved require if change.pickup_shop() is some(shop) { shop < @shops.size }

  if id >= @people.size { fail Refusal.unknown }
  @people[id].apply(change, today)
}

fn Register.edit_shop(edit self, id: ShopId, shop: Shop, today: Date) {
  if id >= @shops.size { fail Refusal.unknown }
  if shop.is_retired and @people.any(person => person.relies_on(id, today)) {
    fail Refusal.shop_in_use
  }

  @shops[id] = shop
}
