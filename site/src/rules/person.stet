// Someone in the register. One person can be a reader, a gift giver or both.
import json { Json }
import time { Date }
import ./account {
  Account, Delivery, Span, are_replaced, is_marked, keeps_origins, keeps_later_purchases, usable,
}
import ./change { PersonChange }
import ./ids { IssueId, ShopId }
import ./pauses { Pauses }
import ./refusal { Refusal }
import ./whereabouts { Move, Whereabouts }

part legacy/person

pub data Contact { name: Text, email: Text = "", phone: Text = "" }
pub Contact is Json

pub data Person {
  contact: Contact,
  whereabouts: Whereabouts? = none,  // Someone who only gives gifts has none.
  pauses: Pauses = Pauses(),
  account: Account = Account(),
}

pub fn Person.is_reader(self) -> Bool { @whereabouts is not none }

pub fn Person.is_paused(self, date: Date) -> Bool { @pauses.covers(date) }

pub fn Person.relies_on(self, shop: ShopId, date: Date) -> Bool {
  @whereabouts is some(places) and places.relies_on(shop, date)
}

// This is `Account.owed` for claims, in which a sum can't overflow.
pub spec fn owed_to(person: Person) -> Int { person.account.purchases.sum(p => p.left) }

// What a mailing with this cutoff takes from a reader who isn't paused.
pub spec fn charge_to(person: Person, span: Span, cutoff: Date) -> Int {
  min(span, usable(person.account.purchases, cutoff))
}

// How much a change adds to what they're owed. It's negative if it takes issues away.
pub spec fn issues_gained(person: Person, change: PersonChange) -> Int {
  match change {
    :refund(purchase) => -(person.account.purchases.get(purchase)?.left else 0)
    :correct(_, from, to) => to - from
    else => 0
  }
}

pub spec fn is_paused_after(person: Person, change: PersonChange, today: Date, date: Date) -> Bool {
  if change.is_legacy() { return is_paused_after_legacy(person, change, today, date) }
  match change {
    :add_pause(pause) => person.pauses.covers_with(pause, today, date)
    :end_pause if date >= today => false
    else => person.is_paused(date)
  }
}

// Whether this move is on file after a change. Only one with its own date can take its place.
spec fn has_move_after(places: Whereabouts, change: PersonChange, today: Date, move: Move) -> Bool {
  if change.is_legacy() { return has_move_after_legacy(places, change, today, move) }
  match change {
    :add_move(added) if added.from == move.from => move == added
    :cancel_move(from) if from == move.from => false
    else => places.has_move(move)
  }
}

// Whether a copy that's marked has met its fate, and every other copy is as it was.
pub spec fn are_copies_after(
  person: Person,
  change: PersonChange,
  today: Date,
  after: [Delivery],
) -> Bool {
  if change.is_legacy() { return are_copies_after_legacy(person, change, today, after) }
  before = person.account.deliveries
  match change {
    :mark_copy(issue, :lost) => is_marked(before, after, issue, :lost, today)
    :mark_copy(issue, :turned_up) => is_marked(before, after, issue, :sent, today)
    else => after == before
  }
}

pub fn Person.apply(edit self, change: PersonChange, today: Date) {
  claim if fails { identical(self, old self) }

  // Only a refund or a correction changes what they're owed.
  claim if succeeds {
    owed_to(self) == owed_to(old self) + issues_gained(old self, change)
  }

  claim keeps_origins(old @account.purchases, @account.purchases)

  // Only a pause, or the end of one, changes the days on which they're paused.
  claim if succeeds {
    every date: Date {
      @is_paused(date) == is_paused_after(old self, change, today, date)
    }
  }

  // A reader stays one, and keeps each move unless it's replaced or canceled.
  claim if old @is_reader() { @is_reader() }
  claim if succeeds and old @whereabouts is some(was) and @whereabouts is some(now) {
    every move: Move {
      now.has_move(move) == has_move_after(was, change, today, move)
    }
  }

  // They keep the copies that they've been sent, and only news of one changes its fate.
  claim @account.deliveries.size == old @account.deliveries.size
  claim every at, delivery in @account.deliveries {
    delivery.issue == (old @account.deliveries)[at].issue
  }

  claim if succeeds {
    are_copies_after(old self, change, today, @account.deliveries)
  }

  match change {
    :set_contact(contact) => @contact = contact
    // A giver becomes a reader by getting a first address.
    :add_move(move) if not @is_reader() => @whereabouts = Whereabouts(move.to)
    :add_move(move) => @places().add_move(move)
    :cancel_move(from) => @places().cancel_move(from, today)
    :add_season(season) => @places().add_season(season)
    :remove_season(first) => @places().remove_season(first)
    :add_pause(pause) => @pauses.add(pause, today)
    :end_pause => @pauses.end(today)
    :refund(purchase) => @account.refund(purchase)
    :correct(purchase, from, to) => @account.correct(purchase, from, to)
    :mark_copy(issue, :lost) => @account.mark(issue, :lost, today)
    :mark_copy(issue, :turned_up) => @account.mark(issue, :sent, today)
    else => @apply_legacy(change, today)
  }
}

fn Person.places(self) -> edit Whereabouts fails Refusal {
  @whereabouts else fail Refusal.not_a_reader
}

// Records what a mailing brought: the new issue and the replacements that were owed by the cutoff.
pub fn Person.receive(edit self, issue: IssueId, span: Span, date: Date, cutoff: Date) {
  proved require every delivery in @account.deliveries { delivery.issue < issue }
  claim identical(self, Person { ..old self, account: @account })
  claim every delivery in @account.deliveries { delivery.issue <= issue }
  claim @account.bought() == old @account.bought()
  claim keeps_origins(old @account.purchases, @account.purchases)
  claim keeps_later_purchases(old @account.purchases, @account.purchases, cutoff)
  claim if @is_paused(date) {
    identical(self, old self)
  } else {
    owed_to(self) == owed_to(old self) - charge_to(old self, span, cutoff)
  }

  // The account keeps every copy that it had, and gains this one if it's charged for.
  claim every delivery in old @account.deliveries {
    @account.deliveries.any(it => it.issue == delivery.issue)
  }

  claim @is_paused(date)
    or charge_to(old self, span, cutoff) == 0
    or @account.deliveries.any(it => it.issue == issue)

  // A copy that has been replaced isn't replaced again by the next mailing.
  claim if not @is_paused(date) {
    are_replaced(old @account.deliveries, @account.deliveries, cutoff)
      and every delivery in @account.deliveries { not delivery.is_lost_by(cutoff) }
  }

  if @is_paused(date) { return }
  @account.replace_lost(cutoff)
  if @account.credits_for(span, cutoff) > 0 { @account.deliver(issue, span, cutoff) }
}
