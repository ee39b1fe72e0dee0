// What each reader gets in a mailing.
import time { Date }
import ./account { Span, are_the_lost, usable }
import ./ids { IssueId, PersonId }
import ./person { Person, charge_to, owed_to }
import ./whereabouts { Destination }

// A renewal note goes out with each copy that leaves a reader this many issues, or fewer.
const renewal_threshold = 1

// The card that goes in with the first copy of a gift.
pub data GiftCard { giver: PersonId, issues: Int, message: Text }

pub data Parcel {
  reader: PersonId,
  issue: IssueId,  // The issue that it goes out for.
  to: Destination,
  is_seasonal: Bool,
  is_gift: Bool,
  credits: Int,  // What the new issue costs. It's 0 for a parcel that only holds replacements.
  owed_after: Int,
  purchase_count: Size,  // How many purchases its reader had when it was packed.
  replacements: List<IssueId>,
  gift_cards: List<GiftCard>,
  renewal_payer: PersonId?,
}

pub fn Parcel.has_new_issue(self) -> Bool { @credits > 0 }

// Whether the reader gets a double number for their one last issue.
pub fn Parcel.is_on_the_house(self, span: Span) -> Bool { 0 < @credits < span }

// This is `Parcel.copies` for claims. A double number is one copy.
pub spec fn copies_in(parcel: Parcel) -> Int { Int(parcel.credits > 0) + parcel.replacements.size }

pub fn Parcel.copies(self) -> Int {
  claim result == copies_in(self)

  @replacements.size + if @has_new_issue() { 1 } else { 0 }
}

// Whatever a parcel holds, it goes to that month's seasonal address, or else to that day's home.
pub spec fn is_addressed_to(parcel: Parcel, person: Person, date: Date) -> Bool {
  places = person.whereabouts else return false
  is_away = places.seasons.any(season => season.covers(date.month))
  parcel.is_seasonal == is_away
    and (is_away or parcel.to == places.home_on(date))
    and every season in places.seasons { not season.covers(date.month) or parcel.to == season.to }
}

// A new copy that leaves one issue or none asks for a renewal, from whoever bought the last issue.
pub spec fn asks_the_right_payer(parcel: Parcel, person: Person) -> Bool {
  if parcel.credits > 0 and parcel.owed_after <= 1 {
    parcel.renewal_payer is some(payer) and person.account.ends_with(payer)
  } else {
    parcel.renewal_payer is none
  }
}

// A reader gets a parcel if they were owed an issue or a replacement by the cutoff, unless they're
// paused.
spec fn is_due_a_parcel(person: Person, date: Date, cutoff: Date) -> Bool {
  has_lost_a_copy = person.account.deliveries.any(delivery => delivery.is_lost_by(cutoff))
  has_an_issue = usable(person.account.purchases, cutoff) > 0
  person.is_reader() and not person.is_paused(date) and (has_an_issue or has_lost_a_copy)
}

spec fn is_packed_for(
  parcel: Parcel,
  person: Person,
  span: Span,
  date: Date,
  cutoff: Date,
) -> Bool {
  opaque

  parcel.credits == charge_to(person, span, cutoff)
    and parcel.owed_after == owed_to(person) - parcel.credits
    and is_addressed_to(parcel, person, date)
    and are_the_lost(parcel.replacements, person.account.deliveries, cutoff)
    and asks_the_right_payer(parcel, person)
}

pub fn pack(
  reader: PersonId,
  person: Person,
  issue: IssueId,
  span: Span,
  date: Date,
  cutoff: Date,
) -> Parcel? {
  claim (result is not none) == is_due_a_parcel(person, date, cutoff)
  claim if result is some(parcel) {
    parcel.reader == reader
      and parcel.issue == issue
      and is_packed_for(parcel, person, span, date, cutoff)
  }

  // The rest are harms to a reader. They're worded without `is_packed_for`, in case that's wrong.

  // A lost copy isn't forgotten, even if the subscription has run out.
  claim if person.is_reader() and not person.is_paused(date) {
    every delivery in person.account.deliveries {
      not delivery.is_lost_by(cutoff)
        or (result is some(parcel) and parcel.replacements.has(delivery.issue))
    }
  }

  // Nobody is asked to renew while another gift is waiting to carry the subscription on.
  claim if result is some(parcel) and parcel.renewal_payer is not none {
    person.account.owed() <= span + 1
  }

  // No subscription runs out without a note to someone.
  claim if result is some(parcel) and 0 < person.account.owed() <= parcel.credits {
    parcel.renewal_payer is not none
  }

  whereabouts = try person.whereabouts
  account = person.account
  credits = account.credits_for(span, cutoff)
  replacements = account.lost_issues(cutoff)
  if person.is_paused(date) or (credits == 0 and replacements.is_empty()) { return none }

  owed_after = account.owed() - credits
  is_ending = credits > 0 and owed_after <= renewal_threshold
  gifts = account.purchases_begun_by(credits).filter(purchase => purchase.payer != reader)
  Parcel {
    reader,
    issue,
    to: whereabouts.destination_on(date),
    is_seasonal: whereabouts.season_on(date) is not none,
    is_gift: credits > 0 and account.next_purchase()?.payer != reader,
    credits,
    owed_after,
    purchase_count: account.purchases.size,
    replacements,
    gift_cards: gifts.map(gift => GiftCard {
      giver: gift.payer,
      issues: gift.issues,
      message: gift.message,
    }),
    renewal_payer: if is_ending { account.renewal_payer() } else { none },
  }
}

// It's what a closing on this date would pack, but their lost copies don't go with it.
pub fn pack_back_issue(
  reader: PersonId,
  person: Person,
  issue: IssueId,
  span: Span,
  date: Date,
) -> Parcel {
  claim result.reader == reader and result.issue == issue and result.replacements.is_empty()
  claim result.credits == charge_to(person, span, date)
  claim result.owed_after == owed_to(person) - result.credits
  claim is_addressed_to(result, person, date) and asks_the_right_payer(result, person)

  parcel = pack(reader, person, issue, span, date, date) else panic("they're due a copy")
  Parcel { ..parcel, replacements: [] }
}

// Whether it holds one free copy of that issue and nothing else, and is addressed for that day.
pub spec fn is_replacement_for(parcel: Parcel, person: Person, issue: IssueId, date: Date) -> Bool {
  parcel.issue == issue
    and parcel.credits == 0
    and parcel.replacements == [issue]
    and parcel.owed_after == owed_to(person)
    and parcel.renewal_payer is none
    and is_addressed_to(parcel, person, date)
}

pub fn pack_replacement(reader: PersonId, person: Person, issue: IssueId, date: Date) -> Parcel {
  claim result.reader == reader and is_replacement_for(result, person, issue, date)

  whereabouts = person.whereabouts else panic("only a reader can lose a copy")
  Parcel {
    reader,
    issue,
    to: whereabouts.destination_on(date),
    is_seasonal: whereabouts.season_on(date) is not none,
    is_gift: false,
    credits: 0,
    owed_after: person.account.owed(),
    purchase_count: person.account.purchases.size,
    replacements: [issue],
    gift_cards: [],
    renewal_payer: none,
  }
}

// Everyone who was owed an issue by the cutoff and isn't paused gets exactly one copy, however many
// gifts they have and however few issues they have left. Nobody else gets one.
pub spec fn copies_due(person: Person, date: Date, cutoff: Date) -> Int {
  has_an_issue = usable(person.account.purchases, cutoff) > 0
  if person.is_reader() and has_an_issue and not person.is_paused(date) { 1 } else { 0 }
}

pub spec fn copies_packed(parcels: [Parcel], reader: Int) -> Int {
  parcels.count(parcel => parcel.reader == reader and parcel.has_new_issue())
}

// A paused reader's replacements wait for them.
pub spec fn replacements_due(person: Person, date: Date, cutoff: Date) -> Int {
  if not person.is_reader() or person.is_paused(date) { return 0 }
  person.account.deliveries.count(delivery => delivery.is_lost_by(cutoff))
}

pub spec fn new_copies(parcels: [Parcel]) -> Int { parcels.count(parcel => parcel.credits > 0) }

pub spec fn replacement_copies(parcels: [Parcel]) -> Int {
  parcels.sum(parcel => parcel.replacements.size)
}

// Whether they're in order of their readers' ids, and nobody has two.
pub spec fn are_in_order(parcels: [Parcel]) -> Bool {
  every later in 0..parcels.size {
    every earlier in 0..later { parcels[earlier].reader < parcels[later].reader }
  }
}

// Whether those who are due a parcel have one each, nobody else has any, and all are packed right.
pub spec fn are_packed_for(
  parcels: [Parcel],
  people: [Person],
  span: Span,
  date: Date,
  cutoff: Date,
) -> Bool {
  has_one_each = every id, person in people {
    parcels.count(parcel => parcel.reader == id) == Int(is_due_a_parcel(person, date, cutoff))
  }

  has_one_each and every parcel in parcels {
    parcel.reader < people.size and is_packed_for(parcel, people[parcel.reader], span, date, cutoff)
  }
}

pub fn pack_all(
  people: [Person],
  issue: IssueId,
  span: Span,
  date: Date,
  cutoff: Date,
) -> List<Parcel> {
  claim are_packed_for(result, people, span, date, cutoff)
  claim new_copies(result) == people.sum(person => copies_due(person, date, cutoff))
  claim replacement_copies(result) == people.sum(person => replacements_due(person, date, cutoff))
  claim are_in_order(result)
    and every parcel in result { copies_in(parcel) > 0 and parcel.issue == issue }
  claim every parcel in result {
    people.get(parcel.reader)?.whereabouts?.destination_on(date) == parcel.to
  }

  claim every id in 0..people.size {
    copies_packed(result, id) == copies_due(people[id], date, cutoff)
  }

  var parcels = List<Parcel>()
  for reader, person in people {
    invariant every parcel in parcels { parcel.reader < reader }
    invariant are_packed_for(parcels, people[..reader], span, date, cutoff)
    invariant new_copies(parcels) == people[..reader].sum(it => copies_due(it, date, cutoff))
    invariant replacement_copies(parcels)
      == people[..reader].sum(it => replacements_due(it, date, cutoff))
    invariant are_in_order(parcels)
      and every parcel in parcels { copies_in(parcel) > 0 and parcel.issue == issue }
    invariant every parcel in parcels {
      people.get(parcel.reader)?.whereabouts?.destination_on(date) == parcel.to
    }

    invariant every id in 0..reader {
      copies_packed(parcels, id) == copies_due(people[id], date, cutoff)
    }

    if pack(reader, person, issue, span, date, cutoff) is some(parcel) { parcels.push(parcel) }
  }

  parcels
}
