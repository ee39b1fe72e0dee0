// Closing an issue, which sends its mailing and charges its readers.
part of register

spec fn span_of(register: Register, issue: IssueId) -> Span {
  if register.schedule.issues[issue].is_double { 2 } else { 1 }
}

// An issue that a change closes. Purchases and losses count if they were recorded by the cutoff.
spec data Closing { issue: IssueId, date: Date, cutoff: Date }

spec fn closing_in(change: Change) -> Closing? {
  if change.is_legacy() { return closing_in_legacy(change) }
  if change is :mail_issue(issue, date) { Closing { issue, date, cutoff: date } } else { none }
}

// Whether it's all that this register has to send with that issue on that date, and no more.
spec fn is_mailing_of(
  mailing: Mailing,
  register: Register,
  issue: IssueId,
  date: Date,
  cutoff: Date,
) -> Bool {
  is_double = register.schedule.issues.get(issue)?.is_double else return false
  mailing.issue == issue
    and mailing.date == date
    and mailing.shops == register.shops
    and mailing.spares == register.magazine.spares
    and are_packed_for(
      mailing.parcels,
      register.people,
      if is_double { 2 } else { 1 },
      date,
      cutoff,
    )
    and new_copies(mailing.parcels)
      == register.people.sum(person => copies_due(person, date, cutoff))
    and replacement_copies(mailing.parcels)
      == register.people.sum(person => replacements_due(person, date, cutoff))
}

// What would go out if the next issue were closed on this date.
pub fn Register.mailing_on(self, issue: IssueId, date: Date, cutoff: Date) -> Mailing {
  claim is_mailing_of(result, self, issue, date, cutoff)
  claim every id in 0..@people.size {
    copies_packed(result.parcels, id) == copies_due(@people[id], date, cutoff)
  }

  span = @schedule.issues[issue].span()
  var paused = List<PersonId>()
  for id, person in @people {
    if person.is_paused(date) and person.account.credits_for(span, cutoff) > 0 { paused.push(id) }
  }

  parcels = pack_all(@people, issue, span, date, cutoff)
  Mailing(issue, date, parcels, paused, @shops, @magazine.spares)
}

fn Register.close(edit self, issue: IssueId, date: Date, cutoff: Date) {
  claim if fails { identical(self, old self) }
  claim @sendings == old @sendings
  claim if succeeds {
    issue == old @mailings.size
      and @mailings.size == issue + 1
      and @shelves == old @shelves + [@magazine.spares]
      and @magazine == old @magazine
  }

  // The mailing has one copy for each reader who is due one, and none for anyone else.
  claim if succeeds {
    every id in 0..old @people.size {
      copies_packed(@mailings[issue].parcels, id) == copies_due((old @people)[id], date, cutoff)
    }
  }

  claim if succeeds {
    is_mailing_of(@mailings[issue], old self, issue, date, cutoff)
  }

  // The paperwork never disagrees with the accounts, and nobody is charged without a parcel.
  claim if succeeds {
    every parcel in @mailings[issue].parcels {
      parcel.owed_after == owed_to(@people[parcel.reader])
        and parcel.credits == owed_to((old @people)[parcel.reader]) - parcel.owed_after
    }
  }

  claim if succeeds {
    every id, person in old @people {
      owed_to(@people[id]) == owed_to(person) or copies_packed(@mailings[issue].parcels, id) == 1
    }
  }

  claim if succeeds {
    @people.size == old @people.size and every id, person in old @people {
      (was, now) = (person.account, @people[id].account)
      if person.is_paused(date) {
        now == was
      } else {
        owed_to(@people[id])
            == owed_to(person) - charge_to(person, span_of(old self, issue), cutoff)
          and keeps_later_purchases(was.purchases, now.purchases, cutoff)
          and are_replaced(was.deliveries, now.deliveries, cutoff)
          and every delivery in now.deliveries { not delivery.is_lost_by(cutoff) }
      }
    }
  }

  if issue >= @schedule.issues.size { fail Refusal.unknown }
  mailing = @mailing_on(issue, date, cutoff)
  @schedule.close(issue, date)
  span = @schedule.issues[issue].span()
  @mailings.push(mailing)
  @shelves.push(@magazine.spares)
  for edit person in @people { person.receive(issue, span, date, cutoff) }
}
