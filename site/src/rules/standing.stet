// How a reader's subscription stands, in a word and issue by issue.
import time { Date }
import ./ids { PersonId }
import ./mailing { Mailing }
import ./person { Person }

pub table Status | label: Str {
  active         | "Active"
  last_issue     | "One left"
  paused         | "Paused"
  lapsed         | "None left"
}

pub fn status_of(person: Person, today: Date) -> Status {
  status_for(person.account.owed(), person.is_paused(today))
}

table status_for(owed: Int, is_paused: Bool) -> Status {
  0 | _     => :lapsed
  _ | true  => :paused
  1 | false => :last_issue
  _ | false => :active
}

// What one issue was, or will be, to one reader.
pub table Stamp | label: Str {
  sent          | "Sent"
  promised      | "Promised"
  gift          | "Promised as a gift"
  paused        | "Paused"
  lost          | "Lost"
  replaced      | "Lost and replaced"
  blank         | "Not subscribed"
}

pub fn stamp(reader: PersonId, person: Person, mailing: Mailing) -> Stamp {
  if person.account.deliveries.first_where(d => d.issue == mailing.issue) is some(delivery) {
    return match delivery.fate {
      :sent => :sent
      :lost => :lost
      :replaced => :replaced
    }
  }

  if mailing.parcel_for(reader) is some(parcel) and parcel.has_new_issue() {
    return if parcel.is_gift { :gift } else { :promised }
  }

  if mailing.paused.has(reader) { :paused } else { :blank }
}

// What the reader will still be owed once these planned issues have gone out.
pub fn owed_after(reader: PersonId, person: Person, planned: [Mailing]) -> Int {
  person.account.owed() - planned.sum(mailing => mailing.parcel_for(reader)?.credits else 0)
}
