// What the planned issues will need. It closes them in a copy of the register, so a forecast can't
// disagree with what closing would do.
import time { Date }
import ./account { Account }
import ./change { Change }
import ./ids { IssueId, PersonId }
import ./mailing { Mailing }
import ./pauses { Pause }
import ./person { Person }
import ./register { Register }
import ./whereabouts { Destination }

// The mailing for each planned issue, if nobody renews. If the next issue is overdue, it's taken to
// go out today, and that delay can move the later ones.
pub fn upcoming(register: Register, today: Date) -> List<Mailing> {
  future = closed_before(register, register.schedule.issues.size, today)
  future.mailings[register.mailings.size..]
}

// What an issue's mailing would be after this change, or none if the change would be refused.
pub fn if_changed(register: Register, change: Change, id: IssueId, today: Date) -> Mailing? {
  var changed = copy register
  changed.apply(change, today) catch _ { return none }
  closed_before(changed, id + 1, today).mailings.get(id)
}

// The planned issues that fall in the reader's present pause, but would be sent if this one
// replaced it. There are none if it would be refused.
pub fn no_longer_skipped(
  register: Register,
  reader: PersonId,
  pause: Pause,
  today: Date,
) -> List<IssueId> {
  var changed = copy register
  changed.apply(:person(reader, :add_pause(pause)), today) catch _ { return [] }
  upcoming(changed, today)
    .filter(mailing => mailing.parcel_for(reader)?.has_new_issue() == true)
    .filter(mailing => register.people[reader].is_paused(mailing.date))
    .map(mailing => mailing.issue)
}

fn closed_before(register: Register, end: IssueId, today: Date) -> Register {
  var future = copy register
  while future.schedule.next() is some(id) and id < end {
    date = max(future.schedule.issues[id].date, today)

    // It's closed on its own day, since it may be too far ahead to close today. That fails only if
    // an issue would slip past the end of the calendar.
    future.apply(:mail_issue(id, date), date) catch _ { break }
  }

  future
}

pub type Effect =
  | joins
  | sits_out
  | redirected(Destination)
  | bought_later(Date)
  | lost_later(issue: IssueId, on: Date)

// What it does to each reader if an issue goes out as `after` in place of `before`.
pub fn effects(people: [Person], before: Mailing, after: Mailing) -> List<(PersonId, Effect)> {
  var found = List<(PersonId, Effect)>()
  for parcel in after.parcels {
    match before.parcel_for(parcel.reader) {
      none => found.push((parcel.reader, :joins))
      some(was) => if was.to != parcel.to { found.push((parcel.reader, :redirected(parcel.to))) }
    }
  }

  for reader, person in people {
    if not person.is_paused(after.date) {
      found.append(left_out(person.account, after.date).map(effect => (reader, effect)))
    } else if before.parcel_for(reader) is not none {
      found.push((reader, :sits_out))
    }
  }

  found
}

// What a reader is owed, but won't get from a mailing on this date because it was recorded later.
fn left_out(account: Account, date: Date) -> List<Effect> {
  var found = List<Effect>()
  if account.next_purchase() is some(purchase) and purchase.date > date {
    found.push(:bought_later(purchase.date))
  }

  for delivery in account.deliveries.filter(it => it.fate == :lost).sorted_by(it => it.issue) {
    if delivery.marked_on is some(day) and day > date {
      found.push(:lost_later(delivery.issue, day))
    }
  }

  found
}
