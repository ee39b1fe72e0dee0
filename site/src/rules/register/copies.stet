// Copies that are lost, and their replacements.
part of register

// Whether these are someone's copies after a change. A fate changes only when that very copy is
// marked or replaced.
spec fn are_fates_after(
  person: Person,
  change: Change,
  id: PersonId,
  today: Date,
  after: [Delivery],
) -> Bool {
  before = person.account.deliveries
  if back_issue_in(change) is some(back) and back.reader == id {
    return is_delivered(before, after, back.issue)
  }

  if closing_in(change) is some(closing) and not person.is_paused(closing.date) {
    return are_replaced(before, after, closing.cutoff)
      and every delivery in after { not delivery.is_lost_by(closing.cutoff) }
  }

  match change {
    :person(who, what) if who == id => are_copies_after(person, what, today, after)
    :replace_from_spares(who, issue) if who == id =>
      is_marked(before, after, issue, :replaced, today)
    else => after == before
  }
}

fn Register.replace_from_spares(edit self, reader: PersonId, issue: IssueId, today: Date) {
  claim @people.size == old @people.size and every id, person in old @people {
    identical(@people[id], Person { ..person, account: @people[id].account })
      and @people[id].account.purchases == person.account.purchases
      and (id == reader or identical(@people[id], person))
  }

  claim if succeeds {
    (was, now) = ((old @people)[reader].account, @people[reader].account)
    is_marked(was.deliveries, now.deliveries, issue, :replaced, today)
  }

  if reader >= @people.size { fail Refusal.unknown }
  if not @people[reader].account.deliveries.any(it => it.issue == issue and it.fate == :lost) {
    fail Refusal.copy_unchanged
  }

  if @shelves[issue] == 0 { fail Refusal.shelf_empty }
  parcel = pack_replacement(reader, @people[reader], issue, today)
  @people[reader].account.mark(issue, :replaced, today)
  @take_from_shelf(parcel, today)
}
