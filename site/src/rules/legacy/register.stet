// What the changes that only older daybooks have do to the register. `Register.apply` has the
// claims.
part of register

fn Register.apply_legacy(edit self, change: Change, today: Date) {
  proved require change.is_legacy()
  proved require if change.pickup_shop() is some(shop) { shop < @shops.size }

  match change {
    // It uses what was recorded after its date too, and can be dated any distance ahead.
    :legacy_close(id, date) => @close(id, date, no_cutoff)
    :person(id, what) => {
      @change_person(id, what, today)

      // Earlier versions counted no stock, so they could replace more copies than there were.
      if what is :mark_copy(issue, :legacy_replaced) and @shelves[issue] > 0 {
        @shelves[issue] -= 1
      }
    }
    else => never
  }
}

spec fn closing_in_legacy(change: Change) -> Closing? {
  :legacy_close(issue, date) = change else return none
  Closing { issue, date, cutoff: no_cutoff }
}

spec fn owed_after_legacy(register: Register, change: Change, id: PersonId) -> Int {
  person = register.people[id]
  match change {
    :legacy_close(issue, date) if not person.is_paused(date) =>
      max(0, owed_to(person) - span_of(register, issue))
    else => owed_to(person)
  }
}

spec fn shelf_after_legacy(register: Register, change: Change, id: IssueId) -> Int {
  copies = register.shelves[id]
  match change {
    :person(_, :mark_copy(issue, :legacy_replaced)) if issue == id => max(0, copies - 1)
    else => copies
  }
}
