// What the changes that only older daybooks have do to a person. `Person.apply` has the claims.
part of person

fn Person.apply_legacy(edit self, change: PersonChange, today: Date) {
  proved require change.is_legacy()

  match change {
    :legacy_move(move) if not @is_reader() => @whereabouts = Whereabouts(move.to)
    :legacy_move(move) => @places().add_legacy_move(move, today)
    // It replaces every pause from its first day on, even those that it doesn't overlap.
    :legacy_set_pause(pause) => {
      pause.check()
      @pauses.end(min(pause.from, today))
      @pauses.add(pause, today)
    }
    // The oldest kinds of pause and resumption forget all of the reader's earlier pauses.
    :legacy_pause(pause) => {
      pause.check()
      @pauses = Pauses()
      @pauses.add(pause, today)
    }
    :legacy_resume => @pauses = Pauses()
    :mark_copy(issue, :legacy_replaced) => @account.mark(issue, :replaced, today)
    else => never
  }
}

spec fn is_paused_after_legacy(
  person: Person,
  change: PersonChange,
  today: Date,
  date: Date,
) -> Bool {
  match change {
    :legacy_set_pause(pause) if date >= today or date >= pause.from =>
      pause.from <= date <= (pause.until else date)
    :legacy_pause(pause) => pause.from <= date <= (pause.until else date)
    :legacy_resume => false
    else => person.is_paused(date)
  }
}

spec fn has_move_after_legacy(
  places: Whereabouts,
  change: PersonChange,
  today: Date,
  move: Move,
) -> Bool {
  match change {
    :legacy_move(added) if added.from == move.from => move == added
    :legacy_move(added) if added.from < move.from <= today => false
    else => places.has_move(move)
  }
}

spec fn are_copies_after_legacy(
  person: Person,
  change: PersonChange,
  today: Date,
  after: [Delivery],
) -> Bool {
  before = person.account.deliveries
  :mark_copy(issue, :legacy_replaced) = change else return after == before
  is_marked(before, after, issue, :replaced, today)
}
