// The kind of move that only older daybooks have.
part of whereabouts

// It erases the moves between its date and the day that it was entered.
pub fn Whereabouts.add_legacy_move(edit self, move: Move, today: Date) {
  claim every date: Date {
    if move.from <= date <= max(move.from, today) { @home_on(date) == move.to }
  }

  claim every other in @moves { other == move or (old @moves).has(other) }
  claim every other in old @moves {
    move.from <= other.from <= max(move.from, today) or @moves.has(other)
  }

  claim @first_home == old @first_home and @seasons == old @seasons

  @moves.retain(other => not (move.from < other.from <= today))
  @add_move(move)
}
