import messages
import ./rules/dates { day }
import ./rules/mina { close_rain, karim, maya, mina, nour, today, ziad }
import ./rules/whereabouts { Move }

with Intl = messages.English {}

test "each change is told as it happened" {
  changes: List<(Change, Text)> = [
    (:reschedule_issue(1, day("2027-04-09")), "Moved No. 8 to Apr 9, 2027."),
    (:set_double(1, true), "Declared No. 8 a double number."),
    (:retitle_issue(1, "Hail"), "Renamed No. 8–9 “Hail”."),
    (:drop_issue(2), "Dropped No. 10 from the plan."),
    (:set_double(1, false), "Made No. 8 a single number again."),
    (:person(karim, :mark_copy(0, :lost)), "Karim's copy of No. 7 was lost."),
    (:person(karim, :mark_copy(0, :turned_up)), "Karim's copy of No. 7 turned up."),
    (
      :person(karim, :add_move(Move { from: day("2027-06-01"), to: :pickup(0) })),
      "From Jun 1, 2027, Karim's copies go to Waraq.",
    ),
    (:person(karim, :cancel_move(day("2027-06-01"))), "Canceled Karim's move."),
    (:person(ziad, :end_pause), "Ended Ziad's pause."),
    (:count_shelf(0, 1), "Counted 1 copy of No. 7 on the shelf."),
    (:person(nour, :mark_copy(0, :lost)), "Nour's copy of No. 7 was lost."),
    (:replace_from_spares(nour, 0), "Nour's copy of No. 7 was replaced from the spares."),
    (:person(maya, :mark_copy(0, :lost)), "Maya's copy of No. 7 was lost."),
    (
      :person(maya, :mark_copy(0, :legacy_replaced)),
      "Maya's copy of No. 7 was replaced from the spares.",
    ),
    (close_rain, "Closed No. 8, with a print run of 18."),
    (:send_back_issue(ziad, 1), "Sent No. 8 to Ziad from the shelf."),
    (:person(nour, :correct(0, 4, 6)), "Corrected Nour's subscription from 4 to 6 issues."),
    (:person(maya, :correct(1, 4, 1)), "Corrected Nour's gift to Maya from 4 to 1 issue."),
  ]

  var register = mina().register
  for (change, sentence) in changes {
    register.apply(change, today)
    expect tell(register, change) == sentence
  }
}
