// Histories that never met the hard cases would agree with a faulty register too.
import time { Date }
import ../change { Change }
import ../parcel { Parcel }
import ../refusal { Refusal }
import ./model { Model, Plan }
import ./papers { expected_papers, expected_sending }
import ./publisher { Publisher, history_length }

type HardCase =
  | replacement_alone_in_season
  | two_replacements
  | parcel_after_a_move
  | double_for_one_issue
  | note_for_two_readers
  | mailed_on_last_day_of_pause
  | mailed_in_an_earlier_pause
  | two_bookshops_with_parcels
  | bought_after_the_mailing
  | lost_after_the_mailing
  | double_short_of_a_later_purchase
  | refund_of_a_begun_purchase
  | canceled_move
  | move_before_one_in_effect
  | move_on_the_date_of_another
  | pause_before_a_past_one
  | pause_that_shortens_a_past_one
  | delay_that_moves_others
  | closing_undone
  | back_issue_out_of_order
  | back_double_for_one_issue
  | back_issue_with_a_card
  | back_issue_to_a_bookshop
  | back_issue_while_a_copy_is_lost
  | older_replacement_from_an_empty_shelf
  | correction_before_a_card
  | correction_after_a_card
  | correction_that_reopens
  | correction_that_uses_up

fn cases_in_mailing(model: Model, date: Date) -> List<(HardCase, Bool)> {
  papers = expected_papers(model, date)
  parcels = papers.parcels
  plan = Plan { ..model.plans[model.closed], date }
  present = model.members.filter(member => not member.is_paused(date))
  homes = parcels.filter(parcel => not parcel.is_seasonal)
  [
    (:replacement_alone_in_season, parcels.any(it => it.credits == 0 and it.is_seasonal)),
    (:two_replacements, parcels.any(it => it.replacements.size > 1)),
    (:parcel_after_a_move, homes.any(it => it.to != model.members[it.reader].first_home)),
    (
      :double_for_one_issue,
      model.plans[model.closed].is_double and parcels.any(it => it.credits == 1),
    ),
    (:note_for_two_readers, papers.notes.any(note => note.parcels.size > 1)),
    (:mailed_on_last_day_of_pause, papers.paused.any(id => model.members[id].pause?.until == date)),
    (
      :mailed_in_an_earlier_pause,
      papers.paused.any(id => model.members[id].days_away.any(days => days.has(date))),
    ),
    (
      :two_bookshops_with_parcels,
      Set.of(parcels.map(it => it.to).filter(to => to is :pickup(_))).size > 1,
    ),
    (
      :bought_after_the_mailing,
      present.any(it => (it.tickets.first()?.bought_on else date) > date),
    ),
    (
      :lost_after_the_mailing,
      present.any(it => it.copies.count((_, fate) => fate == :lost) > it.losses_for(plan).size),
    ),
    (
      :double_short_of_a_later_purchase,
      plan.is_double and parcels.any(it => it.credits == 1 and it.owed_after > 0),
    ),
  ]
}

fn cases_in_back_issue(model: Model, parcel: Parcel) -> List<(HardCase, Bool)> {
  copies = model.members[parcel.reader].copies
  [
    (:back_issue_out_of_order, copies.any((issue, _) => issue > parcel.issue)),
    (:back_double_for_one_issue, model.plans[parcel.issue].is_double and parcel.credits == 1),
    (:back_issue_with_a_card, not parcel.gift_cards.is_empty()),
    (:back_issue_to_a_bookshop, parcel.to is :pickup(_)),
    (:back_issue_while_a_copy_is_lost, copies.any((_, fate) => fate == :lost)),
  ]
}

fn cases_in(before: Model, change: Change, after: Model, today: Date) -> List<(HardCase, Bool)> {
  if expected_sending(before, change, today)?.parcel is some(parcel) and parcel.credits > 0 {
    return cases_in_back_issue(before, parcel)
  }

  match change {
    :person(_, :mark_copy(issue, :legacy_replaced)) => [
      (:older_replacement_from_an_empty_shelf, before.on_shelf(issue) == 0),
    ]
    :mail_issue(_, date) => cases_in_mailing(before, date)
    :person(id, :add_move(move)) => [
      (
        :move_before_one_in_effect,
        before.members[id].moves.any((from, _) => move.from < from <= today),
      ),
      (:move_on_the_date_of_another, before.members[id].moves.has(move.from)),
    ]
    :person(id, :add_pause(pause)) => {
      (was, now) = (before.members[id], after.members[id])
      day_after = pause.until?.plus_days(1) else return []
      [
        (:pause_before_a_past_one, now.days_away.any(days => days.any(date => date >= day_after))),
        (
          :pause_that_shortens_a_past_one,
          day_after < today and was.is_paused(day_after) and not now.is_paused(day_after),
        ),
      ]
    }
    :person(_, :cancel_move(_)) => [(:canceled_move, true)]
    :person(id, :refund(purchase)) => {
      refunded = before.members[id].tickets.filter(ticket => ticket.purchase == purchase)
      [(:refund_of_a_begun_purchase, refunded[0].card is none)]
    }
    :person(id, :correct(purchase, from, to)) => {
      receipt = before.members[id].receipts[purchase]
      is_gift = receipt.ticket.payer != id
      [
        (:correction_before_a_card, is_gift and receipt.spent == 0),
        (:correction_after_a_card, is_gift and receipt.spent > 0),
        (:correction_that_reopens, receipt.spent == from),
        (:correction_that_uses_up, receipt.spent == to),
      ]
    }
    :reschedule_issue(id, _) => [
      (:delay_that_moves_others, before.plans[id + 1..] != after.plans[id + 1..]),
    ]
    else => []
  }
}

test "forty histories meet each hard case and each refusal three times" {
  var met = List<HardCase>(), refusals = List<Refusal>()
  for seed in 0..40 {
    var publisher = Publisher(seed), model = Model {}, earlier = List<Model>()
    for _ in 0..history_length {
      for _ in 0..publisher.regrets() {
        undone = replace(edit model, earlier.pop() else break)
        if undone.closed > model.closed { met.push(:closing_undone) }
      }

      change = publisher.next_change(model)
      next = model.after(change, publisher.today) catch refusal {
        refusals.push(refusal)
        continue
      }

      for (case, is_met) in cases_in(model, change, next, publisher.today) {
        if is_met { met.push(case) }
      }

      earlier.push(replace(edit model, next))
    }
  }

  expect HardCase.all.filter(case => met.count(it => it == case) < 3) == []

  // schedule.tests tries the end of the calendar, and screens/settings.tests a damaged register.
  expect Refusal.all.filter(refusal => refusals.count(it => it == refusal) < 3)
    == [:date_too_late, :unreadable]
}
