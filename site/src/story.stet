// Tells each change as a sentence, for the daybook and for the toast that offers to undo it.
import locale
import ./rules/change { Change, Order, PersonChange }
import ./rules/ids { IssueId, PersonId }
import ./rules/register { Register }
import ./wording

// The register has to be one in which the change has been made.
pub fn tell(register: Register, change: Change) -> Text {
  schedule = register.schedule
  match change {
    :set_up(magazine, first) =>
      "Set up {magazine.name} from No. {first}, with {magazine.spares} spare in each print run."
    :add_reader(contact, _) => "Added {contact.name} as a reader."
    :person(id, person_change) => tell_about(register, id, person_change)
    :buy(order) => "{tell_order(register, order)}."
    :buy_and_send(order, issue) =>
      "{tell_order(register, order)}, starting with {schedule.label(issue)}."
    :add_shop(shop) => "Added the bookshop {shop.name}."
    :edit_shop(_, shop) if shop.is_retired => "Stopped supplying {shop.name}."
    :edit_shop(_, shop) => "Updated {shop.name}, which takes {shop.sale_copies} to sell."
    :plan_issue(title, date) if title.is_empty() => "Planned an issue for {locale.date(date)}."
    :plan_issue(title, date) => "Planned “{title}” for {locale.date(date)}."
    :retitle_issue(id, title) => "Renamed {schedule.label(id)} “{title}”."
    :reschedule_issue(id, date) => "Moved {schedule.label(id)} to {locale.date(date)}."
    :set_double(id, true) => "Declared No. {schedule.number(id)} a double number."
    :set_double(id, false) => "Made No. {schedule.number(id)} a single number again."
    :drop_issue(id) => "Dropped No. {schedule.number(id)} from the plan."
    :mail_issue(id, _) | :legacy_close(id, _) => "Closed {schedule.label(id)}, with a print run of {register.mailings[id].print_run().total()}."
    :count_shelf(id, copies) =>
      "Counted {wording.copies(copies)} of {schedule.label(id)} on the shelf."
    :send_back_issue(reader, issue) =>
      "Sent {schedule.label(issue)} to {register.name_of(reader)} from the shelf."
    :replace_from_spares(reader, issue) => tell_replacement(register, reader, issue)
  }
}

fn tell_order(register: Register, order: Order) -> Text {
  reader = register.name_of(order.reader)
  issues = wording.issues(order.issues)
  match order.payer {
    :known(id) if id == order.reader => "{reader} bought {issues}"
    :known(id) => "{register.name_of(id)} gave {reader} {issues}"
    :newcomer(giver) => "{giver.name} gave {reader} {issues}"
  }
}

fn tell_about(register: Register, id: PersonId, change: PersonChange) -> Text {
  name = register.name_of(id)
  match change {
    :set_contact(contact) => "Updated {contact.name}'s details."
    :add_move(move) | :legacy_move(move) => "From {locale.date(move.from)}, {name}'s copies go to {wording.place(move.to, register.shops)}."
    :cancel_move(_) => "Canceled {name}'s move."
    :add_season(season) =>
      "{wording.months(season)}, {name}'s copies go to {wording.place(season.to, register.shops)}."
    :remove_season(_) => "Removed a seasonal address of {name}'s."
    :add_pause(pause) | :legacy_set_pause(pause) | :legacy_pause(pause) =>
      "Paused {name} {wording.pause_dates(pause)}."
    :end_pause | :legacy_resume => "Ended {name}'s pause."
    :refund(position) => {
      purchase = register.people[id].account.purchases[position]
      "Refunded {wording.issues(purchase.refunded)} of {name}'s."
    }
    :correct(position, from, to) =>
      "Corrected {wording.purchase(register, id, position)} from {from} to {wording.issues(to)}."
    :mark_copy(issue, :lost) => "{copy_of(register, id, issue)} was lost."
    :mark_copy(issue, :turned_up) => "{copy_of(register, id, issue)} turned up."
    :mark_copy(issue, :legacy_replaced) => tell_replacement(register, id, issue)
  }
}

fn tell_replacement(register: Register, reader: PersonId, issue: IssueId) -> Text {
  "{copy_of(register, reader, issue)} was replaced from the spares."
}

fn copy_of(register: Register, reader: PersonId, issue: IssueId) -> Text {
  "{register.name_of(reader)}'s copy of {register.schedule.label(issue)}"
}
