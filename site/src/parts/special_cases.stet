// The readers for whom a mailing isn't an ordinary one.
import ../rules/account { Span }
import ../rules/ids { PersonId }
import ../rules/mailing { Mailing }
import ../rules/parcel { Parcel }
import ../store

const most_names = 6

table Case     | heading: Str {
  on_the_house | "A double number for their last issue"
  last_copy    | "Getting their last copy"
  gift_begins  | "Starting on a gift"
  replacement  | "Getting a lost copy replaced"
  seasonal     | "At a seasonal address"
  paused       | "Paused, and keeping their issues"
}

fn readers_in(mailing: Mailing, span: Span, case: Case) -> List<PersonId> {
  match case {
    :on_the_house => readers_where(mailing, parcel => parcel.is_on_the_house(span))
    :last_copy =>
      readers_where(mailing, parcel => parcel.has_new_issue() and parcel.owed_after == 0)
    :gift_begins => readers_where(mailing, parcel => not parcel.gift_cards.is_empty())
    :replacement => readers_where(mailing, parcel => not parcel.replacements.is_empty())
    :seasonal => readers_where(mailing, parcel => parcel.is_seasonal)
    :paused => mailing.paused
  }
}

fn readers_where(mailing: Mailing, is_wanted: fn(Parcel) -> Bool) -> List<PersonId> {
  mailing.parcels.filter(is_wanted).map(parcel => parcel.reader)
}

pub view SpecialCases(mailing: Mailing) {
  issue = store.register.schedule.issues.get(mailing.issue) else return

  <dl class="cases">
    for case in Case.all {
      readers = readers_in(mailing, issue.span(), case)
      if readers.is_empty() { continue }
      <div data-case={case}>
        <dt>{case.heading}</dt>
        <dd>
          for i, id in readers[..min(most_names, readers.size)] key id {
            if i > 0 { ", " }
            <a href="/people/{id}">{store.register.name_of(id)}</a>
          }
          if readers.size > most_names { " and {readers.size - most_names} more" }
        </dd>
      </div>
    }
  </dl>
}
