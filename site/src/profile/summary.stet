// Where a reader's subscription stands, and what comes next.
import ../parts/stamps { Stamps }
import ../parts/sums { Balance }
import ../rules/ids { PersonId }
import ../rules/person { Person }
import ../rules/sending
import ../store
import ../wording

pub view Summary(id: PersonId, person: Person) {
  account = person.account
  back_issues = sending.back_issues_to(store.register.sendings, id).map(it => it.parcel.issue)

  <div class="card summary">
    <Balance bought={account.bought()} fulfilled={account.fulfilled()} owed={account.owed()}/>
    <Stamps reader={id} since={back_issues.min()}/>
    <div class="next-copy">
      <p>{next_copy(id, account.owed())}</p>
      for issue in account.lost_issues() {
        <p class="danger">
          "A replacement of {store.register.schedule.label(issue)} is owed too, and goes in their next parcel."
        </p>
      }
    </div>
  </div>
  if person.pauses.latest_from(store.today) is some(pause) {
    <div class="alert warning row">
      <span>"Paused {wording.pause_dates(pause)}."</span>
      <button class="small end" on.click={store.attempt(:person(id, :end_pause))}>
        "End the pause"
      </button>
    </div>
  }
}

fn next_copy(id: PersonId, owed: Int) -> Text {
  for mailing in store.upcoming {
    if mailing.parcel_for(id) is some(parcel) and parcel.has_new_issue() {
      issue = store.register.schedule.label(mailing.issue)
      place = wording.place(parcel.to, mailing.shops)
      return "Next is {issue}, to {place}. That leaves {wording.issues(parcel.owed_after)} owed."
    }
  }

  if owed > 0 {
    "Their next copy is of an issue that isn't planned yet."
  } else {
    "No issues are left to send."
  }
}
