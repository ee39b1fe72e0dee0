// An issue's cover, date and print run.
import locale
import ../rules/ids { IssueId }
import ../rules/mailing { Mailing }
import ../store
import ../wording
import ./cover { Cover }
import ./issue_actions { IssueActions }
import ./sums { PrintRunSum }

pub view IssueHeader(mailing: Mailing) {
  id = mailing.issue
  schedule = store.register.schedule
  issue = schedule.issues.get(id) else return
  reprints = mailing.reprints()
    .map(((back_issue, count)) => "{wording.copies(count)} of {schedule.label(back_issue)}")

  <div class="issue-header">
    <Cover id={id}/>
    <hgroup>
      <p class="kicker">
        if id < schedule.closed {
          "Closed"
        } else if id == schedule.closed {
          "Next issue"
        } else {
          "Planned"
        }
        if issue.is_double { " · Double number" }
      </p>
      <h1>{wording.issue_heading(schedule, id)}</h1>
      <p class="timing">{wording.timing(schedule, mailing, store.today)}</p>
    </hgroup>
    <div class="details">
      <PrintRunSum run={mailing.print_run()}/>
      <div class="muted">
        if not reprints.is_empty() { <p>"To replace: {locale.list(reprints)}."</p> }
        if id >= schedule.closed { <p>{outlook(id)}</p> }
      </div>
      <IssueActions id={id}/>
    </div>
  </div>
}

// What a planned issue leaves for next time.
fn outlook(id: IssueId) -> Text {
  used = store.upcoming.sum(it => if it.issue <= id {
    it.parcels.sum(parcel => parcel.credits)
  } else {
    0
  })

  owed = wording.issues(store.register.people.sum(person => person.account.owed()) - used)
  following = store.mailing_of(id + 1) else return "This issue leaves {owed} owed."
  copies = wording.copies(following.print_run().total())
  "This issue leaves {owed} owed, and {store.register.schedule.label(id + 1)} will need {copies}."
}
