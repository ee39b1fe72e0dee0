// A reader's subscription as a row of stamps, with one for each issue.
import ../rules/ids { IssueId, PersonId }
import ../rules/standing { Stamp, Status }
import ../store
import ../wording

// The row begins with the issues nearby, or goes back as far as `since` if that's earlier.
pub view Stamps(reader: PersonId, since: IssueId? = none) {
  person = store.register.people.get(reader) else return
  first_nearby = store.nearby.first()?.issue else 0
  beyond = standing.owed_after(reader, person, store.near_future)

  <span class="stamps">
    for issue in (since else first_nearby)..first_nearby {
      mailing = store.register.mailings.get(issue) else continue
      <IssueStamp issue={issue} stamp={standing.stamp(reader, person, mailing)}/>
    }
    for mailing in store.nearby key mailing.issue {
      <IssueStamp issue={mailing.issue} stamp={standing.stamp(reader, person, mailing)}/>
    }
    if beyond > 0 {
      <span class="beyond" data-tip="{wording.issues(beyond)} owed after these">"+{beyond}"</span>
    }
  </span>
}

view IssueStamp(issue: IssueId, stamp: Stamp) {
  schedule = store.register.schedule
  meaning = "{schedule.label(issue)}: {stamp.label}"

  <span
    class="stamp"
    class.double={schedule.issues.get(issue)?.is_double == true}
    class.next={issue == schedule.closed}
    data-stamp={stamp}
    data-tip={meaning}
    role="img"
    aria-label={meaning}
  >
    {schedule.numbers(issue)}
  </span>
}

pub view StampLegend() {
  <ul class="legend" aria-label="What the stamps mean">
    for stamp in Stamp.all if stamp != :blank {
      <li><span class="stamp" data-stamp={stamp}></span>{stamp.label}</li>
    }
  </ul>
}

pub view StatusBadge(status: Status) {
  <span
    class="badge"
    class.success={status == :active}
    class.warning={status == :last_issue}
    class.danger={status == :lapsed}
  >
    {status.label}
  </span>
}
