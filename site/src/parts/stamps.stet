// A reader's subscription as a row of stamps, with one for each issue.
import ../rules/ids { PersonId }
import ../rules/standing { Stamp, Status }
import ../store
import ../wording

pub view Stamps(reader: PersonId) {
  person = store.register.people.get(reader) else return
  schedule = store.register.schedule
  beyond = standing.owed_after(reader, person, store.near_future)

  <span class="stamps">
    for mailing in store.nearby key mailing.issue {
      stamp = standing.stamp(reader, person, mailing)
      meaning = "{schedule.label(mailing.issue)}: {stamp.label}"
      <span
        class="stamp"
        class.double={schedule.issues.get(mailing.issue)?.is_double == true}
        class.next={mailing.issue == schedule.closed}
        data-stamp={stamp}
        data-tip={meaning}
        role="img"
        aria-label={meaning}
      >
        {schedule.numbers(mailing.issue)}
      </span>
    }
    if beyond > 0 {
      <span class="beyond" data-tip="{wording.issues(beyond)} owed after these">"+{beyond}"</span>
    }
  </span>
}

pub view StampLegend() {
  <ul class="legend" aria-label="What the stamps mean">
    for stamp in Stamp.all if stamp != :blank {
      <li><span class="stamp" data-stamp={stamp}></span>{stamp.label}</li>
    }
  </ul>
}

pub view StatusBadge(status: Status) {
  <span
    class="badge"
    class.success={status == :active}
    class.warning={status == :last_issue}
    class.danger={status == :lapsed}
  >
    {status.label}
  </span>
}
