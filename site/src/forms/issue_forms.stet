// The forms that plan, rename, delay and close an issue.
import locale
import router
import ../parts/sums { PrintRunSum }
import ../rules/change { Change }
import ../rules/forecast { Effect }
import ../rules/ids { IssueId }
import ../rules/shop { Shop }
import ../store
import ../wording
import ./date_field { DateField }
import ./forms { FormDialog }

pub view PlanForm() {
  var title = ""
  var date =
    max(store.register.schedule.issues.last()?.date else store.today, store.today).plus_months(3)

  schedule = store.register.schedule

  <FormDialog
    title="Plan {schedule.label(schedule.issues.size)}"
    button="Add to the plan"
    on.save={forms.save(:plan_issue(@title.trim(), @date else return))}
  >
    <label>"Title, if it has one" <input dir="auto" value={edit @title}/></label>
    <DateField label="Expected date" date={edit @date}/>
  </FormDialog>
}

pub view RetitleForm(id: IssueId) {
  var title = store.register.schedule.issues[id].title

  <FormDialog
    title="Rename {store.register.schedule.label(id)}"
    button="Save"
    on.save={forms.save(:retitle_issue(id, @title.trim()))}
  >
    <label>"Title" <input dir="auto" value={edit @title}/></label>
  </FormDialog>
}

pub view RescheduleForm(id: IssueId) {
  var date = store.mailing_of(id)?.date

  <FormDialog
    title="Reschedule {store.register.schedule.label(id)}"
    button="Save"
    on.save={forms.save(:reschedule_issue(id, @date else return))}
  >
    <p class="muted">
      "A delay costs nobody an issue. If it overtakes the following issue, the later ones slip too."
    </p>
    <DateField label="Expected date" date={edit @date}/>
    if @date is some(day) {
      <Consequences id={id} change={:reschedule_issue(id, day)}/>
    }
  </FormDialog>
}

pub view CloseForm(id: IssueId) {
  var date = store.mailing_of(id)?.date

  <FormDialog
    title="Close {store.register.schedule.label(id)}"
    button="Close the issue"
    on.save={if forms.save(:mail_issue(id, @date else return)) { router.push("/issues/{id}") }}
  >
    <p class="muted">
      "This takes the issue off what its readers are owed, and fixes its packing lists and renewal notes. "
      "The date is the day that the parcels go. It decides who is paused, which address each copy goes to, and which purchases and lost copies count."
    </p>
    <DateField label="Mailing date" date={edit @date}/>
    if @date is some(day) { <Consequences id={id} change={:mail_issue(id, day)}/> }
  </FormDialog>
}

// What would be different about the issue's mailing after this change.
view Consequences(id: IssueId, change: Change) {
  live moved = forecast.if_changed(store.register, change, id, store.today)

  before = store.mailing_of(id) else return
  after = @moved else return

  <PrintRunSum run={after.print_run()}/>
  <ul class="effects">
    for i, (reader, effect) in forecast.effects(store.register.people, before, after) key i {
      <li>{tell_effect(store.register.name_of(reader), effect, after.shops)}</li>
    }
  </ul>
}

fn tell_effect(name: Str, effect: Effect, shops: [Shop]) -> Text {
  match effect {
    :joins => "{name} isn't paused then, and joins the mailing."
    :sits_out => "{name} is paused then, and sits this one out."
    :redirected(to) => "{name}'s copy goes to {wording.place(to, shops)} instead."
    :bought_later(day) => {
      reason = "their next issue was bought later, on {locale.date(day)}"
      "{name}'s copy is left out, and they aren't charged: {reason}."
    }
    :lost_later(issue, day) => {
      replacement = "{name}'s replacement of {store.register.schedule.label(issue)}"
      reason = "the loss was recorded later, on {locale.date(day)}"
      "{replacement} is left out, and waits for the next parcel: {reason}."
    }
  }
}
