// The form for a subscription, a renewal or a gift.
import ../rules/ids { IssueId, PersonId }
import ../store
import ../wording
import ./drafts { OrderDraft }
import ./forms { FormDialog }
import ./person_fields { Namesake }
import ./person_picker { PersonPicker }

// Without a reader, it's for a gift, and asks whom that's for.
pub view OrderForm(reader: PersonId?) {
  var draft = OrderDraft { fixed_reader: reader, is_gift: reader is none }

  // A ticked issue stays on the form even if it can no longer be sent, so that saving says why.
  var ticked: IssueId? = none
  live starter = @ticked else offer_for(@draft)

  fn save() {
    forms.save_draft(() => {
      order = @draft.finish(store.register.people)
      if @ticked is some(issue) { :buy_and_send(order, issue) } else { :buy(order) }
    })
  }

  title = reader.map(id => "Issues for {store.register.name_of(id)}") else "A gift"
  recipient = if reader is none { @draft.reader.picked } else { reader }

  <FormDialog title={title} button="Save" on.save={save()}>
    if reader is none {
      <PersonPicker label="For" choice={edit @draft.reader} readers_only={true}/>
    }
    <label>"Number of issues" <input inputmode="numeric" value={edit @draft.issues}/></label>
    if reader is not none {
      <label><input type="checkbox" checked={edit @draft.is_gift}/>"It's a gift"</label>
    }
    if @draft.is_gift {
      <PersonPicker label="From" choice={edit @draft.giver}/>
      if @draft.giver.namesake(store.register.people) is some(id) {
        <Namesake id={id} is_someone_else={edit @draft.giver.is_someone_else}/>
      }
      if @draft.has_new_giver(store.register.people) {
        <label>"New giver's email" <input type="email" value={edit @draft.giver_email}/></label>
      }
      <label>"Message for the card" <input dir="auto" value={edit @draft.message}/></label>
    }
    if @starter is some(issue) {
      <label>
        <input
          type="checkbox"
          checked={@ticked is not none}
          on.change={@ticked = if checked { issue } else { none }}
        />
        "Start with {store.register.schedule.label(issue)}"
      </label>
    }
    if recipient is some(id)
        and store.register.people.get(id) is some(person)
        and @draft.issues is some(issues) {
      owed = person.account.owed()
      if owed > 0 {
        <p class="alert">
          "This follows the {wording.issues(owed)} already owed, making {owed + issues}, with one copy of each."
        </p>
      }
    }
  </FormDialog>
}

fn offer_for(draft: OrderDraft) -> IssueId? {
  reader = draft.chosen_reader(store.register.people) catch _ { return none }
  store.register.issue_to_start_with(try reader, store.today)
}
