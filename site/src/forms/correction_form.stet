// The form that corrects the number of issues in a purchase.
import locale
import ../rules/account { IssueCount }
import ../rules/ids { PersonId }
import ../store
import ../wording
import ./forms { FormDialog }

const not_a_count = "Enter a whole number of issues, from 1 to 99."

pub view CorrectionForm(reader: PersonId, position: Size) {
  var issues: IssueCount? = present_number(reader, position)

  fn save() {
    to = @issues else return forms.complain(not_a_count)
    from = present_number(reader, position)
    if to == from and preview(reader, position, to) is :owed(_) { return forms.close() }
    forms.save(:person(reader, :correct(position, from, to)))
  }

  person = store.register.people.get(reader) else return
  purchase = person.account.purchases.get(position) else return

  <FormDialog
    title="Correct {wording.purchase(store.register, reader, position)}"
    button="Save"
    on.save={save()}
  >
    <p class="muted">
      "{wording.issues(present_number(reader, position))}, dated {locale.date(purchase.date, :long)}, with {purchase.used()} used so far."
    </p>
    <label>"Issues really bought" <input inputmode="numeric" value={edit @issues}/></label>
    match preview(reader, position, @issues) {
      :owed(owed) => <p class="alert" role="status">
        "{person.contact.name} will be owed {wording.issues(owed)}."
      </p>
      // After a save has been refused, the dialog gives the reason itself.
      :refused(reason) => if reason != forms.problem {
        <p class="alert warning" role="status">{reason}</p>
      }
    }
  </FormDialog>
}

fn present_number(reader: PersonId, position: Size) -> IssueCount {
  purchase = store.register.people[reader].account.purchases[position]
  purchase.issues + purchase.refunded
}

type Preview = owed(Int) | refused(reason: Text)

// The same number is never recorded, but it isn't a mistake.
fn preview(reader: PersonId, position: Size, typed: IssueCount?) -> Preview {
  to = typed else return :refused(not_a_count)
  var corrected = copy store.register.people[reader].account
  corrected.correct(position, present_number(reader, position), to) catch refusal {
    if refusal != :same_number { return :refused(refusal.message) }
  }

  :owed(corrected.owed())
}
