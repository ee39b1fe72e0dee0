// The form that corrects the number of issues in a purchase.
import locale
import ../rules/account { IssueCount }
import ../rules/ids { PersonId }
import ../store
import ../wording
import ./drafts { Mistake }
import ./forms { Forewarning, FormDialog, Preview }

pub view CorrectionForm(reader: PersonId, position: Size) {
  var issues: IssueCount? = present_number(reader, position)

  fn save() {
    from = present_number(reader, position)
    if @issues == from and preview(reader, position, from) is :accepted(_) { return forms.close() }
    forms.save_draft(() => :person(reader, :correct(position, from, typed_number(@issues))))
  }

  person = store.register.people.get(reader) else return
  purchase = person.account.purchases.get(position) else return

  <FormDialog
    title="Correct {wording.purchase(store.register, reader, position)}"
    button="Save"
    on.save={save()}
  >
    <p class="muted">
      "{wording.issues(present_number(reader, position))}, dated {locale.date(purchase.date, :long)}, with {purchase.used()} used so far."
    </p>
    <label>"Issues really bought" <input inputmode="numeric" value={edit @issues}/></label>
    match preview(reader, position, @issues) {
      :accepted(owed) => <p class="alert" role="status">
        "{person.contact.name} will be owed {wording.issues(owed)}."
      </p>
      :refused(reason) => <Forewarning reason={reason}/>
    }
  </FormDialog>
}

fn present_number(reader: PersonId, position: Size) -> IssueCount {
  store.register.people[reader].account.purchases[position].issues_before_refund()
}

fn typed_number(typed: IssueCount?) -> IssueCount {
  typed else fail Mistake { message: "Enter a whole number of issues, from 1 to 99." }
}

// What the reader would be owed. The same number is never recorded, but it isn't a mistake.
fn preview(reader: PersonId, position: Size, typed: IssueCount?) -> Preview<Int> {
  forms.preview(() => {
    to = typed_number(typed)
    var corrected = copy store.register.people[reader].account
    corrected.correct(position, present_number(reader, position), to) catch :same_number {}
    corrected.owed()
  })
}
