// The forms for the copies on a closed issue's shelf.
import ../rules/ids { IssueId, PersonId }
import ../rules/parcel { Parcel }
import ../rules/shop { CopyCount }
import ../store
import ../wording
import ./drafts { Mistake }
import ./forms { Forewarning, FormDialog, Preview }

pub view CountForm(id: IssueId) {
  var copies: CopyCount? = store.register.shelves[id]

  fn save() {
    forms.save_draft(() => {
      counted = @copies else fail Mistake { message: "Enter from 0 to 99,999 copies." }
      :count_shelf(id, counted)
    })
  }

  <FormDialog title="Count {store.register.schedule.label(id)}" button="Save" on.save={save()}>
    <p class="muted">
      "Enter what's there now, after sales, returns or a reprint. The print run stays as it was."
    </p>
    <label>"Copies on the shelf" <input inputmode="numeric" value={edit @copies}/></label>
  </FormDialog>
}

fn preview(reader: PersonId, issue: IssueId) -> Preview<Parcel> {
  forms.preview(() => store.register.back_issue_for(reader, issue, store.today))
}

// The latest issue that can be sent, or else the latest that's closed.
fn first_choice(reader: PersonId) -> IssueId? {
  closed = store.register.mailings.map(mailing => mailing.issue)
  closed.last_where(issue => preview(reader, issue) is :accepted(_)) else closed.last()
}

pub view BackIssueForm(reader: PersonId) {
  var issue = first_choice(reader)

  fn save() {
    forms.save_draft(() => {
      chosen = @issue else fail Mistake { message: "No issue has been closed yet." }
      :send_back_issue(reader, chosen)
    })
  }

  <FormDialog
    title="A back issue for {store.register.name_of(reader)}"
    button="Send it"
    on.save={save()}
  >
    <label>
      "Issue"
      <select value={edit @issue}>
        for id in reverse 0..store.register.schedule.closed {
          <option value="{id}">{wording.issue_heading(store.register.schedule, id)}</option>
        }
      </select>
    </label>
    if @issue is some(id) {
      match preview(reader, id) {
        :accepted(parcel) => <CostAndAddress parcel={parcel}/>
        :refused(reason) => <Forewarning reason={reason}/>
      }
    }
  </FormDialog>
}

view CostAndAddress(parcel: Parcel) {
  register = store.register
  stock = register.shelves.get(parcel.issue) else return

  <div class="alert preview" role="status">
    <div>
      <p>
        "It uses {wording.cost(parcel, register.schedule)}, and leaves {parcel.owed_after} owed."
      </p>
      <p>"{parcel.to.method().label}: " <bdi>{wording.address(parcel.to, register.shops)}</bdi></p>
      <p>"It goes today, and leaves {wording.stock(stock - 1)}."</p>
    </div>
  </div>
}
