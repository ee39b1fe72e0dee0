// The forms for the copies on a closed issue's shelf.
import ../rules/ids { IssueId }
import ../rules/shop { CopyCount }
import ../store
import ./forms { FormDialog }

pub view CountForm(id: IssueId) {
  var copies: CopyCount? = store.register.shelves[id]

  fn save() {
    counted = @copies else return forms.complain("Enter from 0 to 99,999 copies.")
    forms.save(:count_shelf(id, counted))
  }

  <FormDialog title="Count {store.register.schedule.label(id)}" button="Save" on.save={save()}>
    <p class="muted">
      "Enter what's there now, after sales, returns or a reprint. The print run stays as it was."
    </p>
    <label>"Copies on the shelf" <input inputmode="numeric" value={edit @copies}/></label>
  </FormDialog>
}
