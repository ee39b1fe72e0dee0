// The form for the magazine's name, numbering and spare copies.
import ../rules/change { Change, Magazine }
import ../rules/schedule { FirstNumber }
import ../rules/shop { CopyCount }
import ../store
import ./drafts { Mistake }
import ./forms { FormDialog }

pub view MagazineForm() {
  var name = store.register.magazine.name
  var first_number: FirstNumber? = store.register.schedule.first_number
  var spares: CopyCount? = store.register.magazine.spares

  fn save() {
    forms.save_draft(() => {
      if @name.is_blank() { fail Mistake { message: "Enter the magazine's name." } }
      number = @first_number else fail Mistake { message: "Enter the number of the next issue." }
      :set_up(Magazine { name: @name.trim(), spares: @spares else 0 }, number)
    })
  }

  <FormDialog title="The magazine" button="Save" on.save={save()}>
    <label>"Name" <input dir="auto" value={edit @name}/></label>
    if store.register.schedule.closed == 0 {
      <label>
        "Number of the next issue" <input inputmode="numeric" value={edit @first_number}/>
      </label>
    }
    <label>
      "Spare copies in each print run" <input inputmode="numeric" value={edit @spares}/>
    </label>
  </FormDialog>
}
