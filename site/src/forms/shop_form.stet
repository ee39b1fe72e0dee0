// The form that adds a bookshop, or changes the one with this id.
import ../rules/ids { ShopId }
import ../rules/shop { CopyCount, Shop }
import ../store
import ./drafts { Mistake }
import ./forms { FormDialog }

pub view ShopForm(id: ShopId?) {
  var draft = id.map(known => store.register.shops[known]) else Shop { name: "", address: "" }
  var sale_copies: CopyCount? = @draft.sale_copies

  fn save() {
    forms.save_draft(() => {
      if @draft.name.is_blank() { fail Mistake { message: "Enter the bookshop's name." } }
      shop = Shop {
        ..@draft,
        name: @draft.name.trim(),
        address: @draft.address.trim(),
        sale_copies: @sale_copies else 0,
      }

      if id is some(known) { :edit_shop(known, shop) } else { :add_shop(shop) }
    })
  }

  <FormDialog
    title={if id is none { "New bookshop" } else { "Edit the bookshop" }}
    button="Save"
    on.save={save()}
  >
    <label>"Name" <input dir="auto" value={edit @draft.name}/></label>
    <label>"Address" <input dir="auto" value={edit @draft.address}/></label>
    <label>
      "Copies of each issue to sell" <input inputmode="numeric" value={edit @sale_copies}/>
    </label>
    if id is not none {
      <label>
        <input type="checkbox" checked={edit @draft.is_retired}/>"We no longer supply this shop"
      </label>
    }
  </FormDialog>
}
