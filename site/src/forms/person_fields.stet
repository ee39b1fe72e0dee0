// The groups of fields that the forms about people share.
import ../rules/ids { PersonId }
import ../rules/whereabouts { Method }
import ../store
import ./drafts { ContactDraft, DestinationDraft }
import ./forms

pub view ContactFields(edit draft: ContactDraft, old_name: Str = "") {
  <label>
    "Name" <input dir="auto" value={edit @draft.name} on.input={@draft.is_someone_else = false}/>
  </label>
  if @draft.namesake(store.register.people, old_name) is some(id) {
    <Namesake id={id} is_someone_else={edit @draft.is_someone_else}/>
  }
  <div class="pair">
    <label>"Email" <input type="email" value={edit @draft.email}/></label>
    <label>"Phone" <input type="tel" value={edit @draft.phone}/></label>
  </div>
}

pub view Namesake(id: PersonId, edit is_someone_else: Bool) {
  <div class="alert warning stack">
    <p>
      <a href="/people/{id}" on.click={forms.close()}>{store.register.name_of(id)}</a>
      " is already in the register."
    </p>
    <label><input type="checkbox" checked={edit @is_someone_else}/>"This is someone else"</label>
  </div>
}

pub view DestinationFields(edit draft: DestinationDraft) {
  <label>
    "Delivery method"
    <select value={edit @draft.method}>
      for method in Method.all { <option value={method.name}>{method.label}</option> }
    </select>
  </label>
  if @draft.method == :pickup {
    <label>
      "Bookshop"
      <select value={edit @draft.shop}>
        <option value="">"Choose one"</option>
        for id, shop in store.register.shops if not shop.is_retired key id {
          <option value="{id}">{shop.name}</option>
        }
      </select>
      if store.register.shops.all(shop => shop.is_retired) {
        <small>"Add one under Bookshops first."</small>
      }
    </label>
  } else {
    <label>"Street and building" <input dir="auto" value={edit @draft.street}/></label>
    <div class="pair">
      <label>
        if @draft.method == :airmail { "Town and postcode" } else { "Town or district" }
        <input dir="auto" value={edit @draft.town}/>
      </label>
      if @draft.method == :airmail {
        <label>"Country" <input dir="auto" value={edit @draft.country}/></label>
      }
    </div>
  }
}
