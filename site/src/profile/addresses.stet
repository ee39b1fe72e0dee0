// A reader's present address, coming moves and seasonal addresses.
import locale
import ../forms/forms
import ../parts/method_icon { MethodIcon }
import ../rules/ids { PersonId }
import ../rules/whereabouts { Destination, Whereabouts }
import ../store
import ../wording

pub view Addresses(id: PersonId, whereabouts: Whereabouts) {
  <section class="addresses">
    <h2>"Where copies go"</h2>
    <ul class="list">
      <AddressRow when="Usually" to={whereabouts.home_on(store.today)}/>
      for move in whereabouts.moves_after(store.today) key "{move.from}" {
        <AddressRow when="Moving on {locale.date(move.from)}" to={move.to}>
          <button class="small" on.click={store.attempt(:person(id, :cancel_move(move.from)))}>
            "Cancel the move"
          </button>
        </AddressRow>
      }
      for season in whereabouts.seasons key season.first {
        <AddressRow when={wording.months(season)} to={season.to}>
          <button class="small" on.click={store.attempt(:person(id, :remove_season(season.first)))}>
            "Remove"
          </button>
        </AddressRow>
      }
    </ul>
    <div class="row">
      <button class="small" on.click={forms.open(:move(id))}>"Change address"</button>
      <button class="small" on.click={forms.open(:season(id))}>"Add a seasonal address"</button>
    </div>
  </section>
}

view AddressRow(when: Str, to: Destination, children: view()) {
  <li>
    <MethodIcon method={to.method()}/>
    <div>
      <b>{when}</b>
      <small>"{to.method().label}: {wording.address(to, store.register.shops)}"</small>
    </div>
    children()
  </li>
}
