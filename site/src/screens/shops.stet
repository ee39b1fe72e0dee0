// The bookshops that hold copies for readers, and sell some more.
import icons { Icon }
import ../forms/forms
import ../rules/ids { ShopId }
import ../rules/shop { Shop }
import ../store
import ./layout { Layout, Title }

view Shops() at "/bookshops" in Layout {
  <Title text="Bookshops"/>
  <header>
    <hgroup>
      <h1>"Bookshops"</h1>
      <p>"Each gets one box, with its readers' copies and those that it sells."</p>
    </hgroup>
    <button class="primary" on.click={forms.open(:shop(none))}>
      <Icon name={icons.plus}/>"Add a bookshop"
    </button>
  </header>
  if store.register.shops.is_empty() {
    <p class="empty">"Add a bookshop, and readers can pick up their copies there."</p>
  }
  <div class="shops">
    for id, shop in store.register.shops key id { <ShopCard id={id} shop={shop}/> }
  </div>
}

view ShopCard(id: ShopId, shop: Shop) {
  <article class="card stack" class.retired={shop.is_retired}>
    <hgroup>
      <h2 dir="auto">{shop.name}</h2>
      <p dir="auto">{shop.address}</p>
    </hgroup>
    if shop.is_retired {
      <p class="box">"No longer supplied"</p>
    } else if store.upcoming.first() is some(next) {
      held = next.parcels.filter(parcel => parcel.to == :pickup(id)).sum(parcel => parcel.copies())
      <p class="box">
        "With {store.register.schedule.label(next.issue)}: {held} to hold, {shop.sale_copies} to sell"
      </p>
    }
    <ul aria-label="Readers who pick up at {shop.name}">
      for reader, person in store.register.people if person.relies_on(id, store.today) key reader {
        <li><a href="/people/{reader}">{person.contact.name}</a></li>
      }
    </ul>
    <div class="row">
      <button class="small" aria-label="Edit {shop.name}" on.click={forms.open(:shop(id))}>
        "Edit"
      </button>
    </div>
  </article>
}
