// One reader or gift giver.
import avatar { Avatar }
import icons { Icon }
import ../forms/forms
import ../profile/addresses { Addresses }
import ../profile/ledger { Deliveries, GiftsGiven, Purchases }
import ../profile/summary { Summary }
import ../rules/ids { PersonId }
import ../store
import ./layout { Layout, NotFound, Title }

view PersonScreen(id: PersonId) at "/people/{id}" in Layout {
  live found = store.register.people.get(id)

  if @found is some(person) {
    contact = person.contact
    <Title text={contact.name}/>
    <header>
      <div class="row">
        <Avatar name={contact.name}/>
        <hgroup>
          <h1 dir="auto">{contact.name}</h1>
          <p>{[contact.email, contact.phone].filter(part => not part.is_empty()).join(" · ")}</p>
        </hgroup>
      </div>
      <div class="row">
        <button class="ghost" on.click={forms.open(:contact(id))}>"Edit details"</button>
        if person.is_reader() {
          <button on.click={forms.open(:pause(id))}><Icon name={icons.pause}/>"Pause"</button>
          if store.register.schedule.closed > 0 {
            <button on.click={forms.open(:back_issue(id))}>
              <Icon name={icons.send}/>"Send a back issue"
            </button>
          }
          <button class="primary" on.click={forms.open(:order(id))}>
            <Icon name={icons.plus}/>"Add issues"
          </button>
        } else {
          <button on.click={forms.open(:move(id))}>"Make them a reader"</button>
        }
      </div>
    </header>
    if person.whereabouts is some(whereabouts) {
      <Summary id={id} person={person}/>
      <div class="columns">
        <Purchases id={id} account={person.account}/>
        <Addresses id={id} whereabouts={whereabouts}/>
      </div>
      <Deliveries id={id} account={person.account}/>
    }
    <GiftsGiven id={id}/>
  } else {
    <NotFound/>
  }
}
