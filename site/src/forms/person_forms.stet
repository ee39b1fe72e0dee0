// The forms that add a reader, and change their details, addresses and pause.
import locale
import router
import time { Date, Month }
import ../rules/forecast
import ../rules/ids { PersonId }
import ../rules/pauses { Pause }
import ../rules/whereabouts { Move, Season, Whereabouts }
import ../store
import ../wording
import ./date_field { DateField }
import ./drafts { ContactDraft, DestinationDraft }
import ./forms { FormDialog }
import ./person_fields { ContactFields, DestinationFields }

pub view ReaderForm() {
  var contact = ContactDraft {}
  var home = DestinationDraft {}

  fn save() {
    is_added =
      forms.save_draft(() => :add_reader(@contact.finish(store.register.people), @home.finish()))
    if not is_added { return }
    id = store.register.people.size - 1
    router.push("/people/{id}")
    forms.open(:order(id))
  }

  <FormDialog title="New reader" button="Add the reader" on.save={save()}>
    <ContactFields draft={edit @contact}/>
    <DestinationFields draft={edit @home}/>
  </FormDialog>
}

pub view ContactForm(id: PersonId) {
  live saved = store.register.people[id].contact
  var draft = ContactDraft { name: @saved.name, email: @saved.email, phone: @saved.phone }

  fn save() {
    forms.save_draft(() => {
      contact = @draft.finish(store.register.people, old_name: @saved.name)
      :person(id, :set_contact(contact))
    })
  }

  <FormDialog title="{@saved.name}'s details" button="Save" on.save={save()}>
    <ContactFields draft={edit @draft} old_name={@saved.name}/>
  </FormDialog>
}

pub view MoveForm(id: PersonId) {
  live whereabouts = store.register.people[id].whereabouts
  var draft = @whereabouts.map(it => DestinationDraft.of(it.home_on(store.today)))
    else DestinationDraft {}
  var from: Date? = store.today

  fn save() {
    // A giver's first address has no field for its date.
    first_day = if @whereabouts is none { store.check_the_date() } else { @from else return }
    forms.save_draft(() => :person(id, :add_move(Move { from: first_day, to: @draft.finish() })))
  }

  <FormDialog title="{store.register.name_of(id)}'s address" button="Save" on.save={save()}>
    <DestinationFields draft={edit @draft}/>
    if @whereabouts is some(known) {
      <DateField label="From" date={edit @from}/>
      if @from is some(first) { <LaterMoves id={id} whereabouts={known} from={first}/> }
      <p class="muted">
        "A move, even abroad, doesn't change what's owed. "
        if not known.seasons.is_empty() {
          "Their seasonal addresses still apply until you remove them."
        }
      </p>
    }
  </FormDialog>
}

// A move that's dated back may not change where the reader lives now, which could be a surprise.
view LaterMoves(id: PersonId, whereabouts: Whereabouts, from: Date) {
  live later = whereabouts.moves_after(from).filter(move => move.from <= store.today)

  if not @later.is_empty() {
    <div class="alert warning" role="status">
      <div>
        for move in @later key "{move.from}" {
          <p>
            "{store.register.name_of(id)}'s move to "
            <bdi>{wording.address(move.to, store.register.shops)}</bdi>
            " on {locale.date(move.from, :long)} still stands."
          </p>
        }
      </div>
    </div>
  }
}

pub view SeasonForm(id: PersonId) {
  var first: Month = 7
  var last: Month = 9
  var draft = DestinationDraft { method: :post }

  fn save() {
    forms.save_draft(() => {
      season = Season { first: @first, last: @last, to: @draft.finish() }
      :person(id, :add_season(season))
    })
  }

  <FormDialog title="Seasonal address" button="Save" on.save={save()}>
    <p class="muted">"An issue that's mailed in these months goes here, every year."</p>
    <div class="pair">
      <MonthField label="First month" month={edit @first}/>
      <MonthField label="Last month" month={edit @last}/>
    </div>
    <DestinationFields draft={edit @draft}/>
  </FormDialog>
}

view MonthField(label: Str, edit month: Month) {
  <label>
    {label}
    <select value={edit @month}>
      for number in 1..=12 {
        <option value="{number}">{locale.month_name(number)}</option>
      }
    </select>
  </label>
}

pub view PauseForm(id: PersonId) {
  live present = store.register.people[id].pauses.latest_from(store.today)
  var from: Date? = @present?.from else store.today
  var until: Date? = @present?.until
  live typed = @from.map(first => Pause { from: first, until: @until })

  fn save() { forms.save(:person(id, :add_pause(@typed else return))) }

  <FormDialog title="Pause {store.register.name_of(id)}" button="Save" on.save={save()}>
    <p class="muted">
      "Issues that are mailed during a pause are skipped, and cost nothing. "
      "Leave the last day blank to pause until further notice."
    </p>
    <div class="pair">
      <DateField label="First day" date={edit @from}/>
      <DateField label="Last day" date={edit @until} is_required={false}/>
    </div>
    if @present is some(pause) { <PauseWarning id={id} present={pause} typed={@typed}/> }
  </FormDialog>
}

view PauseWarning(id: PersonId, present: Pause, typed: Pause?) {
  live sent =
    typed.map(pause => forecast.no_longer_skipped(store.register, id, pause, store.today)) else []

  labels = @sent.map(issue => store.register.schedule.label(issue))

  <div class="alert warning" role="status">
    <div>
      <p>"Saving replaces {store.register.name_of(id)}'s pause {wording.pause_dates(present)}."</p>
      if not labels.is_empty() {
        <p>"They'd now be sent {locale.list(labels)}, which they would have skipped."</p>
      }
    </div>
  </div>
}
