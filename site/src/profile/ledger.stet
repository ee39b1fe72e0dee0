// What someone has bought, been sent and given.
import locale
import time { Date }
import ../forms/forms
import ../rules/account { Account, Delivery, Fate, Purchase }
import ../rules/change { CopyNews }
import ../rules/gifts
import ../rules/ids { IssueId, PersonId }
import ../rules/parcel { Parcel }
import ../rules/sending
import ../store
import ../wording

pub view Purchases(id: PersonId, account: Account) {
  <section class="purchases">
    <h2>"Subscriptions and gifts"</h2>
    if account.purchases.is_empty() { <p class="muted">"Nothing has been bought yet."</p> }
    <ul class="list">
      for position, purchase in account.purchases key position {
        <li>
          <div>
            <b>{wording.issues(purchase.issues_before_refund())}</b>
            if purchase.payer != id {
              ", a gift from "
              <a href="/people/{purchase.payer}">{store.register.name_of(purchase.payer)}</a>
            }
            if not purchase.message.is_empty() { <small dir="auto">"“{purchase.message}”"</small> }
            <small class="progress">{progress(purchase)}</small>
          </div>
          if purchase.left > 0 {
            <button class="small" on.click={store.attempt(:person(id, :refund(position)))}>
              "Refund {purchase.left}"
            </button>
          }
          <button
            class="small"
            aria-label="Correct {wording.purchase(store.register, id, position)}"
            on.click={forms.open(:correction(id, position))}
          >
            "Correct"
          </button>
        </li>
      }
    </ul>
  </section>
}

fn progress(purchase: Purchase) -> Text {
  state = if purchase.refunded > 0 {
    "{purchase.refunded} refunded"
  } else if purchase.left == 0 {
    "all sent"
  } else {
    "{purchase.left} left"
  }

  "{locale.date(purchase.date)} · {state}"
}

pub view Deliveries(id: PersonId, account: Account) {
  <section class="deliveries">
    <h2>"Copies sent"</h2>
    if account.deliveries.is_empty() { <p class="muted">"No copy has been sent yet."</p> }
    <ul class="list">
      for delivery in account.deliveries.reversed() key delivery.issue {
        <DeliveryRow id={id} delivery={delivery}/>
      }
    </ul>
  </section>
}

view DeliveryRow(id: PersonId, delivery: Delivery) {
  fn mark(news: CopyNews) { store.attempt(:person(id, :mark_copy(delivery.issue, news))) }

  label = store.register.schedule.label(delivery.issue)

  <li>
    <div>
      <a href="/issues/{delivery.issue}">
        {wording.issue_heading(store.register.schedule, delivery.issue)}
      </a>
      <Journey id={id} issue={delivery.issue}/>
    </div>
    <span class="row">
      if delivery.fate == :lost {
        <span class="badge danger">"Replacement owed"</span>
        <button class="small" aria-label="{label} turned up" on.click={mark(:turned_up)}>
          "Turned up"
        </button>
        <button
          class="small"
          aria-label="{label} replaced from spares"
          on.click={store.attempt(:replace_from_spares(id, delivery.issue))}
        >
          "Replaced from spares"
        </button>
      } else {
        if delivery.fate == :replaced { <span class="badge">"Lost and replaced"</span> }
        <button class="small" aria-label="Record {label} as lost" on.click={mark(:lost)}>
          "Record as lost"
        </button>
      }
    </span>
  </li>
}

view Journey(id: PersonId, issue: IssueId) {
  register = store.register
  back_issues = sending.back_issues_to(register.sendings, id)

  if back_issues.first_where(it => it.parcel.issue == issue) is some(sent) {
    place = sent.shop?.name else wording.place(sent.parcel.to, register.shops)
    <small>
      "{journey(sent.date, place, sent.parcel)} · "
      <a href="/issues/sent/{sent.date}">"from the shelf"</a>
    </small>
  } else if register.mailings.get(issue) is some(mailing)
      and mailing.parcel_for(id) is some(parcel) {
    <small>{journey(mailing.date, wording.place(parcel.to, mailing.shops), parcel)}</small>
  }
}

fn journey(date: Date, place: Str, parcel: Parcel) -> Text {
  "{locale.date(date)} · {place} · used {wording.cost(parcel, store.register.schedule)}"
}

pub view GiftsGiven(id: PersonId) {
  live by_giver = gifts.by_giver(store.register.people)

  given = @by_giver.get(id) else return

  <section class="gifts">
    <h2>"Gifts given"</h2>
    <ul class="list">
      for i, gift in given key i {
        <li>
          <div>
            <b>{wording.issues(gift.purchase.issues_before_refund())}</b>
            " for "
            <a href="/people/{gift.reader}">{store.register.name_of(gift.reader)}</a>
            <small class="progress">{progress(gift.purchase)}</small>
          </div>
        </li>
      }
    </ul>
  </section>
}
