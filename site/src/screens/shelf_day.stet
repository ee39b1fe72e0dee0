// The days on which copies left the shelf, and each one's paperwork.
import locale
import time { Date }
import ../paperwork/paperwork { Paper, Paperwork }
import ../rules/sending
import ../store
import ../wording
import ./layout { Layout, NotFound, Title }

pub view SentToday() {
  live copies = sending.count_on_day(store.register.sendings, store.today)

  if @copies > 0 {
    <div class="alert row sent-today">
      <span>"{wording.copies(@copies)} left the shelf today."</span>
      <a class="button small end" href="/issues/sent/{store.today}">"Today's lists and labels"</a>
    </div>
  }
}

pub view ShelfDays() {
  live days = sending.days(store.register.sendings)

  <section class="shelf-days">
    <h2>"Sent from the shelf"</h2>
    if @days.is_empty() {
      <p class="muted">"Back issues and replacements from spares are listed here, by day."</p>
    }
    <ul class="list">
      for day in @days {
        <li>
          <div><a href="/issues/sent/{day.date}">{locale.date(day.date, :long)}</a></div>
          <span class="muted">{wording.copies(day.copies)}</span>
        </li>
      }
    </ul>
  </section>
}

view ShelfDayScreen(date: Date, edit paper: Paper = :lists) at "/issues/sent/{date}" in Layout {
  live copies = sending.count_on_day(store.register.sendings, date)

  if @copies == 0 {
    <NotFound/>
  } else {
    <Title text="Sent on {locale.date(date, :long)}"/>
    <hgroup class.screen-only={@paper != :lists}>
      <h1>"Sent on {locale.date(date, :long)}"</h1>
      <p>"{wording.copies(@copies)} from the shelf"</p>
    </hgroup>
    <Paperwork batch={:shelf_day(date)} paper={edit @paper}/>
  }
}
