// The days on which copies left the shelf, and each one's paperwork.
import browser
import locale
import time { Date }
import ../paperwork/packing { Labels, PackingLists }
import ../paperwork/paper_tabs { Paper, PaperTabs }
import ../paperwork/renewals { RenewalNotes }
import ../paperwork/slips
import ../rules/mailing { PackingList }
import ../rules/sending
import ../store
import ../wording
import ./layout { Layout, NotFound, Title }

pub view SentToday() {
  live copies = store.register.sendings.count(it => it.date == store.today)

  if @copies > 0 {
    <div class="alert row sent-today">
      <span>"{wording.copies(@copies)} left the shelf today."</span>
      <a class="button small end" href="/issues/sent/{store.today}">"Today's lists and labels"</a>
    </div>
  }
}

pub view ShelfDays() {
  live days = sending.days(store.register.sendings)

  <section class="shelf-days">
    <h2>"Sent from the shelf"</h2>
    if @days.is_empty() {
      <p class="muted">"Back issues and replacements from spares are listed here, by day."</p>
    }
    <ul class="list">
      for day in @days {
        <li>
          <div><a href="/issues/sent/{day.date}">{locale.date(day.date, :long)}</a></div>
          <span class="muted">{wording.copies(day.copies)}</span>
        </li>
      }
    </ul>
  </section>
}

view ShelfDayScreen(date: Date, edit paper: Paper = :lists) at "/issues/sent/{date}" in Layout {
  live lists = sending.packing_lists(store.register.sendings, date)

  if @lists.is_empty() {
    <NotFound/>
  } else {
    <Title text="Sent on {locale.date(date, :long)}"/>
    <hgroup class.screen-only={@paper != :lists}>
      <h1>"Sent on {locale.date(date, :long)}"</h1>
      <p>"{wording.copies(@lists.sum(list => list.copies()))} from the shelf"</p>
    </hgroup>
    <PaperTabs paper={edit @paper} on.download={download(@lists, date)}>
      view sheets(is_whole) {
        match @paper {
          :lists => <PackingLists lists={@lists} is_whole={is_whole}/>
          :labels => <Labels lists={@lists} boxed={none}/>
          :notes => <RenewalNotes
            notes={sending.renewal_notes(store.register.sendings, date)}
            if_none="These copies bring no renewal note."
          />
        }
      }
    </PaperTabs>
  }
}

fn download(lists: [PackingList], date: Date) {
  sheet = slips.spreadsheet(store.register, lists, none)
  Files.download(File([sheet], "packing-lists-{date}.csv"))
}
