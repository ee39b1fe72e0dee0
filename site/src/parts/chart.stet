// A bar for each issue, of the copies that went to readers or are promised to them.
import locale
import ../rules/mailing { Mailing }
import ../store

fn readers_of(mailing: Mailing) -> Int {
  mailing.print_run().readers + store.register.sendings.count(
    it => it.parcel.issue == mailing.issue and it.parcel.has_new_issue()
  )
}

pub view PromisesChart() {
  live tallest = max(1, store.nearby.map(mailing => readers_of(mailing)).max() else 0)

  <ol class="chart">
    for mailing in store.nearby key mailing.issue {
      copies = readers_of(mailing)
      <li class.planned={mailing.issue >= store.register.schedule.closed}>
        <a href="/issues/{mailing.issue}">
          <span class="plot">
            <span class="bar" style.height="{copies * 100 / @tallest}%"><b>"{copies}"</b></span>
          </span>
          <span class="name">
            <span class="wide-only">"No. "</span>{store.register.schedule.numbers(mailing.issue)}
          </span>
          <small class="wide-only">
            "{locale.date(mailing.date, :short_month)} {mailing.date.year}"
          </small>
        </a>
      </li>
    }
  </ol>
}
