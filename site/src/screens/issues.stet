// The planned and the closed issues, each as a row of covers.
import icons { Icon }
import locale
import ../forms/forms
import ../parts/cover { Cover }
import ../rules/mailing { Mailing }
import ../store
import ../wording
import ./layout { Layout, Title }
import ./shelf_day { SentToday, ShelfDays }

view Issues() at "/issues" in Layout {
  <Title text="Issues"/>
  <header>
    <hgroup>
      <h1>"Issues"</h1>
      <p>"A planned issue's print run is what it needs if nobody renews."</p>
    </hgroup>
    <button class="primary" on.click={forms.open(:plan_issue)}>
      <Icon name={icons.plus}/>"Plan an issue"
    </button>
  </header>
  <SentToday/>
  <CoverRow heading="Planned" mailings={store.upcoming} empty="No issue is planned."/>
  <CoverRow
    heading="Closed"
    mailings={store.register.mailings.reversed()}
    empty="No issue has been closed yet."
  />
  <ShelfDays/>
}

view CoverRow(heading: Str, mailings: [Mailing], empty: Str) {
  <section>
    <h2>{heading}</h2>
    if mailings.is_empty() { <p class="muted">{empty}</p> }
    <ul class="covers">
      for mailing in mailings key mailing.issue {
        <li>
          <Cover id={mailing.issue}/>
          <a href="/issues/{mailing.issue}">
            {wording.issue_heading(store.register.schedule, mailing.issue)}
          </a>
          <small class="muted">
            "{locale.date(mailing.date)} · {wording.copies(mailing.print_run().total())}"
          </small>
          if store.register.shelves.get(mailing.issue) is some(copies) {
            <span class="stock">{wording.stock(copies)}</span>
          }
        </li>
      }
    </ul>
  </section>
}
