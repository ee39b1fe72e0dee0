// The first screen: the next issue, and what the magazine owes.
import ../forms/forms
import ../parts/chart { PromisesChart }
import ../parts/issue_header { IssueHeader }
import ../parts/special_cases { SpecialCases }
import ../parts/sums { Balance }
import ../rules/mailing { Mailing }
import ../store
import ./layout { Layout, Title }

view Desk() at "/" in Layout {
  <Title text="Desk"/>
  if store.upcoming.first() is some(next) {
    <IssueHeader mailing={next}/>
  } else {
    <div class="empty">
      <h1>"No issue is planned"</h1>
      <p>"Plan one to see its print run and packing lists. Its date can always slip."</p>
      <button class="primary" on.click={forms.open(:plan_issue)}>"Plan an issue"</button>
    </div>
  }
  <Promises/>
  if store.upcoming.first() is some(next) and not store.register.people.is_empty() {
    <NextMailing mailing={next}/>
  }
}

view NextMailing(mailing: Mailing) {
  lists = mailing.packing_lists().size.with_noun("packing list", "packing lists")
  notes = mailing.renewal_notes().size.with_noun("renewal note", "renewal notes")

  <section>
    <header>
      <h2>"In the next mailing"</h2>
      <div class="row">
        <a class="button small" href="/issues/{mailing.issue}">{lists}</a>
        <a class="button small" href="/issues/{mailing.issue}?paper=notes">{notes}</a>
      </div>
    </header>
    <SpecialCases mailing={mailing}/>
  </section>
}

view Promises() {
  people = store.register.people

  <section>
    <header>
      <hgroup>
        <h2>"Promises, counted in issues"</h2>
        <p>"Copies sent to readers, and those still to send if nobody renews."</p>
      </hgroup>
      <Balance
        bought={people.sum(person => person.account.bought())}
        fulfilled={people.sum(person => person.account.fulfilled())}
        owed={people.sum(person => person.account.owed())}
      />
    </header>
    if people.is_empty() {
      <div class="empty">
        <p>"If you already have subscribers, add each with the issues that they're still owed."</p>
        <button on.click={forms.open(:add_reader)}>"Add the first reader"</button>
      </div>
    } else {
      <PromisesChart/>
    }
  </section>
}
