// The first screen: the next issue, and what the magazine owes.
import ../forms/forms
import ../parts/chart { PromisesChart }
import ../parts/issue_header { IssueHeader }
import ../parts/sums { Balance }
import ../store
import ./layout { Layout, Title }

view Desk() at "/" in Layout {
  <Title text="Desk"/>
  if store.upcoming.first() is some(next) {
    <IssueHeader mailing={next}/>
  } else {
    <div class="empty">
      <h1>"No issue is planned"</h1>
      <p>"Plan one to see its print run and packing lists. Its date can always slip."</p>
      <button class="primary" on.click={forms.open(:plan_issue)}>"Plan an issue"</button>
    </div>
  }
  <Promises/>
}

view Promises() {
  people = store.register.people

  <section>
    <header>
      <hgroup>
        <h2>"Promises, counted in issues"</h2>
        <p>"Copies sent to readers, and those still to send if nobody renews."</p>
      </hgroup>
      <Balance
        bought={people.sum(person => person.account.bought())}
        fulfilled={people.sum(person => person.account.fulfilled())}
        owed={people.sum(person => person.account.owed())}
      />
    </header>
    <PromisesChart/>
  </section>
}
