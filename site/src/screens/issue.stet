// One issue, with the paperwork that goes with it.
import browser
import icons { Icon }
import widgets/tabs
import ../paperwork/packing { Labels, PackingLists }
import ../paperwork/renewals { RenewalNotes }
import ../paperwork/slips
import ../parts/issue_header { IssueHeader }
import ../rules/ids { IssueId }
import ../rules/mailing { Mailing }
import ../store
import ./layout { Layout, NotFound, Title }

table Paper | label: Str {
  lists     | "Packing lists"
  labels    | "Labels"
  notes     | "Renewal notes"
}

view IssueScreen(id: IssueId, edit paper: Paper = :lists) at "/issues/{id}" in Layout {
  live found = store.mailing_of(id)

  if @found is some(mailing) {
    <Title text={store.register.schedule.label(id)}/>
    <div class.screen-only={@paper != :lists}><IssueHeader mailing={mailing}/></div>
    if id >= store.register.schedule.closed {
      <p class="alert warning">
        "This is a preview. It follows the register until the issue is closed."
      </p>
    }
    <div>
      <div class="row screen-only">
        <tabs.Tabs
          id="paper"
          aria-label="Paperwork"
          items={Paper.all}
          selected={@paper}
          on.select={@paper = value}
        >
          view label(choice) { {choice.label} }
        </tabs.Tabs>
        <button class="ghost end" on.click={Window.print()}>
          <Icon name={icons.printer}/>"Print"
        </button>
        <button class="ghost" on.click={download(mailing)}>
          <Icon name={icons.download}/>"Lists as CSV"
        </button>
      </div>
      <tabs.Panel id="paper">
        match @paper {
          :lists => <PackingLists mailing={mailing}/>
          :labels => <Labels mailing={mailing}/>
          :notes => <RenewalNotes mailing={mailing}/>
        }
      </tabs.Panel>
    </div>
  } else {
    <NotFound/>
  }
}

fn download(mailing: Mailing) {
  name = "packing-lists-{store.register.schedule.number(mailing.issue)}.csv"
  Files.download(File([slips.spreadsheet(store.register, mailing)], name))
}
