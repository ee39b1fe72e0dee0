// One issue, with the paperwork that goes with it.
import browser
import ../paperwork/packing { Labels, PackingLists }
import ../paperwork/paper_tabs { Paper, PaperTabs }
import ../paperwork/renewals { RenewalNotes }
import ../paperwork/slips
import ../parts/issue_header { IssueHeader }
import ../rules/ids { IssueId }
import ../rules/mailing { Mailing }
import ../store
import ./layout { Layout, NotFound, Title }

view IssueScreen(id: IssueId, edit paper: Paper = :lists) at "/issues/{id}" in Layout {
  live found = store.mailing_of(id)

  if @found is some(mailing) {
    <Title text={store.register.schedule.label(id)}/>
    <div class.screen-only={@paper != :lists}><IssueHeader mailing={mailing}/></div>
    if id >= store.register.schedule.closed {
      <p class="alert warning">
        "This is a preview. It follows the register until the issue is closed."
      </p>
    }
    <PaperTabs paper={edit @paper} on.download={download(mailing)}>
      view sheets(is_whole) {
        match @paper {
          :lists => <PackingLists lists={mailing.packing_lists()} is_whole={is_whole}/>
          :labels => <Labels lists={mailing.packing_lists()} boxed={id}/>
          :notes => <RenewalNotes
            notes={mailing.renewal_notes()}
            if_none="No subscription is near its end with this issue."
          />
        }
      }
    </PaperTabs>
  } else {
    <NotFound/>
  }
}

fn download(mailing: Mailing) {
  name = "packing-lists-{store.register.schedule.number(mailing.issue)}.csv"
  sheet = slips.spreadsheet(store.register, mailing.packing_lists(), mailing.issue)
  Files.download(File([sheet], name))
}
