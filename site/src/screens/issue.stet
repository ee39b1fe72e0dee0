// One issue, with the paperwork that goes with it.
import ../paperwork/paperwork { Paper, Paperwork }
import ../parts/issue_header { IssueHeader }
import ../rules/ids { IssueId }
import ../store
import ./layout { Layout, NotFound, Title }

view IssueScreen(id: IssueId, edit paper: Paper = :lists) at "/issues/{id}" in Layout {
  live found = store.mailing_of(id)

  if @found is some(mailing) {
    <Title text={store.register.schedule.label(id)}/>
    <div class.screen-only={@paper != :lists}><IssueHeader mailing={mailing}/></div>
    if id >= store.register.schedule.closed {
      <p class="alert warning">
        "This is a preview. It follows the register until the issue is closed."
      </p>
    }
    <Paperwork batch={:issue(mailing)} paper={edit @paper}/>
  } else {
    <NotFound/>
  }
}
