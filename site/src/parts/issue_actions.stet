// What can be done to an issue.
import icons { Icon }
import ../rules/ids { IssueId }
import ../store

pub view IssueActions(id: IssueId) {
  schedule = store.register.schedule
  issue = schedule.issues.get(id) else return

  <div class="row screen-only">
    if id >= schedule.closed {
      <button on.click={store.attempt(:set_double(id, not issue.is_double))}>
        <Icon name={icons.book_copy}/>
        if issue.is_double { "Make it a single number" } else { "Declare a double number" }
      </button>
    }
  </div>
}
