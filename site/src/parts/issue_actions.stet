// What can be done to an issue.
import icons { Icon }
import widgets/menus
import ../forms/forms
import ../rules/ids { IssueId }
import ../store
import ../wording

pub view IssueActions(id: IssueId) {
  schedule = store.register.schedule
  issue = schedule.issues.get(id) else return

  <div class="row screen-only">
    if id == schedule.closed {
      <button class="primary" on.click={forms.open(:close_issue(id))}>
        <Icon name={icons.package_check}/>"Close {schedule.label(id)}"
      </button>
    }
    if id >= schedule.closed {
      <button on.click={store.attempt(:set_double(id, not issue.is_double))}>
        <Icon name={icons.book_copy}/>
        if issue.is_double { "Make it a single number" } else { "Declare a double number" }
      </button>
      <button on.click={forms.open(:reschedule_issue(id))}>
        <Icon name={icons.calendar_clock}/>"Reschedule"
      </button>
    }
    if store.register.shelves.get(id) is some(copies) {
      <b class="stock">{wording.stock(copies)}</b>
      <button on.click={forms.open(:count_shelf(id))}>
        <Icon name={icons.library}/>"Count the shelf"
      </button>
    }
    <menus.Menu class="icon" aria-label="More">
      view label() { <Icon name={icons.ellipsis}/> }
      <menus.MenuItem on.click={forms.open(:retitle_issue(id))}>"Rename"</menus.MenuItem>
      if id >= schedule.closed and id == schedule.issues.size - 1 {
        <menus.MenuItem on.click={store.attempt(:drop_issue(id))}>
          "Drop from the plan"
        </menus.MenuItem>
      }
    </menus.Menu>
  </div>
}
