// Which form is open, and the dialog that they all share.
import widgets/dialog
import ../rules/change { Change }
import ../rules/daybook { Bookmark }
import ../rules/ids { IssueId, PersonId, ShopId }
import ../rules/refusal { Refusal }
import ../store
import ./drafts { Mistake }

pub type Form =
  | plan_issue
  | retitle_issue(IssueId)
  | reschedule_issue(IssueId)
  | close_issue(IssueId)
  | count_shelf(IssueId)
  | add_reader
  | contact(PersonId)
  | move(PersonId)
  | season(PersonId)
  | pause(PersonId)
  | order(reader: PersonId?)
  | correction(reader: PersonId, purchase: Size)
  | back_issue(PersonId)
  | shop(ShopId?)
  | magazine

var opened: (Form, Bookmark)? = none
var problem = ""

// A form goes if the daybook is rewound under it, since its ids might come to mean other things.
pub live current: Form? = if @opened is some((form, bookmark))
    and store.daybook.still_has(bookmark) {
  form
} else {
  none
}

task forget_rewound_form {
  run while @opened is not none and @current is none

  close()
}

pub fn open(form: Form) {
  store.check_the_date()
  @opened = (form, store.daybook.bookmark())
  @problem = ""
}

pub fn close() { @opened = none }

// Records the change and closes the form, or else shows why not and returns false.
pub fn save(change: Change) -> ignorable Bool {
  store.record(change) catch refusal {
    @problem = refusal.message
    return false
  }

  close()
  true
}

// Does the same for a change that's made from what was typed, unless `finish` finds a mistake.
pub fn save_draft(finish: fn() -> Change fails Mistake) -> ignorable Bool {
  change = finish() catch mistake {
    @problem = mistake.message
    return false
  }

  save(change)
}

// What saving would give, or why it wouldn't go through.
pub type Preview<T> = accepted(T) | refused(reason: Text)

pub fn preview<T>(try_out: fn() -> T fails Mistake | Refusal) -> Preview<T> {
  outcome = try_out() catch objection {
    return match objection {
      Mistake(mistake) => :refused(mistake.message)
      Refusal(refusal) => :refused(refusal.message)
    }
  }

  :accepted(outcome)
}

// Gives a preview's reason, until a save has been refused for it and the dialog gives it instead.
pub view Forewarning(reason: Str) {
  if reason != @problem { <p class="alert warning" role="status">{reason}</p> }
}

// It's an AlertDialog so that a stray click outside doesn't lose what has been typed.
pub view FormDialog(title: Str, button: Str, on.save, children: view()) {
  <dialog.AlertDialog aria-label={title} on.close={close()}>
    <form on.submit={on.save()} on.input={@problem = ""}>
      <h2>{title}</h2>
      children()
      if not @problem.is_empty() { <p class="alert danger" role="alert">{@problem}</p> }
      <footer>
        <button type="button" on.click={close()}>"Cancel"</button>
        <button class="primary">{button}</button>
      </footer>
    </form>
  </dialog.AlertDialog>
}
