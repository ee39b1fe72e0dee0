// Why a change wasn't made, in the words that the publisher sees.
pub table Refusal       | message: Str {
  unknown               | "That's no longer in the register."
  issue_closed          | "That issue has been closed, so it can't be changed."
  not_next_issue        | "Issues are closed in order, and this one isn't next."
  not_last_issue        | "Only the last planned issue can be dropped."
  before_previous_issue | "An issue can't go out before the one ahead of it."
  date_too_late         | "That date is too far ahead."
  numbering_fixed       | "The first number can't change once an issue has been closed."
}
