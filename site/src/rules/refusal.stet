// Why a change wasn't made, in the words that the publisher sees.
pub table Refusal       | message: Str {
  unknown               | "That's no longer in the register."
  issue_closed          | "That issue has been closed, so it can't be changed."
  not_next_issue        | "Issues are closed in order, and this one isn't next."
  not_last_issue        | "Only the last planned issue can be dropped."
  before_previous_issue | "An issue can't go out before the one ahead of it."
  date_too_late         | "That date is too far ahead."
  mailed_too_far_ahead  | "A mailing date can't be more than six months after today. Check the year."
  numbering_fixed       | "The first number can't change once an issue has been closed."
  not_a_reader          | "Only someone who has a delivery address can be sent issues."
  no_such_shop          | "That bookshop isn't taking copies."
  shop_in_use           | "Some readers still pick up here. Give them another address first."
  seasons_overlap       | "Those months overlap another of this reader's seasonal addresses."
  pause_backwards       | "A pause can't end before it begins."
  nothing_to_refund     | "None of those issues are left to refund."
  purchase_refunded     | "A purchase that has been refunded can't be corrected."
  number_out_of_date    | "That purchase has just been changed in another tab. Check it and save again."
  same_number           | "That's the number it already has, so nothing changes."
  fewer_than_used       | "The number can't be lower than the issues that have been used of this purchase."
  later_purchase_begun  | "A later purchase has been drawn on, so this one can't be raised. Add the missing issues as a new purchase."
  copy_unchanged        | "That copy was never sent, or has already been dealt with."
  issue_open            | "That issue hasn't been closed, so it has no copies on the shelf."
  shelf_empty           | "That issue's shelf is empty. If you have more copies, count them on its page."
  not_mailed_yet        | "That issue's mailing date is after today."
  already_sent          | "They've already been sent that issue. If it was lost, replace it instead."
  paused_today          | "They're paused today. End the pause first."
  nothing_to_draw_on    | "They have no issue to draw on today. Add issues first."
  unreadable            | "That would write over your saved register. Restore a backup or start over, in Settings."
}
