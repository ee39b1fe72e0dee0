// The copies that one set of paperwork is for. All that differs between an issue's and a day's is
// here.
import time { Date }
import ../rules/ids { IssueId }
import ../rules/mailing { Mailing, PackingList, RenewalNote }
import ../rules/register { Register }
import ../rules/sending

pub type Batch = issue(Mailing) | shelf_day(Date)

pub fn Batch.packing_lists(self, register: Register) -> List<PackingList> {
  match self {
    :issue(mailing) => mailing.packing_lists()
    :shelf_day(date) => sending.packing_lists(register.sendings, date)
  }
}

pub fn Batch.renewal_notes(self, register: Register) -> List<RenewalNote> {
  match self {
    :issue(mailing) => mailing.renewal_notes()
    :shelf_day(date) => sending.renewal_notes(register.sendings, date)
  }
}

// The issue that each bookshop gets a box of, with its copies to sell. Copies from the shelf go
// singly, so a day has none.
pub fn Batch.boxed_issue(self) -> IssueId? {
  if self is :issue(mailing) { mailing.issue } else { none }
}

pub fn Batch.no_notes_message(self) -> Str {
  match self {
    :issue(_) => "No subscription is near its end with this issue."
    :shelf_day(_) => "These copies bring no renewal note."
  }
}

pub fn Batch.file_name(self, register: Register) -> Text {
  match self {
    :issue(mailing) => "packing-lists-{register.schedule.number(mailing.issue)}.csv"
    :shelf_day(date) => "packing-lists-{date}.csv"
  }
}
