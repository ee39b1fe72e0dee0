// Someone in the register. One person can be a reader, a gift giver or both.
import time { Date }
import ./account { Account, Span }
import ./ids { IssueId }
import ./whereabouts { Whereabouts }

pub data Contact { name: Text, email: Text = "", phone: Text = "" }

// A pause includes both of its days. Without `until`, it lasts until the reader resumes.
pub data Pause { from: Date, until: Date? }

pub fn Pause.is_over(self, date: Date) -> Bool { @until is some(last) and last < date }

pub fn Pause.covers(self, date: Date) -> Bool { @from <= date and not @is_over(date) }

pub data Person {
  contact: Contact,
  whereabouts: Whereabouts? = none,  // Someone who only gives gifts has none.
  pause: Pause? = none,
  account: Account = Account(),
}

pub fn Person.is_reader(self) -> Bool { @whereabouts is not none }

pub fn Person.is_paused(self, date: Date) -> Bool { @pause is some(pause) and pause.covers(date) }

// Records what a mailing brought: the new issue if any is owed, and all the replacements.
pub fn Person.receive(edit self, issue: IssueId, span: Span, date: Date) {
  proved require every delivery in @account.deliveries { delivery.issue < issue }
  claim identical(self, Person { ..old self, account: @account })
  claim every delivery in @account.deliveries { delivery.issue <= issue }
  claim @account.bought() == old @account.bought()
  claim if @is_paused(date) {
    identical(self, old self)
  } else {
    @account.owed() == max(0, old @account.owed() - span)
  }

  if @is_paused(date) { return }
  @account.replace_lost()
  if @account.owed() > 0 { @account.deliver(issue, span) }
}
