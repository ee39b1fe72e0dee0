// The issues, in order: first those that are closed, and then those that are planned.
import time { Date }
import ./account { Span }
import ./ids { IssueId }
import ./refusal { Refusal }

pub type FirstNumber = Int where 0 <= it <= 9999, "Enter a number from 0 to 9,999."

// `date` is when the issue went out or is expected to, and `announced` is its first planned date.
pub data Issue { title: Text, date: Date, announced: Date, is_double: Bool = false }

pub fn Issue.span(self) -> Span {
  if @is_double { 2 } else { 1 }
}

pub type Schedule {
  pub readonly first_number: FirstNumber = 1,
  pub readonly issues: List<Issue> = [],
  pub readonly closed: Size = 0,
}
  claim @closed <= @issues.size
  // No delay puts an issue after one that follows it.
  claim every id in 1..@issues.size { @issues[id - 1].date <= @issues[id].date }

pub fn Schedule.new() -> Schedule { Schedule {} }

pub fn Schedule.next(self) -> IssueId? {
  if @closed < @issues.size { @closed } else { none }
}

// An issue's number, or the first of a double's two. The issues beyond the planned ones are
// numbered as singles.
pub fn Schedule.number(self, id: IssueId) -> Int {
  @first_number + id + @issues[..min(id, @issues.size)].count(issue => issue.is_double)
}

// The number as it's printed, such as "13" or "14–15".
pub fn Schedule.numbers(self, id: IssueId) -> Text {
  number = @number(id)
  if @issues.get(id)?.is_double == true { "{number}–{number + 1}" } else { "{number}" }
}

pub fn Schedule.label(self, id: IssueId) -> Text { "No. {@numbers(id)}" }

pub fn Schedule.start_at(edit self, first_number: FirstNumber) {
  if @closed > 0 and first_number != @first_number { fail Refusal.numbering_fixed }
  @first_number = first_number
}

pub fn Schedule.plan(edit self, title: Str, date: Date) {
  if @issues.last() is some(last) and date < last.date { fail Refusal.before_previous_issue }
  @issues.push(Issue { title, date, announced: date })
}

fn Schedule.check_open(self, id: IssueId) {
  if id >= @issues.size { fail Refusal.unknown }
  if id < @closed { fail Refusal.issue_closed }
}

pub fn Schedule.retitle(edit self, id: IssueId, title: Str) {
  if id >= @issues.size { fail Refusal.unknown }
  @issues[id].title = title
}

pub fn Schedule.set_double(edit self, id: IssueId, is_double: Bool) {
  @check_open(id)
  @issues[id].is_double = is_double
}

pub fn Schedule.drop(edit self, id: IssueId) {
  @check_open(id)
  if id != @issues.size - 1 { fail Refusal.not_last_issue }
  @issues.pop()
}

// If a delay overtakes the following issue, all the later ones slip by as many days.
pub fn Schedule.reschedule(edit self, id: IssueId, date: Date) {
  claim if fails { identical(self, old self) }
  claim @closed == old @closed and @issues.size == old @issues.size
  claim if succeeds { @issues[id] == Issue { ..(old @issues)[id], date } }

  @check_open(id)
  if id > 0 and date < @issues[id - 1].date { fail Refusal.before_previous_issue }

  if @issues.get(id + 1) is some(following) and following.date < date {
    prove time.days_between(@issues[id].date, date) == day_of(date) - day_of(@issues[id].date)
    @issues = slipped_after(@issues, id, time.days_between(@issues[id].date, date))
  }

  @issues[id].date = date
}

// A date as a count of days. It's opaque to keep the calendar's arithmetic out of the proofs.
spec fn day_of(date: Date) -> Int {
  opaque

  time.epoch_day(date)
}

proof fn days_follow_dates(a: Date, b: Date) {
  about day_of(a), day_of(b)
  claim (a < b) == (day_of(a) < day_of(b))
}

fn slipped_after(issues: [Issue], id: IssueId, days: Int) -> List<Issue> {
  claim if succeeds {
    result.size == issues.size and every at, issue in issues {
      if at <= id {
        result[at] == issue
      } else {
        day_of(result[at].date) == day_of(issue.date) + days
      }
    }
  }

  var slipped: List<Issue> = copy issues
  for later in id + 1..issues.size {
    slipped[later].date = issues[later].date.plus_days(days) else fail Refusal.date_too_late
  }

  slipped
}

pub fn Schedule.close(edit self, id: IssueId, date: Date) {
  claim if succeeds { id == old @closed and @closed == id + 1 } else { identical(self, old self) }
  claim if succeeds { @issues[id].is_double == (old @issues)[id].is_double }

  @check_open(id)
  if id != @closed { fail Refusal.not_next_issue }
  @reschedule(id, date)
  @closed += 1
}
