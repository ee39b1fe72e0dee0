// Phrases that several screens share.
import locale
import time { Date }
import ./rules/ids { IssueId }
import ./rules/schedule { Schedule }

pub fn issues(count: Int) -> Text { count.with_noun("issue", "issues") }

pub fn copies(count: Int) -> Text { count.with_noun("copy", "copies") }

pub fn issue_heading(schedule: Schedule, id: IssueId) -> Text {
  title = schedule.issues.get(id)?.title else ""
  if title.is_empty() { schedule.label(id) } else { "{schedule.label(id)}: {title}" }
}

pub fn timing(schedule: Schedule, id: IssueId, today: Date) -> Text {
  issue = schedule.issues[id]
  date = locale.date(issue.date, :long)
  is_closed = id < schedule.closed
  if not is_closed and issue.date < today {
    return "Was due {date}, so it's counted as going out today"
  }

  late = time.days_between(issue.announced, issue.date)
  delay = if late > 0 { ", {late.with_noun("day", "days")} later than announced" } else { "" }
  "{if is_closed { "Mailed" } else { "Due" }} {date}{delay}"
}
