// Phrases that several screens share.
import locale
import time { Date }
import ./rules/ids { IssueId, PersonId }
import ./rules/mailing { Mailing }
import ./rules/parcel { Parcel }
import ./rules/pauses { Pause }
import ./rules/register { Register }
import ./rules/schedule { Schedule }
import ./rules/shop { Shop }
import ./rules/whereabouts { Destination, Season }

pub fn issues(count: Int) -> Text { count.with_noun("issue", "issues") }

pub fn copies(count: Int) -> Text { count.with_noun("copy", "copies") }

pub fn stock(count: Int) -> Text { "{count.with_commas()} on the shelf" }

pub fn purchase(register: Register, reader: PersonId, position: Size) -> Text {
  payer = register.people[reader].account.purchases[position].payer
  name = register.name_of(reader)
  if payer == reader {
    "{name}'s subscription"
  } else {
    "{register.name_of(payer)}'s gift to {name}"
  }
}

pub fn issue_heading(schedule: Schedule, id: IssueId) -> Text {
  title = schedule.issues.get(id)?.title else ""
  if title.is_empty() { schedule.label(id) } else { "{schedule.label(id)}: {title}" }
}

pub fn timing(schedule: Schedule, mailing: Mailing, today: Date) -> Text {
  issue = schedule.issues[mailing.issue]
  date = locale.date(issue.date, :long)
  if mailing.date != issue.date {
    if mailing.date == today { return "Was due {date}, so it's counted as going out today" }
    due = if issue.date < today { "Was due" } else { "Due" }
    later = locale.date(mailing.date, :long)
    return "{due} {date}, but it's counted as going out {later}, since an earlier issue is overdue"
  }

  is_closed = mailing.issue < schedule.closed
  late = time.days_between(issue.announced, issue.date)
  delay = if late > 0 { ", {late.with_noun("day", "days")} later than announced" } else { "" }
  "{if is_closed { "Mailed" } else { "Due" }} {date}{delay}"
}

pub fn place(destination: Destination, shops: [Shop]) -> Text {
  match destination {
    :courier(to) | :post(to) => to.town
    :airmail(_, country) => country
    :pickup(shop) => shops[shop].name
  }
}

pub fn cost(parcel: Parcel, schedule: Schedule) -> Text {
  is_half_free = parcel.is_on_the_house(schedule.issues[parcel.issue].span())
  "{issues(parcel.credits)}{if is_half_free { ", with the other on the house" } else { "" }}"
}

pub fn months(season: Season) -> Text {
  (first, last) = (locale.month_name(season.first), locale.month_name(season.last))
  if season.first == season.last { "Every {first}" } else { "From {first} to {last}" }
}

pub fn pause_dates(pause: Pause) -> Text {
  end = if pause.until is some(last) {
    "through {locale.date(last)}"
  } else {
    "until further notice"
  }

  "from {locale.date(pause.from)} {end}"
}

pub fn address_lines(destination: Destination, shops: [Shop]) -> List<Text> {
  match destination {
    :courier(to) | :post(to) => without_blanks([to.street, to.town])
    :airmail(to, country) => without_blanks([to.street, to.town, country])
    :pickup(shop) => shop_lines(shops[shop])
  }
}

pub fn shop_lines(shop: Shop) -> List<Text> { without_blanks([shop.name, shop.address]) }

fn without_blanks(lines: [Text]) -> List<Text> { lines.filter(line => not line.is_empty()) }

pub fn address(destination: Destination, shops: [Shop]) -> Text {
  address_lines(destination, shops).join(", ")
}
