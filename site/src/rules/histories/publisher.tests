// A publisher who does things at random. Most of them make sense, and some have to be refused.
import random { Rng }
import time { Date }
import ../account { Fate }
import ../change { Change, CopyNews, Magazine, Order, PersonChange }
import ../dates { day, shifted }
import ../pauses { Pause }
import ../person { Contact }
import ../shop { Shop }
import ../whereabouts { Address, Destination, Move, Season }
import ./model { Member, Model }

pub const history_length = 300

// With so few, each reader's moves, seasons, pauses and lost copies often meet.
const most_members = 5
const most_shops = 3
const most_planned = 3

pub type Publisher { rng: Rng, pub readonly today: Date = day("2027-01-08") }

pub fn Publisher.new(seed: Int) -> Publisher { Publisher { rng: random.new(seed) } }

// How many entries to take back before the next change, which is usually none.
pub fn Publisher.regrets(edit self) -> Int {
  if @rng.chance(0.08) { @rng.between(1, 3) } else { 0 }
}

// Lets some days pass, or none, and then chooses a change.
pub fn Publisher.next_change(edit self, model: Model) -> Change {
  if @rng.chance(0.3) { @today = shifted(@today, @rng.below(30)) }
  if model.members.is_empty() { return :add_reader(@contact(), @destination(model)) }

  match @rng.below(28) {
    0 if model.members.size < most_members => :add_reader(@contact(), @destination(model))
    0..=1 => @change_of_supplies(model)
    2 => {
      order = @order(model)
      :buy_and_send(order, @back_issue(model, order.reader))
    }
    3..=5 => :buy(@order(model))
    6..=12 => @change_of_plans(model)
    13..=14 => @change_of_shelf(model)
    15..=17 => {
      reader = @id_below(model.members.size)
      :send_back_issue(reader, @back_issue(model, reader))
    }
    18..=19 => @correction(model)
    else => {
      id = @id_below(model.members.size)
      :person(id, @change_of_member(model, model.members.get(id) else model.members[0]))
    }
  }
}

fn Publisher.change_of_supplies(edit self, model: Model) -> Change {
  // Two bookshops can be alike in every way, and still have a list each.
  shop = Shop { name: @word(), address: "", sale_copies: @rng.below(3) * 7 }
  match @rng.below(6) {
    0 => :set_up(Magazine { name: "Mina", spares: @rng.below(30) }, @rng.between(1, 2))
    1..=3 if model.shops.size < most_shops => :add_shop(shop)
    else => :edit_shop(@id_below(model.shops.size), Shop { ..shop, is_retired: @rng.chance(0.5) })
  }
}

fn Publisher.change_of_shelf(edit self, model: Model) -> Change {
  if @rng.chance(0.4) { return :count_shelf(@id_below(model.closed), @rng.below(4)) }
  var lost = List<(Size, Size)>()
  for id, member in model.members {
    for issue, fate in member.copies {
      if fate == :lost { lost.push((id, issue)) }
    }
  }

  (reader, issue) = @rng.choice(lost) else (@id_below(model.members.size), @id_below(model.closed))
  :replace_from_spares(reader, issue)
}

// It's usually one that the reader missed.
fn Publisher.back_issue(edit self, model: Model, reader: Size) -> Size {
  missed = model.stock.keys().filter(issue => model.members.get(reader)?.copies.has(issue) != true)
  if @rng.chance(0.8) and @rng.choice(missed) is some(issue) { return issue }
  @id_below(model.closed)
}

fn Publisher.order(edit self, model: Model) -> Order {
  is_newcomer = model.members.size < most_members and @rng.chance(0.15)
  Order {
    reader: @id_below(model.members.size),
    payer: if is_newcomer { :newcomer(@contact()) } else { :known(@id_below(model.members.size)) },
    issues: @rng.between(1, 4),
    message: @word(),
  }
}

// It's usually of the purchase that's in use, or of one beside it.
fn Publisher.correction(edit self, model: Model) -> Change {
  id = @id_below(model.members.size)
  member = model.members.get(id) else model.members[0]
  in_use = member.tickets.first()?.purchase else (member.receipts.size - 1)
  purchase = if @rng.chance(0.7) {
    max(0, in_use + @rng.between(-1, 1))
  } else {
    @id_below(member.receipts.size)
  }

  present = member.receipts.get(purchase)?.issues else 1
  from = if @rng.chance(0.05) { @rng.between(1, 5) } else { present }
  :person(id, :correct(purchase, from, @rng.between(1, 5)))
}

fn Publisher.change_of_plans(edit self, model: Model) -> Change {
  planned = model.plans.size - model.closed
  if @rng.below(2 * most_planned) < most_planned - planned {
    latest = model.plans.last()?.date else @today
    return :plan_issue(@word(), shifted(latest, @rng.between(-5, 70)))
  }

  id = if @rng.chance(0.75) { model.closed } else { max(0, model.closed + @rng.between(-1, 2)) }
  match @rng.below(10) {
    0 => :retitle_issue(id, @word())
    1 => :drop_issue(id)
    2..=3 => :set_double(id, @rng.chance(0.8))
    4..=5 => :reschedule_issue(id, @date(model))
    6 if @rng.chance(0.1) => :mail_issue(id, shifted(@today, @rng.between(180, 200)))
    6 => :mail_issue(id, @date(model))
    7 if @rng.chance(0.3) => :legacy_close(id, @date(model))
    7 => :mail_issue(id, @borderline_date(model))
    else => :mail_issue(id, model.plans.get(id)?.date else @today)
  }
}

fn Publisher.change_of_member(edit self, model: Model, member: Member) -> PersonChange {
  date = @date(model)
  month = @rng.between(1, 12)
  lost = member.copies.keys().filter(issue => member.copies[issue] == :lost)
  match @rng.below(22) {
    0 => :set_contact(@contact())
    1..=3 => {
      taken = if @rng.chance(0.2) { @rng.choice(member.moves.keys()) } else { none }
      move = Move { from: taken else date, to: @destination(model) }
      if @rng.chance(0.2) { :legacy_move(move) } else { :add_move(move) }
    }
    4 => :cancel_move(@rng.choice(member.moves.keys()) else date)
    5..=7 =>
      :add_season(Season { first: month, last: @rng.between(1, 12), to: @destination(model) })
    8 => :remove_season(member.season_by_month.get(month)?.first else month)
    9 => :add_pause(Pause { from: date, until: if @rng.chance(0.5) { @date(model) } else { none } })
    10 => {
      pause = Pause { from: shifted(date, -@rng.below(60)), until: date }
      if @rng.chance(0.2) { :legacy_set_pause(pause) } else { :add_pause(pause) }
    }
    11 if @rng.chance(0.7) => :end_pause
    11 => if @rng.chance(0.5) {
      :legacy_resume
    } else {
      :legacy_pause(Pause { from: date, until: none })
    }
    12 => :refund(@id_below(member.receipts.size))
    13..=14 => :mark_copy(@rng.choice(lost) else 0, CopyNews.all[@rng.below(3)])
    15..=16 => {
      first = shifted(@today, -@rng.between(20, 120))
      :add_pause(Pause { from: first, until: shifted(first, @rng.below(20)) })
    }
    else => :mark_copy(@rng.choice(member.copies.keys()) else 0, :lost)
  }
}

// Half of the dates are within a day of one that already matters, where an off-by-one would show.
fn Publisher.date(edit self, model: Model) -> Date {
  if @rng.chance(0.5) { return shifted(@today, @rng.between(-30, 120)) }
  var marked = model.plans[max(0, model.closed - 1)..].map(plan => plan.date) + [@today]
  for member in model.members {
    marked.extend(member.moves.keys().filter(from => from >= @today))
    if member.pause is some(pause) { marked.extend([pause.from, pause.until else pause.from]) }
  }

  shifted(marked[@rng.below(marked.size)], @rng.between(-1, 1))
}

// A closing that's dated here only just includes or leaves out a purchase, a loss or a paused
// reader.
fn Publisher.borderline_date(edit self, model: Model) -> Date {
  var days = List<Date>(), pause_ends = List<Date>()
  for member in model.members {
    if member.tickets is [first, second, ..] and first.bought_on < second.bought_on {
      days.push(second.bought_on)
    }

    days.extend(member.lost_on.values())
    if member.pause?.until is some(last) { pause_ends.push(last) }
  }

  previous = model.plans[..model.closed].last()?.date
  pause_ends.retain(date => date >= (previous else date))
  if @rng.chance(0.5) and @rng.choice(pause_ends) is some(last) { return last }
  days.extend(pause_ends)
  chosen = @rng.choice(days.filter(date => date >= (previous else date))) else @today
  shifted(chosen, -@rng.below(2))
}

fn Publisher.destination(edit self, model: Model) -> Destination {
  address = Address { street: "Rue {@rng.below(1000)}", town: @word() }
  match @rng.below(5) {
    0 => :courier(address)
    1 => :post(address)
    2 => :airmail(address, @word())
    else => :pickup(@id_below(model.shops.size))
  }
}

// Now and then it's `count` itself, which names nothing.
fn Publisher.id_below(edit self, count: Int) -> Size {
  if count == 0 or @rng.chance(0.04) { count } else { @rng.below(count) }
}

fn Publisher.contact(edit self) -> Contact { Contact { name: "Reader {@rng.below(1000)}" } }

fn Publisher.word(edit self) -> Text { ["Arz", "Bahr", "Jabal"][@rng.below(3)] }
