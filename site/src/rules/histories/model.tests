// A slow, plain register, written from README.md. It shares the real one's types of plain data, and
// mustn't call any of its code, or one slip would be in both.
import time { Date }
import ../account { Fate }
import ../change { Change, Order, PersonChange }
import ../pauses { Pause }
import ../refusal { Refusal }
import ../shop { Shop }
import ../whereabouts { Destination, Season }

// There's a ticket for each issue that's owed. The first of a purchase has its size and message.
pub data Ticket { purchase: Int, payer: Size, bought_on: Date, card: (Int, Text)? }

// What a purchase was for, and how many of its tickets have been spent.
pub data Receipt { ticket: Ticket, issues: Int, spent: Int = 0, is_refunded: Bool = false }

pub data Member {
  name: Text,
  first_home: Destination? = none,
  moves: Map<Date, Destination> = Map(),
  season_by_month: Map<Int, Season> = Map(),
  pause: Pause? = none,             // The latest one.
  days_away: List<Set<Date>> = [],  // The days that each earlier pause had covered.
  tickets: List<Ticket> = [],
  receipts: List<Receipt> = [],
  // How many issues had been closed at each purchase, leaving out those that were wholly refunded.
  closed_at_purchase: Map<Int, Size> = Map(),
  used: Int = 0,
  copies: Map<Size, Fate> = Map(),
  lost_on: Map<Size, Date> = Map(),  // When each copy was last recorded as lost.
}

pub data Plan { title: Text, date: Date, is_double: Bool = false, is_legacy: Bool = false }

// An earlier version's closing took no notice of when anything was recorded.
fn Plan.includes(self, recorded: Date) -> Bool { @is_legacy or recorded <= @date }

pub data Model {
  first_number: Int = 1,
  spares: Int = 0,
  members: List<Member> = [],
  shops: List<Shop> = [],
  plans: List<Plan> = [],
  closed: Size = 0,
  stock: Map<Size, Stock> = Map(),
}

// An issue's spares or its latest count, and the copies that have been taken since.
pub data Stock { counted: Int, taken: Int = 0 }

pub fn Model.on_shelf(self, issue: Size) -> Int {
  max(0, @stock[issue].counted - @stock[issue].taken)
}

pub fn Member.is_paused(self, date: Date) -> Bool {
  if @days_away.any(days => days.has(date)) { return true }
  @pause is some(pause) and is_within(date, pause)
}

fn is_within(date: Date, pause: Pause) -> Bool {
  date >= pause.from and date <= (pause.until else date)
}

pub fn Member.home(self, date: Date) -> Destination? {
  latest = @moves.keys().filter(from => from <= date).max() else return @first_home
  @moves.get(latest)
}

// The tickets that this issue would use up.
pub fn Member.tickets_for(self, plan: Plan) -> List<Ticket> {
  in_time = @tickets.filter(ticket => plan.includes(ticket.bought_on))
  in_time[..min(in_time.size, if plan.is_double { 2 } else { 1 })]
}

// The lost copies that this issue's parcel would replace.
pub fn Member.losses_for(self, plan: Plan) -> List<Size> {
  @copies.keys().filter(issue => @copies[issue] == :lost and plan.includes(@lost_on[issue]))
}

pub fn Model.after(self, change: Change, today: Date) -> Model {
  var model = copy self
  model.apply(change, today)
  model
}

fn Model.apply(edit self, change: Change, today: Date) {
  match change {
    :set_up(magazine, first_number) => {
      if @closed > 0 and first_number != @first_number { fail Refusal.numbering_fixed }
      @first_number = first_number
      @spares = magazine.spares
    }
    :add_reader(contact, home) => {
      @check_reachable(home)
      @members.push(Member { name: contact.name, first_home: home })
    }
    :person(id, what) => {
      if what is :add_move(move) | :legacy_move(move) { @check_reachable(move.to) }
      if what is :add_season(season) { @check_reachable(season.to) }
      if id >= @members.size { fail Refusal.unknown }
      @members[id].apply(what, today)
      if what is :mark_copy(issue, :legacy_replaced) { @stock[issue].taken += 1 }
    }
    :buy(order) => @buy(order, today)
    :add_shop(shop) => @shops.push(shop)
    :edit_shop(id, shop) => {
      if id >= @shops.size { fail Refusal.unknown }
      is_needed = @members.any(member => member.places_from(today).has(:pickup(id)))
      if shop.is_retired and is_needed { fail Refusal.shop_in_use }
      @shops[id] = shop
    }
    :plan_issue(title, date) => {
      if @plans.any(plan => plan.date > date) { fail Refusal.before_previous_issue }
      @plans.push(Plan { title, date })
    }
    :retitle_issue(id, title) => {
      if id >= @plans.size { fail Refusal.unknown }
      @plans[id].title = title
    }
    :reschedule_issue(id, date) => {
      @check_planned(id)
      @move_issue(id, date)
    }
    :set_double(id, is_double) => {
      @check_planned(id)
      @plans[id].is_double = is_double
    }
    :drop_issue(id) => {
      @check_planned(id)
      if id + 1 < @plans.size { fail Refusal.not_last_issue }
      @plans.truncate(id)
    }
    :mail_issue(id, date) | :legacy_close(id, date) => {
      months_ahead = 12 * (date.year - today.year) + date.month - today.month
      if change is :mail_issue(_, _) and (months_ahead, date.day) > (6, today.day) {
        fail Refusal.mailed_too_far_ahead
      }

      @check_planned(id)
      if id > @closed { fail Refusal.not_next_issue }
      @move_issue(id, date)
      plan = Plan { ..@plans[id], is_legacy: change is :legacy_close(_, _) }
      for edit member in @members { member.receive(id, plan) }
      @closed += 1
      @stock[id] = Stock { counted: @spares }
    }
    :count_shelf(id, copies) => {
      if not @stock.has(id) { fail Refusal.issue_open }
      @stock[id] = Stock { counted: copies }
    }
    :replace_from_spares(reader, issue) => {
      if reader >= @members.size { fail Refusal.unknown }
      @members[reader].mark(issue, :replaced, today)
      @take_one(issue)
    }
    :send_back_issue(reader, issue) => @send(reader, issue, today)
    :buy_and_send(order, issue) => {
      @buy(order, today)
      @send(order.reader, issue, today)
    }
  }
}

// A back issue is charged as if it were closed today.
pub fn Model.plan_for_today(self, issue: Size, today: Date) -> Plan {
  Plan { ..@plans[issue], date: today }
}

fn Model.send(edit self, reader: Size, issue: Size, today: Date) {
  if @members.get(reader)?.first_home is none { fail Refusal.not_a_reader }
  if issue >= @closed { fail Refusal.issue_open }
  if today < @plans[issue].date { fail Refusal.not_mailed_yet }
  plan = @plan_for_today(issue, today)

  edit member = @members[reader]
  if member.copies.has(issue) { fail Refusal.already_sent }
  if member.is_paused(today) { fail Refusal.paused_today }
  if member.tickets_for(plan).is_empty() { fail Refusal.nothing_to_draw_on }
  member.pay_for(issue, plan)
  @take_one(issue)
}

fn Model.take_one(edit self, issue: Size) {
  if @on_shelf(issue) < 1 { fail Refusal.shelf_empty }
  @stock[issue].taken += 1
}

fn Model.check_reachable(self, to: Destination) {
  if to is :pickup(id) and (id >= @shops.size or @shops[id].is_retired) {
    fail Refusal.no_such_shop
  }
}

fn Model.check_planned(self, id: Size) {
  if id >= @plans.size { fail Refusal.unknown }
  if id < @closed { fail Refusal.issue_closed }
}

fn Model.buy(edit self, order: Order, today: Date) {
  if order.reader >= @members.size or @members[order.reader].first_home is none {
    fail Refusal.not_a_reader
  }

  payer = if order.payer is :known(id) { id } else { @members.size }
  if order.payer is :newcomer(contact) { @members.push(Member { name: contact.name }) }
  if payer >= @members.size { fail Refusal.unknown }

  edit reader = @members[order.reader]
  ticket = Ticket { purchase: reader.receipts.size, payer, bought_on: today, card: none }
  reader.tickets.push(Ticket { ..ticket, card: (order.issues, order.message) })
  reader.tickets.grow_by(order.issues - 1, ticket)
  reader.closed_at_purchase[ticket.purchase] = @closed
  reader.receipts.push(Receipt { ticket, issues: order.issues })
}

fn Model.move_issue(edit self, id: Size, date: Date) {
  if @plans[..id].any(plan => plan.date > date) { fail Refusal.before_previous_issue }
  days = time.days_between(@plans[id].date, date)
  overtakes = @plans[id + 1..].any(plan => plan.date < date)
  for moved in id..if overtakes { @plans.size } else { id + 1 } {
    @plans[moved].date = @plans[moved].date.plus_days(days) else fail Refusal.date_too_late
  }
}

fn Member.places_from(self, today: Date) -> List<Destination> {
  days = @moves.keys().filter(from => from > today) + [today]
  days.filter_map(date => @home(date)) + @season_by_month.values().map(season => season.to)
}

fn Member.receive(edit self, id: Size, plan: Plan) {
  if @is_paused(plan.date) { return }
  for issue in @losses_for(plan) { @copies[issue] = :replaced }
  @pay_for(id, plan)
}

fn Member.pay_for(edit self, id: Size, plan: Plan) {
  spent = @tickets_for(plan).size
  for ticket in @tickets[..spent] { @receipts[ticket.purchase].spent += 1 }
  @tickets.remove_range(0, spent)
  @used += spent
  if spent > 0 { @copies[id] = :sent }
}

fn Member.apply(edit self, change: PersonChange, today: Date) {
  if @first_home is none and change is :cancel_move(_) | :add_season(_) | :remove_season(_) {
    fail Refusal.not_a_reader
  }

  match change {
    :set_contact(contact) => @name = contact.name
    :add_move(move) | :legacy_move(move) if @first_home is none => @first_home = move.to
    :add_move(move) => @moves[move.from] = move.to
    :legacy_move(move) => {
      @moves.retain((from, _) => not (move.from <= from <= today))
      @moves[move.from] = move.to
    }
    :cancel_move(from) => if from <= today or @moves.swap_remove(from) is none {
      fail Refusal.unknown
    }
    :add_season(season) => for step in 0..12 {
      month = (season.first - 1 + step) % 12 + 1
      if @season_by_month.has(month) { fail Refusal.seasons_overlap }
      @season_by_month[month] = season
      if month == season.last { break }
    }
    :remove_season(first) => {
      if @season_by_month.get(first)?.first != first { fail Refusal.unknown }
      @season_by_month.retain((_, season) => season.first != first)
    }
    :add_pause(pause) | :legacy_set_pause(pause) | :legacy_pause(pause) => {
      if pause.until is some(last) and last < pause.from { fail Refusal.pause_backwards }
      @end_pause(if change is :add_pause(_) { today } else { min(pause.from, today) })
      for edit days in @days_away {
        if days.any(date => is_within(date, pause)) { days.retain(date => date < pause.from) }
      }

      @pause = pause
    }
    :end_pause | :legacy_resume => @end_pause(today)
    :refund(purchase) => {
      if @tickets.all(ticket => ticket.purchase != purchase) { fail Refusal.nothing_to_refund }
      is_unused = @tickets.any(ticket => ticket.purchase == purchase and ticket.card is not none)
      if is_unused { _ = @closed_at_purchase.swap_remove(purchase) }
      @tickets.retain(ticket => ticket.purchase != purchase)
      @receipts[purchase].is_refunded = true
    }
    :correct(purchase, from, to) => @correct(purchase, from, to)
    :mark_copy(issue, :lost) => @mark(issue, :lost, today)
    :mark_copy(issue, :turned_up) => @mark(issue, :sent, today)
    :mark_copy(issue, :legacy_replaced) => @mark(issue, :replaced, today)
  }

  if change is :legacy_pause(_) | :legacy_resume { @days_away = [] }
}

fn Member.mark(edit self, issue: Size, fate: Fate, today: Date) {
  was = @copies.get(issue) else fail Refusal.copy_unchanged
  if (was == :lost) == (fate == :lost) { fail Refusal.copy_unchanged }
  @copies[issue] = fate
  if fate == :lost { @lost_on[issue] = today }
}

// Tears up the purchase's tickets, and writes out those that it should have had left.
fn Member.correct(edit self, purchase: Size, from: Int, to: Int) {
  receipt = @receipts.get(purchase) else fail Refusal.unknown
  if receipt.is_refunded { fail Refusal.purchase_refunded }
  if receipt.issues != from { fail Refusal.number_out_of_date }
  if receipt.issues == to { fail Refusal.same_number }
  if receipt.spent > to { fail Refusal.fewer_than_used }
  if @receipts.any(it => it.ticket.purchase > purchase and it.spent > 0) and to > from {
    fail Refusal.later_purchase_begun
  }

  var fresh = List.filled(to - receipt.spent, receipt.ticket)
  if @tickets.first_where(it => it.purchase == purchase)?.card is some((_, message)) {
    fresh[0].card = (to, message)
  }

  others = @tickets.filter(ticket => ticket.purchase != purchase)
  @tickets = (others + fresh).sorted_by(ticket => ticket.purchase)
  @receipts[purchase].issues = to
}

// The reader is back on this day, and stays paused on those before it that they already were.
fn Member.end_pause(edit self, back: Date) {
  if @pause.take() is some(pause) {
    var days = Set<Date>(), date = pause.from
    while date < back and is_within(date, pause) {
      days.add(date)
      date = date.plus_days(1) else panic("it's before another date")
    }

    @days_away.push(days)
  }

  for edit days in @days_away { days.retain(date => date < back) }
}
