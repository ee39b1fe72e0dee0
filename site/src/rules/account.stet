// What one reader has been promised and sent, counted in issues.
import time { Date }
import ./ids { IssueId, PersonId }
import ./refusal { Refusal }

// The limit catches a price or a year that's typed in place of a number of issues.
pub type IssueCount = Int where 1 <= it <= 99, "Enter from 1 to 99 issues."

// How many numbers an issue carries: 1, or 2 for a double number.
pub type Span = Int where 1 <= it <= 2

// A subscription or a gift. `issues` leaves out any that were refunded.
pub data Purchase {
  payer: PersonId,
  date: Date,
  message: Text,
  issues: Size,
  left: Size,
  refunded: Size = 0,
}

pub fn Purchase.used(self) -> Int { @issues - @left }

// The number that it was for, which is the one that its reader and its giver know it by.
pub fn Purchase.issues_before_refund(self) -> Int { @issues + @refunded }

pub type Fate = sent | lost | replaced

// A mailing leaves out the purchases and losses that were recorded after its cutoff, which is its
// mailing date. Nothing can be recorded after this one.
pub const no_cutoff = Date { year: 9999, month: 12, day: 31 }

// One copy that went out, and how many of the reader's issues it used. `marked_on` is the day that
// the publisher last recorded its fate.
pub data Delivery { issue: IssueId, credits: Size, fate: Fate = :sent, marked_on: Date? = none }

pub fn Delivery.is_lost_by(self, cutoff: Date) -> Bool {
  claim result == (@fate == :lost and not (@marked_on is some(day) and day > cutoff))

  @fate == :lost and (@marked_on else cutoff) <= cutoff
}

pub type Account {
  pub readonly purchases: List<Purchase> = [],
  pub readonly deliveries: List<Delivery> = [],  // In the order that they were recorded.
}
  // Issues bought always equal issues fulfilled plus issues owed.
  claim @purchases.sum(p => p.issues)
    == @deliveries.sum(d => d.credits) + @purchases.sum(p => p.left)
  claim every purchase in @purchases { purchase.left <= purchase.issues }
  // A purchase isn't drawn on until all those before it are used up.
  claim every later, purchase in @purchases {
    purchase.left == purchase.issues or every earlier in 0..later { @purchases[earlier].left == 0 }
  }
  // No issue is charged for twice.
  claim every later in 0..@deliveries.size {
    every earlier in 0..later { @deliveries[earlier].issue != @deliveries[later].issue }
  }

pub fn Account.new() -> Account { Account {} }

pub fn Account.bought(self) -> Int { @purchases.sum(p => p.issues) }

pub fn Account.fulfilled(self) -> Int { @deliveries.sum(d => d.credits) }

pub fn Account.owed(self) -> Int {
  claim result >= 0 and @bought() == @fulfilled() + result

  @purchases.sum(p => p.left)
}

// That includes a copy that was lost.
pub fn Account.has_been_sent(self, issue: IssueId) -> Bool {
  claim result == any delivery in @deliveries { delivery.issue == issue }

  @deliveries.any(d => d.issue == issue)
}

// A purchase joins the end of the queue, so one that overlaps another extends the subscription.
pub fn Account.buy(edit self, payer: PersonId, issues: IssueCount, date: Date, message: Str = "") {
  claim @owed() == old @owed() + issues and @bought() == old @bought() + issues
  claim @deliveries == old @deliveries
  claim @renewal_payer() == payer
  claim @purchases == old @purchases + [Purchase { payer, date, message, issues, left: issues }]

  @purchases.push(Purchase { payer, date, message, issues, left: issues })
}

// Takes back what's unused of a purchase.
pub fn Account.refund(edit self, position: Size) {
  spec unused = (old @purchases).get(position)?.left else 0
  claim succeeds == (unused > 0)
  claim @owed() == old @owed() - unused and @deliveries == old @deliveries
  claim if fails { identical(self, old self) }

  if position >= @purchases.size or @purchases[position].left == 0 {
    fail Refusal.nothing_to_refund
  }

  was = @purchases[position]
  @purchases[position] = Purchase {
    ..was,
    issues: was.issues - was.left,
    left: 0,
    refunded: was.left,
  }
}

// Whether that purchase is for `from` issues with none refunded, and could be for `to` instead
// without being overdrawn, or being reopened after a later one has been drawn on.
pub spec fn can_correct(purchases: [Purchase], position: Size, from: Int, to: Int) -> Bool {
  was = purchases.get(position) else return false
  is_latest_begun = every later in position + 1..purchases.size {
    purchases[later].left == purchases[later].issues
  }

  was.refunded == 0
    and was.issues == from
    and if to < from { from - to <= was.left } else { to > from and is_latest_begun }
}

// Whether that purchase is now for `to` issues, with as many used as before, and all else is as it
// was.
pub spec fn is_corrected(before: [Purchase], after: [Purchase], position: Size, to: Size) -> Bool {
  after.size == before.size and every at, was in before {
    now = after[at]
    now.issues - now.left == was.issues - was.left
      and now == if at == position { Purchase { ..was, issues: to, left: now.left } } else { was }
  }
}

// Changes how many issues a purchase was for. Those that have been used stay charged to it.
pub fn Account.correct(edit self, position: Size, from: IssueCount, to: IssueCount) {
  claim succeeds == can_correct(old @purchases, position, from, to)
  claim if fails { identical(self, old self) }
  claim if succeeds { is_corrected(old @purchases, @purchases, position, to) }
  claim if succeeds {
    @owed() == old @owed() + to - from and @deliveries == old @deliveries
  }

  was = @purchases.get(position) else fail Refusal.unknown
  if was.refunded > 0 { fail Refusal.purchase_refunded }
  if from != was.issues { fail Refusal.number_out_of_date }
  if to == from { fail Refusal.same_number }
  if to < was.used() { fail Refusal.fewer_than_used }

  // Purchases are used in turn, so one can't be reopened after the next has begun.
  if @purchases[position + 1..].any(p => p.used() > 0) { fail Refusal.later_purchase_begun }
  @purchases[position] = Purchase { ..was, issues: to, left: to - was.used() }
}

// The issues that a mailing can draw on. Purchases are used strictly in turn, so if a wrong clock
// has dated one too late, those behind it wait too.
pub spec fn usable(purchases: [Purchase], cutoff: Date) -> Int {
  end = purchases.find_where(p => p.left > 0 and p.date > cutoff) else purchases.size
  purchases[..end].sum(p => p.left)
}

// While the clock runs forward, that's all that's left of the purchases up to the cutoff.
pub proof fn earlier_purchases_are_usable(purchases: [Purchase], cutoff: Date) {
  require every later in 0..purchases.size {
    every earlier in 0..later { purchases[earlier].date <= purchases[later].date }
  }

  claim usable(purchases, cutoff) == purchases.sum(p => if p.date <= cutoff { p.left } else { 0 })
}

// A reader with one issue left still gets a double number, and pays just that one for it.
pub fn Account.credits_for(self, span: Span, cutoff: Date) -> Size {
  claim result == min(span, usable(@purchases, cutoff)) and result <= @owed()

  end = @purchases.find_where(p => p.left > 0 and p.date > cutoff) else @purchases.size
  min(span, @purchases[..end].sum(p => p.left))
}

// Whether nothing has been taken from the purchases that were recorded after the cutoff.
pub spec fn keeps_later_purchases(before: [Purchase], after: [Purchase], cutoff: Date) -> Bool {
  after.size == before.size and every at, was in before { was.date <= cutoff or after[at] == was }
}

pub fn Account.deliver(edit self, issue: IssueId, span: Span, cutoff: Date) {
  proved require usable(@purchases, cutoff) > 0
  proved require every delivery in @deliveries { delivery.issue != issue }
  claim @bought() == old @bought()
  claim @owed() == old @owed() - min(span, usable(old @purchases, cutoff))
  claim keeps_later_purchases(old @purchases, @purchases, cutoff)
  claim keeps_origins(old @purchases, @purchases)
  claim @deliveries
    == old @deliveries + [Delivery { issue, credits: old @credits_for(span, cutoff) }]

  credits = @credits_for(span, cutoff)
  use_oldest(edit @purchases)
  if credits == 2 { use_oldest(edit @purchases) }
  @deliveries.push(Delivery { issue, credits })
}

fn use_oldest(edit purchases: List<Purchase>) {
  oldest = purchases.find_where(p => p.left > 0) else panic("an issue is owed")
  purchases[oldest].left -= 1
}

// The purchases that the next `credits` issues would be the first to draw on.
pub fn Account.purchases_begun_by(self, credits: Int) -> List<Purchase> {
  var begun = List<Purchase>(), ahead = 0
  for purchase in @purchases {
    if ahead < credits and 0 < purchase.left == purchase.issues { begun.push(purchase) }
    ahead += purchase.left
  }

  begun
}

// The purchase that the reader's next issue comes from.
pub fn Account.next_purchase(self) -> Purchase? { @purchases.first_where(p => p.left > 0) }

// Whether this payer bought the last of the issues that are still owed.
pub spec fn Account.ends_with(self, payer: PersonId) -> Bool {
  any at, purchase in @purchases {
    purchase.payer == payer
      and purchase.left > 0
      and every later in at + 1..@purchases.size { @purchases[later].left == 0 }
  }
}

// Whether each purchase is still in its place, with the payer and the date that it had.
pub spec fn keeps_origins(before: [Purchase], after: [Purchase]) -> Bool {
  after.size >= before.size
    and every at, was in before { after[at].payer == was.payer and after[at].date == was.date }
}

// Whoever paid for the end of the subscription is the one to ask for more.
pub fn Account.renewal_payer(self) -> PersonId? {
  claim if @purchases.any(p => p.left > 0) { result is some(payer) and @ends_with(payer) }

  @purchases.last_where(p => p.issues > 0)?.payer
}

// Whether these issues are all of the copies lost by the cutoff, with no others, and none twice.
pub spec fn are_the_lost(issues: [IssueId], deliveries: [Delivery], cutoff: Date) -> Bool {
  has_all = every delivery in deliveries {
    not delivery.is_lost_by(cutoff) or issues.has(delivery.issue)
  }

  has_no_others = every issue in issues {
    deliveries.any(d => d.issue == issue and d.is_lost_by(cutoff))
  }

  has_none_twice = every later in 0..issues.size {
    every earlier in 0..later { issues[earlier] < issues[later] }
  }

  has_all and has_no_others and has_none_twice
}

// The issues that the reader is waiting to have replaced, oldest first.
pub fn Account.lost_issues(self, cutoff: Date = no_cutoff) -> List<IssueId> {
  claim are_the_lost(result, @deliveries, cutoff)

  @deliveries.filter(d => d.is_lost_by(cutoff)).map(d => d.issue).sorted()
}

// A lost copy turns up or is replaced, and a replacement can be lost in its turn.
table can_become(from: Fate, to: Fate) -> Bool {
  :sent or :replaced | :lost              => true
  :lost              | :sent or :replaced => true
  _                  | _                  => false
}

// Whether that issue's copy has met this fate today, and all the other copies are as they were.
pub spec fn is_marked(
  before: [Delivery],
  after: [Delivery],
  issue: IssueId,
  fate: Fate,
  today: Date,
) -> Bool {
  after.size == before.size and every at, was in before {
    after[at] == if was.issue == issue { Delivery { ..was, fate, marked_on: today } } else { was }
  }
}

pub fn Account.mark(edit self, issue: IssueId, fate: Fate, today: Date) {
  // Losing or replacing a copy uses no credit.
  claim @purchases == old @purchases and @fulfilled() == old @fulfilled()
  claim if fails { identical(self, old self) }
  claim if succeeds { is_marked(old @deliveries, @deliveries, issue, fate, today) }

  // Only a copy that went out can be lost, and only a lost one can turn up or be replaced.
  claim succeeds == any was in old @deliveries {
    was.issue == issue and (was.fate == :lost) != (fate == :lost)
  }

  position = @deliveries.find_where(d => d.issue == issue) else fail Refusal.copy_unchanged
  if not can_become(@deliveries[position].fate, fate) { fail Refusal.copy_unchanged }
  @deliveries[position] = Delivery { ..@deliveries[position], fate, marked_on: today }
}

// Whether each copy that was lost by the cutoff is now replaced, and the others are as they were.
pub spec fn are_replaced(before: [Delivery], after: [Delivery], cutoff: Date) -> Bool {
  after.size >= before.size and every at, was in before {
    after[at] == if was.is_lost_by(cutoff) { Delivery { ..was, fate: :replaced } } else { was }
  }
}

pub fn Account.replace_lost(edit self, cutoff: Date) {
  claim @purchases == old @purchases and @fulfilled() == old @fulfilled()
  claim every delivery in @deliveries { not delivery.is_lost_by(cutoff) }
  claim @deliveries.size == old @deliveries.size
    and are_replaced(old @deliveries, @deliveries, cutoff)

  @deliveries =
    @deliveries.map(d => if d.is_lost_by(cutoff) { Delivery { ..d, fate: :replaced } } else { d })
}
