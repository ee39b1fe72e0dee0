// What one reader has been promised and sent, counted in issues.
import json { Json }
import time { Date }
import ./ids { IssueId, PersonId }

// The limit catches a price or a year that's typed in place of a number of issues.
pub type IssueCount = Int where 1 <= it <= 99, "Enter from 1 to 99 issues."

// How many numbers an issue carries: 1, or 2 for a double number.
pub type Span = Int where 1 <= it <= 2

// A subscription or a gift. `issues` leaves out any that were refunded.
pub data Purchase {
  payer: PersonId,
  date: Date,
  message: Text,
  issues: Size,
  left: Size,
  refunded: Size = 0,
}

pub type Fate = sent | lost | replaced
pub Fate is Json

// One copy that went out, and how many of the reader's issues it used.
pub data Delivery { issue: IssueId, credits: Size, fate: Fate = :sent }

pub type Account {
  pub readonly purchases: List<Purchase> = [],
  pub readonly deliveries: List<Delivery> = [],
}
  // Issues bought always equal issues fulfilled plus issues owed.
  claim @purchases.sum(p => p.issues)
    == @deliveries.sum(d => d.credits) + @purchases.sum(p => p.left)
  claim every purchase in @purchases { purchase.left <= purchase.issues }
  // A purchase isn't drawn on until all those before it are used up.
  claim every later, purchase in @purchases {
    purchase.left == purchase.issues or every earlier in 0..later { @purchases[earlier].left == 0 }
  }
  // No issue is charged for twice.
  claim every later in 0..@deliveries.size {
    every earlier in 0..later { @deliveries[earlier].issue < @deliveries[later].issue }
  }

pub fn Account.new() -> Account { Account {} }

pub fn Account.bought(self) -> Int { @purchases.sum(p => p.issues) }

pub fn Account.fulfilled(self) -> Int { @deliveries.sum(d => d.credits) }

pub fn Account.owed(self) -> Int {
  claim result >= 0 and @bought() == @fulfilled() + result

  @purchases.sum(p => p.left)
}

// A purchase joins the end of the queue, so one that overlaps another extends the subscription.
pub fn Account.buy(edit self, payer: PersonId, issues: IssueCount, date: Date, message: Str = "") {
  claim @owed() == old @owed() + issues and @bought() == old @bought() + issues
  claim @deliveries == old @deliveries
  claim @renewal_payer() == payer
  claim @purchases == old @purchases + [Purchase { payer, date, message, issues, left: issues }]

  @purchases.push(Purchase { payer, date, message, issues, left: issues })
}

// Takes back what's unused of a purchase. Returns false if there's nothing to take back.
pub fn Account.refund(edit self, position: Size) -> Bool {
  spec unused = (old @purchases).get(position)?.left else 0
  claim result == (unused > 0)
  claim @owed() == old @owed() - unused and @deliveries == old @deliveries
  claim result or identical(self, old self)

  if position >= @purchases.size or @purchases[position].left == 0 { return false }
  was = @purchases[position]
  @purchases[position] = Purchase {
    ..was,
    issues: was.issues - was.left,
    left: 0,
    refunded: was.left,
  }

  true
}

// A reader with one issue left still gets a double number, and pays just that one for it.
pub fn Account.credits_for(self, span: Span) -> Size { min(span, @owed()) }

pub fn Account.deliver(edit self, issue: IssueId, span: Span) {
  proved require @owed() > 0
  proved require every delivery in @deliveries { delivery.issue < issue }
  claim @bought() == old @bought()
  claim @owed() == max(0, old @owed() - span)
  claim @deliveries == old @deliveries + [Delivery { issue, credits: old @credits_for(span) }]

  credits = @credits_for(span)
  use_oldest(edit @purchases)
  if credits == 2 { use_oldest(edit @purchases) }
  @deliveries.push(Delivery { issue, credits })
}

fn use_oldest(edit purchases: List<Purchase>) {
  oldest = purchases.find_where(p => p.left > 0) else panic("an issue is owed")
  purchases[oldest].left -= 1
}

// The purchases that the next `credits` issues would be the first to draw on.
pub fn Account.purchases_begun_by(self, credits: Int) -> List<Purchase> {
  var begun = List<Purchase>(), ahead = 0
  for purchase in @purchases {
    if ahead < credits and 0 < purchase.left == purchase.issues { begun.push(purchase) }
    ahead += purchase.left
  }

  begun
}

// Whoever paid for the reader's next issue.
pub fn Account.next_payer(self) -> PersonId? { @purchases.first_where(p => p.left > 0)?.payer }

// Whether this payer bought the last of the issues that are still owed.
pub spec fn Account.ends_with(self, payer: PersonId) -> Bool {
  any at, purchase in @purchases {
    purchase.payer == payer
      and purchase.left > 0
      and every later in at + 1..@purchases.size { @purchases[later].left == 0 }
  }
}

// Whether each purchase is still in its place, under the name of whoever paid for it.
pub spec fn keeps_payers(before: [Purchase], after: [Purchase]) -> Bool {
  after.size >= before.size and every at, was in before { after[at].payer == was.payer }
}

// Whoever paid for the end of the subscription is the one to ask for more.
pub fn Account.renewal_payer(self) -> PersonId? {
  claim if @purchases.any(p => p.left > 0) { result is some(payer) and @ends_with(payer) }

  @purchases.last_where(p => p.issues > 0)?.payer
}

// Whether these issues are all of the copies that are lost, with no others, and none twice.
pub spec fn are_the_lost(issues: [IssueId], deliveries: [Delivery]) -> Bool {
  has_all = every delivery in deliveries { delivery.fate != :lost or issues.has(delivery.issue) }
  has_no_others = every issue in issues {
    deliveries.any(d => d.issue == issue and d.fate == :lost)
  }

  has_none_twice = every later in 0..issues.size {
    every earlier in 0..later { issues[earlier] < issues[later] }
  }

  has_all and has_no_others and has_none_twice
}

// The issues that the reader is waiting to have replaced.
pub fn Account.lost_issues(self) -> List<IssueId> {
  claim are_the_lost(result, @deliveries)

  @deliveries.filter(d => d.fate == :lost).map(d => d.issue)
}

// A lost copy turns up or is replaced, and a replacement can be lost in its turn.
table can_become(from: Fate, to: Fate) -> Bool {
  :sent or :replaced | :lost              => true
  :lost              | :sent or :replaced => true
  _                  | _                  => false
}

// Whether that issue's copy has met this fate, and all the other copies are as they were.
pub spec fn is_marked(before: [Delivery], after: [Delivery], issue: IssueId, fate: Fate) -> Bool {
  after.size == before.size and every at, was in before {
    after[at] == if was.issue == issue { Delivery { ..was, fate } } else { was }
  }
}

// Returns false if the reader was never sent that issue, or its copy can't meet that fate.
pub fn Account.mark(edit self, issue: IssueId, fate: Fate) -> Bool {
  // Losing or replacing a copy uses no credit.
  claim @purchases == old @purchases and @fulfilled() == old @fulfilled()
  claim result or identical(self, old self)
  claim if result { is_marked(old @deliveries, @deliveries, issue, fate) }

  // Only a copy that went out can be lost, and only a lost one can turn up or be replaced.
  claim result == any was in old @deliveries {
    was.issue == issue and (was.fate == :lost) != (fate == :lost)
  }

  position = @deliveries.find_where(d => d.issue == issue) else return false
  if not can_become(@deliveries[position].fate, fate) { return false }
  @deliveries[position].fate = fate
  true
}

// Whether each copy that was lost is now replaced, and the others are as they were.
pub spec fn are_replaced(before: [Delivery], after: [Delivery]) -> Bool {
  after.size >= before.size and every at, was in before {
    after[at] == if was.fate == :lost { Delivery { ..was, fate: :replaced } } else { was }
  }
}

pub fn Account.replace_lost(edit self) {
  claim @purchases == old @purchases and @fulfilled() == old @fulfilled()
  claim every delivery in @deliveries { delivery.fate != :lost }
  claim @deliveries.size == old @deliveries.size and are_replaced(old @deliveries, @deliveries)

  @deliveries =
    @deliveries.map(d => if d.fate == :lost { Delivery { ..d, fate: :replaced } } else { d })
}
