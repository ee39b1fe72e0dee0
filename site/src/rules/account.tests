import ./dates { day }

const today = day("2027-03-01")
const reader = 0
const aunt = 1
const friend = 2

fn account_of(purchases: [(PersonId, IssueCount)]) -> Account {
  var account = Account()
  for (payer, issues) in purchases { account.buy(payer, issues, day("2027-01-01")) }
  account
}

fn figures(account: Account) -> (Int, Int, Int) {
  (account.bought(), account.fulfilled(), account.owed())
}

test "a double number uses two issues" {
  var account = account_of([(reader, 5)])
  account.deliver(0, 2, today)
  expect figures(account) == (5, 2, 3)
}

test "a reader with one issue left gets a double number, and starts afresh on renewing" {
  var account = account_of([(reader, 1)])
  account.deliver(0, 2, today)
  expect figures(account) == (1, 1, 0)
  account.buy(reader, 4, day("2027-02-01"))
  expect figures(account) == (5, 1, 4)
}

test "gifts are used in the order they were bought, even within a double number" {
  var account = account_of([(aunt, 1), (friend, 4)])
  expect account.purchases_begun_by(1).map(p => p.payer) == [aunt]
  expect account.purchases_begun_by(2).map(p => p.payer) == [aunt, friend]
  account.deliver(0, 2, today)
  expect account.purchases.map(p => p.left) == [0, 3]
  expect account.deliveries.size == 1 and account.purchases_begun_by(2).is_empty()
}

test "a purchase that a wrong clock dated too late holds up those behind it, until it's refunded" {
  var account = account_of([(reader, 1)])
  account.buy(aunt, 4, day("2072-01-01"))
  account.buy(friend, 4, day("2027-01-02"))
  account.deliver(0, 2, today)
  expect account.purchases.map(p => p.left) == [0, 4, 4] and account.credits_for(2, today) == 0
  account.refund(1)
  expect account.credits_for(2, today) == 2
}

test "a copy that's lost a second time goes by the later day" {
  var account = account_of([(reader, 4)])
  account.deliver(7, 1, today)
  account.mark(7, :lost, day("2027-03-02"))
  account.mark(7, :sent, day("2027-03-03"))
  account.mark(7, :lost, day("2027-03-10"))
  expect account.lost_issues(cutoff: day("2027-03-09")) == []
  expect account.lost_issues(cutoff: day("2027-03-10")) == [7]
}

test "a refund takes back only what's unused, and only once" {
  var account = account_of([(reader, 4)])
  account.deliver(0, 1, today)
  account.refund(0)
  expect figures(account) == (1, 1, 0) and account.purchases[0].refunded == 3
  expect account.refund(0) fails :nothing_to_refund
  expect account.refund(1) fails :nothing_to_refund
}

test "a correction keeps what has been used, and can't go below it" {
  var account = account_of([(reader, 4), (aunt, 3)])
  account.deliver(0, 2, today)
  expect account.correct(0, 4, 1) fails :fewer_than_used
  account.correct(0, 4, 99)
  expect figures(account) == (102, 2, 100)
  account.correct(0, 99, 2)
  expect figures(account) == (5, 2, 3) and account.purchases.map(p => p.left) == [0, 3]
}

test "a purchase that's used up can be raised, until a later one is drawn on" {
  var account = account_of([(aunt, 1), (friend, 2), (reader, 4)])
  account.deliver(0, 1, today)
  account.refund(1)
  account.correct(0, 1, 2)
  expect account.next_purchase()?.payer == aunt and account.purchases_begun_by(1).is_empty()
  account.deliver(1, 2, today)
  expect account.correct(0, 2, 3) fails :later_purchase_begun
  account.correct(2, 4, 5)
  expect figures(account) == (7, 3, 4)
}

test "the free half of a double number stays free when the purchase is raised" {
  var account = account_of([(reader, 1)])
  account.deliver(0, 2, today)
  account.correct(0, 1, 4)
  expect figures(account) == (4, 1, 3)
}

test "a giver who had the whole gift refunded isn't asked to renew it" {
  var account = account_of([(reader, 1), (aunt, 4)])
  expect account.renewal_payer() == aunt
  account.refund(1)
  expect account.renewal_payer() == reader
}

test "a copy can be lost, replaced and lost again, at no cost" {
  var account = account_of([(reader, 4)])
  account.deliver(7, 1, today)
  expect account.mark(6, :lost, today) fails :copy_unchanged
  expect account.mark(7, :replaced, today) fails :copy_unchanged
  for _ in 0..2 {
    account.mark(7, :lost, today)
    expect account.mark(7, :lost, today) fails :copy_unchanged
    expect account.lost_issues() == [7]
    account.replace_lost(today)
    expect account.lost_issues().is_empty() and figures(account) == (4, 1, 3)
  }
}
