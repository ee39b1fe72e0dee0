// Everything that the publisher can do to the register.
//
// Only older daybooks have the cases that are called `legacy_`. They keep the names that they were
// saved under, and what they do is in legacy/.
import json { Json }
import time { Date, Month }
import ./account { Fate, IssueCount }
import ./ids { IssueId, PersonId, ShopId }
import ./pauses { Pause }
import ./person { Contact }
import ./schedule { FirstNumber }
import ./shop { CopyCount, Shop }
import ./whereabouts { Destination, Move, Season }

pub data Magazine { name: Text, spares: CopyCount }
pub Magazine is Json

// A reader who pays for themselves is `known` by their own id.
pub type Payer = known(PersonId) | newcomer(Contact)
pub Payer is Json

pub data Order { reader: PersonId, payer: Payer, issues: IssueCount, message: Text = "" }
pub Order is Json

// What the publisher has heard of a copy that went out.
pub type CopyNews = turned_up | lost | legacy_replaced

pub CopyNews is Json {
  turned_up as "sent"
  legacy_replaced as "replaced"
}

pub type PersonChange =
  | set_contact(Contact)
  | add_move(Move)
  | cancel_move(from: Date)
  | add_season(Season)
  | remove_season(first: Month)
  | add_pause(Pause)
  | end_pause
  | refund(purchase: Size)
  | correct(purchase: Size, from: IssueCount, to: IssueCount)  // The daybook tells both numbers.
  | mark_copy(issue: IssueId, news: CopyNews)
  | legacy_pause(Pause)
  | legacy_resume
  | legacy_move(Move)
  | legacy_set_pause(Pause)

pub PersonChange is Json {
  legacy_pause as "pause"
  legacy_resume as "resume"
  legacy_move as "move"
  legacy_set_pause as "set_pause"
}

pub fn PersonChange.is_legacy(self) -> Bool {
  match self {
    :legacy_move(_) | :legacy_set_pause(_) | :legacy_pause(_) | :legacy_resume => true
    :mark_copy(_, :legacy_replaced) => true
    else => false
  }
}

pub type Change =
  | set_up(magazine: Magazine, first_number: FirstNumber)
  | add_reader(contact: Contact, home: Destination)
  | person(id: PersonId, change: PersonChange)
  | buy(Order)
  | add_shop(Shop)
  | edit_shop(id: ShopId, shop: Shop)
  | plan_issue(title: Text, date: Date)
  | retitle_issue(id: IssueId, title: Text)
  | reschedule_issue(id: IssueId, date: Date)
  | set_double(id: IssueId, is_double: Bool)
  | drop_issue(IssueId)
  | mail_issue(id: IssueId, date: Date)  // Closes it, as of the day that its parcels went.
  | count_shelf(id: IssueId, copies: CopyCount)
  | replace_from_spares(reader: PersonId, issue: IssueId)
  | send_back_issue(reader: PersonId, issue: IssueId)
  | buy_and_send(order: Order, issue: IssueId)  // A purchase that starts with a back issue.
  | legacy_close(id: IssueId, date: Date)

pub Change is Json { legacy_close as "close_issue" }

pub fn Change.is_legacy(self) -> Bool {
  self is :legacy_close(_, _) or (self is :person(_, change) and change.is_legacy())
}

// The bookshop that this change would send a reader's copies to.
pub fn Change.pickup_shop(self) -> ShopId? {
  match self {
    :add_reader(_, :pickup(shop)) => shop
    :person(_, change) => change.pickup_shop()
    else => none
  }
}

pub fn PersonChange.pickup_shop(self) -> ShopId? {
  match self {
    :add_move(Move { to: :pickup(shop), .. }) => shop
    :add_season(Season { to: :pickup(shop), .. }) => shop
    :legacy_move(Move { to: :pickup(shop), .. }) => shop
    else => none
  }
}
