// Where a reader's copy goes on a given day.
import json { Json }
import time { Date, Month }
import ./ids { ShopId }
import ./refusal { Refusal }

part legacy/moves

pub table Method | label: Str {
  courier        | "Beirut courier"
  post           | "Post in Lebanon"
  airmail        | "Airmail"
  pickup         | "Bookshop pickup"
}

pub data Address { street: Text, town: Text }
pub Address is Json

pub type Destination =
  | courier(Address)
  | post(Address)
  | airmail(address: Address, country: Text)
  | pickup(ShopId)

pub Destination is Json

pub fn Destination.method(self) -> Method {
  match self {
    :courier(_) => :courier
    :post(_) => :post
    :airmail(_, _) => :airmail
    :pickup(_) => :pickup
  }
}

// Whether it's an address, or one of this many bookshops.
pub spec fn Destination.is_known(self, shop_count: Int) -> Bool {
  if self is :pickup(shop) { shop < shop_count } else { true }
}

pub data Move { from: Date, to: Destination }
pub Move is Json

// An address for the same months of every year. It can run over the new year.
pub data Season { first: Month, last: Month, to: Destination }
pub Season is Json

pub fn Season.covers(self, month: Month) -> Bool {
  claim result == ((month - @first).floor_mod(12) <= (@last - @first).floor_mod(12))

  if @first <= @last { @first <= month <= @last } else { month >= @first or month <= @last }
}

pub fn Season.overlaps(self, other: Season) -> Bool {
  claim result == any month: Month { @covers(month) and other.covers(month) }

  @covers(other.first) or other.covers(@first)
}

pub type Whereabouts {
  first_home: Destination,
  moves: List<Move> = [],
  pub readonly seasons: List<Season> = [],
}
  // A reader never has two seasonal addresses in one month.
  claim every later in 0..@seasons.size {
    every earlier in 0..later { not @seasons[earlier].overlaps(@seasons[later]) }
  }
  // The moves are in order, and no two are on one day.
  claim every later in 0..@moves.size {
    every earlier in 0..later { @moves[earlier].from < @moves[later].from }
  }

pub fn Whereabouts.new(home: Destination) -> Whereabouts { Whereabouts { first_home: home } }

pub spec fn Whereabouts.are_known(self, shop_count: Int) -> Bool {
  @first_home.is_known(shop_count)
    and @moves.all(move => move.to.is_known(shop_count))
    and @seasons.all(season => season.to.is_known(shop_count))
}

pub spec fn Whereabouts.has_move(self, move: Move) -> Bool { @moves.has(move) }

pub fn Whereabouts.home_on(self, date: Date) -> Destination {
  // Home is where the latest move up to that day led, or else the first address.
  claim every move in @moves {
    if move.from <= date and not @moves.any(other => move.from < other.from <= date) {
      result == move.to
    }
  }

  claim @moves.any(move => move.from <= date) or result == @first_home

  @moves.last_where(move => move.from <= date)?.to else @first_home
}

pub fn Whereabouts.season_on(self, date: Date) -> Season? {
  @seasons.first_where(season => season.covers(date.month))
}

pub fn Whereabouts.destination_on(self, date: Date) -> Destination {
  claim every season in @seasons {
    if season.covers(date.month) { result == season.to }
  }

  claim @seasons.any(season => season.covers(date.month)) or result == @home_on(date)

  @season_on(date)?.to else @home_on(date)
}

pub fn Whereabouts.moves_after(self, date: Date) -> List<Move> {
  @moves.filter(move => move.from > date)
}

// Whether any copy from this date on could go to that bookshop.
pub fn Whereabouts.relies_on(self, shop: ShopId, date: Date) -> Bool {
  claim result or every later: Date { later < date or @destination_on(later) != :pickup(shop) }

  there = Destination.pickup(shop)
  @home_on(date) == there
    or @moves_after(date).any(move => move.to == there)
    or @seasons.any(season => season.to == there)
}

// Moves go by their dates, in whatever order they're added.
pub fn Whereabouts.add_move(edit self, move: Move) {
  claim every other: Move {
    @moves.has(other)
      == if other.from == move.from { other == move } else { (old @moves).has(other) }
  }

  claim @first_home == old @first_home and @seasons == old @seasons

  // It's home from its own day until the next move.
  claim every date: Date {
    if move.from <= date and not (old @moves).any(other => move.from < other.from <= date) {
      @home_on(date) == move.to
    }
  }

  // Each later move still takes effect on its own day.
  claim every later in old @moves {
    if later.from > move.from { @home_on(later.from) == later.to }
  }

  @moves.retain(other => other.from != move.from)
  @moves.push(move)
  @moves.sort_by(other => other.from)
}

// Only a move that's still to come can be canceled.
pub fn Whereabouts.cancel_move(edit self, from: Date, today: Date) {
  if from <= today { fail Refusal.unknown }
  position = @moves.find_where(move => move.from == from) else fail Refusal.unknown
  _ = @moves.remove(position)
}

pub fn Whereabouts.add_season(edit self, season: Season) {
  if @seasons.any(other => other.overlaps(season)) { fail Refusal.seasons_overlap }
  @seasons.push(season)
}

pub fn Whereabouts.remove_season(edit self, first: Month) {
  position = @seasons.find_where(season => season.first == first) else fail Refusal.unknown
  _ = @seasons.remove(position)
}
