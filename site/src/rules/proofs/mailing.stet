// Why the packing lists share out a mailing's parcels, with none lost or repeated.
part of mailing

spec fn Pile.is_known(self, shop_count: Int) -> Bool {
  if @shop is some(id) { @method == :pickup and id < shop_count } else { @method != :pickup }
}

spec fn shop_of(pile: Pile, shops: [Shop]) -> Shop? { shops.get(try pile.shop) }

spec fn are_distinct(piles: [Pile]) -> Bool {
  every later in 0..piles.size {
    every earlier in 0..later { piles[earlier] != piles[later] }
  }
}

proof fn shared_out(lists: [PackingList], piles: [Pile], parcels: [Parcel]) {
  require lists.size == piles.size and are_distinct(piles)
  require every at, list in lists {
    is_permutation(list.parcels, parcels.filter(p => Pile.of(p.to) == piles[at]))
  }

  claim is_permutation(listed(lists), parcels.filter(p => piles.has(Pile.of(p.to))))

  if lists.size > 0 {
    last = lists.size - 1
    shared_out(lists[..last], piles[..last], parcels)

    // The last list adds just the parcels on its pile.
    prove listed(lists) == listed(lists[..last]) + lists[last].parcels
  }
}

proof fn empty_lists_hold_nothing(lists: [PackingList]) {
  require every parcel in listed(lists) { copies_in(parcel) > 0 }
  claim listed(lists.filter(list => copies_on(list) > 0)) == listed(lists)
  claim lists.filter(list => copies_on(list) > 0).sum(copies_on) == lists.sum(copies_on)
}

proof fn lists_add_up(lists: [PackingList]) {
  claim lists.sum(copies_on)
    == listed(lists).sum(copies_in) + lists.sum(list => for_sale_at(list.shop))
}
