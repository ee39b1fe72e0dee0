// Why the packing lists share out a mailing's parcels, with none lost or repeated.
part of mailing

// Where a destination's list comes, before the empty ones are dropped.
spec fn list_number(to: Destination) -> Int {
  match to {
    :courier(_) => 0
    :post(_) => 1
    :airmail(_, _) => 2
    :pickup(id) => 3 + id
  }
}

spec fn are_first_lists(lists: [PackingList], parcels: [Parcel]) -> Bool {
  every number, list in lists {
    is_permutation(list.parcels, parcels.filter(p => list_number(p.to) == number))
  }
}

proof fn shared_out(lists: [PackingList], parcels: [Parcel]) {
  require are_first_lists(lists, parcels)
  claim is_permutation(listed(lists), parcels.filter(p => list_number(p.to) < lists.size))

  if lists.size > 0 {
    last = lists.size - 1
    shared_out(lists[..last], parcels)

    // The last list adds just the parcels that have its number.
    prove listed(lists) == listed(lists[..last]) + lists[last].parcels
  }
}

proof fn empty_lists_hold_nothing(lists: [PackingList]) {
  require every parcel in listed(lists) { copies_in(parcel) > 0 }
  claim listed(lists.filter(list => copies_on(list) > 0)) == listed(lists)
  claim lists.filter(list => copies_on(list) > 0).sum(copies_on) == lists.sum(copies_on)
}

proof fn lists_add_up(lists: [PackingList]) {
  claim lists.sum(copies_on)
    == listed(lists).sum(copies_in) + lists.sum(list => for_sale_at(list.shop))
}
