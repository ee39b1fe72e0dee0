// The copies that leave the shelf between closings.
import time { Date }
import ./parcel { Parcel }
import ./shop { Shop }

// One copy. If it went to a bookshop, `shop` has the name and the address that it had then.
pub data Sending { date: Date, parcel: Parcel, shop: Shop? }

pub fn Sending.new(date: Date, take parcel: Parcel, shops: [Shop]) -> Sending {
  // Whatever else the bookshop orders, no copies for sale go with this one.
  claim result.date == date and result.parcel == parcel
  claim result.shop == if parcel.to is :pickup(id) {
    some(Shop { name: shops[id].name, address: shops[id].address, sale_copies: 0 })
  } else {
    none
  }

  :pickup(id) = parcel.to else return Sending { date, parcel, shop: none }
  Sending { date, parcel, shop: Shop { name: shops[id].name, address: shops[id].address } }
}
