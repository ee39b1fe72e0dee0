// Purchases are kept with their readers. This finds them from the giver's side.
import ./account { Purchase }
import ./ids { PersonId }
import ./person { Person }

pub data Gift { reader: PersonId, purchase: Purchase }

pub fn by_giver(people: [Person]) -> Map<PersonId, List<Gift>> {
  var gifts = Map<PersonId, List<Gift>>()
  for reader, person in people {
    for purchase in person.account.purchases {
      if purchase.payer != reader {
        gifts.get_or_insert(purchase.payer, []).push(Gift { reader, purchase })
      }
    }
  }

  gifts
}
