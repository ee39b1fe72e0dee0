// The readers of the sample magazine. They are all made up.
import ../rules/account { IssueCount }
import ../rules/ids { IssueId }
import ../rules/whereabouts { Address, Destination }

// `day` counts from today, and a reader who pays for themselves has no giver.
pub data Sale {
  day: Int,
  issues: IssueCount,
  giver: Text? = none,
  message: Text = "",
  starts_with: IssueId? = none,
}

pub data Reader { name: Text, home: Destination, sales: List<Sale> }

fn reader(name: Str, home: Destination, sales: List<Sale>) -> Reader {
  Reader { name, home, sales }
}

fn own(day: Int, issues: IssueCount) -> Sale { Sale { day, issues } }

fn gift(day: Int, issues: IssueCount, giver: Text, message: Str = "") -> Sale {
  Sale { day, issues, giver, message }
}

pub fn courier(street: Str, town: Str) -> Destination { :courier(Address { street, town }) }

pub fn post(street: Str, town: Str) -> Destination { :post(Address { street, town }) }

pub fn airmail(street: Str, town: Str, country: Str) -> Destination {
  :airmail(Address { street, town }, country)
}

pub const all: List<Reader> = [
  reader("Nour Haddad", courier("Itani Building, Rue Bliss", "Hamra"), [
    gift(-300, 4, "Salma Haddad", "Something to read on the balcony."),
    gift(-25, 4, "Rami Khoury", "Happy birthday, ya Nour!"),
  ]),
  reader("Karim Mansour", courier("Imm. Tabet, Rue Sursock", "Achrafieh"), [own(-430, 8)]),
  reader("Maya Sarkissian", :pickup(0), [own(-540, 4), own(-200, 4)]),
  reader("Ziad Fakhoury", post("Rue Azmi, above the bakery", "Tripoli"), [own(-300, 8)]),
  reader("Hala Chamoun", courier("Imm. Aoun, Rue Alam", "Badaro"), [own(-540, 12)]),
  reader("Fadi Nassar", airmail("5120 rue Jarry", "Montréal H1R 1Y4", "Canada"), [
    gift(-430, 6, "Salma Haddad", "So that you don't forget us."),
  ]),
  reader("Dima Saab", airmail("Weserstraße 41", "12045 Berlin", "Germany"), [own(-170, 6)]),
  reader("Elias Rizk", post("Boulevard de Zahlé", "Zahlé"), [own(-540, 8)]),
  reader("Rami Khoury", :pickup(1), [own(-170, 4)]),
  reader("Aline Boyadjian", courier("Rue Arax, 2nd floor", "Bourj Hammoud"), [
    own(-540, 4), own(-160, 3),
  ]),
  reader("Bilal Hamdan", post("Rue Riad El Solh", "Saida"), [own(-540, 3)]),
  reader("Carine Abou Jaoude", :pickup(0), [own(-90, 8)]),
  reader("Ghassan Tannous", :pickup(1), [own(-430, 4)]),
  reader("Ines Ferreira", airmail("Rua Augusta 1508", "São Paulo 01304-001", "Brazil"), [
    Sale {
      ..gift(-14, 4, "Dima Saab", "A little of Beirut, whenever it's ready."),
      starts_with: 4,
    },
  ]),
  reader("Jad Makki", courier("Rue Pasteur, blue gate", "Gemmayzeh"), [own(-90, 4)]),
  reader("Lara Zein", airmail("Al Quoz 1, Villa 17", "Dubai", "United Arab Emirates"), [
    gift(-170, 4, "Joseph Zein"),
  ]),
  reader("Marwan Itani", courier("Rue Mar Elias", "Msaytbeh"), [own(-540, 4), own(-260, 8)]),
  reader("Omar Sabbagh", post("Al Mina, by the old port", "Tyre"), [
    Sale { ..own(-6, 4), starts_with: 4 },
  ]),
  reader("Rasha Daher", :pickup(2), [own(-300, 4), own(-40, 4)]),
  reader("Samir Atallah", :pickup(2), [own(-170, 8)]),
  reader("Tala Jaber", :pickup(0), [
    gift(-90, 4, "Leila Jaber"), gift(-18, 4, "Marwan Itani", "Mabrouk!"),
  ]),
  reader("Yara Moukarzel", airmail("22 Chatsworth Road", "London E5 0LP", "United Kingdom"), [
    own(-300, 12),
  ]),
]
