// What has been typed for a person or an address, and how that's checked.
import text_search
import unicode
import ../rules/account { IssueCount }
import ../rules/change { Order, Payer }
import ../rules/ids { PersonId, ShopId }
import ../rules/person { Contact, Person }
import ../rules/whereabouts { Address, Destination, Method }

// Why what was typed doesn't make a change. A change that breaks a rule gets a `Refusal` instead.
pub data Mistake { message: Text }

pub fn filled_in(text: Str, if_blank: Str) -> Text {
  trimmed = unicode.trim(text)
  if trimmed.is_empty() { fail Mistake { message: if_blank } }
  trimmed
}

// Those who have this name, whatever its case, accents and spacing.
pub fn people_named(people: [Person], name: Str) -> List<PersonId> {
  wanted = name_key(name)
  var found = List<PersonId>()
  for id, person in people {
    if name_key(person.contact.name) == wanted { found.push(id) }
  }

  found
}

fn name_key(name: Str) -> Text {
  text_search.fold(unicode.trim(name)).words().list().join(" ")
}

pub data ContactDraft {
  name: Text = "",
  email: Text = "",
  phone: Text = "",
  is_someone_else: Bool = false,
}

// Someone who's entered twice would get two copies, so a name that's taken has to be confirmed.
// `old_name` is the person's own, which they may always keep.
pub fn ContactDraft.namesake(self, people: [Person], old_name: Str) -> PersonId? {
  if name_key(@name) == name_key(old_name) { return none }
  people_named(people, @name).first()
}

pub fn ContactDraft.finish(self, people: [Person], old_name: Str = "") -> Contact {
  name = filled_in(@name, "Enter a name.")
  if @namesake(people, old_name) is not none and not @is_someone_else {
    fail Mistake { message: "Confirm that this is someone else, so that nobody gets two copies." }
  }

  Contact { name, email: @email.trim(), phone: @phone.trim() }
}

pub data DestinationDraft {
  method: Method = :courier,
  street: Text = "",
  town: Text = "",
  country: Text = "",
  shop: ShopId? = none,
}

pub fn DestinationDraft.of(destination: Destination) -> DestinationDraft {
  method = destination.method()
  match destination {
    :courier(to) | :post(to) => DestinationDraft { method, street: to.street, town: to.town }
    :airmail(to, country) => DestinationDraft { method, street: to.street, town: to.town, country }
    :pickup(shop) => DestinationDraft { method, shop }
  }
}

pub fn DestinationDraft.finish(self) -> Destination {
  match @method {
    :courier => :courier(@address())
    :post => :post(@address())
    :airmail => :airmail(@address(), filled_in(@country, "Enter the country."))
    :pickup => :pickup(@shop else fail Mistake { message: "Choose a bookshop." })
  }
}

fn DestinationDraft.address(self) -> Address {
  Address {
    street: filled_in(@street, "Enter the street and building."),
    town: filled_in(@town, "Enter the town or district."),
  }
}

// A name that was typed, or picked from the suggestions.
pub data Choice { text: Text = "", picked: PersonId? = none, is_someone_else: Bool = false }

// Someone who has the name that was typed, and so may or may not be the one who's meant.
pub fn Choice.namesake(self, people: [Person]) -> PersonId? {
  if @picked is none { people_named(people, @text).first() } else { none }
}

// Returns none if it's someone who isn't in the register.
pub fn Choice.finish(self, people: [Person]) -> PersonId? {
  // Whoever is chosen is in the register, under the name that the field shows.
  claim if succeeds and result is some(id) {
    id < people.size and name_key(people[id].contact.name) == name_key(@text)
  }

  if @is_someone_else { return none }
  if @picked is some(id) {
    if people.get(id)?.contact.name == @text { return id }
    fail Mistake { message: "{@text} has been renamed or removed in another tab. Pick again." }
  }

  named = people_named(people, @text)
  if named.size > 1 {
    fail Mistake { message: "Several people are called {@text.trim()}. Pick one from the list." }
  }

  named.first()
}

pub data OrderDraft {
  fixed_reader: PersonId?,  // A form that's opened from a reader's page doesn't ask whom it's for.
  reader: Choice = Choice {},
  is_gift: Bool,
  issues: IssueCount? = 4,
  giver: Choice = Choice {},
  giver_email: Text = "",
  message: Text = "",
}

pub fn OrderDraft.has_new_giver(self, people: [Person]) -> Bool {
  @giver.is_someone_else
    or (not @giver.text.is_blank() and people_named(people, @giver.text).is_empty())
}

pub fn OrderDraft.chosen_reader(self, people: [Person]) -> PersonId? {
  if @fixed_reader is none { @reader.finish(people) } else { @fixed_reader }
}

pub fn OrderDraft.finish(self, people: [Person]) -> Order {
  reader = @chosen_reader(people) else fail Mistake {
    message: "Pick a reader from the list. If they're new, add them under Readers first.",
  }

  issues = @issues else fail Mistake { message: "Enter the number of issues." }
  if not @is_gift { return Order { reader, payer: :known(reader), issues } }

  name = filled_in(@giver.text, "Say who the gift is from.")
  payer: Payer = match @giver.finish(people) {
    some(id) if id == reader => fail Mistake { message: "A gift has to be from someone else." }
    some(id) => :known(id)
    none => :newcomer(Contact { name, email: @giver_email.trim() })
  }

  Order { reader, payer, issues, message: @message.trim() }
}
