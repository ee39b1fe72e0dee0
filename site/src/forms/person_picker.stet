// A field for finding someone in the register by name.
import text_search
import widgets/combobox
import ../rules/ids { PersonId }
import ../rules/person { Person }
import ../store
import ../wording
import ./drafts { Choice }

pub view PersonPicker(label: Str, edit choice: Choice, readers_only: Bool = false) {
  live options = matches(store.register.people, @choice.text, readers_only)

  <label>
    {label}
    <combobox.Combobox
      aria-label={label}
      dir="auto"
      text={@choice.text}
      options={@options}
      no_options=""
      on.input={@choice = Choice { text: value }}
      on.pick={@choice = Choice { text: store.register.name_of(value), picked: value }}
    >
      view row(id) {
        {store.register.name_of(id)}
        <small class="muted">" {distinction(store.register.people[id])}"</small>
      }
    </combobox.Combobox>
  </label>
}

fn matches(people: [Person], typed: Str, readers_only: Bool) -> List<PersonId> {
  var found = List<PersonId>()
  for id, person in people {
    if readers_only and not person.is_reader() { continue }
    if text_search.contains(person.contact.name, typed.trim()) { found.push(id) }
    if found.size == 50 { break }
  }

  found
}

// Something by which to tell namesakes apart.
fn distinction(person: Person) -> Text {
  whereabouts = person.whereabouts else return person.contact.email
  wording.place(whereabouts.home_on(store.today), store.register.shops)
}
