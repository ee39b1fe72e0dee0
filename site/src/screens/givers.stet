// Everyone who has given a subscription.
import fields
import icons { Icon }
import extra/data_table
import ../forms/forms
import ../rules/gifts { Gift }
import ../rules/ids { PersonId }
import ../store
import ./layout { Layout, Title }

data Row { id: Size, name: Text, readers: Text, given: Int, left: Int }
Row is fields.Fields

const columns = [
  data_table.column("name", "Giver"),
  data_table.column("readers", "Gave to", cell_class: "wrap"),
  data_table.column("given", "Issues given"),
  data_table.column("left", "Still to send"),
]

fn row_for(id: PersonId, given: [Gift]) -> Row {
  var names = List<Text>()
  for reader in Set.of(given.map(gift => gift.reader)) {
    names.push(store.register.name_of(reader))
  }

  Row {
    id,
    name: store.register.name_of(id),
    readers: names.join(", "),
    given: given.sum(gift => gift.purchase.issues),
    left: given.sum(gift => gift.purchase.left),
  }
}

view Givers() at "/givers" in Layout {
  live rows = gifts.by_giver(store.register.people).map((id, given) => row_for(id, given))
  live table = data_table.table(@rows, row => "{row.id}", columns, default_sort: "name")

  <Title text="Gift givers"/>
  <header>
    <hgroup>
      <h1>"Gift givers"</h1>
      <p>"When a gift runs out and nothing follows it, the renewal note goes to its giver."</p>
    </hgroup>
    <button class="primary" on.click={forms.open(:order(none))}>
      <Icon name={icons.plus}/>"Record a gift"
    </button>
  </header>
  <data_table.Search table={@table}/>
  <data_table.Table table={@table} label="Gift givers" empty="Nobody has given a subscription yet.">
    view cell(row, field) {
      match field {
        "name" => <a class="row-link" href="/people/{row.id}">{row.name}</a>
        else => "{@table.cell_text(row, field)}"
      }
    }
  </data_table.Table>
  <data_table.Footer table={@table}/>
}
