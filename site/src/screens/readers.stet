// Every reader, with what they've had and what they're owed.
import fields
import icons { Icon }
import extra/data_table
import ../forms/forms
import ../parts/method_icon { MethodIcon }
import ../parts/stamps { StampLegend, Stamps, StatusBadge }
import ../rules/standing { Status }
import ../rules/whereabouts { Method }
import ../store
import ../wording
import ./layout { Layout, Title }

data Row {
  id: Size,
  name: Text,
  place: Text,
  method: Method,
  status: Status,
  owed: Int,
  replacements: Int,
  owed_after_next: Int,
}

Row is fields.Fields

const statuses = Status.all.map(it => data_table.FilterOption { value: it.name, label: it.label })
const methods = Method.all.map(it => data_table.FilterOption { value: it.name, label: it.label })

const columns = [
  data_table.column("name", "Reader"),
  data_table.column("method", "Delivery", options: methods, also_shows: ["place"]),
  data_table.column("status", "Status", options: statuses, cell_class: "card-top"),
  data_table.column("stamps", "Issue by issue", has_data: false),
  data_table.column("owed", "Owed"),
  data_table.column("owed_after_next", "After next issue"),
]

fn all_rows() -> List<Row> {
  next_issue = store.planned(1)
  var rows = List<Row>()
  for id, person in store.register.people {
    destination = (person.whereabouts else continue).destination_on(store.today)
    rows.push(Row {
      id,
      name: person.contact.name,
      place: wording.place(destination, store.register.shops),
      method: destination.method(),
      status: standing.status_of(person, store.today),
      owed: person.account.owed(),
      replacements: person.account.lost_issues().size,
      owed_after_next: standing.owed_after(id, person, next_issue),
    })
  }

  rows
}

view Readers() at "/people" in Layout {
  live rows = all_rows()
  live owed = @rows.sum(row => row.owed)
  live waiting = @rows.count(row => row.owed > 0)
  live table = data_table.table(@rows, row => "{row.id}", columns, default_sort: "name")

  <Title text="Readers"/>
  <header>
    <hgroup>
      <h1>"Readers"</h1>
      <p>"{wording.issues(@owed)} owed to {@waiting.with_noun("reader", "readers")}"</p>
    </hgroup>
    <button class="primary" on.click={forms.open(:add_reader)}>
      <Icon name={icons.plus}/>"Add a reader"
    </button>
  </header>
  <data_table.Toolbar table={@table}/>
  <StampLegend/>
  <data_table.Table table={@table} label="Readers" empty="There are no readers yet.">
    view cell(row, field) {
      match field {
        "name" => <a class="row-link" href="/people/{row.id}">{row.name}</a>
        "method" => <span class="place"><MethodIcon method={row.method}/>{row.place}</span>
        "status" => <StatusBadge status={row.status}/>
        "stamps" => <Stamps reader={row.id}/>
        "owed" => <b>
          "{row.owed}"
          if row.replacements > 0 { <span class="danger">" + {row.replacements} lost"</span> }
        </b>
        else => "{row.owed_after_next}"
      }
    }
  </data_table.Table>
  <data_table.Footer table={@table}/>
}
