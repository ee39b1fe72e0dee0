// Every change that has been made, newest first.
import fields
import icons { Icon }
import time { Date }
import extra/data_table
import ../store
import ../story
import ./layout { Layout, Title }

data Line { number: Int, date: Date, text: Text }
Line is fields.Fields

const columns = [
  data_table.column("text", "What happened", sortable: false, cell_class: "wrap"),
  data_table.column("date", "Recorded"),
  data_table.column("number", "Entry", cell_class: "wide-only", searchable: false),
]

view DaybookScreen() at "/daybook" in Layout {
  live lines = List.filled_by(store.daybook.entries.size, at => {
    entry = store.daybook.entries[at]
    Line { number: at + 1, date: entry.date, text: story.tell(store.register, entry.change) }
  })

  live table = data_table.table(@lines, line => "{line.number}", columns, default_sort: "-number")

  <Title text="Daybook"/>
  <header>
    <hgroup>
      <h1>"Daybook"</h1>
      <p>"Every figure in the register is worked out from these entries."</p>
    </hgroup>
    <button disabled={@lines.is_empty()} on.click={store.undo(store.daybook.bookmark())}>
      <Icon name={icons.undo_2}/>"Undo the last entry"
    </button>
  </header>
  <data_table.Search table={@table}/>
  <data_table.Table table={@table} label="Daybook" empty="Nothing has been recorded yet."/>
  <data_table.Footer table={@table}/>
}
