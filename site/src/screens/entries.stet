// Every change that has been made, newest first.
import fields
import icons { Icon }
import time { Date }
import extra/data_table
import widgets/dialog
import ../store
import ../story
import ./layout { Layout, Title }

data Line { number: Int, date: Date, text: Text }
Line is fields.Fields

const columns = [
  data_table.column("text", "What happened", sortable: false, cell_class: "wrap"),
  data_table.column("date", "Recorded"),
  data_table.column("number", "Entry", cell_class: "wide-only", searchable: false),
]

view DaybookScreen() at "/daybook" in Layout {
  live lines = List.filled_by(store.daybook.entries.size, at => {
    entry = store.daybook.entries[at]
    Line { number: at + 1, date: entry.date, text: story.tell(store.register, entry.change) }
  })

  live table = data_table.table(@lines, line => "{line.number}", columns, default_sort: "-number")

  <Title text="Daybook"/>
  <header>
    <hgroup>
      <h1>"Daybook"</h1>
      <p>"Every figure in the register is worked out from these entries."</p>
    </hgroup>
    <button disabled={@lines.is_empty()} on.click={ask_to_undo()}>
      <Icon name={icons.undo_2}/>"Undo the last entry"
    </button>
  </header>
  <data_table.Search table={@table}/>
  <data_table.Table table={@table} label="Daybook" empty="Nothing has been recorded yet."/>
  <data_table.Footer table={@table}/>
}

// The bookmark is taken before the question, so a yes can't remove an entry that it didn't name.
action ask_to_undo() {
  skip if running

  entry = store.daybook.entries.last() else return
  text = story.tell(store.register, entry.change)
  bookmark = store.daybook.bookmark()
  if await dialog.confirm(
    "Undo this entry for good?",
    detail: text,
    accept: "Undo it",
    decline: "Keep it",
    is_destructive: true,
  ) {
    store.undo(bookmark, text)
  }
}
