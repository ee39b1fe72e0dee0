// A batch's packing lists, labels and renewal notes, with the buttons that print and download them.
import browser
import icons { Icon }
import widgets/tabs
import ../store
import ./batch { Batch }
import ./packing { Labels, PackingLists }
import ./renewals { RenewalNotes }
import ./slips

pub table Paper | label: Str {
  lists         | "Packing lists"
  labels        | "Labels"
  notes         | "Renewal notes"
}

pub view Paperwork(batch: Batch, edit paper: Paper) {
  // A list has to be drawn whole to be printed. It stays so afterward, since browsers differ on
  // when they've finished reading the page.
  var is_whole = false
  live lists = batch.packing_lists(store.register)

  fn download() {
    sheet = slips.spreadsheet(store.register, @lists, batch.boxed_issue())
    Files.download(File([sheet], batch.file_name(store.register)))
  }

  action print() {
    skip if running

    @is_whole = true
    await next_draw()
    Window.print()
  }

  // Left to itself, a list would give Ctrl+P only its first 10,000 rows.
  task hear_the_browser_print {
    await Window.wait_for(["beforeprint"])
    @is_whole = true
  }

  <div>
    <div class="row screen-only">
      <tabs.Tabs
        id="paper"
        aria-label="Paperwork"
        items={Paper.all}
        selected={@paper}
        on.select={@paper = value}
      >
        view label(choice) { {choice.label} }
      </tabs.Tabs>
      <button class="ghost end" on.click={print()}>
        <Icon name={icons.printer}/>"Print"
      </button>
      <button class="ghost" on.click={download()}>
        <Icon name={icons.download}/>"Lists as CSV"
      </button>
    </div>
    <tabs.Panel id="paper">
      match @paper {
        :lists => <PackingLists lists={@lists} is_whole={@is_whole}/>
        :labels => <Labels lists={@lists} boxed_issue={batch.boxed_issue()}/>
        :notes => <RenewalNotes
          notes={batch.renewal_notes(store.register)}
          if_none={batch.no_notes_message()}
        />
      }
    </tabs.Panel>
  </div>
}
