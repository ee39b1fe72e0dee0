// The tabs and buttons around a set of paperwork.
import browser
import icons { Icon }
import widgets/tabs

pub table Paper | label: Str {
  lists         | "Packing lists"
  labels        | "Labels"
  notes         | "Renewal notes"
}

// `sheets` draws the paperwork, and is told whether that has to be whole, as it does for printing.
pub view PaperTabs(edit paper: Paper, on.download, sheets: view(Bool)) {
  // It stays whole afterward, since browsers differ on when they've finished reading the page.
  var is_whole = false

  action print() {
    skip if running

    @is_whole = true
    await next_draw()
    Window.print()
  }

  // Left to itself, a list would give Ctrl+P only its first 10,000 rows.
  task hear_the_browser_print {
    await Window.wait_for(["beforeprint"])
    @is_whole = true
  }

  <div>
    <div class="row screen-only">
      <tabs.Tabs
        id="paper"
        aria-label="Paperwork"
        items={Paper.all}
        selected={@paper}
        on.select={@paper = value}
      >
        view label(choice) { {choice.label} }
      </tabs.Tabs>
      <button class="ghost end" on.click={print()}>
        <Icon name={icons.printer}/>"Print"
      </button>
      <button class="ghost" on.click={on.download()}>
        <Icon name={icons.download}/>"Lists as CSV"
      </button>
    </div>
    <tabs.Panel id="paper">sheets(@is_whole)</tabs.Panel>
  </div>
}
