// The tabs and buttons around a set of paperwork.
import browser
import icons { Icon }
import widgets/tabs

pub table Paper | label: Str {
  lists         | "Packing lists"
  labels        | "Labels"
  notes         | "Renewal notes"
}

pub view PaperTabs(edit paper: Paper, on.download, children: view()) {
  <div>
    <div class="row screen-only">
      <tabs.Tabs
        id="paper"
        aria-label="Paperwork"
        items={Paper.all}
        selected={@paper}
        on.select={@paper = value}
      >
        view label(choice) { {choice.label} }
      </tabs.Tabs>
      <button class="ghost end" on.click={Window.print()}>
        <Icon name={icons.printer}/>"Print"
      </button>
      <button class="ghost" on.click={on.download()}>
        <Icon name={icons.download}/>"Lists as CSV"
      </button>
    </div>
    <tabs.Panel id="paper">children()</tabs.Panel>
  </div>
}
