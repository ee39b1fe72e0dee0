// A subscription register that counts its promises in issues.
import calls { CallError }
import widgets/dialog
import widgets/toasts
import ./backups
import ./rules/daybook { Daybook }
import ./screens/desk
import ./screens/entries
import ./screens/givers
import ./screens/issue
import ./screens/issues
import ./screens/layout { Layout, NotFound }
import ./screens/person
import ./screens/readers
import ./screens/settings
import ./screens/shelf_day
import ./screens/shops
import ./store

// Replacing the register can't be undone, so no screen may do it without asking.
claim before store.replace_all(_, _) { dialog.confirm returned true }

// Nor by a question of its own, which might not notice that the register had changed meanwhile.
claim never uses store.replace_all except [backups.ask_to_replace]

// Nor is there a redo. So an entry goes only after a yes, or by the toast that names it.
claim before Daybook.undo(_, _) {
  dialog.confirm returned true or toasts.show_with_button returned true
}

// The older kinds of entry break some of today's rules, so they're only ever replayed.
claim before store.record(change) { not change.is_legacy() }

view Elsewhere(_error: CallError) at else in Layout { <NotFound/> }
