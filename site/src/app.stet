// A subscription register that counts its promises in issues.
import calls { CallError }
import widgets/dialog
import ./screens/desk
import ./screens/entries
import ./screens/givers
import ./screens/issue
import ./screens/issues
import ./screens/layout { Layout, NotFound }
import ./screens/person
import ./screens/readers
import ./screens/settings
import ./screens/shops
import ./store

// Replacing the register can't be undone, so no screen may do it without asking.
claim before store.replace_all(_) { dialog.confirm returned true }

view Elsewhere(_error: CallError) at else in Layout { <NotFound/> }
