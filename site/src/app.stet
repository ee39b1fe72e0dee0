// A subscription register that counts its promises in issues.
import calls { CallError }
import ./screens/daybook
import ./screens/desk
import ./screens/givers
import ./screens/issue
import ./screens/issues
import ./screens/layout { Layout, NotFound }
import ./screens/person
import ./screens/readers
import ./screens/shops

view Elsewhere(error: CallError) at else in Layout { <NotFound/> }
