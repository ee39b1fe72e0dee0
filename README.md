# Magazine Issues Owed

A subscription register for a magazine that publishes when it can, and so sells issues and not months. It's a web page with no server, written in Stet. Stet's pages are experimental, and this one has only been tried in Chromium.

    stet run --watch    # serves it at http://127.0.0.1:8080 (needs Node 22.15 or later)
    stet test           # some tests need Chromium
    stet test --scripts # also drives the built page
    stet prove
    stet release        # writes the site to site/dist

Serve it at the top of a site, with index.html for any address that isn't a file.

## Using it

The first visit shows a made-up magazine to play with. **Start your own** clears it.

- **Desk** has the next issue and its print run. Declare it a double, reschedule it and see whose copy that affects, or close it.
- **Issues** has each issue's packing lists, labels and renewal notes. They're a preview until it's closed. All of them print, the lists download as CSV, and a note can be copied or opened as an email. It also has each closed issue's shelf count, and the same paperwork for each day on which copies left the shelf. If any left today, a link at the top leads to that day.
- **Readers** shows every subscription as a row of stamps. Open a reader to add issues, correct a purchase, send a back issue, pause them, move them, give them a seasonal address or record a lost copy.
- **Givers** and **Bookshops** keep those who pay for others, and the shops that hold and sell copies.
- **Daybook** lists every change, and undoes them from the last one back, even after a reload. There's no redo, so it asks first and names the entry. If that's no longer the last entry when you say yes, nothing is removed.

The register is kept in one browser and nowhere else, so download backups under **Settings**.

## The rules that it keeps

### Proved

These hold for every register and every change, by the claims in site/src/rules/. Three things around them are only tested:

- That a fair change goes through. The proofs don't rule out a panic, and most don't rule out a needless refusal.
- That the addresses, double numbers, bookshops' orders and spares on file are the ones that you entered.
- That the screens, previews, printouts and downloads show what the rules worked out.

The rules are:

- **Accounts.** For each reader, issues bought equal issues fulfilled plus issues owed. Nobody is owed less than nothing, or is charged twice for an issue. A purchase isn't drawn on until the earlier ones are used up.
- **What's owed** starts at none, goes up by each purchase, down by each refund, and up or down by the difference that a correction makes. Closing an issue takes one from a reader who isn't paused, or two for a double, as far as their purchases up to the mailing date go. A back issue takes what a closing dated today would. Nothing else changes it: not a delay, a pause, a move, or losing or replacing a copy.
- **Corrections** change the number of that one purchase, and nothing else in the register, not even which notes are marked as renewed. One is refused only for the reasons under "Correcting a purchase", or if the number is the same, or the purchase has been changed or removed meanwhile. A purchase that's marked as refunded can't be corrected, but that a refund leaves that mark is only tested.
- **Late closings.** No closing charges a purchase, or replaces a loss, that was recorded after its mailing date. A purchase keeps the day that it was entered, so issues that a correction adds later can still be charged. A copy that was lost twice goes by the later day.
- **Who gets a parcel.** A closed issue has one parcel for each reader who wasn't paused, and was still owed an issue or a replacement from on or before the mailing date, and none for anyone else. It holds one copy of the issue if they had such an issue left, and otherwise none. So overlapping gifts send no duplicate, and a reader with one issue left gets a double number. Its figures for what's charged and what's left agree with the account, and what's left includes later purchases. If a wrong clock has dated a purchase too late, the ones behind it wait too.
- **Pauses.** A pause includes its first and last days, and only a reader's own pauses decide when they're paused. A new pause is the reader's only one from today on, and from its first day on it replaces any pause that it overlaps. It leaves alone the past days of a pause with which it shares no day. Ending a pause leaves the days that have passed as they were. That two pauses with no day between them are told apart is only tested.
- **Where it goes.** Every parcel, even one of replacements alone, goes to the seasonal address for the mailing's month. Without one, it goes where the reader's latest move up to that day led, or else to their first address. Nobody has two seasonal addresses for one month.
- **Moves** go by their dates, in whatever order they're entered. A move replaces only one with the same date, and no other change to a reader removes one, except canceling it. That closings, purchases and the like leave them alone is only tested.
- **Lost copies.** A parcel replaces all of its reader's copies that were lost by the mailing date, no others, and none twice. Closing marks them as replaced, so they don't go again unless they're lost again. Nothing else alters a copy's state but marking that very copy, or replacing it from spares.
- **The shelf** starts at its issue's spares, is set by a count, and goes down by one for each back issue or replacement from spares. Nothing else changes it, and no copy is taken from an empty one.
- **Back issues** are refused for just the reasons under "The shelf and back issues", or because the reader or the payer isn't known. One that's accepted is a single copy, with today's date and address, and its figures agree with the account. Nobody is sent an issue that's in their account, or that any parcel has charged them for, except as a free replacement of a lost copy. A purchase that starts with a back issue is accepted or refused whole. A new purchase is offered the latest issue whose mailing date has come if that could be sent, and otherwise none.
- **A day's paperwork.** Each copy from the shelf is recorded once, with its day and address, and no later change but undo alters that. It's on exactly one of that day's lists, for its way of delivery, and those lists have no other copies. That it's the right bookshop's list, with nothing for sale, is only tested. The day's notes come from each reader's last back issue of that day, by the rule below.
- **Renewals.** A new copy, at a closing or from the shelf, that leaves one issue or none, counting later purchases, asks for a renewal, and no other parcel does. It asks whoever paid for the last issue owed, and a purchase keeps the payer that its order named. Each of them gets one note, with each of their ending subscriptions once and nobody else's.
- **Packing lists.** Each parcel is on exactly one list, and that list is headed by its way of delivery or its bookshop. A bookshop with copies to sell has a list. The order of the lists and their rows, and that a list isn't split in two, are only tested.
- **The print run** is a copy for each reader who is due one, the replacements in the parcels, the copies for bookshops that haven't been dropped, and the spares. The packing lists and the spares add up to it. How the replacements divide among back issues is only tested.
- **Issues** stay in order of date, and none is closed with a mailing date more than six calendar months after the day that it's entered. How far a delay moves the later ones is only tested.
- **History.** A refused change alters nothing, and no later change alters a closed issue's parcels or print run. Undo can still reopen it.

Entries that an earlier version saved keep their old meaning, so they're exceptions to these rules:

- An old closing uses all that had been recorded when it was entered, and can be dated any distance ahead.
- An old move erases the moves between its date and the day that it was entered.
- An old pause replaces all of that reader's pauses from its first day on, even those that it doesn't overlap. The oldest kind replaces them altogether.
- An old replacement from spares takes a copy from the shelf only if there is one.

Three more rules are proved as far as Stet's experimental model of a page goes:

- The page never saves a new closing, move, pause or replacement of those old kinds.
- The register is restored or erased only after a yes to a question. That the question names what's erased, and that a yes erases nothing if the register has changed since, are only tested.
- An entry is undone only after a yes, or a click on a toast's button. That it's the entry which was named is only tested.

### Only tested

Besides what's named above, that's gift cards (before and after a correction), which notes are marked as renewed, the list of days with copies from the shelf and the link to today's, numbering, dropping a bookshop, forecasts, undo, saving and backups.

- **rules/histories/** takes the daybook and a plain model through generated histories of 300 changes. They have every kind of change, up to three bookshops, passing days, backdating and undo. After each change, the two have to agree on any refusal, on the accounts, purchases and issues, and on the parcels, lists, notes and print run of every closed and planned issue, on whom a closing says that it leaves out, and on the shelves, each day's copies, lists and notes, and the issue that a purchase can start with. reach.tests checks that the histories meet the hard cases. The model was written from this page and with the code in view, so both could share a misreading of the brief.
- **paperwork/printing.tests** prints an issue's and a day's lists, labels and notes for 300 readers or more, and expects every name, at the width of an A4 sheet, and prints each of an issue's with a very long word in every field. It uses Chromium's print styles, so nothing tests page breaks.
- **test/print_button.mjs** clicks the built page's Print button in Chromium, and expects all 120 or more readers in the PDF, each with their address, for a preview, a closed issue and a day. It also prints from outside the page, as Ctrl+P does. slow/print_huge_list.mjs does both for 10,100 readers, and is run by hand.
- **backups.tests** asks both questions that erase, with nothing, a register or damaged text saved, while another tab saves each of seven things, heard or not. It expects a yes to erase only if nothing differs.
- **store.tests** acts five seconds after midnight, and expects entries, refusals and forms to go by the new date. test/waking.mjs does the like after a sleep, which it simulates by moving the built page's clock.
- **screens/delays.tests** draws schedules with overdue issues, and expects each issue's heading and its Reschedule form to agree with the forecast.
- **forms/pauses.tests** draws pauses and schedules, and expects the Pause form to name just the issues that saving then promises within the old pause.
- The other page tests read back figures that were worked out by hand.

### Checked as it runs

The limits on a purchase's size, a count of copies and the first number are checked as a form or a file is read. A saved daybook or a backup is replayed through the rules, and isn't used if any entry is refused.

## The shelf and back issues

- Each closed issue has a shelf count. It starts at the spares that the issue was closed with, and you can enter a new one, from 0 to 99,999. A back issue or a replacement from spares takes one, and is refused if there's none. A replacement that goes with a closing is in that print run, and takes none.
- Replacements from spares that an earlier version saved come off the shelf too, stopping at zero, and have no paperwork.
- A back issue goes today, to the reader's address for today, and is charged as a closing dated today would charge it, with a gift's card if it's the gift's first copy. It's refused if the issue's mailing date is after today, or the reader has ever been sent it, is paused today or has no issue to draw on. Their lost copies don't go with it.
- The form that adds issues or a gift offers to start with the latest closed issue whose mailing date has come, if that could be sent once the purchase is saved. While it's ticked, it stays on the form and names the same issue. The purchase and the copy are one entry, so they're saved, refused and undone together.
- Each day on which copies left the shelf has its own packing lists, labels and renewal notes, with a row and a label for each copy, and no copies for sale or box labels.
- If a reader's last back issue of the day leaves one issue or none, it brings a renewal note. A payer gets one note for the day, with each subscription once. It's marked as renewed if a purchase was entered after that copy, unless all of that purchase has been refunded.

Where the request for these was silent:

- A replacement from spares goes to today's address, with no card or note. Only an empty shelf stops it, and not a pause or a mailing date that's still to come.
- The Desk's chart counts a back issue in that issue's bar. The print run doesn't.
- A reader's own page takes their stamps back to their oldest back issue. The list of readers keeps to the last five closed issues.
- If a bookshop is renamed or moves between two copies on one day, that day has a list for each address.
- A note that covers several issues names each subscription after its own issue.

## Correcting a purchase

- On a reader's page, **Correct** sets a subscription or a gift to the number that was really bought, from 1 to 99. The form starts with the present number, and shows what the reader will be owed. Saving the same number records nothing.
- The purchase keeps its payer, message, date and place, and the issues that have been used of it. No other purchase changes, and nor does the paperwork of a closed issue or of a copy from the shelf. A gift's card that's still to go gives the new number, and one that has gone isn't sent again.
- It's neither a refund nor a renewal, so it brings no note and marks none as renewed. The daybook tells it with both numbers, and it can be undone.
- A purchase that has been refunded, even in part, can't be corrected.

**Two more corrections are refused,** since each would break a rule under "Accounts":

- A number below the issues that have been used of that purchase. It would be owed less than nothing, or another purchase would have to pay for its copies.
- A higher number once a later purchase has been drawn on, since purchases are used in turn and a new purchase gives the same count. The form says to add the missing issues as a new purchase, which does count as a renewal and, for a gift, brings a card.

Also:

- A refunded purchase keeps its Correct button, and the form says why it can't be corrected.
- If two tabs correct one purchase, the later save wins, and the daybook gives the number that it really replaced. A tab that hasn't yet heard of the other's is asked to save again.
- The free half of a double number stays free if the purchase is raised afterwards.
- Since the purchase keeps its date, a closing that's entered late uses the corrected number, even if it was corrected after the mailing date.
- A number that leaves nothing owed ends the subscription with no note, as a refund does.
- The daybook's entry for the purchase itself still gives the number that was first typed.

## Where the brief is silent

- A double number is charged when it's closed. Declaring it shows at once what each reader will be owed after it, and the print runs that follow. For a reader with one issue left, the second half is free, and counts as neither bought nor fulfilled.
- The print run is the readers' copies, the replacements, the bookshops' copies to sell and the spares. A replacement is a copy of the lost issue, and goes in the reader's next parcel unless you replace it from the spares.
- A closed issue's note is marked as renewed if a purchase for that reader was entered after the closing, unless all of that purchase has been refunded.
- A refund that ends a subscription brings no renewal note.
- Purchases are used in the order they were bought. A gift's first copy has a card.
- A renewal note goes with each copy that leaves one issue or none. It's for whoever paid for the end of the subscription, so a giver isn't asked if another purchase follows theirs.
- The mailing date is the day that the parcels went. A purchase or a loss that was recorded after it waits for the next parcel, so a double costs one issue if only one had been bought by then. The Close form names each reader whose copy or replacement that leaves out.
- **A late closing can't look back at everything.** Refunds, seasonal addresses, bookshops' orders and spares count as they stand when it's entered, and a bookshop that has since been dropped can still be listed. It sees only what's left after back issues, as it does after refunds, even if they went after its mailing date.
- Each entry is dated, and judged, by the computer's date when you save it. A form that starts with today's date starts with the real one, and a date that's already in a field stays. What's on the screen can be up to a minute behind after midnight or after the computer wakes, until you open a form or save.
- If a wrong clock dates a purchase in the future, the reader's later purchases wait behind it until that day, or until it's refunded.
- The mailing date decides who is paused and which address is used. A seasonal address wins over the usual one, even after a move. Moving abroad costs no issues. The issues that a pause skips aren't sent later, unless you send them as back issues.
- The address form names each later move that has already taken effect, with its date and address, and says that it still stands. One that only mended a spelling counts too, so replace it by a move with its own date.
- From today on, a reader has one pause at a time. If one is running or planned, the Pause form gives its dates, says that saving replaces it, and names each planned issue within it that they'd then be sent.
- Each bookshop that has a packing list gets a label for its box, after its readers' labels, with its name, its address, the issue and all the copies inside, replacements included. Its packing list shows its address too.
- Issues close in order. Planning and rescheduling can look any distance ahead, and only closing is held to six months. A delay that overtakes the following issue moves all the later ones by as many days. If the next issue is overdue, it's forecast as going out today, and that delay can move the later ones' forecasts too.
- A closed issue keeps the addresses that it had, but shows people's present names and contact details.
- A name that's already in the register has to be confirmed as someone else's, and a gift is otherwise from the person who has it. People are never deleted, and a bookshop can be dropped only when no reader picks up there.
- If the register has changed in any tab since you were asked about starting over or restoring a backup, a yes erases nothing. The page says why, and you can ask again. It goes by what the register holds, so a change that has been undone again doesn't count. It can't see changes that another tab has failed to save.
- If two tabs edit the same details at once, the later save wins, with all the fields that its form showed.
- In the CSV, a phone number that a spreadsheet would alter has a `'` before it.
- No money is recorded. A purchase is of 1 to 99 issues, and a refund takes its unused ones off those bought.

## Limits

These are known, and the owner has chosen to leave them. REVIEWS.md has the steps for each.

Closing an issue late:

- It can charge for a copy that never went, if a purchase was corrected upward after the mailing date. The Close form doesn't say so, and that issue can't then be sent from the shelf.
- It can leave out a copy that did go, if the reader's last issues have since been refunded or used on a back issue. The Close form doesn't name them.
- If a bookshop has since been dropped, its list has its readers' copies but not those that it had to sell.

Purchases and gifts:

- A purchase can't be raised once a later one has been drawn on. Add the missing issues as a new purchase.
- A double number can block a lower number, since both of its halves count as used.
- Raising a purchase after a double gives an issue away, if that double's second half was free.
- A correction, or the refund of a gift that's waiting, can end a subscription with no note that says so.
- A purchase that a wrong clock dated in the future holds up the later ones. The Close form says why, but the reader's page says that their next issue isn't planned yet.
- A gift's card is lost with its first copy. No replacement has one, whether it goes from spares or with a closing.

Pauses and plans:

- A pause's first day can't be put later once it has passed, except by undoing the pause. The form says that saving replaces it, and the reader's page shows only the new dates, but a late closing still leaves them out on the days that have passed.
- Mending a mistyped year doesn't bring back the later issues that it moved. Undo does.

On the screen:

- The daybook tells its past with today's issue numbers, so declaring a double can renumber an earlier entry.
- A long seasonal address is cut off under "Where copies go", and has no form in which to read the rest.
- A double click on **Declare a double number** declares it and takes it back, as two entries.
- Pressing Enter twice in **New reader** also saves the next form, so the reader has bought 4 issues.
- The browser's Find misses names that are out of view on a long packing list, which has no search of its own.

## The code

In site/src/, rules/ has no vars or views, and `Register.apply` there is the one way to change anything. Its lemmas about packing lists, and the terms of its claims about the shelf, are in rules/proofs/. store.stet holds the state. The views are in screens/, forms/, profile/, paperwork/ and parts/.

What's saved is the daybook, and the register is rebuilt from it. **So a change to a rule must leave old entries meaning what they did.** Add a new kind of `Change` instead. rules/daybook.tests pins a saved example. With 1,000 readers and 24 closed issues, the daybook was 0.4 MB of a browser's 5 MB or so, and a change took about a tenth of a second.

It uses Stet's look, data tables, dialogs, toasts, tabs, menus, tooltips, combobox, uploads, avatars and icons. It leaves out extra/undo, since the daybook already undoes, and does so across reloads and tabs. It leaves out widgets/shortcuts, since a page that's used a few times per issue has no action frequent enough to learn a key for. The days with copies from the shelf are a plain list of links, and not a data table, since there's nothing to sort or search.
