# Magazine Issues Owed

This is a subscription register for a magazine that publishes when it can, and so sells issues and not months. It keeps count of what each reader is owed through delays, double numbers, gifts, pauses and moves. For each issue it gives the print run, the packing lists, the labels and the renewal notes.

It's a web page with no server, written in Stet. Stet's pages are experimental, and this one has only been tried in Chromium. The register is kept in one browser and nowhere else, so download backups under **Settings**.

## Running it

    stet run --watch    # serves it at http://127.0.0.1:8080 (needs Node 22.15 or later)
    stet test           # some tests need Chromium
    stet test --scripts # also drives the built page
    stet prove
    stet release        # writes the site to site/dist

Serve site/dist at the top of a site, with index.html for any address that isn't a file.

## Your first issue

1. The first visit shows a made-up magazine. Click **Start your own**, and then **Erase and start**.
2. Enter the name Bahr, 41 for the next issue and 10 spare copies, and save.
3. Click **Add the first reader**. Enter Nour, with Beirut courier to Rue Bliss, Hamra, and click **Add the reader**. The next form offers her 4 issues. Save it.
4. Under **Readers**, click **Add a reader**. Add Karim, with Airmail to 4 rue Oberkampf, Paris, France. Enter 1 issue, tick **It's a gift**, say that it's from Teta, and save.
5. On the **Desk**, click **Plan an issue** and **Add to the plan**. No. 41 has a print run of 12, which is 2 copies for readers and 10 spares.
6. Click **Declare a double number**, then **Close No. 41–42**, and then **Close the issue**.

You now have two packing lists:

| List | Reader | Pack | Owed after |
|-|-|-|-|
| Beirut courier | Nour | No. 41–42 | 2 |
| Airmail | Karim | No. 41–42, with a gift card for 1 issue from Teta | 0 |

**Renewal notes** has one note, which begins:

> Dear Teta,
>
> Bahr No. 41–42 is on its way. Your gift to Karim ends with it, and the second half of this double number is on us.

The Desk shows 5 issues bought, 3 fulfilled and 2 owed.

From here, **Issues** has each issue's paperwork and stock. **Readers** shows each subscription as a row of stamps, and a reader's page has their purchases, addresses, pauses and lost copies. **Givers** and **Bookshops** list those who pay for others, and the shops that hold and sell copies. **Daybook** lists every change, and undoes it.

## The rules

### Accounts

- For each reader, issues bought equal issues fulfilled plus issues owed. Nobody is owed less than nothing, or is charged twice for an issue.
- A purchase is a subscription or a gift of 1 to 99 issues. No money is recorded. A refund takes a purchase's unused issues off those bought.
- Purchases are used in the order they were bought, so overlapping gifts extend a subscription and send no duplicate. A gift's first copy has a card.
- A new copy costs one issue, and a double number two. A reader with only one issue to draw on still gets a double, and its second half counts as neither bought nor fulfilled.
- Only purchases, refunds, corrections and new copies change what's owed. Delays, pauses, moves abroad and lost copies cost nothing.
- **Limit:** if a wrong clock dates a purchase in the future, the later ones wait behind it until that day, or until it's refunded. The Close form says why, but the reader's page says that their next issue isn't planned yet.

### Correcting a purchase

**Correct** sets a purchase to the number that was really bought, and shows what the reader will be owed. It changes only that number, so it's neither a refund nor a renewal. A gift's card that's still to go gives the new number, and one that has gone isn't sent again. The daybook keeps the purchase's entry as it was typed, and adds one with both numbers. Saving the same number records nothing.

The form refuses a correction, and says why, in these cases:

- The purchase has been refunded, even in part.
- The number is below the issues that have been used of it. Both halves of a double count as used.
- The number is higher, and a later purchase has been drawn on. Add the missing issues as a new purchase, which counts as a renewal and, for a gift, brings a card.
- Another tab has removed or corrected the purchase, and this tab hadn't heard. If it was corrected, you're asked to save again. The later save wins, and the daybook gives the number that it really replaced.

**Limit:** the free half of a double stays free if the purchase is raised afterward, which gives an issue away.

### People and bookshops

- A name that's already in the register has to be confirmed as someone else's. Otherwise a gift is from the person who has that name.
- People are never deleted. A bookshop can be dropped only when no reader picks up there.
- **Limit:** pressing Enter twice in **New reader** also saves the next form, so the reader has bought 4 issues.

### Addresses

- A parcel goes to its reader's seasonal address for the month of mailing, even after a move. Without one, it goes where their latest move up to that day led, or else to their first address. Nobody has two seasonal addresses for one month.
- Moves go by their dates, in whatever order they're entered. A move is removed only if it's canceled, or replaced by one with the same date.
- The address form names each later move that has already taken effect, with its date and address, and says that it still stands. One that only mended a spelling counts too, so replace it by a move with its own date.
- **Limit:** a long seasonal address is cut off under "Where copies go", and has no form in which to read the rest.

### Pauses

- A reader skips whatever is mailed during their pause, which includes its first and last days. Skipped issues are sent later only if you send them as back issues.
- A new pause is the reader's only one from today on. From its first day, it also replaces the past days of any pause with which it shares a day. Other past days stay paused, as they do when a pause is ended.
- If a pause is running or planned, the Pause form gives its dates, says that saving replaces it, and names each planned issue within it that would then be sent.
- **Limit:** once a pause's first day has passed, only undoing the pause can put that day later. If you save new dates instead, the reader's page shows only those, but a late closing still leaves them out on the days that have passed.

### Planning issues

- Issues stay in order of date, and can be planned any distance ahead. A delay that overtakes the following issue moves all the later ones by as many days. The Reschedule form shows whose copies it affects.
- If the next issue is overdue, it's forecast as going out today, which can move the later ones' forecasts too.
- A double number is charged when it's closed. Declaring it shows at once what each reader will be owed after it, and the print runs that follow.
- **Limit:** mending a mistyped year doesn't bring back the later issues that it moved. Undo does.
- **Limit:** a double click on **Declare a double number** declares it and takes it back, as two entries.

### Closing an issue

- Issues close in order. The mailing date is the day that the parcels went, and is at most six calendar months after the day that it's entered. It decides who is paused and which address is used.
- Each reader who isn't paused gets one parcel if they're owed an issue or a replacement, and nobody else gets one. It holds one copy of the issue if they have an issue to draw on, and all of their replacements. What it says they're owed afterward counts all of their purchases.
- The print run is the readers' copies, the replacements, the copies for sale at bookshops that haven't been dropped, and the spares.
- Only undo alters a closed issue's parcels or print run. It keeps the addresses that it had, but shows people's present names and contact details.

### Closing an issue late

A purchase or a loss that was recorded after the mailing date waits for the next parcel, so a double costs one issue if only one had been bought by then. A copy that was lost twice goes by the later day. The Close form names each reader whose copy or replacement is left out in this way.

Refunds, corrections, back issues, seasonal addresses, bookshops' orders and spares count as they stand when the closing is entered. That has three **limits**:

- If a purchase was corrected upward after the mailing date, the reader can be charged for a copy that never went. The Close form doesn't say so, and that issue can't then be sent to them from the shelf.
- If a reader's last issues have since been refunded or used on a back issue, a copy that did go is left out. The Close form doesn't name them.
- If a bookshop has since been dropped, its list has its readers' copies, but not those that it had to sell.

### Lost copies

- A lost copy is replaced by a free copy of the same issue. That goes once, in the reader's next parcel, unless the copy turns up or you replace it from spares first. A replacement can be lost in its turn.
- A replacement from spares goes to today's address, with no renewal note. Only an empty shelf stops it, and not a pause or a mailing date that's still to come.
- **Limit:** a gift's card is lost with its first copy, since no replacement has one.

### The shelf and back issues

- Each closed issue has a shelf, which starts at the spares that it was closed with. You can enter a new count, from 0 to 99,999. A back issue or a replacement from spares takes one copy. A replacement that goes with a closing is in that print run, and takes none.
- A back issue is a single copy. It's addressed, charged and given a gift's card as a closing dated today would do, but the reader's lost copies don't go with it.
- It's refused if the shelf is empty or the issue's mailing date is after today. It's also refused if the reader has ever been sent that issue, is paused today or has no issue to draw on.
- The form that adds issues offers to start with the latest closed issue whose mailing date has come, if that could be sent once the purchase is saved. While it's ticked, the offer stays on the form and names the same issue. The purchase and the copy are saved, refused and undone together.
- The Desk's chart counts a back issue in that issue's bar, but the print run doesn't. A reader's page takes their stamps back to their oldest back issue, while the list of readers keeps to the last five closed issues.

### Packing lists and labels

- Each issue has its packing lists, labels and renewal notes, which are a preview until it's closed. All of them print, and the lists download as CSV. There, a phone number that a spreadsheet would alter has a `'` before it.
- The lists are for the courier, the post, airmail and then each bookshop, and each parcel is on exactly one. A bookshop has a list, with its address, if it has any copies to hold or to sell.
- After its readers' labels, such a bookshop gets a label for its box. That has its name, its address, the issue and the count of all the copies inside, replacements included.
- Each day on which copies left the shelf has its own paperwork under **Issues**, with a link at the top to today's. It has a row and a label for each copy, at the address that the copy went to, and no copies for sale or box labels. A bookshop that's renamed or moves between two of that day's copies gets a list for each address.
- **Limit:** the browser's Find misses names that are out of view on a long packing list, which has no search of its own.

### Renewal notes

- A note goes with each new copy that leaves its reader one issue or none, counting later purchases. Among a day's back issues, only each reader's last one can bring a note.
- The note is for whoever paid for the last issue owed, so a giver isn't asked if another purchase follows theirs.
- A payer gets one note for an issue or a day, which names each of their ending subscriptions once, after its own issue. You can copy a note, or open it as an email.
- A note is marked as renewed if a purchase for that reader was entered after the closing or the back issue, unless all of that purchase has been refunded.
- **Limit:** a refund or a correction brings no note, so either can end a subscription without one. That includes the refund of a gift that was waiting to follow.

### The daybook and saving

- Each change is an entry in the daybook, and one that's refused alters nothing. Entries can be undone from the last one back, even after a reload. There's no redo, so the Daybook asks first and names the entry. If that's no longer the last when you say yes, nothing is removed.
- Each entry is dated, and judged, by the computer's date when you save it. A form that starts with today's date starts with the real one, and a date that's already in a field stays.
- If two tabs edit the same details at once, the later save wins, with all the fields that its form showed.
- Starting over and restoring a backup both ask first. If the register differs by the time you say yes, nothing is erased, the page says why, and you can ask again. A change that has been undone again doesn't count.
- **Limit:** that question can't see changes that another tab has failed to save.
- **Limit:** after midnight, or after the computer wakes, the screen can be up to a minute behind, until you open a form or save.
- **Limit:** the daybook tells its past with today's issue numbers, so declaring a double can renumber an earlier entry.

### Entries from earlier versions

The page no longer saves these kinds of entry, but those in a register or a backup keep their old meaning:

- An old closing uses all that had been recorded when it was entered, and can be dated any distance ahead.
- An old move erases the moves between its date and the day that it was entered.
- An old pause replaces all of that reader's pauses from its first day on, even those that it doesn't overlap. The oldest kinds of pausing and resuming forget the earlier pauses altogether.
- An old replacement from spares takes a copy from the shelf only if there is one, and has no paperwork.

## What's proved

The claims in site/src/rules/ prove these for every register and every change that doesn't panic. They take the addresses, double numbers, bookshops' orders and spares that are on file as given, and hold old kinds of entry to their old meaning.

- **Accounts** balance, never go below nothing, and never pay twice for an issue. Purchases are used in turn, and keep their payers and dates. Each change alters what's owed by exactly the amount that the rules give.
- **A correction** changes one purchase's number and nothing else. It's refused for just the reasons above, or for the same number, going by which purchases are marked as refunded.
- **A closing** has a parcel for just the readers who are due one, with the right copy and replacements, and with figures that agree with their accounts. It uses no purchase or loss from after its mailing date, and isn't dated more than six months ahead.
- **Every parcel** goes to the address that its reader's seasons and moves give. Seasons never overlap. Of the changes to a reader's details, addresses and pauses, only canceling or replacing a move removes one.
- **A reader is paused** on just the days that their own pauses give, by the rules above.
- **A copy** is marked as lost, found or replaced only by a change to that very copy, or by the closing that replaces it.
- **A shelf** holds its spares or its latest count, less the copies taken since, and none is taken from an empty one.
- **A back issue** is refused for just the reasons above, or for an unknown reader or payer. Otherwise it's one copy with today's date and true figures, which is accepted together with any purchase that starts with it. A purchase is offered just the issue that the rules name.
- **Each copy from the shelf** is recorded once and never altered. It's on exactly one of its day's lists, for its way of delivery, and those lists have no other copies.
- **Renewal notes** go to just the right payers, one each, with each of their ending subscriptions once.
- **An issue's packing lists** have each parcel once, under its way of delivery or its bookshop, and include each bookshop that has copies to sell. With the spares, they add up to the print run, whose four parts are as the rules give them.
- **History** stands. Issues stay in order of date, a refused change alters nothing, and no later change alters a closed issue's parcels or print run.

Three more things are proved as far as Stet's experimental model of a page goes. The page never saves an old kind of entry. It restores or erases the register only after a yes. It undoes an entry only after a yes, or a click on a toast's button.

## What's only tested

- **All that you see,** which is that the screens, forms, previews, forecasts, printouts and downloads show what the rules worked out.
- **That a fair change goes through.** The proofs don't rule out a panic, and most don't rule out a needless refusal.
- **That what you entered is on file,** for addresses, double numbers, bookshops' orders and spares. It's also only tested that closings, purchases and the like leave moves alone, and that a refund marks its purchase as refunded.
- **Pauses that touch:** that two with no day between them are told apart.
- **Plans:** the numbering, how far a delay moves the later issues, and dropping a bookshop.
- **Details of the paperwork:** gift cards, which notes are marked as renewed, how replacements divide among back issues, the order of lists and rows, and that no list is split in two.
- **A day's paperwork:** that a copy is on the right bookshop's list, with nothing for sale, and which days are listed and linked to.
- **Saving:** backups, the date of an entry, and that undo removes the entry that it named. The same goes for a question naming what it erases, and for a yes erasing nothing that has changed since.

The limits on a purchase's size, a count of copies and the first number are checked whenever a form or a file is read. A saved daybook or a backup is replayed through the rules, and isn't used if any entry is refused.

Most page tests read back figures that were worked out by hand, and app.tests follows "Your first issue". These tests do more:

- **rules/histories/** takes the daybook and a plain model through generated histories of 300 changes, of every kind, with passing days, backdating and undo. After each change, they have to agree on refusals, accounts, shelves and all the paperwork. reach.tests checks that the histories meet the hard cases. The model was written from this page with the code in view, so both could share a misreading.
- **paperwork/printing.tests** prints each paper for 300 readers at the width of an A4 sheet, and an issue's with a very long word in every field. Nothing tests page breaks. **test/print_button.mjs** looks for 120 or more readers in real PDFs, from the Print button and as Ctrl+P makes them. slow/print_huge_list.mjs does so for 10,100, and is run by hand.
- **backups.tests** answers the questions that erase while another tab saves. **store.tests** acts just after midnight, and **test/waking.mjs** after a simulated sleep.
- **screens/delays.tests** and **forms/pauses.tests** generate schedules and pauses, and expect headings and forms to agree with the forecast and with what saving does.

## The code

In site/src/, rules/ has no vars or views, and `Register.apply` there is the one way to change anything. Its claims are grouped by rule, and their terms are beside each subject's code in rules/register/. store.stet holds the state. The views are in screens/, forms/, profile/, paperwork/ and parts/. The page tests share browsing.tests, and the magazine in rules/mina.tests.

What's saved is the daybook, and the register is rebuilt from it. **So a change to a rule must leave old entries meaning what they did.** Add a new kind of `Change`, and move the old kind to rules/legacy/. rules/daybook.tests pins the saved forms. With 1,000 readers and 24 closed issues, the daybook was 0.4 MB of a browser's 5 MB or so, and a change took about a tenth of a second.

The page uses Stet's look, data tables, dialogs, toasts, tabs, menus, tooltips, combobox, uploads, avatars and icons. It leaves out extra/undo, since the daybook already undoes, across reloads and tabs. It leaves out widgets/shortcuts, since no action is frequent enough to learn a key for. The days with copies from the shelf are a plain list of links, and not a data table, since there's nothing to sort or search.
