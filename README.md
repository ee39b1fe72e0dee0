# Magazine Issues Owed

A subscription register for a magazine that publishes when it can, and so sells issues and not months. It's a web page with no server, written in Stet. Stet's pages are experimental, and this one has only been tried in Chromium.

    stet run --watch    # serves it at http://127.0.0.1:8080 (needs Node 22.15 or later)
    stet test           # some tests need Chromium
    stet prove
    stet release        # writes the site to site/dist

Serve it at the top of a site, with index.html for any address that isn't a file.

## Using it

The first visit shows a made-up magazine to play with. **Start your own** clears it.

- **Desk** has the next issue and its print run. Declare it a double, reschedule it and see whose copy that affects, or close it.
- **Issues** has each issue's packing lists, labels and renewal notes. They're a preview until it's closed. All of them print, the lists download as CSV, and a note can be copied or opened as an email.
- **Readers** shows every subscription as a row of stamps. Open a reader to add issues, pause them, move them, give them a seasonal address or record a lost copy.
- **Givers** and **Bookshops** keep those who pay for others, and the shops that hold and sell copies.
- **Daybook** lists every change, and undoes them from the last one back, even after a reload.

The register is kept in one browser and nowhere else, so download backups under **Settings**.

## The rules that it keeps

These are proved for every register and every change, by the claims in site/src/rules/. The proofs cover calls that return. That a fair change is accepted, and doesn't panic, is only tested.

- For each reader, issues bought equal issues fulfilled plus issues owed. Nobody is owed less than nothing, or is charged twice for an issue.
- A closed issue's mailing has exactly one copy of it for each reader who was owed an issue and wasn't paused, and none for anyone else. So overlapping gifts send no duplicate, and a reader with one issue left gets a double number. Which days a pause covers is only tested.
- What a reader is owed goes up by each purchase, and down by each refund. Closing an issue takes one from a reader who isn't paused, or two for a double, and stops at none. Nothing else changes it: not a delay, a pause, a move, or losing or replacing a copy.
- When a parcel is packed for a reader who isn't paused, it holds all their lost copies, even if their subscription has run out. That a parcel of replacements alone then reaches the mailing is only tested.
- A parcel with someone's last copy names a payer to ask for a renewal, and one that leaves two or more issues doesn't. Each payer who is named gets one note, with just their own subscriptions. Picking the right payer is only tested.
- A reader never has two seasonal addresses for one month.
- A refused change alters nothing, and no later change alters a closed issue's parcels or print run. Undo can still reopen it.

It's also proved, as far as Stet's model of a page goes, that restoring or erasing the register comes only after a yes to a question.

The rest is only tested: print runs, packing lists, moves, numbering, delays, forecasts, undo, saving, backups and all that's drawn. The register is compared with a simple model on generated histories, and page tests read back figures that were worked out by hand.

## Where the brief is silent

- A double number is charged when it's closed. Declaring it shows at once what each reader will be owed after it, and the print runs that follow. For a reader with one issue left, the second half is free, and counts as neither bought nor fulfilled.
- The print run is the readers' copies, the replacements, the bookshops' copies to sell and the spares. A replacement is a copy of the lost issue, and goes in the reader's next parcel unless you mark it as replaced from the spares. No stock is counted.
- Purchases are used in the order they were bought. A gift's first copy has a card.
- A renewal note goes with each copy that leaves one issue or none. It's for whoever paid for the end of the subscription, so a giver isn't asked if another purchase follows theirs.
- The mailing date decides who is paused and which address is used. A seasonal address wins over the usual one, even after a move. Moving abroad costs no issues. A reader has one pause at a time, and the issues that it skips aren't sent later.
- Issues close in order. A delay that overtakes the following issue moves all the later ones by as many days. An overdue issue is forecast as going out today.
- A closed issue keeps the addresses that it had, but shows people's present names and contact details.
- A name that's already in the register has to be confirmed as someone else's. People are never deleted, and a bookshop can be dropped only when no reader picks up there.
- No money is recorded. A purchase is of 1 to 99 issues, and a refund takes its unused ones off those bought.

## The code

In site/src/, rules/ has no vars or views, and `Register.apply` there is the one way to change anything. store.stet holds the state. The views are in screens/, forms/, profile/, paperwork/ and parts/.

What's saved is the daybook, and the register is rebuilt from it. **So a change to a rule must leave old entries meaning what they did.** Add a new kind of `Change` instead. rules/daybook.tests pins a saved example. With 1,000 readers and 24 closed issues, the daybook was 0.4 MB of a browser's 5 MB or so, and a change took about a tenth of a second.

It uses Stet's look, data tables, dialogs, toasts, tabs, menus, tooltips, combobox, uploads, avatars and icons. It leaves out extra/undo, since the daybook already undoes, and does so across reloads and tabs. It leaves out widgets/shortcuts, since a page that's used a few times per issue has no action frequent enough to learn a key for.
