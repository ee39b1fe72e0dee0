# Reviews

Bugs 1 to 5 have since been fixed. The owner has left the other gaps as they are, and README.md gives them under "Limits".

## January 8, 2027, at ee215c9

Three bugs were seen, and none is in the new corrections. Every case starts on March 1, 2027, from the tests' magazine, Mina, unless it says otherwise. An account is given as bought, fulfilled and owed.

### Bugs, worst first

**1. A move that's dated back silently cancels a later move, so copies go to an old address.**

- Input: on Nour's page, change her address to Airmail, Lyon, France, from February 20, 2027. Then change it to Post in Lebanon, Saida, from January 10, 2027. Open No. 8, which is due on April 1.
- Right: she's on the Airmail list, for Lyon. README.md says that a parcel "goes where the reader's latest move up to that day led", and names no exception.
- Seen: she's on the list for Post in Lebanon, at Saida. The form gives no warning. Her page then shows only the January address, while the daybook still tells both moves.
- A test, "late news of a move overrides a more recent correction", asks for this. So the owner may want it where the later entry was only a correction, but here it was a real move.

**2. A question that says it erases the sample can erase a real register.**

- Input: in a browser with nothing saved, click **Start your own** and leave its question open. In a second tab, restore a backup of Mina and add 6 issues for Nour. An hour later, click **Erase and start** in the first tab.
- Right: Mina isn't erased by a yes to a question about the sample. It can't be undone, and it's the only copy of that purchase. The daybook's Undo already removes nothing that its question didn't name.
- Seen: the question still reads "This erases the sample, with any changes that you've made to it." After the click, the daybook is empty in both tabs.

**3. Entering a past pause silently cancels a later one that has ended, so a paused reader is charged.**

- Input: pause Nour from February 10 to 25, 2027. Then pause her from December 1 to 15, 2026. Close No. 8 with the mailing date February 20.
- Right: she sits it out, and stays at 4, 1, 3, as she does without the December pause. README.md says that past days stay as they were "unless a pause is dated back over them", and December's doesn't reach February.
- Seen: she's on No. 8's list, and her account is 4, 2, 2. Neither the Pause form nor the Close form warns of it.

### For the owner to decide

README.md names these gaps. Each was tried, and could hurt someone.

- **A late closing can charge for a copy that never went.** Correct Hala's 1 to 4 on March 1, and then close No. 8 as mailed on February 10, when the register owed her nothing. She's charged for it (4, 2, 2), the Close form doesn't name her, and a back issue is refused as already sent.
- **A late closing can leave out a copy that did go.** Refund Nour's last 3 on March 1, and close No. 8 as mailed on February 10. She's on no list, and the form doesn't name her.
- **The mistake that the ticket describes can't always be corrected.** Close No. 8 as a double, and Teta's gift to Maya can't be raised from 2 to 4, since Nour's gift has begun. This is README.md's open question.
- **A double can block a lower number.** After that closing, Nour's 4 can't be corrected to 2, though a reader who had bought 2 would have had the same two copies.
- **Raising a purchase after a double gives an issue away.** After that closing, correct Karim's 2 to 6. He's owed 4, and would be owed 3 if it had been typed rightly.
- **A correction can end a subscription with no note that says so.** After that closing, correct Nour's 4 to 3. She's owed nothing, and her last note says that she has one issue left.
- **A purchase under a wrong clock holds up the later ones.** With one dated 2072 and another today, Hala is owed 6 and gets nothing. The Close form says why, but her page says that her next issue "isn't planned yet".

README.md doesn't name these smaller ones.

- The daybook renumbers its past. Drop No. 9 and then declare No. 8 a double, and the earlier entry reads "Dropped No. 10 from the plan."
- A long seasonal address is cut off under "Where copies go", even on a desktop, and it has no form in which to read the rest.
- Double-clicking **Declare a double number** declares it and takes it back, as two entries.

### What else was tried, and held

- Corrections to 1 and 99, around doubles, refunds and overlapping gifts, with the cards, notes and givers' figures that follow.
- A copy that's lost and replaced twice in a day, a lost back issue, a replacement for a reader who is owed nothing, and changes after an early closing.
- Erasing and restoring, choosing one backup twice, an empty backup and one with a byte-order mark. Full storage overnight, and with a second tab that could save. Double clicks on Remove and Record as lost.
- Arabic names and digits, a browser in Arabic, badly typed counts, and quotes, `=`, `&` and `%` in the CSV or an email link.
- Lists, labels and notes for 120 readers, printed to A4 PDFs from Chromium in dark mode. The first pages of each were looked at, and break cleanly.
- The built page in Chromium, with 3,000 readers and 40 closed issues, which is a backup of 2.5 MB. No screen took over 1.6 s to load, and a correction, an undo or a closing took about 0.5 s.

## January 8, 2027, a second look, at 92b4942

Two more bugs were seen, and they're numbered on from the three above, which weren't tried again. The built page was driven in Chromium 156. Cases start as above.

### Bugs, worst first

**4. The Print button leaves most readers off a long packing list.**

- Input: add 120 courier readers with 2 issues each, and close No. 8 as mailed on March 1. On its **Packing lists** tab, click the page's own **Print** button, and save as a PDF.
- Right: the Beirut courier list has all 121 readers. README.md says that the lists print, and they're what the parcels are packed and delivered from.
- Seen: it's headed "121 copies", and has the first 13 readers and a small "[… +108]". Its other six sheets have only the column headings. So 108 readers are missing, with their addresses, and a second click prints the same.
- A list of 81 readers printed whole, and lists of 86 to 301 didn't. A day's list of 120 back issues printed 18. Labels and notes for 300 readers printed whole.
- **Ctrl+P prints every name,** so use that for now. So does asking Chromium for a PDF from outside the page, and README.md says that no test covers the button's dialog. To see it with no screen, start Chromium with `--ozone-platform=headless --kiosk-printing` in place of `--headless`, with Save as PDF as its printer.

**5. For up to a minute after the computer wakes, entries get the day that it went to sleep, so a copy can go to the wrong address.**

- Input: on April 28, record Nour's No. 7 as lost, and leave her page open while the computer sleeps. On May 3, wake it and click **Replaced from spares** within a minute. The sleep was simulated, by moving the page's clock on five days while its timers stood still.
- Right: it's on May 3's paperwork, by post to Ehden, where she spends May to August. README.md says that a replacement from spares "goes to today's address". That's what the same click does after 65 seconds.
- Seen: with a click after 5 seconds, it's dated April 28, and its label is for the courier, to Rue Bliss, Hamra. It stays on April 28's paperwork, so the top of Issues has no link to today's labels, and nothing says that the date was wrong.

### For the owner to decide

README.md names these gaps, and the first review didn't list them. Each was tried.

- **A pause's wrong first day can't be put right once it has passed.** Change Ziad's first day from February 15 to March 15. The form says that saving replaces his pause, and his page shows only the new dates. Close No. 8 as mailed on February 20, and he's still left out, with nothing on the Close form about it.
- **A back issue can push a reader off a late closing.** Rami buys 1 on February 1, and is sent No. 7 from the shelf on March 1. Close No. 8 as mailed on February 10, when he was owed it. He's on no list, the form doesn't name him, and his next purchase is offered No. 8.
- **Refunding a gift that's waiting can end a subscription with no note that says so.** Nour gives Karim 4, No. 8 is closed on March 1, and her gift is then refunded. He's owed nothing, and neither No. 8 nor No. 9 has a note about him.
- **A gift's card is lost with its first copy.** Record Karim's No. 7 as lost. Its replacement has no card, so he never gets Teta's message. README.md says this of a replacement from spares, and it's also so with a closing.
- **Dropping a bookshop changes a late closing's print run.** Move Maya, drop Waraq, and close No. 8 as mailed on February 10. Waraq's list has her copy, but not the 5 that it had to sell then.

README.md doesn't name these smaller ones.

- Mending a mistyped year doesn't bring the later issues back. Reschedule No. 8 to April 1, 2028, and then back to 2027, and No. 9 stays on July 1, 2028. Undo would restore it.
- Pressing Enter twice in **New reader** also saves the next form, so the reader has bought 4 issues.
- The browser's Find misses names on a long packing list that are out of view, and the list has no search of its own.

### What else was tried, and held

- Killing Chromium just after three purchases, and going Back to a page that another tab had changed. With the browser's real storage full, the page says that it couldn't save.
- The samples of three earlier versions, restored as backups, with the same totals and print runs as they had then.
- Dates typed key by key, half typed or impossible, and mistyped counts of spares. Browsers in Thai, Persian and French, and time zones from Honolulu to Kiritimati.
- A taken name that's pasted with direction marks, a no-break space or a curly apostrophe, or spelled with Arabic vowel marks or without its hamza.
- Double clicks on Refund, Replaced from spares, Turned up, Cancel the move, End the pause and three forms' buttons.
- Every page of the PDFs of lists, labels and notes for 1,500 readers, made without the Print button, and lists for 300 from a scrolled page and a phone's width. A long gift message, searching the readers, and made-up addresses such as /people/-1.
