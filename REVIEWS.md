# Reviews

## January 8, 2027, at ee215c9

Three bugs were seen, and none is in the new corrections. Every case starts on March 1, 2027, from the tests' magazine, Mina, unless it says otherwise. An account is given as bought, fulfilled and owed.

### Bugs, worst first

**1. A move that's dated back silently cancels a later move, so copies go to an old address.**

- Input: on Nour's page, change her address to Airmail, Lyon, France, from February 20, 2027. Then change it to Post in Lebanon, Saida, from January 10, 2027. Open No. 8, which is due on April 1.
- Right: she's on the Airmail list, for Lyon. README.md says that a parcel "goes where the reader's latest move up to that day led", and names no exception.
- Seen: she's on the list for Post in Lebanon, at Saida. The form gives no warning. Her page then shows only the January address, while the daybook still tells both moves.
- A test, "late news of a move overrides a more recent correction", asks for this. So the owner may want it where the later entry was only a correction, but here it was a real move.

**2. A question that says it erases the sample can erase a real register.**

- Input: in a browser with nothing saved, click **Start your own** and leave its question open. In a second tab, restore a backup of Mina and add 6 issues for Nour. An hour later, click **Erase and start** in the first tab.
- Right: Mina isn't erased by a yes to a question about the sample. It can't be undone, and it's the only copy of that purchase. The daybook's Undo already removes nothing that its question didn't name.
- Seen: the question still reads "This erases the sample, with any changes that you've made to it." After the click, the daybook is empty in both tabs.

**3. Entering a past pause silently cancels a later one that has ended, so a paused reader is charged.**

- Input: pause Nour from February 10 to 25, 2027. Then pause her from December 1 to 15, 2026. Close No. 8 with the mailing date February 20.
- Right: she sits it out, and stays at 4, 1, 3, as she does without the December pause. README.md says that past days stay as they were "unless a pause is dated back over them", and December's doesn't reach February.
- Seen: she's on No. 8's list, and her account is 4, 2, 2. Neither the Pause form nor the Close form warns of it.

### For the owner to decide

README.md names these gaps. Each was tried, and could hurt someone.

- **A late closing can charge for a copy that never went.** Correct Hala's 1 to 4 on March 1, and then close No. 8 as mailed on February 10, when the register owed her nothing. She's charged for it (4, 2, 2), the Close form doesn't name her, and a back issue is refused as already sent.
- **A late closing can leave out a copy that did go.** Refund Nour's last 3 on March 1, and close No. 8 as mailed on February 10. She's on no list, and the form doesn't name her.
- **The mistake that the ticket describes can't always be corrected.** Close No. 8 as a double, and Teta's gift to Maya can't be raised from 2 to 4, since Nour's gift has begun. This is README.md's open question.
- **A double can block a lower number.** After that closing, Nour's 4 can't be corrected to 2, though a reader who had bought 2 would have had the same two copies.
- **Raising a purchase after a double gives an issue away.** After that closing, correct Karim's 2 to 6. He's owed 4, and would be owed 3 if it had been typed rightly.
- **A correction can end a subscription with no note that says so.** After that closing, correct Nour's 4 to 3. She's owed nothing, and her last note says that she has one issue left.
- **A purchase under a wrong clock holds up the later ones.** With one dated 2072 and another today, Hala is owed 6 and gets nothing. The Close form says why, but her page says that her next issue "isn't planned yet".

README.md doesn't name these smaller ones.

- The daybook renumbers its past. Drop No. 9 and then declare No. 8 a double, and the earlier entry reads "Dropped No. 10 from the plan."
- A long seasonal address is cut off under "Where copies go", even on a desktop, and it has no form in which to read the rest.
- Double-clicking **Declare a double number** declares it and takes it back, as two entries.

### What else was tried, and held

- Corrections to 1 and 99, around doubles, refunds and overlapping gifts, with the cards, notes and givers' figures that follow.
- A copy that's lost and replaced twice in a day, a lost back issue, a replacement for a reader who is owed nothing, and changes after an early closing.
- Erasing and restoring, choosing one backup twice, an empty backup and one with a byte-order mark. Full storage overnight, and with a second tab that could save. Double clicks on Remove and Record as lost.
- Arabic names and digits, a browser in Arabic, badly typed counts, and quotes, `=`, `&` and `%` in the CSV or an email link.
- Lists, labels and notes for 120 readers, printed to A4 PDFs from Chromium in dark mode. The first pages of each were looked at, and break cleanly.
- The built page in Chromium, with 3,000 readers and 40 closed issues, which is a backup of 2.5 MB. No screen took over 1.6 s to load, and a correction, an undo or a closing took about 0.5 s.
