# Reviews

The four bugs below have been fixed, and Undo is now off on Payday and Season. The owner has decided the rest, and README.md gives each as a rule or a limit.

## January 9, 2027, at 899b4bb

Two bugs were found, both in which spellings count as one picker. Unless it says otherwise, each example has a floor of $18 and Gala at $30 a bin, and a usual day is 6 bins in 8 hours, for $187.50.

### What was tried

All of it was on the built page, in Chromium.

- **Pay,** against a model written apart from the page: 120 random days of 150 pickers and 12 blocks, with teams, ties, odd names, and the smallest and largest rates and standby. All 15,661 rows of the days' CSV agreed, and so did all 600 rows of four weeks. No tab took over a second to open.
- **Typing:** the edges of standby, its rate and the paid break, refusals twice over, leaving a field by another tab or by Undo, decimal marks in five languages, pastes with blank cells, and dates from the year 1 to 9999.
- **Doing it twice, and changing it later:** a double click on Confirm, one payment from two tabs, a repeated receipt, standby and Undo in a paid week, and a day that another tab deletes or moves during typing.
- **Getting work back:** a backup restored in an empty browser, a backup cut short, a saved day and payment cut short, a change of date with storage full, and days and backups from before standby. A tab that's still on the old version said that it wasn't saving, and left the standby alone.
- **Layout:** a payment to sixty pickers at five sizes from 320 to 1366 pixels wide, and the print styles of Tally, Pay, Payday and Season.

### Bugs

**1. Most kinds of apostrophe make one picker into two, who loses her overtime or gets standby twice.**

- **Input.** Give `'Ana Fifita`, with a straight apostrophe, the usual day on September 21, 22 and 23, 2026. Start the 24th without keeping the pickers, and add her as `‘Ana Fifita` (U+2018), which is what smart punctuation makes of an apostrophe at the start of a word. Give her the usual day on the 24th, 25th and 26th, and open Payday.
- **Right answer.** One row, with 50:00 paid hours, $112.50 of overtime pay and $1,237.50 due. README.md says that a picker is known by their name, ignoring "the kind of space or apostrophe". With `’` (U+2019) the page does give that.
- **What it did.** Two rows of 25:00 and $562.50, with no overtime and no warning, so she's $112.50 short. Season has two rows too.
- **On one day,** add both `'Ana` and `‘Ana`, give each some hours, and enter standby of 1. She should get $15.00 once. She gets two slips with $15.00 on each, and no warning about spellings.
- Beside `Tu'i`, Add pickers also takes `Tu‘i`, `Tuʼi` (U+02BC), `Tuʻi` (U+02BB) and `Tu´i` (U+00B4) for four more people.

**2. A Turkish name in capitals is taken for someone else.**

- **Input.** The same week, with `Ayşe Yılmaz` for the first three days and `AYŞE YILMAZ`, which is that name in capitals, for the last three.
- **Right answer.** One row, and $1,237.50 due, since README.md says that case is ignored.
- **What it did.** Two rows of $562.50, with no overtime and no warning.

### For the owner to decide

Each of these was seen. They follow README.md or the ticket, but could cost someone money.

- **Standby under the floor raises a top-up.** That's README.md's open question, and it happens at the first rate of $15.00. With standby of 1, someone with 4 bins in 8 hours gets $168.00, where the ticket's words give $165.00. Standby of 2 on the sample day raises its top-ups from $32.16 to $60.16.
- **Undo on Payday changes a day that isn't in sight.** Type a usual day, set the overtime limit to 48, and press Undo to take that back. The limit stays, the 8 hours go, and $180.00 is due. The week then has "entries to check", but nothing says what was undone.
- **A name with and without its accent is two pickers, and nothing points that out.** `Tomás Vega` and `Tomas Vega`, in the week of bug 1, lose the same $112.50. The list of names does suggest the known spelling.
- **A teammate's forgotten hours get no warning if they also picked that block alone.** Kai has the usual day, and hours with Noor in a second block. Their pair has 4 bins in Gala, where only her hours were typed. She gets all 4, and nothing is flagged.
- **Standby is never questioned.** Standby of 4 on a day when nobody has hours, as after a washout, pays nobody and says nothing. Standby of 12 on top of 14 hours makes 26:30 paid hours in one day, with no warning.
- **A new day that doesn't keep the pickers drops the standby rate** from $20.00 to $15.00. The ticket says that a new day keeps it.
- **A day that was moved and then changed is restored a second time.** Back up a usual day, move it a day earlier, make it 7 bins, and restore. The old copy starts ticked, and $406.25 is due for one day's work, and not $218.75.
- **A restore doesn't say that the backup's copy of a day or payment differs.** After a payment was cancelled and standby was added on one device, the other said only "left the 1 that you already had", and still showed nothing due.

## January 9, 2027, again, at 0c5ab98

This looked where the review above didn't. The code hasn't changed since, so its two bugs are still open. Two more were found, both in Ctrl+Z. Each example starts from a saved day that has just been reloaded, with a floor of $18 and Gala at $30 a bin. Kai has 6 bins in 8 hours, for $187.50, and Noor, on the next line, has 4 in 8.

### What was tried

All of it was on the built page, in Chromium, with real key presses, clicks and touches.

- **Ctrl+Z** in a cell, in five settings, in a receipt and in a dialog, and after a paste, a rename, a change of team, a new rate, and removing a line, block or receipt.
- **Fast typing,** down to 30 ms a key, in grids of up to 150 pickers and 12 blocks, on a processor slowed four times. No key was lost. With a single team of 150, no tab took half a second to open.
- **Paper:** PDFs of all six tabs and both kinds of slip, for sixty pickers and seven blocks. Their text had every picker that it should.
- **A tab that missed a change,** by being frozen or left and reached again with Back. It didn't save over the other tab's work.
- **2,640 random steps** through the forms, menus and tabs, in twelve runs. Nothing crashed, and after each run Payday's weeks were the same after a reload, and in a restored backup.
- **Smaller things:** sorting every column, six time zones and languages, pastes with Windows line ends or blank first lines, a name that's still being typed when Add is clicked, and double clicks on a receipt's ✕ and on a suggested rate.

### Bugs

**1. Ctrl+Z turns 6 bins into 66, and that's saved and paid.**

- **Input.** Click Kai's bins, press Delete and then Enter, and press Ctrl+Z, which rightly brings back his 6. The focus is now in Noor's bins. Type 5, press Ctrl+Z twice, and click Pay.
- **Right answer.** Kai has 6 bins and $187.50. README.md says that Ctrl+Z undoes, and nobody typed 66.
- **What it did.** The first of the two presses took back the 5. The second moved to Kai's bins and made them 66, while his pay still read $187.50. Leaving the cell saved that, with no warning. After a reload he has 66 bins and $2,062.50.
- **One press can do it.** Click Kai's bins, press Delete and then Escape, click Standby, and press Ctrl+Z. He again has 66 bins.
- It also happens if his 6 was cleared with Backspace and replaced by 7 before the first Ctrl+Z, or was brought back by the Undo button.

**2. Ctrl+Z passes over the last change, and takes back an earlier one in its place.**

- **Input.** Correct Kai's bins to 7, and press Enter. Click Standby, type 1, and press Enter. Press Ctrl+Z to take the standby back, and again when nothing happens. Click Pay.
- **Right answer.** The first press takes back the standby, as the Undo button does, and Kai has 7 bins and $218.75. The ticket says that Undo covers standby. An earlier change should never go while a later one stays.
- **What it did.** The first press did nothing. The second put Kai back to 6 bins, and left the standby. After a reload he has 6 bins, an hour's standby and $202.50, with no warning. If his bins were first typed in that sitting, more presses erase them, and the standby still stays.
- **In the grid alone,** type 7 for Kai's bins, Tab, 9 for his hours, Tab, and 5 for Noor's bins, and press Ctrl+Z three times. All three should go, as they do if the 5 was followed by Tab. Instead the 5 and the 7 go and the 9 hours stay, so he has $186.67.

### For the owner to decide

Each of these was seen, and none goes against README.md.

- **No count of bins is questioned.** 66 bins in 8 hours gets no warning on the day, though more than 14 hours does. Only the shed's receipts would check it.
- **Two people with one name in a pasted list become one, and nothing says so.** `Jose Garcia`, `Ana`, `Jose Garcia` adds two lines. The form does ask her to tell namesakes apart.
- **A receipt that's typed but not added is dropped** without a word when she opens another of the page's tabs. Cells and settings are kept when they're left.
- **One ticket can be counted twice** as `44` and `#44`. Three bins entered both ways make the shed agree with a tally of 6.
- **A new day copies the day that's open, not the latest.** Raise the floor to $19 on Tuesday, look back at Monday, and press New day: the floor is $18 again. The form does name the day that it copies.
