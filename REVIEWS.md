# Reviews

## January 9, 2027, at 899b4bb

Two bugs were found, both in which spellings count as one picker. Unless it says otherwise, each example has a floor of $18 and Gala at $30 a bin, and a usual day is 6 bins in 8 hours, for $187.50.

### What was tried

All of it was on the built page, in Chromium.

- **Pay,** against a model written apart from the page: 120 random days of 150 pickers and 12 blocks, with teams, ties, odd names, and the smallest and largest rates and standby. All 15,661 rows of the days' CSV agreed, and so did all 600 rows of four weeks. No tab took over a second to open.
- **Typing:** the edges of standby, its rate and the paid break, refusals twice over, leaving a field by another tab or by Undo, decimal marks in five languages, pastes with blank cells, and dates from the year 1 to 9999.
- **Doing it twice, and changing it later:** a double click on Confirm, one payment from two tabs, a repeated receipt, standby and Undo in a paid week, and a day that another tab deletes or moves during typing.
- **Getting work back:** a backup restored in an empty browser, a backup cut short, a saved day and payment cut short, a change of date with storage full, and days and backups from before standby. A tab that's still on the old version said that it wasn't saving, and left the standby alone.
- **Layout:** a payment to sixty pickers at five sizes from 320 to 1366 pixels wide, and the print styles of Tally, Pay, Payday and Season.

### Bugs

**1. Most kinds of apostrophe make one picker into two, who loses her overtime or gets standby twice.**

- **Input.** Give `'Ana Fifita`, with a straight apostrophe, the usual day on September 21, 22 and 23, 2026. Start the 24th without keeping the pickers, and add her as `‘Ana Fifita` (U+2018), which is what smart punctuation makes of an apostrophe at the start of a word. Give her the usual day on the 24th, 25th and 26th, and open Payday.
- **Right answer.** One row, with 50:00 paid hours, $112.50 of overtime pay and $1,237.50 due. README.md says that a picker is known by their name, ignoring "the kind of space or apostrophe". With `’` (U+2019) the page does give that.
- **What it did.** Two rows of 25:00 and $562.50, with no overtime and no warning, so she's $112.50 short. Season has two rows too.
- **On one day,** add both `'Ana` and `‘Ana`, give each some hours, and enter standby of 1. She should get $15.00 once. She gets two slips with $15.00 on each, and no warning about spellings.
- Beside `Tu'i`, Add pickers also takes `Tu‘i`, `Tuʼi` (U+02BC), `Tuʻi` (U+02BB) and `Tu´i` (U+00B4) for four more people.

**2. A Turkish name in capitals is taken for someone else.**

- **Input.** The same week, with `Ayşe Yılmaz` for the first three days and `AYŞE YILMAZ`, which is that name in capitals, for the last three.
- **Right answer.** One row, and $1,237.50 due, since README.md says that case is ignored.
- **What it did.** Two rows of $562.50, with no overtime and no warning.

### For the owner to decide

Each of these was seen. They follow README.md or the ticket, but could cost someone money.

- **Standby under the floor raises a top-up.** That's README.md's open question, and it happens at the first rate of $15.00. With standby of 1, someone with 4 bins in 8 hours gets $168.00, where the ticket's words give $165.00. Standby of 2 on the sample day raises its top-ups from $32.16 to $60.16.
- **Undo on Payday changes a day that isn't in sight.** Type a usual day, set the overtime limit to 48, and press Undo to take that back. The limit stays, the 8 hours go, and $180.00 is due. The week then has "entries to check", but nothing says what was undone.
- **A name with and without its accent is two pickers, and nothing points that out.** `Tomás Vega` and `Tomas Vega`, in the week of bug 1, lose the same $112.50. The list of names does suggest the known spelling.
- **A teammate's forgotten hours get no warning if they also picked that block alone.** Kai has the usual day, and hours with Noor in a second block. Their pair has 4 bins in Gala, where only her hours were typed. She gets all 4, and nothing is flagged.
- **Standby is never questioned.** Standby of 4 on a day when nobody has hours, as after a washout, pays nobody and says nothing. Standby of 12 on top of 14 hours makes 26:30 paid hours in one day, with no warning.
- **A new day that doesn't keep the pickers drops the standby rate** from $20.00 to $15.00. The ticket says that a new day keeps it.
- **A day that was moved and then changed is restored a second time.** Back up a usual day, move it a day earlier, make it 7 bins, and restore. The old copy starts ticked, and $406.25 is due for one day's work, and not $218.75.
- **A restore doesn't say that the backup's copy of a day or payment differs.** After a payment was cancelled and standby was added on one device, the other said only "left the 1 that you already had", and still showed nothing due.
