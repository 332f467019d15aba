# Apple Picking Tally

This page is for an orchard supervisor's evening at harvest. She types each picker's bins and hours into a grid of pickers against blocks of trees. The page shares out team bins, pays each block's rate, adds paid breaks, and tops up anyone who's under the hourly floor. It checks the tally against the packing shed's receipts, and finds blocks whose rate is too low. On payday it adds each week's overtime, and records what she paid.

There's no server, so the days and payments are kept in the browser. The page is written in Stet, whose pages are experimental, and it has only been tried in Chromium.

## Your first evening

Run `stet run --watch` in this folder, and open http://127.0.0.1:8080. The page opens on a sample day, which isn't saved.

1. Click **Start your own tally**, type `18` for the hourly floor, and click **Start**.
2. Click **Add a block**, type `Gala` for its name and `30` for its rate, and click **Add**.
3. Click **Add pickers**, type `Kai, Noor`, and click **Add**.
4. Click Kai's cell for Gala's bins, and type `6`, Tab, `8`, Tab, `4`, Tab, `8` and Enter. With paid breaks, Kai makes $187.50 for his 6 bins in 8 hours. Noor makes $126.00 for her 4, so she's topped up by $24.00 to reach the floor. The day pays **$337.50**.
5. Open **Shed**, type `9` for Gala's bins, and click **Add receipt**. The shed is 1 short, and the day still pays $337.50.
6. Open **Payday**, click **Record a payment**, and click **Confirm**. The payment is listed as $337.50 to 2 pickers, and nothing is due.

The next evening, **New day** carries over the blocks and pickers. The **⋯** menu downloads a backup.

## What's proved, and what's only tested

`stet prove` proves these for every input. The rules below give the details.

- **Nobody's pay is under the floor,** and a top-up is the least that it takes.
- **A top-up never comes out of anyone else's earnings.** Piece pay is exactly each picker's share of the bins, and adds up to what the bins are worth. Breaks, standby and top-ups are only ever added, just as the rules say.
- **Shared fractions add back to whole bins exactly,** and each share is right, down to the spare cent.
- **A disagreement with the shed is reported, and doesn't change pay.**
- **A rate is called too low just when it is,** and the offer is the lowest that would do. What the page says that would cost is only tested.
- **A teammate who misses a block's bins for want of any hours there gets a warning.** That nobody gets it needlessly or twice, and all other warnings, are only tested.
- **Typing in a cell, or changing a name, team, line or block, changes only what the rules say,** and a new day carries over no work. Which line and block a cell stands for is only tested.
- **A week's rows, overtime and limit follow the rules,** and its totals that are due and overpaid add up. Its other totals, which weeks are listed, and when a limit becomes the week's own are only tested.
- **A payment is accepted only if each amount is just what's due,** and any choice of those who are due can be paid. It counts once, and not at all once it's cancelled, which takes a confirmation. That what's saved is what was shown, and that no edit or Undo changes it, are only tested.
- **The check on a rename or a change of date refuses just what would overpay someone.** That the forms, Undo and Redo make that check is only tested.
- **Season and the days' CSV add up to the days' slips.** That CSV's Bins column and headings, and the other CSVs, are only tested.
- **A restore replaces nothing readable that's here.** It offers just the missing days and payments, and adds just the ticked ones. Which days start ticked, and which limits are added, are only tested.
- **A backup is refused if a day has names such as Kai and kai, or two blocks with one id.** Its other checks, and that a good one is accepted, are only tested.
- **No key or button takes a step of Undo or Redo without first finding that the open tab shows the day.** All else about Undo, and which tabs those are, is only tested.

Two gaps apply to all of those. **Which spellings count as one picker is only tested,** and if the page takes two for two people, so does every rule. **The proofs also stop at the rules.** All of the page's daily pay comes from those, but reading what's typed or pasted, saving, opening old files, what the page passes to the rules, and all that it draws or prints are only tested.

`stet test` runs the tests, some of them in Chromium. They read the page's figures and charts back, and compare them with answers that were worked out separately. Random edits, and random presses of Undo and Redo, are checked against plain records of what was typed. Names are checked against a list of the ways to write each letter, and in both cases for every alphabet.

## The rules

The brief in SPEC.md was silent on many of these, so an orchard should check them against its own law. The page knows nothing of daily overtime, tax or deductions, and shows dollars. Its limits on bins, hours and rates are checked as they're typed or read. A sum that's too large for 64 bits stops the calculation, and gives no answer.

### Typing the tally

- **Bins are whole,** up to 999 in a cell. A team's bins go on its own line, and each member's hours on theirs. Someone can pick alone and in a team on one day.
- **Hours are typed as `7:30` or `7.5`,** and leave out breaks. Decimals go to the nearest minute, so 7.67 is 7:40 and 1.34 is 1:20.
- **7.20 is read as decimal hours, which is 7:12.** There's a warning when one or two decimals, filled out to two places, are a multiple of five from 05 to 55, except 25 and 50. It says what was read, and which decimal to type for the clock time. A paste gets one warning, which explains the first such cell and counts the rest.
- **Typing in a cell sets that cell and no other.** It's refused only if it can't be read, or the page works that cell out. Tab, Enter and the arrows move, and cells can be pasted from a spreadsheet.
- **A cell is saved** when it's left, or the page is hidden or printed. The browser asks before a reload or a close would drop any typing.
- **The day's settings** and its four figures are above every tab but Payday and Season. A setting that's refused says what's allowed, and changes nothing.
- **A name ends at a comma, a tab or Enter,** which adds just what was typed. Down or a click takes a suggestion. A paste with two or more lines that aren't blank is one person to a line, with its commas kept and each tab made a space. One pasted line is split as typing is, and so is a name that's retyped in that field, so use Rename to add or correct a single "Ruiz, Ana".
- **Click a name or a block to change it.** Those who are added get a line, and a team that's changed keeps its bins and the hours of those who stay. Adding, changing or removing a line, or removing a block, leaves all other bins and hours alone.
- **A rename changes only the name, and only on the open day.** It can't take another picker's name on that day, but it can join two spellings of one name.
- **A new day** that keeps the pickers and rates has no bins, hours or standby time, and keeps the other settings.
- **If two tabs change a day at the same instant,** the later save wins. A form stops once to say so if another tab changed the day while it was open.

### Who counts as one picker

- **A picker is known by their name,** on every day, ignoring case, the kind of space or apostrophe, and marks that can't be seen. The apostrophes are U+0027, U+0060, U+00B4, U+02BB, U+02BC, U+2018 and U+2019. I, i, ı and İ are one letter. `Tui` isn't `Tu'i`.
- **Any other accent makes a different name,** since Hùng and Hưng may be two people. So one person who's typed as both `Tomás Vega` and `Tomas Vega` is paid as two, with no warning, and each gets their own floor, standby and overtime. With 6 bins at $30 in 8 hours on three days under each, they lose $112.50 of overtime. The list of names suggests the known spelling, and Rename corrects a day.
- **A day that an earlier version saved may have one picker in two spellings.** It has a warning, and a slip for each until both are renamed alike. The season counts it once.
- **A payment that was recorded to two spellings** stays listed with both amounts, and both count towards that picker's week. Backups with such a day or payment still restore.
- **Blocks and tickets** are matched ignoring case, spaces and unseen marks too, but only U+0027 and U+2019 are one apostrophe there, and ı and İ are letters of their own.

### A day's pay

- **A bin pays its block's rate,** plus the day's bonus if the block is sparse.
- **A team shares its bins by time,** or evenly if it has no hours in the block. Each share is right to a hundredth of a bin and a cent, and they add back exactly, in each block and for the day. What's spare goes to whoever lost most by rounding, and in a tie to the one who's listed first. Money is shared by time too, so it may not equal the rounded bins times the rate. More time in a block never gets less of the team's pay there.
- **A paid break** is added for each 4 hours, and for what's left over if that's more than half of 4. It's 10 minutes long, and both numbers can be changed for each day. It's paid at the higher of the floor and the picker's own piece rate for the day.
- **Everyone who has hours gets one slip, which is topped up to the floor** for their hours and paid breaks. The floor applies to the whole day, so a good block can make up for a poor one, but a good day never makes up for another day.
- **A picker's pay goes only by their own shares and hours,** and the floor never changes a share. For the same hours, more piece pay never means less pay. Part of a cent in a break or a top-up goes to the picker.

### Standby

- **Each day has a standby time and rate,** for when frost, rain or a late truck stops the whole crew. The time is up to 12 hours, blank at first, and typed as in the grid. The rate is from $0.01 to $1,000 an hour. It's $15.00 at first, and on a new day that doesn't keep the pickers and rates. A day that was saved before there was standby has none.
- **Everyone who has hours in the grid gets it once,** however many lines they're on, and nobody else does. It's the time at that rate, rounded up to the cent, on top of the day's other pay.
- **It never lowers a top-up, and the floor covers its time too.** So a rate under the floor raises a top-up, but only if the day would otherwise be under the floor for all of its paid hours. With an hour's standby at $15.00, Noor's top-up in the example grows by $3.00, and she gets $168.00 for 9:20.
- **It earns no breaks,** and stays out of the grid's hours, the sharing of bins and the check on a block's rate. It counts in paid hours and in every total of pay, and so towards overtime.
- **If an old day has one picker in two spellings,** only the first of those slips that has hours gets it. If it has been paid on both, the week shows the extra as overpaid, or takes it from what's due.
- **The day's slip** has its time, rate and amount. Pay and Season show standby pay where there's any, and the days' CSV ends with "Standby minutes" and "Standby pay".
- **It's never questioned.** On a day when nobody has hours it pays nobody, and says nothing. The warning about more than 14 hours in a day leaves it out.

### Checks on a day

No check or warning changes anyone's pay.

- **Bins with no hours are still paid,** with a warning, since the floor can't cover time that wasn't typed.
- **A teammate with no hours in a block gets none of the team's bins there,** if the others have hours. That has a warning, even for someone who left early, unless they have hours in that block on another line.
- **Shed** takes the receipts. A block agrees only if they add up to its tally, and every block that differs is reported, with the true difference. A block with bins and no receipts stays "waiting", however old the day is, and is never called short. The day never agrees while a block differs or is waiting.
- **Rates** shows what each block paid by the hour. A rate is too low just when more than half of those with hours in the block earned under the floor from its bins alone. The page then offers the lowest higher rate that would do, in steps of 25 cents, if there's one up to $1,000, and says what that would cost. This goes by whole cents, so now and then a rate passes and one a quarter higher doesn't, because a teammate gets the spare cent.

### Undo and Redo

- **They go through the open day as it really was, one change at a time,** until another day is opened or another tab makes a change. The keys are Ctrl+Z, and Ctrl+Y or Ctrl+Shift+Z, and Cmd works as Ctrl does.
- **In a cell or one of the day's settings,** Ctrl+Z first takes back all that's still being typed there. Once the field reads as the page writes it, such as `18.00` or `8:00`, the keys do just what the buttons do. If there's a step to redo, Redo saves any typing first, by key or by button, and a change leaves nothing to redo.
- **In any other field,** the keys change only that field's own typing. In a form or a receipt, they take it back or put it back, all at once. In the overtime limit, Ctrl+Z takes back what hasn't been entered yet, and never a limit that has. In a date they do nothing.
- **On Payday and Season they're off,** both buttons and keys, since the open day is out of sight. Their steps are still there on the other tabs.
- **The browser's own Undo and Redo are off,** in its menus too, since they can write in a field that has changed since.

### Weeks and overtime

- **Payday lists the weeks,** which run from Monday to Sunday. A week has one row for everyone who worked in it or has a payment that counts, with what they've earned, been paid and are due. That goes only by the week's limit and their own slips and payments for that week, so an overpayment never comes out of another week or picker.
- **Each paid minute over the limit earns an extra half of the picker's average pay,** which is their days' pay divided by their paid hours. Paid hours are typed hours, paid breaks and standby. Only the week's overtime pay is rounded, up to the cent. It's added to the days' pay, and never replaces a top-up. Daily pay, Season and their CSV leave it out.
- **A week's limit** is whole hours from 1 to 168, or blank for none. It becomes the week's own when it's set or a payment is recorded, and stays so if that payment is cancelled. Until then the week follows the latest earlier one that has its own, or else has 40. A limit that can't be read has a warning, and its week follows the one before.
- **The sample day can't be paid,** and a limit that's tried on it isn't saved. If every day is deleted, the payments stay, and Payday leaves out the sample.

### Payments

- **A payment gives each ticked picker exactly what they've earned that week, less what they've been paid for it.** Everyone who's due something is offered. Warnings, unreadable days and the shed don't stop it.
- **It records only amounts that were shown.** If a ticked one changes while the list is open, nothing is recorded until the new ones have been shown.
- **It counts once, for its own pickers and week,** and no edit, Undo or restore changes it. Open it to see who got what, download it or cancel it. A cancelled one stays listed, and no longer counts.
- **A paid week can still be corrected,** by changing its limit or by changing or deleting a day. Each picker is then due the difference or overpaid. Changing a team or removing a line is never refused.
- **A rename or a change of date is refused** just when it would make someone overpaid, or more so, in the day's old week or its new one. So is an Undo or a Redo that only changes names. To correct a name that has been paid, cancel the payment, rename, and record it again.
- **What's due goes by the payments that this tab knows of,** so two devices can pay the same work. Tabs hear of each other's payments a moment after they're saved, so two that were confirmed in the same instant would both be listed, and show as overpaid.
- **A saved payment that can't be read isn't counted.** Its week and the list for a new payment warn of that, and a backup can restore it.

### Slips, totals and CSVs

- **Pay** shows everyone against the floor, prints slips that explain each amount, and downloads the day's CSV. **Payday** prints a slip for each picker's week, and downloads the week's CSV.
- **Season** adds up the slips of just the days between two dates. Each picker who worked has one row, which adds up their own slips and counts their days.
- **The days' CSV** has a row for each slip of someone who worked, with its date, name, minutes and amounts, and its Pay column adds up to the period's total. A name that could run as a formula gets a ' before it.
- **Every CSV** gives time in minutes, and has no row of totals. A cancelled payment's says so on every row.
- **A printed tally** fits upright letter or A4 paper. It has up to five blocks to a table, each table has the pickers' names, and the last has the whole day.

### Backups

- **A backup has the days, payments and limits.** It leaves out a saved day that can't be read. It's refused whole if a day has two blocks with one id, names such as Kai and kai, or a name that's blank or has spare spaces. Before the download, the dialog warns of a day that would be left out or refused.
- **A restore adds only what isn't here.** If the browser has saved days or payments, even unreadable ones, it lists what it would add, and adds the ticked ones once you confirm. It can replace a day that can't be read, and the list then says so.
- **A day starts unticked** if it has bins or hours, and every picker's bins and hours for the day equal those of a day that's here. The list names each such date. **A day that was moved and then changed isn't recognized,** and starts ticked, as a deleted day does.
- **Payments start ticked.** Those that were recorded on two devices are two payments, so the list says when a week has another here.
- **A week gets the backup's limit only if it has none of its own here.** That's listed, ticked, if it differs from the one that the week follows, and can't be unticked while a payment for that week is ticked.

### What the page doesn't catch

- **No count of bins is questioned.** 66 typed for 6 is paid, and only the shed's receipts would show it.
- **Two people with one name become one,** even in a pasted list, and nothing says so. Tell namesakes apart.
- **A receipt that's typed but not added is dropped** without a word when another of the page's tabs is opened.
- **One ticket can be counted twice** if it's written in two ways, such as `44` and `#44`, and so hide a shortfall at the shed.
- **A new day copies the day that's open,** which may not be the latest, and so can bring back an old floor or rate. The form names the day that it copies.
- **A restore doesn't say that the backup's copy of a day or payment differs** from the one that's here, which it keeps. So a correction or a cancellation on another device goes unnoticed.

## The code

`stet release` writes the site to site/dist. Its source is in site/src:

- **rules/** has the rules, with no vars or views, and the longer lemmas are in its proofs/ folder. Start with `slips` in payroll.stet. spellings.stet explains how names are matched. apportion.stet takes the place of std's `split_by_weights`, whose claims don't say who gets a spare cent.
- **harvest.stet** has the saved days, and **books.stet** has the saved payments and limits.
- **views/** draws them. Its typing.stet says what Undo and Redo do in each kind of field.
- **Tests** are beside the code that they try. They share rules/example_days.tests, helpers.tests and the files that end in _steps.tests.

The page uses Stet's look, icons, dialogs, toasts, tabs, menus, tooltips, MultiSelect, file button and undo, and extra/data_table for the Pay, Payday and Season tables. It leaves these:

- **The tally doesn't use extra/data_table's `Grid`,** whose editable columns have to be fields of the row's type, while a day has any number of blocks. It's a table of real fields instead, which brings up a phone's keypad. It does use that package's cursor moves and clipboard reader.
- **Four lists don't use extra/data_table.** What to restore and whom to pay are forms' lists of tick boxes, with nothing to sort or search. The days on a week's slip are for paper, and a payment's names run in several columns.
- **The keys don't use widgets/shortcuts,** which leaves Ctrl+Z to a text field, and the focus here is nearly always in one.
- **The lines don't use extra/sortable,** since a line's place matters little, and the grid's rows have to stay rows of one table.
