# Apple Picking Tally

A page for an orchard supervisor's evening at harvest. She types each picker's bins and hours into a grid of pickers against blocks. The page shares out team bins, pays each block's rate, adds paid breaks and standby, and tops up anyone who's under the hourly floor. It also checks the tally against the packing shed's receipts, and finds blocks whose rate is too low. On payday it adds each week's overtime, and records what she paid.

It's written in Stet, whose pages are experimental, and it has only been tried in Chromium. There's no server, and the days and payments are kept in the browser.

    stet run --watch    # serves it at http://127.0.0.1:8080
    stet test           # runs the tests, some of them in Chromium
    stet prove          # proves the claims
    stet release        # writes the site to site/dist

## Using it

It opens on a sample day. **Start your own tally**, enter the floor, and add your blocks, pickers and teams. **New day** carries them over.

- **Tally.** Type whole bins, and hours as `7:30` or `7.5`. A team's bins go on its own line, and each member's hours on theirs. Someone can pick alone and in a team on one day. Tab, Enter and the arrows move, cells can be pasted from a spreadsheet, and Ctrl+Z undoes. Click a name or a block to change it. A cell is saved when it's left or the page is hidden or printed, and the browser asks before a reload or a close would drop any typing.
- **A printed tally** fits upright letter or A4 paper. It has up to five blocks to a table, each table has the pickers' names, and the last has the whole day.
- **The day's settings** and its four figures are above every tab but Payday and Season. A setting that's refused says what's allowed, and changes nothing.
- **Names** end at a comma, a tab or Enter, which adds just what was typed. Down or a click takes a suggestion. A paste with two or more lines that aren't blank is one person to a line, with its commas kept and each tab made a space. One pasted line is split as typing is, and so is a name that's retyped in that field, so use Rename to add or correct a single "Ruiz, Ana".
- **Pay** shows everyone against the floor, prints slips that explain each amount, and downloads a CSV.
- **Shed** takes the receipts, and shows where they differ from the tally.
- **Rates** shows what each block paid by the hour. If that's too low, it offers a better rate and says what that would cost.
- **Payday** lists the weeks, and shows what each picker has earned, been paid and is due in one. It sets the overtime limit, records a payment, prints a slip for each picker's week, and downloads a CSV. Open a payment to see who got what, download it or cancel it.
- **Season** adds up any run of days, without overtime.
- **Backups** are in the **⋯** menu. If the browser has saved days or payments, even unreadable ones, a restore lists what it would add, and adds the ticked ones once you confirm.

## Who counts as one picker

- **A picker is known by their name,** ignoring case, the kind of space or apostrophe, and marks that can't be seen. The apostrophes are U+0027, U+0060, U+00B4, U+02BB, U+02BC, U+2018 and U+2019. I, i, ı and İ are one letter. `Tui` isn't `Tu'i`.
- **Any other accent makes a different name,** since Hùng and Hưng may be two people. So one person who's typed as both `Tomás Vega` and `Tomas Vega` is paid as two, with no warning. That can cost them overtime, or pay their standby twice. With 6 bins at $30 in 8 hours on three days under each, they lose $112.50. The list of names suggests the known spelling, and Rename corrects a day.
- **A day that an earlier version saved may have one picker in two spellings.** It has a warning, and a slip for each until both are renamed alike. The season counts it once, and only the first of those slips that has hours gets standby. If standby has been paid on both, the week shows the extra as overpaid, or takes it from what's due.
- **A payment that was recorded to two spellings** stays listed with both amounts, and both count towards that picker's week. Backups with such a day or payment still restore.
- **Blocks and tickets** are matched ignoring case, spaces and unseen marks too, but only U+0027 and U+2019 are one apostrophe there, and ı and İ are letters of their own.

## Undo and Redo

- **They go through the open day as it really was, one change at a time,** until another day is opened or another tab makes a change. The keys are Ctrl+Z, and Ctrl+Y or Ctrl+Shift+Z.
- **In a cell or one of the day's settings,** Ctrl+Z first takes back all that's still being typed there. Once the field reads as the page writes it, such as `18.00` or `8:00`, the keys do just what the buttons do. If there's a step to redo, Redo saves any typing first, by key or by button, and a change leaves nothing to redo.
- **In any other field,** the keys change only that field's own typing. In a form or a receipt, they take it back or put it back, all at once. In the overtime limit, Ctrl+Z takes back what hasn't been entered yet. In a date they do nothing.
- **On Payday and Season they're off,** both buttons and keys, since the open day is out of sight. Their steps are still there on the other tabs.
- **The browser's own Undo and Redo are off,** in its menus too, since they can write in a field that has changed since.

## Standby

- **Each day has a standby time and rate,** for when frost, rain or a late truck stops the whole crew. The time is up to 12 hours, blank at first, and typed as in the grid. The rate is from $0.01 to $1,000 an hour, and $15.00 at first. A new day keeps the rate but not the time.
- **Everyone who has hours in the grid gets it once,** rounded up to the cent, on top of the day's other pay. It never replaces a top-up.
- **The floor covers standby time.** So standby at a rate under the floor adds to a top-up, if the day would otherwise be under the floor for its paid hours. Say that Noor is topped up to $150.00 for 8:20 at a floor of $18. With an hour's standby at $15.00, her top-up grows by $3.00, and she gets $168.00 for 9:20.
- **It earns no breaks,** and stays out of the grid's hours, the sharing of bins and the check on a block's rate. It counts in paid hours and in every total of pay, and so towards overtime.
- **The day's slip** has its time, rate and amount. Pay and Season show standby pay where there's any, and the days' CSV ends with "Standby minutes" and "Standby pay".

## Paying by the week

- **Weeks** run Monday to Sunday, and people are matched across days as in Season. Daily pay, Season and their CSV leave out overtime.
- **Overtime.** Paid hours are typed hours, paid breaks and standby. Each minute over the week's limit earns an extra half of the picker's average pay, which is their days' pay divided by their paid hours. Only the week's overtime pay is rounded, up to the cent. It's added to the days' pay, and never replaces a top-up.
- **A week's limit** is whole hours from 1 to 168, or none. Until it's set or a payment is recorded for that week, it follows the week before, and at first it's 40.
- **A payment** gives each ticked picker exactly what they've earned that week, less what they've been paid for it, and never an amount other than the one that was shown. Warnings, unreadable days and the shed don't stop it. The sample day can't be paid.
- **No edit, Undo or restore changes a recorded payment,** or makes it count twice. One that's cancelled stays listed, and no longer counts.
- **Corrections.** A day in a paid week can still be changed or deleted, and each picker is then due the difference or overpaid. An overpayment never comes out of another week, or another picker's pay. A rename or a change of date is refused if it would make anyone overpaid, or more so.
- **Backups** carry payments and limits. A restore lists the payments that aren't here, and changes no payment or limit that is.

## The rules, and what's proved

Each rule here is proved of the code in site/src/rules, apart from what it says is only tested. All of the page's daily pay comes from that code. Two gaps apply to all of them:

- **Which spellings count as one picker is only tested.** If the page takes two spellings for two people, so does every rule. Each then gets their own floor, standby and overtime.
- **The proofs stop at the rules.** Reading what's typed or pasted, saving, what Undo brings back, what the page passes to the rules, and all that it draws or prints are only tested.

### A day's pay

- **Nobody's pay is under the floor.** Everyone who has hours in the grid gets one slip. Without its standby pay, it's at least the floor for their hours and paid breaks. With it, it's at least the floor for their standby time too. A top-up is the least that does both, to the cent.
- **A top-up never comes out of anyone else's earnings.** Each picker's piece pay is exactly their share of the bins, whatever the floor is, and the shares add up to just what the bins are worth. Breaks, standby and top-ups are only ever added, and go by the picker's own shares and hours. For the same hours, more piece pay never means less pay.
- **Shared fractions add back to whole bins exactly,** for each team in each block and for the whole day. A team shares by time, or evenly if it has no hours in the block, and each share is right to within a hundredth of a bin and a cent. What's spare goes to those who lost most by rounding, and in a tie to the one who's listed first. More time in a block never gets less of the team's pay there.
- **A sparse block pays more:** its own rate, plus the day's bonus for each bin.
- **A break** is paid at the higher of the floor and the picker's own piece rate for the day, rounded up to the cent.
- **Everyone with hours gets the day's standby once,** however many lines they're on, and nobody else gets it. It's the time at the standby rate, rounded up to the cent. It changes nobody's bins, piece pay or breaks, nor whether a block's rate is too low. It never lowers a top-up, and raises one only if the day would otherwise be under the floor. That days from before standby open with none is only tested.

### Checks on a day

- **There's a warning for a teammate who has no hours in a block,** if their team has bins and hours there. Someone who has hours in that block on another line can still miss the team's bins with no warning. That the warning isn't given twice or to anyone else, and the page's other warnings, are only tested.
- **A disagreement with the shed is reported, and doesn't change pay.** A block agrees only if its receipts add up to its tally. Every block that differs is reported, with the true difference. The day never agrees while a block differs or is waiting for receipts.
- **A rate is too low** just when more than half of those with hours in the block earned under the floor from its bins. The page then offers the lowest higher rate that would do, in steps of 25 cents, if there's one up to $1,000. What it says that would cost is only tested.

### Edits

- **Typing in a cell sets that cell and no other.** It's refused only if it can't be read, or the page works that cell out. Which line and block a cell stands for is only tested.
- **A rename changes only the name,** and never to another picker's on that day. It can join two spellings of one name.
- **Adding or changing pickers and teams leaves other lines' bins and hours alone.** Those who are added get a line. A team that's changed keeps its bins, and the hours of those who stay.
- **Removing a block or a line** takes no other block's or line's bins and hours.
- **No key or button takes a step of Undo or Redo without first finding that the open tab shows the day.** This one is proved of the page's own code. Which tabs show the day, and all else about Undo, are only tested.
- **A tally that's carried over** has no bins, hours or standby time, and keeps its other settings.

### Weeks, payments and the season

- **A week has one row for everyone who worked in it or has a payment that counts.** Its figures go only by the limit, and that picker's own slips and payments for that week. So an overpayment never comes out of another week or picker. Overtime pay is as "Paying by the week" says, to the cent, and is only ever added. The totals that are due and overpaid add up their columns. The other totals, and which weeks are listed, are only tested.
- **A week's limit** is its own, or else that of the latest earlier week that has one, or else 40. That setting it or recording a payment makes it the week's own is only tested.
- **A payment is accepted only if each amount is just what that picker is due for the week.** That goes by the payments that this tab knows of, so two devices can still pay the same work. Everyone who's due something is offered, and any choice of them is accepted. A payment counts once, for its own pickers and week, and not at all once it's cancelled, which takes a confirmation. That what's saved is what was shown, and that no edit or Undo changes it, are only tested.
- **A rename or a change of date is refused as paid twice** just when it would make someone overpaid, or more so, in the day's old week or its new one. That the forms, Undo and Redo make that check is only tested.
- **The season adds up to the days' slips.** A period has just the days between its dates, and its total and its standby pay are the sums of theirs. Each picker who worked has one row, which adds up their own slips and counts their days.
- **The days' CSV** has a row for each slip of someone who worked, with its date, name, minutes and amounts. A name that could run as a formula gets a ' before it. The Pay column adds up to the period's total. The Bins column, the headings, and the CSVs of a week and of a payment are only tested.

### Backups

- **A restore never replaces a readable day, payment or limit that's here.** It offers just the days and payments that aren't here, and adds just the ticked ones that still aren't. Payments start ticked. Which days start ticked, and which limits are added, are only tested.
- **A backup is refused** if one of its days has names such as Kai and kai, or two blocks with one id. That a good backup is accepted, and the other reasons to refuse one, are only tested.

### Other checks

A generated test makes random edits. After each, it checks that no picker has two spellings, no id is used twice and no hours are in a block that's gone, and compares the slips with a plain record of what was typed. Another presses Undo and Redo, by key and by button, among random typing in cells, settings and forms, and compares the day with a plain list of its versions. That's in a simulated browser, and set runs of keys are pressed in Chromium. Names are checked against a list of the ways to write each letter, and in both cases for every alphabet. The page tests read the page's figures and charts back, and compare them with answers that were worked out separately.

The limits on bins, hours and rates are checked as they're typed or read. A sum that's too large for 64 bits stops the calculation, and gives no answer.

## Where the brief was silent

An orchard should check these against its own law. The page knows nothing of daily overtime, tax or deductions, and shows dollars.

- The floor applies to each picker's whole day. A good block can make up for a poor one, or for standby at a rate under the floor, but a good day never makes up for another day.
- Decimal hours go to the nearest minute, so 7.67 is 7:40 and 1.34 is 1:20.
- 7.20 is read as decimal hours, which is 7:12. There's a warning, typed or pasted, when one or two decimals, filled out to two places, are a multiple of five from 05 to 55, except 25 and 50. It says what was read, and which decimal to type for the clock time. A paste gets one warning, which explains the first such cell and counts the rest.
- Typed hours leave out breaks. A paid break is added for each 4 hours, and for what's left over if that's more than half of 4. It's 10 minutes long, and both numbers can be changed for each day.
- A new day that doesn't keep the last one's pickers and rates starts with a standby rate of $15.00.
- Part of a cent in a break or a top-up goes to the picker. Among teammates, a spare cent or hundredth of a bin goes to whoever lost most by rounding, and in a tie to the one who's listed first. Money is shared by time, so it may not equal the rounded bins times the rate.
- Bins with no hours are still paid, and a team shares them evenly. The floor can't cover time that wasn't typed, so the page warns of them.
- A teammate with no hours in one of the team's blocks gets none of its bins there. The warning also shows for someone who left early. No warning changes anyone's pay.
- A block with bins and no receipts stays "waiting", however old the day is, and is never called short.
- A rate is judged on piece pay alone, among those who have hours in the block. It goes by whole cents, so now and then a rate passes and one a quarter higher doesn't, because a teammate gets the spare cent.
- Renaming a picker changes only the open day.
- A backup is refused whole if a day has names such as Kai and kai, or one that's blank or has spare spaces. It leaves out a saved day that can't be read, and restoring can replace such a day, which the list of days then says. The backup dialog warns of both before the download.
- In a restore, a day starts unticked if it has bins or hours, and every picker's bins and hours for the day equal those of a day that's here. The list names each such date. **A day that was moved and then changed isn't recognized,** and starts ticked, as a deleted day does.
- A blank limit is no limit. A week keeps its own limit if its payment is cancelled. A paid week's limit can still be changed, which leaves people due or overpaid, and Undo doesn't cover limits.
- A limit that's tried on the sample day isn't saved. If every day is deleted, the payments stay, and Payday leaves out the sample.
- If a ticked amount changes while a payment's list is open, nothing is recorded until the new amounts have been shown. Tabs hear of each other's payments a moment after they're saved, so two that were confirmed in the same instant would both be listed, and show as overpaid.
- An Undo or a Redo that only changes names is refused just as a rename is. To correct a name that has been paid, cancel the payment, rename, and record it again. Changing a team or removing a line is a correction, and is never refused.
- The CSVs of a week and a payment give time in minutes and have no row of totals, like the days' CSV. A cancelled payment's says so on every row.
- A saved payment that can't be read isn't counted. Its week and the list for a new payment warn of that, and a backup can restore it. A limit that can't be read has a warning too, and its week follows the one before.
- A restore gives a week the backup's limit only if it has none of its own here. That's listed, ticked, if it differs from the one that the week follows, and can't be unticked while a payment for that week is ticked. Payments that were recorded on two devices are two payments, so the list says when a week has another here. A cancellation doesn't reach a browser that already has the payment.
- If two tabs change a day at the same instant, the later save wins. A form stops once to say so if another tab changed the day while it was open.

## What the page doesn't catch

- **No count of bins is questioned,** up to 999 in a cell. 66 typed for 6 is paid, and only the shed's receipts would show it.
- **Nor is standby.** On a day when nobody has hours it pays nobody, and says nothing. The warning about more than 14 hours in a day leaves it out.
- **Two people with one name become one,** even in a pasted list, and nothing says so. Tell namesakes apart.
- **A receipt that's typed but not added is dropped** without a word when another of the page's tabs is opened.
- **One ticket can be counted twice** if it's written in two ways, such as `44` and `#44`, and so hide a shortfall at the shed.
- **A new day copies the day that's open,** which may not be the latest, and so can bring back an old floor or rate. The form names the day that it copies.
- **A restore doesn't say that the backup's copy of a day or payment differs** from the one that's here, which it keeps. So a correction or a cancellation on another device goes unnoticed.

## The code

site/src/rules has the rules, with no vars or views, and the longer lemmas are in its proofs/ folder. Its apportion.stet takes the place of std's `split_by_weights`, whose claims don't say who gets a spare cent. site/src/harvest.stet has the saved days, site/src/books.stet the saved payments and limits, and site/src/views draws them.

The page uses Stet's look, icons, dialogs, toasts, tabs, menus, tooltips, MultiSelect, file button and undo, and extra/data_table for the Pay, Payday and Season tables. It leaves these:

- **extra/data_table's `Grid`,** for the tally. Its editable columns have to be fields of the row's type, and a day has any number of blocks. The tally is a table of real fields instead, which also brings up a phone's keypad. It does use that package's cursor moves and clipboard reader.
- **extra/data_table,** for what to restore and whom to pay. Each is a form's list of tick boxes, some ticked from the start and some with a sentence under them, and has nothing to sort or search.
- **extra/data_table,** for the days on a week's slip and the names in a payment. A slip is for paper, and a payment's names run in several columns.
- **widgets/shortcuts,** which leaves Ctrl+Z to a text field, and the focus here is nearly always in one.
- **extra/sortable,** since a line's place matters little, and the grid's rows have to stay rows of one table.
