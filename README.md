# Apple Picking Tally

A page for an orchard supervisor's evening at harvest. She types each picker's bins and hours into a grid of pickers against blocks. The page shares out team bins, pays each block's rate, adds paid breaks, and tops up anyone who's under the hourly floor. It also checks the tally against the packing shed's receipts, and finds blocks whose rate is too low.

It's written in Stet, whose pages are experimental, and it has only been tried in Chromium. There's no server, and the days are kept in the browser.

    stet run --watch    # serves it at http://127.0.0.1:8080
    stet test           # runs the tests, some of them in Chromium
    stet prove          # proves the claims
    stet release        # writes the site to site/dist

## Using it

It opens on a sample day. **Start your own tally**, enter the floor, and add your blocks, pickers and teams. **New day** carries them over.

- **Tally.** Type whole bins, and hours as `7:30` or `7.5`. A team's bins go on its own line, and each member's hours on theirs. Someone can pick alone and in a team on one day. Tab, Enter and the arrows move, cells can be pasted from a spreadsheet, and Ctrl+Z undoes. Click a name or a block to change it.
- **Pay** shows everyone against the floor, prints slips that explain each amount, and downloads a CSV.
- **Shed** takes the receipts, and shows where they differ from the tally.
- **Rates** shows what each block paid by the hour. If that's too low, it offers a better rate and says what that would cost.
- **Season** adds up any run of days. The **⋯** menu has backups.

## The rules, and what's proved

These are proved of the code in site/src/rules, for every tally on which it gives an answer.

- **Nobody's pay is under the floor.** Everyone who has hours gets one slip. It pays at least the entered floor for all the hours that were typed for them and for their paid breaks. A top-up is the least whole number of cents that gets there.
- **A top-up never comes out of anyone else's earnings.** The piece pay on the slips adds up to exactly what the bins are worth, and changing the floor changes nobody's share of it. Breaks and top-ups are only ever added, and go by the picker's own shares and hours.
- **Shared fractions add back to whole bins exactly,** for each team in each block and for the whole day. Once a team has hours in a block, each share is within a hundredth of a bin, and a cent, of the exact share by time.
- **A disagreement with the shed is reported, and doesn't change pay.** A block agrees only if its receipts add up to its tally, and a difference is given at its true size. The slips are the same whatever the receipts are.
- **A sparse block pays more:** its own rate, plus the day's bonus for each bin.
- **A break** is paid at no less than the floor, and no less than the picker's own piece rate for the day.
- **A suggested rate** is higher than the block's own, and passes the test that the block failed. That test is whether more than half of its pickers are under the floor. Working out each one's earnings by the hour in the block, that a rate is found, and that it's the lowest, are only tested.

Everything else is only tested: reading what's typed, editing the tally, the day's and the season's totals, the warnings, the CSV, saving, backups, Undo, and all that the page draws. The page tests read its figures and charts back, and compare them with answers that were worked out separately.

## Where the brief was silent

An orchard should check these against its own law. The page knows nothing of overtime, tax or deductions, and shows dollars.

- The floor applies to each picker's whole day. A good block can make up for a poor one, but a good day never makes up for another day.
- Typed hours leave out breaks. A paid break is added for each 4 hours, and for what's left over if that's more than half of 4. It's 10 minutes long, and both numbers can be changed for each day.
- Part of a cent in a break or a top-up goes to the picker. Among teammates, a spare cent or hundredth of a bin goes to whoever lost most by rounding, and in a tie to the one who's listed first. Money is shared by time, so it may not equal the rounded bins times the rate.
- Decimal hours go to the nearest minute.
- Bins with no hours are still paid, and a team shares them evenly. The floor can't cover time that wasn't typed, so the page warns of them.
- A block with no receipts at all is shown as waiting, and not as short.
- A rate is judged on piece pay alone, among those who have hours in the block.
- A picker is known by their name, ignoring case. Renaming one changes only the open day.
- Undo goes back through the open day, until another day is opened or another tab makes a change. If two tabs change a day at the same instant, the later save wins.

## The code

site/src/rules has the rules, with no vars or views. site/src/harvest.stet has the saved days, and site/src/views draws them.

The page uses Stet's look, icons, dialogs, toasts, tabs, menus, tooltips, MultiSelect, file button and undo, and extra/data_table for the Pay and Season tables. It leaves these:

- **extra/data_table's `Grid`,** for the tally. Its editable columns have to be fields of the row's type, and a day has any number of blocks. The tally is a table of real fields instead, which also brings up a phone's keypad. It does use that package's cursor moves and clipboard reader.
- **widgets/shortcuts,** which leaves Ctrl+Z to a text field, and the focus here is nearly always in one.
- **extra/sortable,** since a line's place matters little, and the grid's rows have to stay rows of one table.
