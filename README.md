# The Ordinary Month

Every month feels unusual to a family that's trying to budget. This page reads your transactions and tells you what a normal month costs. It finds the bills that repeat, and separates them from habits, such as groceries, and from one-time purchases. It also shows why any month cost more or less than usual.

The page runs in your browser with no server, and your rows stay there. It's written in Stet, whose pages are experimental, and it has been tried only in Chromium.

## Run it

Run this in the project's folder, and open http://127.0.0.1:8080.

    stet run --watch

The page opens on a made-up family, so there's something to look at straight away.

## Find your ordinary month

Click **Paste your own**, paste these rows, and click **Find my ordinary month**.

    Date,Description,Amount
    2026-01-01,Landlord,1000.00
    2026-01-08,Grocer,90.00
    2026-01-22,Grocer,110.00
    2026-02-01,Landlord,1000.00
    2026-02-10,Grocer,200.00
    2026-02-14,Plumber,300.00
    2026-03-01,Landlord,1000.00
    2026-03-06,Grocer,120.00
    2026-03-30,Grocer,80.00

The page says that an ordinary month costs **$1,200.00**. The rent is a monthly bill of $1,000.00, and the grocer is a habit of $200.00 a month. The plumber is one-time, so it's shown on top of that, as +$100.00 a month on average. February cost $1,500.00, and the page puts $300.00 of it down to real extra spending.

For your own figures, click **Edit transactions** and replace the rows. Paste them from a spreadsheet, or open or drop a CSV file from each of your accounts. A row needs a date, a merchant and an amount, and it may have a category. Three months will find your monthly bills, and two years your yearly ones.

- The preview shows each export before you confirm. You can name its account, say which sign its spending has, or remove it.
- Pick a rhythm, a category or a merchant to narrow the receipt, the chart, the calendar and the tables. The receipt is the panel that itemizes one ordinary month.
- Pick a month to see how much of it was timing, prices or real extra spending.
- If the page has got something wrong, you can [correct a merchant or set one purchase](#correcting-the-page).
- **What's left out** lists every row that isn't counted. From there you can bring a merchant back, or undo a transfer.

## What's proved, and what's only tested

The sums are proved, for any transactions. Each transaction is counted once, and the kinds of spending, the receipt and each month's explanation add up to the cent. It's also proved that a monthly bill has at least three payments, and that a matched refund reduces its purchase's category.

Reading your rows is mostly only tested, and so are finding the bills and habits, saving, and everything that's drawn. The searches have been tried on made-up statements only. A row that's misread, or a bill that's missed, gives wrong figures that still add up. [The proofs and tests in detail](#the-proofs-and-tests-in-detail) says just where each proof stops. These commands check it all.

    stet prove --thorough
    stet test --thorough --scripts

## Rules that must always hold

The first three are from the brief, SPEC.md.

1. Each transaction belongs to exactly one kind of spending, and the kinds add up to the cent.
2. Two similar purchases alone never establish a monthly bill.
3. A matched refund reduces the category of its original purchase.
4. Every row is counted once, or is listed as left out.
5. Giving an account the same export twice changes no figure. **There's one known exception.** Rows with no header are read by the columns of an export under them, even if that export is a copy. A balance can then be taken for the amount, and a copy of the misread rows isn't seen as one. Open such rows as a file of their own.
6. A transfer is two rows of the same amount, out of one account and into another, and no row is in two transfers.
7. Setting a purchase never changes what any month cost as it was paid.
8. Setting a purchase back restores every figure.

The sections that follow have the other rules, which were decided where the brief is silent. Each rule's limits are listed under it. A limit can give a wrong figure with no warning, and the proofs permit it.

## Reading the rows

### Exports

Each file, and each run of rows under a header, is an *export*. A title above the first header goes with that export. Opening or dropping a file adds to what's there. Each file is read by itself, and its rows can be edited under the box. The preview gives each export's own dates and the spending that's counted from it, so the exports add up to the total.

- Exports in one box or one file have to share a separator.
- Rows with no header that are pasted under others become part of their export. Rule 5 says what happens above an export.
- An export can't be removed from a file that ends its lines with carriage returns and has a line feed in a cell. The page says that something went wrong, and nothing is lost.

### Columns

**A header** is followed if it names two of the date, the merchant and the amount, which may be called a value or a total. The third is guessed from its rows, and the preview says which column it took. That's the first one that often suits. It passes over those whose headings say that they're something else, such as notes, a type, a balance or a check number. Description or Name goes before Vendor, and a Memo that's filled in goes before a heading that the page doesn't know. Only a column that's headed as a category is one.

- The guess can be wrong. To overrule it, change a heading to Date, Merchant or Amount. A column with no heading is never guessed.
- A line that names only one of the three, or none, is left out as a row, and the rest are read as if they had no header. Even so, the preview says which columns it took, and notes aren't a category.

**With no header,** the merchant is the first column of words, and the amount is the first column of numbers, going by most of the rows. Plain whole numbers before the merchant are passed over as references, if another number follows.

### Dates

An export's own dates show whether the day or the month comes first. If they read either way, it goes by its account's other exports, and then by those that share a box or a file with any of them. Failing that, the month comes first. A *copy*, whose rows its account already had in one export, has no say in this, wherever it's put. Choosing **Dates** sets the order for every export.

- A file doesn't take its order from another account's file. Choose **Dates**.
- A copy can't mend dates that were misread, and removing the original can change them.

### Amounts

An amount is *money in* if it's marked CR, or is in a column for credits. It's also money in if a debit-or-credit column or a type says so, with Credit, Deposit, Refund or Return. Of the other amounts, the commoner sign is spending, unless you choose one with **Spending is**. That sign is counted over the exports with the same account and header, without their repeats. A statement has one currency, which is $, € or £.

- A savings account's commoner sign is often its deposits', so you may have to choose its sign.
- A type of Credit is money in, even where it means a credit card. A type of Expense or Income is ignored, and so is a status of Declined.
- Mixed currencies are added together, as if they were one. A currency sign in a description can set the whole page's.
- An unquoted 1,200.00 is read as 1.00 if its row is then no longer than the header. That's noticed only if the next column is a category, notes or the other amount.

### Merchants and categories

Merchants are the same whatever their capitals, punctuation, reference numbers and dates. Categories are the same whatever their capitals. A row with no category takes its merchant's earliest, or else one is guessed from the name.

A day beside a month's name is a date, with a year or without. A month with no day is part of the name, as in "April Cafe", unless it's written in full after the first word, as in "Rent March".

- "Rent Jan" and "Rent Feb" are two merchants, and all numbered checks are one.
- Months are in English, in full or in three letters, or Sept. A date that runs into another word, as in "NETFLIX-05 JAN", isn't seen.
- A number from 1 to 31 beside such a word is taken for a day, so "Casa del Mar 12" is "Casa del". A name loses a number or a month that comes straight after a date, as "05 JAN 24 Hour Fitness" does.

### Rows that are left out

Repeats are taken out first, and then transfers, as [Several accounts](#several-accounts) says. The rest are read as one statement, so bills, habits and refunds are found across all accounts.

A row is also left out if it can't be read, or is dated over ten years from the middle one. So are income, late rows and the rows of a merchant that isn't spending. The preview counts what will be left out, and explains the first 50 rows that are unreadable, misdated or income.

**Income, and transfers with no partner.** The first of these that fits a row decides.

1. Whichever way the money goes, a row is left out if its category is Transfer (also Bank, Internal, In or Out), Card payment, Credit card payment, Salary or Paycheck.
2. Any other money out is spending.
3. Money in is left out if its category is Pay, Payroll or Wages.
4. Money in from someone who was never paid is left out, unless its description or its category calls it a refund.
5. Three kinds of money in are kept only if they're matched to a purchase as its refund, whole or partial. One has the word "income" in its category. Another has no category in its row, and neither its description nor its type calls it a refund. The third is a tax refund, whose description, category or type has "tax refund", "tax ref", "tax return" or "refund of tax", in whole words.
6. Any other money in is a refund.

These rules have two limits.

- Pay or a tax refund that happens to fit a recent payment to the same merchant comes off that payment.
- "IRS Refund" is taken for an ordinary refund, and a refund from a tax preparer can be taken for income.

**Late rows.** The latest transactions, three at most, are left out if they're dated long after the rest. At least ten have to come before them. The silence between has to be over 40 days, and over three times any earlier one. Rows that are left out anyway play no part in this.

- A statement can't tell a mistyped date from a true one. So a real payment after such a silence is left out too, even a bill's.
- A fourth late row is kept, along with the other three. A year that's mistyped backward is kept, and makes an earlier silence.

## Several accounts

**Accounts.** Exports with the same name, whatever its capitals, are one account. A new export starts with the name of one that has the same header, or likewise none. Of several, that's the one that it shares most rows with, or else the first. If they share a row, it starts with that one's **Spending is** too. An export keeps its name and settings while its rows are edited.

- Two accounts whose exports have the same header, or none, are one account until you rename one. Until then, no transfer between them is found, and their like rows are taken for repeats.

**Repeats.** Within an account, rows with the same date, description and amount count only as often as the one export that has most of them. So one export's identical rows are all kept. Where the copies differ, one that has a category is kept, and of two categories, the first in the alphabet.

- Descriptions have to match exactly, so a row that the bank has since reworded or redated counts twice.
- Two exports can't show that a like purchase in each was really two, so it counts once.

**Transfers.** A transfer's two rows are at most five days apart, in either order, and neither is spending. The money in must have "payment", "pmt", "autopay", "transfer" or "xfer" within its description, category or type. None of those may have "refund", "return" or "reversal". Rows that their category or their merchant would leave out pair too. Where rows compete, money out that also has such a word goes first, then the closest dates, then the earliest, and then the descriptions' order.

- A purchase can't be told from a payment of the same amount that came from an account that isn't here. Undo that transfer.
- A transfer with a fee taken out, or one that's paid in two parts, isn't found.
- The best pair is taken first, even if another choice would have made two.

**An undone transfer.** Its two rows are treated as any others. They don't pair with anything else, even in an export that's added later. **Pair them again** takes back every undo.

**An account that ends early.** An account's last day is that of its last transaction, or the month's end if that's within four days. It ends early if that's over 40 days before the statement's last day. The bills and habits last paid from it are then judged and averaged as if the statement ended there. What they'd have cost since is put down to timing, as the missing part of a month is. A category's habit is one habit, and goes by its latest purchase. What was last paid from two accounts on one day goes by the one that ends later. **Nothing since** turns all this off for that account, until it's unticked.

- Transfers and income aren't transactions. So an account that has only had those lately seems to have ended, and one that has nothing else has no last day.
- One later transaction, even a mistyped one, moves an account's last day.
- Months that are missing before an account's first export, or between two, aren't noticed, except in the payments to it.
- One purchase from another account makes a habit go by that account. So the habit of a card that ends early is averaged over months that it lacks.
- One-time purchases are averaged over the whole statement.

**A card whose export is short.** Any account that a transfer went into is a *card* here, even savings. Its rows *cover* a day if one of them is 5 to 40 days before it, and another is as far after. A merchant *pays a card* if a payment to it was a transfer, and so were three in four of its payments from that account on covered days.

That merchant's payments on other days count as one-time, in the months that they were paid in. They add nothing to the ordinary month, or to the one-time average on top of it, and the page says so. They're explained as the card's missing bills are, which is as timing after its export, and otherwise as extra spending. What you set for a payment or its merchant goes first.

- If no transfer to the card is found, its payments count as any others do. So does a payment on a covered day, one whose description differs, and one whose transfer you undid. So do those after an account that has had **Nothing since**.
- The card is in the ordinary month just as its own rows show it. So an export that's too short to show its bills, or its habits, leaves the ordinary month too low.
- Where a card that isn't here is paid under the same description, the rule is usually off, and the short one counts twice. With an export of a month or two, both cards' payments can be taken for its own. So can the rent, if it paired by chance. Undo that transfer.

## Bills

### Rhythms

A bill's payments keep a rhythm, and a *beat* is a day when one is due. A bill has a *set price* if most payments after the first repeat the one before. A *metered* bill, such as electricity, has none.

| Rhythm | Payments that it takes | Days that a gap may be off | It counts with |
|-|-|-|-|
| Every week | 4, at a set price | 2 | weekly bills |
| Every two weeks | 4, at a set price | 2 | weekly bills |
| Twice a month | 6, at a set price | see below | monthly bills |
| Every month | 3 | 7, from 30 | monthly bills |
| Every three months | 3 | 10 | yearly bills |
| Every six months | 3 | 14 | yearly bills |
| Every year | 2 | 16, from 365 | yearly bills |

The last three are the *rarer* bills. At either end of a bill at a set price, a purchase that's off the beat has to be within a third of the payment beside it.

- Payments every four weeks or two months end up a habit.
- Two similar purchases that happen to be a year apart look like a yearly bill.
- Other large, regular payments can all be one-time. That happens to two equal ones on one day every three or six months, and to two six-monthly policies whose prices rise. It also happens to tax that's due at uneven intervals. One small fee can hide a yearly bill whose price rose. Use **Set to**.

**Few payments.** Until it has five payments, a monthly or rarer bill needs a set price, or else each price within a third of the next. That goes by the lower of the two. So power at $100, $160 and $210 on the 12th of three months in a row is one-time. A fourth month's payment makes it a habit, and with a fifth, all five become a bill.

**Twice a month.** Such a bill has 24 payments a year, on any two days of the month. Four payments in five have to be within 4 days of theirs, and those have to average under two days off. Where a history fits every two weeks as well, each payment is compared with the one after next. The bill is twice a month if those gaps are nearer, in all, to a calendar month than to 28 days. Three payments a month are a habit.

- Two equal monthly bills from one merchant, a few days apart, are one that's twice a month. It counts in full after one of them ends.
- A few months of fairly regular visits at one price can look like such a bill, or like a change of rhythm.

**Seasons.** Once it has five payments, a metered bill takes one purchase on each beat, however dear or cheap. Of two on one beat, a bill takes one that repeats the payment before, or else the one nearer its day. There are exceptions for a *far* price, which is over four times the merchant's middle one, or under a quarter of it.

1. Of two purchases on one beat, a far one is passed over if it's over three times the payment before, or under a third.
2. A far purchase isn't added at either end if the merchant has twelve others, and it's over three times each of them, or under a third.
3. Off the beat, a far purchase can stand in for a missed payment only if another cost about as much.
4. A bill at a set price takes no far purchase, unless it has seasons. It has them if its price goes both up and down, and is away for three months. It also has them if three different prices are well above the usual one, as with gas that rests at a flat charge all summer.

This has one limit.

- A repair is taken for the bill if it falls on a beat that has no payment. That includes the beats just before the first payment and after the last.

### Stops, pauses and breaks

A bill has *stopped* once it's over 40 days overdue. If it's then paid again, it has only *paused*.

A bill that took its *yearly break* at this time last year is next due a year after the day that it came back. "At this time" means that its last payment is no more than 16 days short of a year after the last one before that break. The break has to be one that the ordinary month counts, and a break of just one payment has to be seen in two years running.

- One payment brings a long-stopped bill back in full.
- A statement can't tell a break from an end, so a child's last term of preschool counts until the autumn. A first break, or one that starts a month early, counts as a stop.
- A bill that's back from one long pause counts at a fraction, as if that were its yearly break. So does one whose months are missing between two exports.

### Bills that change

**A change of rhythm.** Once a bill's latest payments, three at least, would establish another rhythm by themselves, they're a bill of their own. The earlier ones remain a bill at their old rhythm and price, which is listed as stopped. A payment that's on both beats goes with the price that it's nearer, or else starts the new rhythm.

- A change shows only once each rhythm has three payments in a row on its beat, or four if it's more often than monthly. Between twice a month and every two weeks, it takes twelve payments every two weeks.
- A statement can't tell a change from a second bill that starts before the first is next due. So the old rhythm counts until the new one has been paid past the last day for its next payment. It stops sooner if the new one follows a beat after its last payment, and costs within a third of it each month.

**A refiled bill.** An established bill goes on when its merchant's next payments keep its rhythm under another category. They join it, and count under its category. One of them has to fall on a beat before the bill has stopped, or when it's due back from a break. A bill that has run for over six months may be back from its first break a year after it began. For a set price, that payment also has to be within a third of the last, or be repeated a beat later. The rest are then judged as if they had the bill's category.

Bills that run side by side stay apart. A payment that either could take goes to the one whose price it repeats, or else whose day it's nearer.

- A statement can't tell a refiled payment from an unrelated purchase, or a new bill, that begins on the empty beat at a likely price. Those join the bill.
- Only a set price is picked out from shopping. That's a category that had three other purchases while the bill ran, or where over a third aren't on the beat.
- A bill that's refiled while it changes its rhythm may not show the change until the new rhythm is established under one category.
- Two bills that keep being moved among the same categories can be mixed up, as can two with one price and one day.

### Several bills from one merchant

They're told apart by prices that repeat. Up to three yearly ones are also told apart by their dates, if they're three quarters of the merchant's purchases.

Rarer bills that repeat their own prices and are never paid early are found as each would be alone, even if together they keep a faster rhythm. They have to account for every payment on that rhythm, so a quarterly bill whose price varies stays one bill.

- A metered bill has no price that repeats, so it can lose a payment or two to another bill in its category.
- Two policies at one price, or one whose price never repeats, can be taken for a quarterly bill that has stopped. So can two with a fee on their empty beat, until you set the fee to one-time.
- A bill that just alternates between two prices is taken for two bills, which add up to the same.
- Three or more that fill every beat stay one bill unless they're all quarterly. So do four yearly ones, since a bill's seasons look just like that.

## Habits

A habit is a merchant that's visited in at least four weeks, and in half of the months from its first visit to its last. It has stopped after more than 90 days away. A category's leftover purchases are a habit too, if there are at least twelve and they turn up in half of all weeks. An unusually large purchase stays one-time. That's one that's over three times the upper quartile of the purchases, and over $50 above it.

**Early visits.** A merchant's first purchases, three at most, are one-time if they come over 90 days before the rest, and the rest are a habit by themselves. They change neither the habit nor its average.

- With a fourth early visit, or a gap of 90 days or less, the habit can be erased, or averaged over months that didn't have it. Set those visits to one-time.
- This goes by the merchant's purchases in one category, once its bills have been found. So an early visit can be a bill's payment.
- It doesn't apply to a category's habit, which one old row can erase, or to a merchant that you count as a habit.

## Refunds

A refund is *matched* to a purchase from the same merchant, on the same day or up to 120 days before, that has enough of its price left. It takes that purchase's kind, but counts in the month that it arrives. A refund with no match is one-time, in its own category.

Refunds of a whole price are matched first, and then the rest. Each group goes in order of date, and then the largest first. A refund prefers purchases in its own category, then the latest, and of one day's, the largest. So the order of the rows doesn't decide what's matched.

A purchase that gets all its money back, in one refund or several, is never a bill's payment, and to the bill it's a missed one. Along with its refunds, it's part of a habit or one-time, as any other purchase is.

- Matching goes by the rows' categories, once blanks are filled in and merchants are moved. So **File it under** can change a match, and even leave a refund unmatched.
- A bill that was mostly refunded counts in full.

## The figures

**The ordinary month** has each running bill at its usual price, spread over the year, and each habit's average for the last twelve months. A bill with a yearly break counts only the payments that it really has. One-time purchases are left out, and their average is shown beside it.

**A bill's usual price** is the median of its last year, or the mean if it varies, even if only in winter. One that comes every three or six months varies if its price has gone both up and down within a year. A yearly one counts at the lower of its last two prices. A bill that has cost the same in each of its last twelve months, or in the twelve before its latest, counts at that amount. Using the usual price is what lets a rise show as higher prices, so the cost at the latest prices is shown too.

**The months shown** run from the first transaction to the last. A month at either end counts as whole if no more than four of its days are missing there.

**A month's explanation** divides its difference from an ordinary month into timing, prices and extra spending. A refund that comes in a later month is timing. So are the empty months of a yearly break, but those of a pause are less spending. Prices take in a metered bill's seasons. A habit that costs more is extra spending, since a statement doesn't show quantities.

- A missed payment that's made up in the next one is called a price rise.

## Correcting the page

### A merchant

With a merchant picked, **File it under** moves it to another category. **Count it as** makes it a habit, one-time or not spending. The transactions of a merchant that isn't spending, refunds included, leave every figure and the months shown. Its money in that looks like income is listed as income.

### One purchase

In the tables of transactions, **Set to** makes one purchase one-time or a yearly bill, and leaves the rest of its merchant alone. The purchase keeps its date, its amount and its category, and its refunds go with it. This *choice* goes before its merchant's **Count it as**, unless that's "not spending". **File it under** moves it with the rest.

**One-time.** Bills and habits are found as if the purchase weren't there. So one that's left with too few purchases is no longer found.

**A yearly bill.** The purchase is a bill of its own, and two from one merchant are two bills. A twelfth of its price is in the ordinary month. It's explained as timing, unless it has stopped, or a month came before it in a statement that had run for over a year without it. One payment shows no change of rhythm, so it never stops another bill, and no other stops it.

- A real switch between such a bill and monthly payments can't be seen. Both count until the older one is over 40 days overdue, unless you set the purchase back.

**Already in a bill.** A merchant's bills are first looked for with just its one-time choices taken out. The rarer ones stand as they're found, and "a yearly bill" leaves their payments in them. If the merchant is counted as a habit or as one-time, only the payments that are set stay, and only if they still make such a bill. A renewal joins the earlier payment only if this search finds the two in one bill.

- A renewal may be missed if the price has moved by over a third, or the date by over 16 days. It may also be missed if the merchant has other purchases, as a shop with a membership or an insurer with a second policy has. It's then like any other purchase until you set it too. Once you do, both count for about 40 days, unless you set the earlier one back.

**Whose choice it is.** A choice belongs to a row's account, date, description and amount. Of rows that share all four, as many change as were set. If one of them goes, it's taken to be one that wasn't. A choice is kept with the export that its row was counted from, and passes to another of that account if that one is removed.

- It doesn't follow a row that's edited, or whose date or sign comes to be read another way.
- It goes with the account's last export, so add a longer export before you remove the old one.
- An added export can move it to a like row that's in another category.
- If two accounts are made one, and each had a choice for the same row, the first export's holds.
- A made-up family's choices go when the family does.

**A choice that can't be followed** is kept, and the page says why. A purchase that got all its money back counts as it would with no choice, and its row says so. A row also says if its yearly bill has stopped, or if it was left in a bill. **What's left out** lists the choices whose rows aren't counted or are no longer there, until you clear them or set an identical row.

## Saving

Your rows, and all that you name or choose, stay in this browser until you click **Forget mine**. What an earlier version of the page saved still opens.

- A dialog that was open in another tab saves what it had, and so erases what's been added or chosen since. It can bring back forgotten rows too.
- A correction that was saved while a merchant's name had a month in it, as "Netflix On Jan" did, has to be made again.
- An old save can lose its exports' names, settings and choices. That takes a header that the page didn't know then, whose rows were all unreadable, above one that it did know.

## The proofs and tests in detail

The proofs take the transactions as they were read, and they hold unless a calculation stops with an error. One stops if a total is too large for 64 bits, rather than wrapping around, or if a bill or a merchant's habit has no purchase. Those two things are checked at run time.

Each line says what's proved, and then what's *only tested*.

- **Kinds.** Rule 1 holds, and each kind has only its own transactions. *Which kind a transaction gets is only tested.*
- **Bills.** Every bill has as many payments of its own as its rhythm takes, which gives rule 2. Only a purchase that you've set is a bill by itself, and no bill has a payment that was refunded in full. This is checked on every call, and a bill that falls short becomes one-time. The search also keeps to the rule for few payments. *That a bill is found, keeps its rhythm and gets just the payments that were found is only tested.*
- **Categories.** Apart from matched refunds, a transaction counts toward its own category, or its bill's, which one of the bill's payments was filed under. Moving a merchant changes the category of just its transactions. No correction changes a date, a merchant or an amount. *Following a refiled bill, and counting a merchant as a habit or as one-time, are only tested.*
- **Refunds.** Rule 3 holds. A match has the merchant, the dates and the kind that [Refunds](#refunds) gives, and no purchase gets back more than it cost. A refund is left unmatched only if no such purchase has enough left. It goes to another category's purchase only for that one's whole price, or if none in its own has enough left. *Which purchase it gets otherwise, and which refund goes first, are only tested.*
- **Choices.** Rule 7 holds. A purchase that's set to one-time is one-time, in its own category. One that's set to a yearly bill is in a rarer bill, unless it was refunded in full. Both are checked on every call. A bill of one payment keeps its category, stops no other, and counts at a twelfth until it's over 40 days overdue. Choices change nothing else about the transactions that were read, and with none saved, nothing changes. *That a choice reaches just the right row, and is erased when it's set back, is only tested. So is the rest of [One purchase](#one-purchase).*
- **What's in the ordinary month.** A bill is in it until it's over 40 days overdue or has been replaced, and a merchant's habit until it's over 90 days away. One-time purchases never are, and nor is what the books hold as a payment to a short card. The days are counted to the last day of the statement, or of the account that last paid, if that's been found to end early. No transaction comes after those days. *That they aren't too late, which would stop bills that still run, is only tested. So are which accounts end early, which one a category's habit goes by, and which payments are a card's.*
- **Breaks and changes.** A bill on its yearly break is due a year after one of its payments. A bill is replaced only by one from the same merchant, with another rhythm, that began after its last payment. *Finding a break, the payment that ends it, a change of rhythm or a replacement is only tested.*
- **Early visits.** The search takes at most three, and the next purchase is over 90 days later. *The rest of that rule is only tested.*
- **Prices.** A running bill that has cost the same in each of the twelve months up to its last payment adds just that amount. *What the other bills that were found add, what habits add, and the three figures beside the headline are only tested.*
- **The receipt.** Picks leave just the transactions that fit them all, and each line has the ordinary month that picking it gives. The rhythms, the categories and the merchants each add up to the total. A list keeps its other lines when one is picked, and then adds up to the total without that pick. *The lines' order and their one-time averages are only tested.* Those averages aren't in the total, and each is rounded by itself.
- **The chart.** In a month as it was paid, each kind has just its own transactions of that month. Spreading the bills out changes the total by just the timing. Every transaction is between the first and last days shown. *That each month has a bar, and each kind's part once bills are spread out, are only tested.*
- **The explanation.** An ordinary month, timing, prices and extra spending add up to what a month cost, and the lines under each of the three add up to it. Only a bill is ever put down to prices. *How the difference is otherwise divided is only tested, so no proof limits how much is timing.*
- **Rows.** The transactions and the lists of what's left out add up to the number of rows, headers aside. No counted transaction is from a merchant that isn't spending, and that list has only such merchants'. *Splitting text into rows, telling a merchant by its name, and which list any other row goes in are only tested.*
- **Repeats.** Of rows that are taken to be the same, the search keeps as many as the one export with most of them has. *Which rows are the same, and which copy is kept, are only tested, and so is rule 5.*
- **Transfers.** Rule 6 holds. The search pairs only rows at most five days apart, whose money in has a word such as "payment" and isn't called a refund. It leaves two such rows unpaired only if a match that's at least as good took one of them. *Finding the words, giving the search every row, undoing a transfer and breaking ties are only tested. So is that the repeats and transfers which are left out are the very ones that were found.*
- **Forgetting.** The page runs **Forget mine** only after a yes, assuming that Stet's page runtime keeps to its model. *That it erases the rows is only tested.*

The build refuses any Stet code that would send a request, or load or link to an address, as package.stet says. That doesn't cover the style sheets or index.html.

Everything else is only tested. That includes reading text, keeping settings through an edit, saving, the calendar, what's drawn, and passing the right transactions and picks to the rules. Many of the rules are tried on statements that are drawn at random, and transfers and late rows are compared with slow models. The page tests read back households that were worked out by hand, such as the example above.

## The code

The code is in site/src, and each file's tests are beside it. A folder's helpers.tests has what its tests share.

| Where | What it does |
|-|-|
| reading/ | It turns exports into a statement. Start at statement.stet, which takes the rows through each stage. income.stet decides what's income, and old_saves.stet opens what earlier pages saved. |
| rules/ | It finds the bills, habits and refunds, and works out the figures. Start at books.stet, which has the main claims. The longer lemmas are in rules/proofs/. |
| household.stet and selection.stet | They hold what's saved, and what's been picked. |
| views/ | It draws the page, which app.stet lays out. |
| sample/ | It makes up families. |

A spec function or a slow model is kept apart from the code that it checks, however alike they look, so that one slip can't change both.

The page uses Stet's look, data_table, dialog, tabs, tooltips, combobox, uploads and icons. Stet has no part for charts, so those are drawn here. The receipt doesn't use tree_view, since its lists are flat and several lines can be picked at once. The preview's exports are small forms rather than a data_table, since each has fields to fill in and there's nothing to sort. The options are in plain selects rather than menus, since they need no markup. There are no toasts or shortcuts, since every change shows in place and is one click away.
