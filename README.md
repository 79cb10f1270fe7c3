# The Ordinary Month

Every month feels unusual. This page finds a household's repeating bills, separates them from habits and one-time purchases, and shows what a normal month costs. It runs in the browser with no server. It's written in Stet, whose pages are experimental, and has been tried only in Chromium.

    stet run --watch                  # serves the page
    stet prove --thorough             # proves the claims
    stet test --thorough --scripts    # runs the tests

## Using it

- It opens on a made-up family. **Paste your own** takes rows from a spreadsheet or a bank's CSV, with a date, a merchant, an amount and perhaps a category. Opening or dropping files adds to what's there. The rows, and all that you name or choose, stay in this browser until **Forget mine**.
- The preview shows each export, and lets you name its account, say which sign its spending has, or remove it.
- Pick a rhythm, a category or a merchant to narrow the receipt, the chart, the calendar and the tables.
- Pick a month to see how much of it was timing, prices or real extra spending.
- With a merchant picked, the box beside the picks moves it to another category, or counts it as a habit, as one-time or as not spending.
- In the tables of transactions, **Set to** makes one purchase one-time or a yearly bill, and leaves the rest of its merchant alone.
- **What's left out** lists every row that isn't counted. From there you can bring a merchant back, or undo a transfer.

## Limits

Each of these can give a wrong figure with no warning, and every proof below permits it. The limits of single rules are given with them, further down, and REVIEWS.md has the rows for many of these.

Reading and saving:

- Two accounts whose exports have the same header, or none, are one account until you rename one. Until then, no transfer between them is found, and their like rows are taken for repeats.
- A savings account's commoner sign is often its deposits', so it may need its **Spending is** chosen.
- Mixed currencies are added together, as if they were one. A currency sign in a description can set the whole page's.
- "Rent Jan" and "Rent Feb" are two merchants, and all numbered checks are one.
- Rows with no header that are above an export with one are read by its columns, so a balance can be taken for the amount. That's so even if the export under them is a copy, and a copy of the misread rows isn't seen as one. Open them as a file of their own.
- A file whose dates read either way is taken month first, whatever another account's file shows. Choose **Dates**.
- A type of Credit is money in, even where it means a credit card. A type of Expense or Income is ignored, and so is a status of Declined.
- An unquoted 1,200.00 is read as 1.00 if its row is then no longer than the header, unless the next column is a category, notes or the other amount.
- A dialog that was open in another tab saves what it had, and so erases what's been added or chosen since. It can bring back forgotten rows too.
- An added export can move a choice to a like row that's in another category.
- An export can't be removed from a file that ends its lines with carriage returns and has a line feed in a cell. The page says that something went wrong, and nothing is lost.

Bills and habits:

- Payments every four weeks or two months end up a habit.
- Other large, regular payments can all be one-time: two equal ones on one day every three or six months, two six-monthly policies whose prices rise, or tax that's due at uneven intervals. One small fee can hide a yearly bill whose price rose. Use **Set to**.
- Two equal monthly bills from one merchant, a few days apart, are one that's twice a month, and it counts in full after one of them ends.
- One payment brings a long-stopped bill back in full.
- A bill that's back from one long pause counts at a fraction, as if that were its yearly break. So does one whose months are missing between two exports.
- A bill that was mostly refunded counts in full.
- A missed payment that's made up in the next one is called a price rise.
- One purchase from another account makes a habit go by that account, so the habit of a card that ends early is averaged over months that it lacks.

## The rules, and how they're checked

These are **proved** about the figures, unless a calculation stops with an error. The proofs take the transactions as they were read, so a row that's misread gives wrong figures that still add up. REVIEWS.md has such cases.

| What's proved | Where that stops, and tests take over |
|-|-|
| Each transaction is in the books exactly once, with one kind. The kinds' totals add up to the transactions' total, to the cent, and each has only its own transactions. | Which kind it gets. |
| Every bill has enough payments of its own: three for a monthly one, six for twice a month, and the others' as below. Only a purchase that you've set to a yearly bill is a bill by itself. No bill has a payment that was refunded in full. This is checked on every call, and a bill that falls short becomes one-time. | That a bill is found, and that its payments keep its rhythm. |
| A bill that the search finds with under five payments has a set price, or each price within a third of the next. | That the books give the bill just the payments that were found. |
| A transaction other than a matched refund counts toward its own category, unless it's a bill's payment. That counts toward the bill's, which one of its payments was filed under. | Following a bill into another category. |
| A matched refund counts toward the category and the kind of its purchase, which is from the same merchant, on the same day or up to 120 days before. No purchase gets back more than it cost. A refund is left unmatched only if no such purchase has enough left. It goes to a purchase that was filed under another category only if it's that one's whole price, or none under its own has enough left. | Which purchase it gets otherwise, and which refund goes first. |
| Moving a merchant changes the category of just its transactions. No correction changes a date, a merchant or an amount. | Counting a merchant as a habit, or as one-time. |
| A purchase that's set to one-time is one-time, in its own category. One that's set to a yearly bill is in a bill that comes every three, six or twelve months, unless it was refunded in full. Both are checked on every call. | That your choice reaches the right row of the right account, and no other. Whether the purchase stays in a bill that was found or gets its own, and that the other purchases are found as they would be without it. |
| A purchase that's a bill by itself keeps its category, stops no other bill, and counts at a twelfth until it's over 40 days overdue, whatever other bills there are. Whatever you set, each month costs just what was paid in it. | That it's explained as timing. |
| A bill is in the ordinary month until it's over 40 days overdue or has been replaced, and a merchant's habit until over 90 days away. One-time purchases never are, and nor is what the books hold as a payment to a card whose export is short. Those days are counted to the statement's last day, or to the end of the account that last paid it, if that's been found to end early. | Finding those last days. It's proved that no transaction comes after them, but not that they aren't too late, which would stop bills that still run. Which accounts end early, and which one a category's habit goes by. Finding those payments, and that the books hold them as that. |
| A bill on its yearly break is due a year after one of its payments. A bill is replaced only by one from the same merchant, with another rhythm, that began after its last payment. | That a bill is on its break, and which payment it came back with. Finding a change of rhythm, and whether the later bill replaces the earlier. |
| The search for a merchant's early visits takes at most three, and the next purchase is over 90 days later. | That it finds them, that the rest are a habit, and that the early ones end up one-time. |
| A running bill that has cost the same in each of the twelve months up to its last payment adds just that amount to the ordinary month. | What the other bills that were found add, what habits add, and the three figures beside the headline. |
| Picks leave just the transactions that fit them all. Each line of the receipt has the ordinary month that picking it gives. Its rhythms, its categories and its merchants each add up to its total. A list keeps its other lines when one is picked, and then adds up to the total without that pick. | The lines' order, and their one-time averages. Those aren't in the total, and each is rounded by itself. |
| In a month as it was paid, each kind has just its own transactions of that month. Spreading the bills out changes its total by just the timing. Every transaction is between the first and last days shown. | That each month between those days has a bar, and each kind's part once bills are spread out. |
| An ordinary month, timing, prices and extra spending add up to what a month cost, and the lines under each of the three add up to it. Only a bill is ever put down to prices. | How the difference is otherwise divided among the three. No proof limits how much of it is timing. |

These are **proved** about reading. It's only tested that the rows which are left out are the very ones that were found to be repeats or transfers.

| What's proved | Where that stops, and tests take over |
|-|-|
| The transactions and the lists of what's left out add up to the number of rows in the exports, headers aside. No transaction that's counted is from a merchant that isn't spending, and that list has only such merchants'. | Splitting text into exports and rows, which list any other row goes in, and telling a merchant by its name. |
| Of rows that are taken to be the same, the search for repeats keeps as many as the one export with most of them has. | That two copies of a row are read alike, that it's the account, the date, the description and the amount that are compared, and which copy is kept. So it's only tested that the same export twice changes no figure, and Limits has a case where it does, with rows that have no header. |
| A transfer is two rows of the same amount, out of one account and into another, and no row is in two. The search pairs only rows at most five days apart, whose money in has a word such as "payment" and isn't called a refund. It leaves two such rows unpaired only if a match that's at least as good took one of them. | Finding the words, giving the search every row that could pair, undoing a transfer, and that the order of rows and exports breaks no tie. |
| Your choices change nothing else about the transactions that were read. With none saved, those stay just as they were read. | That setting a purchase back erases its choice, and the reason that's given when a choice can't be followed. |

It's also proved that the page runs **Forget mine** only after a yes, which assumes that Stet's page runtime keeps to its model. That this erases them is only tested. The build refuses any Stet code that would send a request, or load or link to an address (package.stet). That doesn't cover the style sheets or index.html.

These are **checked at run time**: a total that's too large for 64 bits stops the calculation rather than wrapping around, and so does a bill or a merchant's habit with no purchase.

These are **only tested**, as the table's right side is: reading pasted text, keeping names and choices through an edit, the calendar, saving, passing the right transactions and picks to the rules, and everything that's drawn. Statements drawn at random test that a bill which keeps its rhythm loses no payment to the seasons, that twice a month is told from every two weeks, and that what could be income lowers spending only as a matched refund. They also test that the chart and the calendar have each transaction once, that the rows' order changes no kind or category, that one merchant's bills are kept apart, that a pause isn't timing, that a bill is the same whatever its later payments are filed under, that just the new rhythm counts after a change, that a bill runs through its yearly break, that just the last few rows after a long silence are left out, that transactions written out in banks' various ways are read back the same, that the transfers are those that a slow model finds, that an account which ends early counts as it would alone, that paying a card adds only to the month it's paid in, that a copy changes no figure wherever it's put, that a header is followed whatever it calls the merchant, that early visits change no habit, that bills which pass for one are found as each would be alone, that a tax refund is kept only if it's matched, that each purchase is what it was last set to, and that setting the payments of a rarer bill to yearly changes nothing. The page tests compare the page with a small household that was worked out by hand. The searches have been tried on made-up statements only, and they can be wrong: two similar purchases that happen to be a year apart look like a yearly bill, and a few months of fairly regular visits at one price can look like a twice-monthly one, or like a change of rhythm.

## What was decided where the brief is silent

- **Bills.** A weekly one takes four payments at a set price, a monthly one three, and a yearly one two. The gap between two payments may be off by 2, 7 and 16 days, from 7, 30 and 365. Bills every two weeks count with the weekly ones. Those every three or six months count with the yearly ones, but take three payments, and may shift by 10 and 14 days. At either end of a bill at a set price, a purchase that's off the beat has to be within a third of the payment beside it. A bill has stopped once it's over 40 days overdue.
- **Several bills from one merchant** are told apart by prices that repeat. Up to three yearly ones are also told apart by their dates, if they're three quarters of its purchases. A metered bill has no such price, so it can lose a payment or two to another bill in its category.
- **Bills that pass for one.** Bills that come every three, six or twelve months, repeat their own prices and are never paid early are found as each would be alone, even if together they keep a faster rhythm. They have to account for every payment on that rhythm, so a quarterly bill whose price varies stays one bill. It has these limits:
  - Two policies at one price, or one whose price never repeats, can still be taken for a quarterly bill that has stopped. So can two with a fee on their empty beat, until you set it to one-time.
  - A bill that just alternates between two prices is taken for two bills, which add up to the same.
  - Three or more that fill every beat stay one bill unless they're all quarterly, and so do four yearly ones, since a bill's seasons look just like that.
- **A refiled bill.** An established bill goes on when its merchant's next payments keep its rhythm under another category. They join it, and count under its category. One of them has to fall on a beat before the bill has stopped, or when it's due back from a break. A bill that has run for over six months may be back from its first break a year after it began. For a set price, that payment also has to be within a third of the last, or be repeated a beat later. The rest are then judged as if they had the bill's category. Bills that run side by side stay apart, and a payment that either could take goes to the one whose price it repeats, or else whose day it's nearer. It has these limits:
  - A statement can't tell a refiled payment from an unrelated purchase, or a new bill, that begins on the empty beat at a likely price. Those join the bill.
  - Only a set price is picked out from shopping. That's a category that had three other purchases while the bill ran, or where over a third aren't on the beat.
  - A bill that's refiled while it changes its rhythm may not show the change until the new rhythm is established under one category.
  - Two bills that keep being moved among the same categories can be mixed up, as can two with one price and one day.
- **A change of rhythm.** Once a bill's latest payments, three at least, would establish another rhythm by themselves, they're a bill of their own. The earlier ones remain a bill at their old rhythm and price, which is listed as stopped. A payment that's on both beats goes with the price that it's nearer, or else starts the new rhythm. It has these limits:
  - A change shows only once each rhythm has three payments in a row on its beat, or four if it's more often than monthly. Between twice a month and every two weeks, it takes twelve payments every two weeks.
  - A statement can't tell a change from a second bill that starts before the first is next due. So the old rhythm counts until the new one has been paid past the last day for its next payment, unless the new one follows a beat after the old one's last payment and costs within a third of it each month.
- **Few payments.** A *set price* is one where most payments after the first repeat the one before. Until it has five payments, a monthly or rarer bill needs a set price, or else each price within a third of the next, going by the lower of the two. So power at $100, $160 and $210 on the 12th of three months in a row is one-time. A fourth month's payment makes it a habit, and with a fifth, all five become a bill.
- **Twice a month.** Such a bill takes six payments at a set price, has 24 a year, and counts with the monthly ones. It keeps to any two days of the month: four payments in five are within 4 days of theirs, and those average under two days off. Where a history fits every two weeks as well, each payment is compared with the one after next. If those gaps are nearer, in all, to a calendar month than to 28 days, the bill is twice a month, and otherwise it's every two weeks. Three payments a month are a habit.
- **Seasons.** Once it has five payments, a metered bill takes one purchase on each beat, however dear or cheap. So a repair is taken for the bill if it falls on a beat that has no payment, including those just before the first and after the last. The finer points concern a *far* price, which is over four times the merchant's middle one, or under a quarter of it:
  - A far purchase isn't added at either end if the merchant has twelve others, and it's over three times each of them, or under a third. Off the beat, a far one can stand in for a missed payment only if another cost about as much.
  - Of two purchases on one beat, the bill takes one that repeats the payment before, or else the one nearer its day. It passes over a far one that's over three times that payment, or under a third.
  - A bill at a set price takes no far purchase, unless it has seasons. That's when its price goes both up and down and is away for three months, or when it has three different prices well above the usual one, as gas does that rests at a flat charge all summer.
- **Habits.** A habit is a merchant that's visited in at least four weeks, and in half of the months from its first visit to its last. It has stopped after more than 90 days away. A category's leftover purchases are a habit too if there are at least twelve, and they turn up in half of all weeks. An unusually large purchase stays one-time: it's over three times the upper quartile of the purchases, and over $50 above it.
- **Early visits.** If a merchant's first purchases, three at most, come over 90 days before the rest, and the rest are a habit by themselves, those first ones are one-time. They change neither the habit nor its average. It has these limits:
  - With a fourth early visit, or a gap of 90 days or less, the habit can still be erased, or averaged over months that didn't have it. Set those visits to one-time.
  - It goes by the merchant's purchases in one category, once its bills have been found. So an early visit can still be a bill's payment.
  - It doesn't apply to a category's habit, which one old row can erase, or to a merchant that you count as a habit.
- **The ordinary month** has each running bill at its usual price, spread over the year, and each habit's average for the last twelve months. The usual price is the median of the bill's last year, or the mean if it varies, even if only in winter. One that comes every three or six months varies if its price has gone both up and down within a year, and a yearly one counts at the lower of its last two prices. A bill that has cost the same in each of its last twelve months, or in the twelve before its latest, counts at that amount. A bill that breaks for part of each year counts only the payments that it really has. A break of just one payment has to be seen in two years running. Using the usual price is what lets a rise show as "higher prices", so the cost at the latest prices is shown beside it. One-time purchases are left out, and their average is shown too, without the payments to a card whose export is short.
- **The months shown** run from the first transaction to the last. A month at either end counts as whole if no more than four of its days are missing there.
- **A yearly break.** A bill that took its yearly break at this time last year is next due a year after the day that it came back, and stops once it's over 40 days overdue from then. "At this time" means that its last payment is no more than 16 days short of a year after the last one before that break, and the break has to be one that the ordinary month counts. A statement can't tell a break from an end, so a child's last term of preschool counts until the autumn, and a first break, or one that starts a month early, counts as a stop.
- **A pause** is when a bill goes over 40 days overdue and is then paid again. Its empty months are less spending and not timing, unless the ordinary month counts them as its yearly break.
- **Prices** take in a metered bill's seasons, and a habit that costs more is extra spending, since a statement doesn't show quantities.
- **Refunds** count in the month that they arrive, and between months they're timing. One with no matching purchase is one-time, in its own category. Those of a whole price are matched first, and then the rest, each in order of date and then the largest first. Of the purchases that have room for it, each prefers those in its own category, then the latest, and of one day's, the largest. So the order of the rows doesn't decide what's matched. The categories are those of the rows, once blanks are filled in, so **File it under** can change a match, and even leave one unmatched.
- **A tax refund** is income, whatever its category, unless it's matched to a purchase as its refund. It's money in whose description, category or type has "tax refund", "tax ref", "tax return" or "refund of tax", in whole words. So "IRS Refund" is still taken for an ordinary refund, and one from a tax preparer can be taken for income. One that fits a payment to the same merchant in the 120 days before comes off that payment.
- **A purchase that gets all its money back,** in one refund or several, is never a bill's payment. It's a habit's or one-time as any other purchase is, along with its refunds, and to the bill it's a missed payment.
- **Headers.** A header is followed if it names two of the date, the merchant and the amount, which may be called a value or a total. The third is guessed from its rows, and the preview says which it took. That's the first column that often suits, passing over those whose headings say that they're something else, such as notes, a type, a balance or a check number. Only a column that's headed as a category is one. It has these limits:
  - The guess can be wrong. To overrule it, change a heading to Date, Merchant or Amount. A column with no heading is never guessed.
  - Description or Name goes before Vendor, and a Memo that's filled in goes before a heading that the page doesn't know.
  - A line that names only one of the three, or none, is left out as a row, and the rest are read as if they had no header. The preview still says which columns it took, and notes still aren't a category.
- **With no header,** the merchant is the first column of words, and the amount is the first column of numbers, going by most of the rows. Plain whole numbers before the merchant are passed over as references, if another number follows.
- **Names.** Merchants are the same whatever their capitals, punctuation, reference numbers and dates, and categories whatever their capitals. A row with no category takes its merchant's earliest, or else one is guessed from the name. A day beside a month's name is a date, with a year or without. A month with no day tells merchants apart, as in "April Cafe" and "Rent Jan", unless it's written in full after the first word, as in "Rent March". It has these limits:
  - Months are in English, in full or in three letters, or Sept. A date that runs into another word, as in "NETFLIX-05 JAN", isn't seen.
  - A number from 1 to 31 beside such a word is taken for a day, so "Casa del Mar 12" is "Casa del". A name loses a number or a month that comes straight after a date, as "05 JAN 24 Hour Fitness" does.
  - What you chose for a merchant while its name still had a month in it, as "Netflix On Jan" did, has to be chosen again.
- **Money in** is an amount that's marked CR, is in a column for credits, or has a debit-or-credit column or a type beside it that says so (Credit, Deposit, Refund or Return). Of the other amounts, the commoner sign is spending, unless you choose one.
- **Dated long after the rest** are the latest transactions, three at most, if at least ten come before them, and the silence between is over 40 days and over three times any earlier one. Rows that are left out anyway, such as pay, repeats, transfers and merchants that aren't spending, play no part in that. A statement can't tell a mistyped date from a true one, so a real payment after such a silence is left out too, even a bill's. A fourth late row is kept with the others, and a year that's mistyped backward is kept, and makes an earlier silence.
- **Rows left out** are counted before you confirm, and the first 50 are explained. The page lists them all. Apart from repeats, transfers and merchants that aren't spending, they're those that can't be read, those dated over ten years from the middle one or long after the rest, those whose category is a transfer, a card payment or pay, and money in from someone who was never paid, unless it's called a refund. Those categories are Transfer (also Bank, Internal, In or Out), Card payment, Credit card payment, Salary and Paycheck, and for money in, Pay, Payroll and Wages. Money in whose category has the word "income" is kept only if it's matched to a purchase as its refund, whole or partial, and is otherwise listed as income. So is money in whose row has no category, unless its description or its type calls it a refund. Pay that happens to fit a recent purchase from the same shop is therefore taken for its refund. Money out with no such category and no partner counts as spending, and one export's identical rows are all kept. A statement has one currency: $, € or £.

## Several accounts

Three things must always hold. Giving an account the same export twice changes no figure. A transfer is two rows of the same amount, out of one account and into another, and no row is in two. Every row is counted once or listed as left out, and the kinds add up to the cent.

Repeats are taken out first, then transfers, and then the rows that are left are read as one statement. So bills, habits and refunds are found across all accounts.

- **Exports.** Each file, and each run of rows under a header, is an export. A title above the first header goes with that export. Each file is read by itself, and its rows can be edited under the box. But exports in one box or one file have to share a separator, and rows with no header that are pasted under others become part of their export. The dates and the spending in the preview are the export's own, and its spending is what's counted from it, so the exports add up to the total.
- **Accounts.** Exports with the same name, whatever its capitals, are one account. A new export starts with the name of one that has the same header, or likewise none. Of several, that's the one that it shares most rows with, or else the first. If they share a row, it starts with that one's **Spending is** too. An export keeps its name and choices while its rows are edited.
- **Work it out.** The commoner sign is counted over the exports with the same account and header, without their repeats. An export's order of day and month goes by its own dates. If those read either way, it goes by its account's other exports, and then by those that share a box or a file with any of them. A copy, whose rows its account already had in one export, has no say in that, wherever it's put. So a copy can't mend dates that were misread, and removing the original can change them. Choosing **Dates** sets it for every export.
- **Repeats.** Within an account, rows with the same date, description and amount count only as often as the one export that has most of them. Descriptions have to match exactly, so a row that the bank has since reworded or redated counts twice. Two exports can't show that a like purchase in each was really two, so it counts once. Where the copies differ, one that has a category is kept, and of two categories, the first in the alphabet.
- **Transfers.** Money out of one account and the same amount into another, at most five days apart in either order, are a transfer, and neither is spending. The money in must have "payment", "pmt", "autopay", "transfer" or "xfer" within its description, category or type, and none of those may have "refund", "return" or "reversal". Rows that their category leaves out pair too. Where rows compete, money out that also has such a word goes first, then the closest dates, then the earliest, and then the descriptions' order. It has these limits:
  - A purchase can't be told from a payment of the same amount that came from an account that isn't here. Undo that transfer.
  - A transfer with a fee taken out, or one that's paid in two parts, isn't found.
  - The best pair is taken first, even if another choice would have made two.
- **An undone transfer's** two rows are treated as any others, and don't pair with anything else, even in an export that's added later. **Pair them again** takes back every undo.
- **A card whose export is short.** A merchant *pays a card* if a payment to it was a transfer, and so were three in four of its payments from that account on the days that the card's rows cover. They cover a day if there's one from 5 to 40 days before it, and another as far after. That merchant's payments from other days count in the months that they were paid in, as one-time. They add nothing to the ordinary month, or to the one-time average on top of it, and the page says so. They're explained as the card's missing bills are: as timing after its export, and otherwise as extra spending. Any account that a transfer went into is a card here. It has these limits:
  - If no transfer to the card is found, its payments count as any others do. So does one that the card's rows cover, one whose description differs, one whose transfer you undid, and those after an account that has had **Nothing since**. What you set for a payment or its merchant goes first.
  - The card is in the ordinary month just as its own rows show it. So an export that's too short to show its bills, or its habits, leaves the ordinary month too low.
  - Where a card that isn't here is paid under the same description, the rule is usually off, and the short one counts twice. With an export of a month or two, both cards' payments can be taken for its own. So can the rent, if it paired by chance. Undo that transfer.
- **Not spending.** Such a merchant's transactions, refunds included, leave every figure, and the months shown too. Its rows still pair as transfers, and money in that was left out as income is still listed as that.
- **An account that ends early.** An account's last day is that of its last transaction, or the month's end if that's within four days. If it's over 40 days before the statement's, the bills and habits last paid from it are judged and averaged as if the statement ended then. What they'd have cost since is put down to timing, as the missing part of a month is. A category's habit is one habit, and goes by its latest purchase. What was last paid from two accounts on one day goes by the one that ends later. **Nothing since** turns all this off for that account, until it's unticked. It has these limits:
  - Transfers and income aren't transactions, so an account that has only had those lately seems to have ended, and one that has nothing else has no last day.
  - One later transaction, even a mistyped one, moves an account's last day. Months that are missing before an account's first export, or between two, aren't noticed, except in the payments to it.
  - One-time purchases are still averaged over the whole statement.

## Setting one purchase

Two things must always hold. With no purchase set, every figure is what the rules above give, so setting one back restores them. Setting a purchase never changes what any month cost as it was paid.

A purchase that's set keeps its date, its amount and its category, and its refunds go with it. Its choice goes before its merchant's **Count it as**, unless that's "not spending". **File it under** still moves it.

- **One-time.** Bills and habits are found as if it weren't there. So one that's left with too few purchases is no longer found.
- **A yearly bill.** It's a bill of its own, with one payment, and two from one merchant are two bills. A twelfth of its price is in the ordinary month. It's explained, and stops, as any yearly bill does. So it's timing, unless it has stopped, or a month came before it in a statement that had run for over a year without it. One payment shows no change of rhythm, so it never stops another bill, and a monthly one that it took over from counts until it's over 40 days overdue. Nor does another stop it: it runs until it's over 40 days overdue, whatever else its merchant starts. That can't be told from a real switch to monthly payments, where both count until then, unless you set the purchase back.
- **Already in a bill.** A merchant's bills are first looked for with just its one-time choices taken out. Those that come every three, six or twelve months stand as they're found, and "a yearly bill" leaves their payments in them. If the merchant is counted as a habit or as one-time, only the payments that are set stay, and only if they still make such a bill.
- **A renewal** joins the earlier payment only if that search finds the two in one bill. It may not if the price has moved by over a third, the date by over 16 days, or the merchant has other purchases, as a shop with a membership or an insurer with a second policy has. Then the renewal is like any other purchase until you set it too, and the earlier bill runs until it's over 40 days overdue. So for about 40 days both count, unless you set the earlier one back.
- **Whose choice it is.** It belongs to a row's account, date, description and amount. Of rows that share all four, as many change as were set, and if one of them goes, it's taken to be one that wasn't. It's kept with the export that the row was counted from, and passes to another of that account if that one is removed. It has these limits:
  - It doesn't follow a row that's edited, or whose date or sign comes to be read another way.
  - It goes with the account's last export, so add a longer export before you remove the old one.
  - If two accounts are made one, and each had a choice for the same row, the first export's holds.
  - A made-up family's choices go when the family does.
- **A choice that can't be followed** is kept, and the page says why. A purchase that got all its money back is never a bill, so it counts as it would with no choice, and its row says so. A row also says if its yearly bill has stopped, or if it was left in a bill. **What's left out** lists the choices whose rows aren't counted or are no longer there, until you clear them or set an identical row.

## The code

In site/src, rules/ has the analysis and its claims (the longer lemmas are in rules/proofs/), reading/ reads exports, takes out their repeats and transfers and finds a card's payments and the purchases that were set, and sample/ makes up families. household.stet and selection.stet hold the state, and views/ draws it.

It uses Stet's look, data_table, dialog, tabs, tooltips, combobox, uploads and icons. Stet has no part for charts, so those are drawn here. The receipt doesn't use tree_view, since its lists are flat and several lines can be picked at once. The preview's exports are small forms rather than a data_table, since each has fields to fill in and there's nothing to sort. The choices are plain selects rather than menus, since their options need no markup, and there are no toasts or shortcuts, since every change shows in place and is one click away.
