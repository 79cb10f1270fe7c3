# Reviews

These say what was seen at the time. Some have been fixed since, and README.md gives the rest as limits.

## 2027-01-08, at e997a10

I read the rules, the reader and the views, and drove the built page in Chromium: setting purchases by pointer and keyboard, at 1280 and 360 pixels, in two tabs, with full storage, with odd text, and while adding and removing exports. In 138 drawn statements with two accounts, I made 552 choices. Each reached its row, no month's cost changed, the kinds, the receipt and the explanation added up, and setting them back restored the figures. Nothing panicked. 15,000 rows took about 5 seconds to preview and load, and under 3 to set a purchase.

### Bugs, worst first

**1. Rows with no header are misread once an export with a header is pasted under them.** Paste this:

    2026-01-01,Landlord,1000.00,8000.00
    2026-02-01,Landlord,1000.00,7000.00
    2026-03-01,Landlord,1000.00,6000.00
    Date,Description,Category,Amount
    2026-01-03,Gym,Health,60.00
    2026-02-03,Gym,Health,60.00
    2026-03-03,Gym,Health,60.00

- Right: an ordinary month of $1,060.00. With no header, README.md takes the first column of numbers for the amount, and the first three rows alone give $1,000.00.
- Seen: **$7,060.00**, with no warning. The preview shows two exports, and the first one's balances are counted as its rent.
- Categories are lost too. Take `2026-01-01,Landlord,1000.00,Housing` and `2026-01-02,To Savings,500.00,Transfer` for January to March, above the same gym under `Date,Description,Amount`. That should be $1,060.00. It's $1,560.00, with Savings as a monthly bill.

**2. A dialog that's open in another tab erases saved work.** Paste TICKET.md's case 1, and open the page in a second tab. There, click **Edit transactions**. In the first tab, set State Farm to a yearly bill, so that both show $1,100.00. In the second, change nothing, and click **Find my ordinary month**.

- Right: $1,100.00, or a warning. README.md says that the rows and all that you choose stay until **Forget mine**.
- Seen: both tabs go back to $1,000.00, and the choice is gone without a word. A whole export that the first tab added is erased in the same way. After **Forget mine** in the first tab, the same click saves the forgotten rows again.

**3. The same export twice can change the figures.** Paste this, which rightly gives $1,040.00:

    Date,Description,Amount
    15/01/2026,Grocer,40.00
    15/02/2026,Grocer,40.00
    15/03/2026,Grocer,40.00
    Posted,Description,Amount
    01/01/2026,Landlord,1000.00
    01/02/2026,Landlord,1000.00
    01/03/2026,Landlord,1000.00

Then edit the transactions, and open a file that has just the last four lines. The page puts it in the same account as those lines.

- Right: three repeats, and no change. README.md says that this must always hold.
- Seen: one repeat, and new rents on January 2 and 3. The total goes from $3,120.00 to $5,120.00, the rent is no longer a bill, and the ordinary month is **$40.00**.

**4. A purchase that was paid by credit card is taken for a refund.** Paste a spreadsheet that says how each purchase was paid:

    Date,Merchant,Amount,Category,Payment Type
    2026-01-03,Grocer,100.00,Groceries,Debit
    2026-01-10,Grocer,80.00,Groceries,Credit
    2026-01-17,Grocer,60.00,Groceries,Cash

- Right: $240.00, or a warning. README.md does let a type of Credit mean money in, but here it's a way to pay, as Cash is.
- Seen: "3 transactions … for **$80.00** in all", with no warning.

**5. An added export can move a choice to another row.** This one is small. Under `Date,Description,Amount,Category`, set `2026-05-04,Swim Club,120.00,Sports` to a yearly bill. Add an export that has that row, and also `2026-05-04,Swim Club,120.00,Kids`.

- Right: the Sports row is still the bill. TICKET.md says that it keeps its category, and that its choice lasts through an added export.
- Seen: the Kids row is set, and the Sports row is one-time.

### For the owner to decide

README.md's rules allow each of these, but I saw each one, and it could hurt. *Year* is TICKET.md's.

1. **Months missing between two exports halve a bill.** Rent of $1,000 in July to December of 2025 and of 2026 counts as $500.00 a month. Nothing says that six months are missing.
2. **A renewal is missed if the merchant has a second policy.** Year, carried on through April 2027, pays State Farm $1,200 on March 10, 2026, $600 on September 10 and $1,260 on March 10, 2027. With just September's set to a yearly bill, the ordinary month is $1,150.00. With the first March's set too, it falls to $1,050.00, and that policy is "Stopped" although it was renewed. A shop's membership also stops until its renewal is set, and last year's fee then shows as extra spending.
3. **A bill can count twice for about 40 days.** With $1,200 and its $1,700 renewal both set, $241.67 is set aside in place of $141.67. So can a subscription that goes from $15 a month to $150 a year, which counts as $27.50. No row says so.
4. **An unrelated subscription can stop a yearly bill.** Amazon's $139 on March 10 is set to a yearly bill, and $11.99 a month begins on April 12. The yearly one is "Stopped", and nothing is set aside.
5. **Removing an export before adding a longer one erases its choices,** even within one dialog. Case 1 goes back to $1,000.00, and the page neither warns nor lists the lost choice.
6. **One account's file doesn't take its order of dates from another's.** Open bug 3's two exports as two files. The rent is read as January 1, 2 and 3, and the ordinary month is $40.00. Only the preview's range of dates shows it.
7. **A card's payment counts as well as its purchases** if the two accounts share a header and haven't been renamed, or if a fee makes the amounts differ. A $1,060.00 month was $1,120.00, or $1,121.00 with a $1 fee.
8. **Savings can be read backward.** Six $200 deposits and a $900 roofer give a $200.00 monthly bill, and the roofer is left out as income.
9. **A tax refund with no category comes off spending.** Year with `IRS Tax Refund,-2400` has a one-time average of −$199.58.
10. **A bill that was mostly refunded counts in full.** Case 1's bill still adds $100.00 a month after $1,100 of it has come back.
11. **Smaller ones.** "Rent Jan", "Rent Feb" and "Rent Mar" make no bill. €100 and $100 add up to $200.00. A row that the bank has reworded counts twice.

## 2027-01-08, a second look, at caddc23

The review above looked mostly at setting purchases and at several accounts. I looked at finding bills and habits, and at headers, descriptions and files, all in Chromium on the built page. The code hasn't changed, so the bugs above are still open.

- I drew 3,199 merchants whose bills I knew, of every rhythm, with shifting dates and price rises, over two to five years. All 724 plain ones were found at the right rhythm, and at a price from their last year or so. So were those with a missed or late payment or a refunded double charge, and the monthly and more frequent ones with a fee or shopping beside them. What failed had a bill that comes every three, six or twelve months, beside other charges from its merchant.
- In 3,190 random clicks and choices, nothing panicked. The headline, the receipt's total, the explanation, the calendar and the kinds always agreed, and a reload kept the figures.
- 2,500 purchases from one merchant, or 1,000 categories, took under a second at each step. I also tried files with a byte-order mark, other encodings and line endings, unreadable storage, and an undone transfer whose exports were then replaced.

Below, *Two years* has the header `Date,Description,Amount`. It pays Landlord $1,000.00 on the 1st of every month of 2025 and 2026, and Deli $5.00 on December 30, 2026.

### Bugs, worst first

**1. Two running policies from one insurer become one bill, which has "stopped".** Add these to Two years:

    2025-02-10,State Farm,600.00
    2025-05-20,State Farm,1200.00
    2025-08-10,State Farm,600.00
    2026-02-10,State Farm,600.00
    2026-05-20,State Farm,1200.00
    2026-08-10,State Farm,600.00

- Right: an ordinary month of $1,200.00, with $200.00 set aside. Each policy alone is found, and adds $100.00, and neither is overdue. README.md says that one merchant's bills are told apart by prices that repeat, as both of these do.
- Seen: **$1,000.00**, with nothing set aside, and the one-time average doesn't have them either. There's one bill, "Every 3 months", at $750.00 and "Stopped". May's renewal is "real extra spending". Setting both $1,200.00 rows to a yearly bill changes no figure.

**2. A header that says "Vendor" is passed over, and check numbers are counted as money.** Paste this:

    Date,Vendor,Check No,Amount
    2026-01-01,Landlord,101,1000.00
    2026-02-01,Landlord,102,1000.00
    2026-03-01,Landlord,103,1000.00

- Right: $1,000.00, as it is with "Merchant" for "Vendor", or else a warning that the columns were guessed. One column is headed Amount, and neither README.md nor the page says which headings are needed.
- Seen: **$102.00**. The only warning is "Line 1 (Vendor): its date can't be read", which sounds harmless for a header.
- Under `Date,Vendor,Amount,Notes`, with the notes January, February and March, each note becomes a category. The rent is then no bill, and the ordinary month is **$0.00**. "Counter Party" is passed over too. Under `Date,Type,Description,Value,Balance`, the types become the merchants, and the descriptions the categories.

**3. When one of two equal bills ends, it goes on counting.** Two years also pays Daycare $1,000.00 on the 1st of all 24 months, and another $1,000.00 on the 3rd, for a second child, from January 2025 to June 2026.

- Right: $2,000.00, which is what July to November each cost. README.md says that three payments at a new rhythm are a bill of their own, and that the old one stops. The page does give $2,000.00 if the second child's day is the 15th, or if both are paid on the 1st and one costs $900.00.
- Seen: **$2,500.00**, with Daycare still "Twice a month". November is "$500.00 less than an ordinary month. The main reason is timing", though that money will never be paid. It's the same with both on the 1st.

**4. A date in the description hides a bill, if its month is in letters.** Under `Date,Description,Amount`, paste:

    2026-01-05,NETFLIX ON 05 JAN 2026,15.00
    2026-02-05,NETFLIX ON 05 FEB 2026,15.00
    2026-03-05,NETFLIX ON 05 MAR 2026,15.00

- Right: one monthly bill of $15.00, as it is with `05/01/2026`. README.md says that merchants are the same whatever their dates. It excepts "Rent Jan", but this is a whole date.
- Seen: **$0.00**, and no bill. A year of them makes twelve merchants, such as "Netflix On Jan".

**5. An amount with a comma is read as $1.00.** Under `Date,Description,Amount,Notes`, paste `2026-01-01,Landlord,1,200.00`, and the same for February and March.

- Right: $1,200.00, or the warning that the amount needs quotes, which such a row gets when the header has no Notes.
- Seen: a monthly bill of **$1.00**, with no warning.

**6. One description changes the whole page's currency.** Under `Date,Description,Amount`, paste three months of `Landlord,1000.00`, and `2026-03-10,Hotel Paris €120.00,132.00`.

- Right: $1,000.00, as without the hotel, since no amount has a currency sign.
- Seen: **€1,000.00**, and every other figure is in euros too. The page has no way to choose the currency.

**7. Removing an export can panic.** This one is rare. Open a file whose lines end in a carriage return, and that has a line feed in a quoted cell: `Date,Description,Amount\r2026-01-01,"Rent\nflat 2",1000.00\rPosted,Payee,Amount\r2026-01-03,Gym,60.00\r`. It's rightly read as two exports. Remove the second.

- Right: the gym's export goes.
- Seen: "Something went wrong", with "range out of bounds" in the console. The export stays, and nothing is lost.

### For the owner to decide

README.md's rules allow each of these, but I saw each one, and it could hurt. Each adds to Two years, unless it says otherwise.

1. **One payment brings a long-stopped bill back in full.** Daycare at $300 a week from January 6 to August 25, 2025 has stopped. One more $300 on December 21, 2026 takes the ordinary month from $1,000.00 to $2,300.00.
2. **A bill that's back from one long pause counts at a fraction.** Daycare at $1,000 a month through 2025, and again from September 2026, adds $333.33. The pause is taken for a yearly break, so November's payment "covers other months too".
3. **One old purchase erases a habit.** Costco every week from July 4, 2026, at $100, $120 and $140 in turn, adds $516.67. With one $80 visit on March 1, 2025, it adds nothing. One year that's mistyped backward does the same. In a statement of 2026, one $5 row from June 2024 also erased a habit of weekly meals at various restaurants.
4. **A small fee hides a yearly bill whose price rose.** State Farm at $1,200 and then $1,260 adds $100.00 a month, but nothing if it also charged $25 once.
5. **Other large, regular payments are all one-time.** I saw this with two cars at $600 each on the same day every six months, two six-monthly policies with rising prices, two children at $900 each a quarter, and $1,500 of tax each January, April, June and September. With two years of rows, no notice points to **Set to**.
6. **A late payment is called a price rise.** Power at $100 a month misses September 2026, and is $200 in October. October's extra $100.00 is "higher prices", and none of it is timing.
7. **One small purchase halves the habit of an account that ends early.** In a statement of 2026, a card that ends in June has $537.50 a month of groceries. One $5 visit from checking in December makes that $269.17, while the page still says that the card's habits "count as they stood then".
8. **A spreadsheet's own marks are ignored.** With a Type column of Expense or Income, and every amount positive, $3,000 of pay is a monthly bill. A row whose Status is Declined counts as spending.
