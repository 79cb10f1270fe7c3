# Reviews

## 2027-01-08, at e997a10

I read the rules, the reader and the views, and drove the built page in Chromium: setting purchases by pointer and keyboard, at 1280 and 360 pixels, in two tabs, with full storage, with odd text, and while adding and removing exports. In 138 drawn statements with two accounts, I made 552 choices. Each reached its row, no month's cost changed, the kinds, the receipt and the explanation added up, and setting them back restored the figures. Nothing panicked. 15,000 rows took about 5 seconds to preview and load, and under 3 to set a purchase.

### Bugs, worst first

**1. Rows with no header are misread once an export with a header is pasted under them.** Paste this:

    2026-01-01,Landlord,1000.00,8000.00
    2026-02-01,Landlord,1000.00,7000.00
    2026-03-01,Landlord,1000.00,6000.00
    Date,Description,Category,Amount
    2026-01-03,Gym,Health,60.00
    2026-02-03,Gym,Health,60.00
    2026-03-03,Gym,Health,60.00

- Right: an ordinary month of $1,060.00. With no header, README.md takes the first column of numbers for the amount, and the first three rows alone give $1,000.00.
- Seen: **$7,060.00**, with no warning. The preview shows two exports, and the first one's balances are counted as its rent.
- Categories are lost too. Take `2026-01-01,Landlord,1000.00,Housing` and `2026-01-02,To Savings,500.00,Transfer` for January to March, above the same gym under `Date,Description,Amount`. That should be $1,060.00. It's $1,560.00, with Savings as a monthly bill.

**2. A dialog that's open in another tab erases saved work.** Paste TICKET.md's case 1, and open the page in a second tab. There, click **Edit transactions**. In the first tab, set State Farm to a yearly bill, so that both show $1,100.00. In the second, change nothing, and click **Find my ordinary month**.

- Right: $1,100.00, or a warning. README.md says that the rows and all that you choose stay until **Forget mine**.
- Seen: both tabs go back to $1,000.00, and the choice is gone without a word. A whole export that the first tab added is erased in the same way. After **Forget mine** in the first tab, the same click saves the forgotten rows again.

**3. The same export twice can change the figures.** Paste this, which rightly gives $1,040.00:

    Date,Description,Amount
    15/01/2026,Grocer,40.00
    15/02/2026,Grocer,40.00
    15/03/2026,Grocer,40.00
    Posted,Description,Amount
    01/01/2026,Landlord,1000.00
    01/02/2026,Landlord,1000.00
    01/03/2026,Landlord,1000.00

Then edit the transactions, and open a file that has just the last four lines. The page puts it in the same account as those lines.

- Right: three repeats, and no change. README.md says that this must always hold.
- Seen: one repeat, and new rents on January 2 and 3. The total goes from $3,120.00 to $5,120.00, the rent is no longer a bill, and the ordinary month is **$40.00**.

**4. A purchase that was paid by credit card is taken for a refund.** Paste a spreadsheet that says how each purchase was paid:

    Date,Merchant,Amount,Category,Payment Type
    2026-01-03,Grocer,100.00,Groceries,Debit
    2026-01-10,Grocer,80.00,Groceries,Credit
    2026-01-17,Grocer,60.00,Groceries,Cash

- Right: $240.00, or a warning. README.md does let a type of Credit mean money in, but here it's a way to pay, as Cash is.
- Seen: "3 transactions … for **$80.00** in all", with no warning.

**5. An added export can move a choice to another row.** This one is small. Under `Date,Description,Amount,Category`, set `2026-05-04,Swim Club,120.00,Sports` to a yearly bill. Add an export that has that row, and also `2026-05-04,Swim Club,120.00,Kids`.

- Right: the Sports row is still the bill. TICKET.md says that it keeps its category, and that its choice lasts through an added export.
- Seen: the Kids row is set, and the Sports row is one-time.

### For the owner to decide

README.md's rules allow each of these, but I saw each one, and it could hurt. *Year* is TICKET.md's.

1. **Months missing between two exports halve a bill.** Rent of $1,000 in July to December of 2025 and of 2026 counts as $500.00 a month. Nothing says that six months are missing.
2. **A renewal is missed if the merchant has a second policy.** Year, carried on through April 2027, pays State Farm $1,200 on March 10, 2026, $600 on September 10 and $1,260 on March 10, 2027. With just September's set to a yearly bill, the ordinary month is $1,150.00. With the first March's set too, it falls to $1,050.00, and that policy is "Stopped" although it was renewed. A shop's membership also stops until its renewal is set, and last year's fee then shows as extra spending.
3. **A bill can count twice for about 40 days.** With $1,200 and its $1,700 renewal both set, $241.67 is set aside in place of $141.67. So can a subscription that goes from $15 a month to $150 a year, which counts as $27.50. No row says so.
4. **An unrelated subscription can stop a yearly bill.** Amazon's $139 on March 10 is set to a yearly bill, and $11.99 a month begins on April 12. The yearly one is "Stopped", and nothing is set aside.
5. **Removing an export before adding a longer one erases its choices,** even within one dialog. Case 1 goes back to $1,000.00, and the page neither warns nor lists the lost choice.
6. **One account's file doesn't take its order of dates from another's.** Open bug 3's two exports as two files. The rent is read as January 1, 2 and 3, and the ordinary month is $40.00. Only the preview's range of dates shows it.
7. **A card's payment counts as well as its purchases** if the two accounts share a header and haven't been renamed, or if a fee makes the amounts differ. A $1,060.00 month was $1,120.00, or $1,121.00 with a $1 fee.
8. **Savings can be read backward.** Six $200 deposits and a $900 roofer give a $200.00 monthly bill, and the roofer is left out as income.
9. **A tax refund with no category comes off spending.** Year with `IRS Tax Refund,-2400` has a one-time average of −$199.58.
10. **A bill that was mostly refunded counts in full.** Case 1's bill still adds $100.00 a month after $1,100 of it has come back.
11. **Smaller ones.** "Rent Jan", "Rent Feb" and "Rent Mar" make no bill. €100 and $100 add up to $200.00. A row that the bank has reworded counts twice.
